// Plans a whole round before the barge sails.

part of barge

// A plan is blocked if the barge can't sail the route as it is.
pub type Outcome = sails(Timetable) | blocked(Obstacle)

pub data RoutePlan { outcome: Outcome }

// Plans a route that starts now at its first stop, without changing the barge. The limits have to
// hold through the final arrival, or the trip's end if that's later.
// `trip_end` is from 0 to 1,000,000,000.
export fn Barge.plan_route(
  self,
  stops: [input.Stop],
  forecast: input.Forecast,
  trip_end: Int,
) -> RoutePlan fails Problem {
  route = checked_route(stops, forecast, trip_end)
  @check_route(route)
  RoutePlan { outcome: Outcome.sails(@sail(route)) catch obstacle { :blocked(obstacle) } }
}

// Each stop is checked as for a visit made now, whether or not the barge would get there.
fn Barge.check_route(self, route: Route) fails Problem {
  if route.stops.is_empty() { fail :no_stops }
  for stop in route.stops { @check_plan(Plan.for_stop(stop, route)) }
}

fn Plan.for_stop(stop: Stop, route: Route) -> Plan {
  Plan {
    channel: stop.channel,
    tides: route.tides,
    showers: route.showers,
    latest: stop.latest,
    trip_end: route.trip_end,
  }
}
