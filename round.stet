// Plans a whole round before the barge sails.

part of barge

// A plan is blocked if no load is kept, and the barge can't sail the route as it is.
pub type Outcome = sails(Timetable) | blocked(Obstacle)

// A load that waits, by its position in its stop's list, with the obstacle from its last offer.
pub data LeftAshore { load: Size, obstacle: Obstacle }

pub data RoutePlan {
  outcome: Outcome,
  // There's a list for each stop, in order of position.
  waiting: List<List<LeftAshore>>,
}

// Plans a route that starts now at its first stop, without changing the barge. Loads are offered by
// stop and then by position, the urgent ones first, and each is kept if the whole route can still
// be sailed. The limits have to hold through the final arrival, or the trip's end if that's later.
// `trip_end` is from 0 to 1,000,000,000.
export fn Barge.plan_route(
  self,
  stops: [input.Stop],
  forecast: input.Forecast,
  trip_end: Int,
) -> RoutePlan fails Problem {
  spec asked = checked_route(stops, forecast, trip_end)
  spec orders = @choose(asked).orders

  claim succeeds == (checked_route(stops, forecast, trip_end) succeeds and @can_plan_route(asked))

  // Following the plan gives just what it said.
  claim if succeeds and result.outcome is :sails(timetable) { @can_follow(timetable, asked) }

  // It takes just the chosen loads. It's only blocked if there are none, by what the barge then
  // meets.
  claim if succeeds {
    match result.outcome {
      :sails(timetable) => takes(timetable.stays, orders)
      :blocked(obstacle) => @meets(obstacle, asked, orders)
        and every order in orders { order.is_empty() }
    }
  }

  // Every load is either planned or waiting.
  claim if succeeds {
    result.waiting.size == asked.stops.size and every at, stop in asked.stops {
      every load, _ in stop.loads {
        orders[at].count_of(load) + result.waiting[at].count(left => left.load == load) == 1
      }
    }
  }

  // None waits that could still be added: each would meet the obstacle that's given.
  claim if succeeds {
    every at, ashore in result.waiting {
      every left in ashore { @is_barred(asked, orders, at, left.load, left.obstacle) }
    }
  }

  route = checked_route(stops, forecast, trip_end)
  @check_route(route)

  choice = @choose(route)
  RoutePlan {
    outcome: @outcome(route, choice.orders),
    waiting: choice.obstacles.map(obstacles => left_ashore(obstacles)),
  }
}

fn Barge.outcome(self, route: Route, orders: [List<Size>]) -> Outcome {
  proved require orders.size == route.stops.size
  claim match result {
    :sails(timetable) => @can_follow(timetable, route) and takes(timetable.stays, orders)
    :blocked(obstacle) => @meets(obstacle, route, orders) and not @gets_through(route, orders)
  }

  sailing = @sail(route, orders, []) catch obstacle { return :blocked(obstacle) }
  :sails(sailing.timetable)
}

fn left_ashore(obstacles: [Obstacle?]) -> List<LeftAshore> {
  claim lists_once(result, obstacles)

  var waiting = List<LeftAshore>()
  for load, met in obstacles {
    if met is some(obstacle) { waiting.push(LeftAshore { load, obstacle }) }
  }

  waiting
}

// Each stop is checked as for a visit made now, whether or not the barge would get there.
fn Barge.check_route(self, route: Route) fails Problem {
  claim succeeds == @can_plan_route(route)

  if route.stops.is_empty() { fail :no_stops }
  for stop in route.stops {
    @check_query(Query.for_stop(stop, route))
    for offered in stop.loads { @check_parcels(offered.load) }
  }
}

fn Query.for_stop(stop: Stop, route: Route) -> Query {
  Query {
    channel: stop.channel,
    tides: route.tides,
    rain: route.rain,
    latest: stop.latest,
    trip_end: route.trip_end,
  }
}
