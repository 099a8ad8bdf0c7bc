// Plans a whole round before the barge sails.

part of barge

// A plan is blocked if no load is kept, and the barge can't sail the route as it is.
pub type Outcome = sails(Timetable) | blocked(Obstacle)

// A load that waits, by its position in its stop's list, with the obstacle from its last offer.
pub data LeftAshore { load: Size, obstacle: Obstacle }

pub data RoutePlan {
  outcome: Outcome,
  // There's a list for each stop, in order of position.
  waiting: List<List<LeftAshore>>,
}

// The loads that have been kept so far.
type Choice {
  // The positions of the loads to take at each stop.
  orders: List<List<Size>>,
  // What each load met at its last offer. It's none for one that's kept, or not yet offered.
  obstacles: List<List<Obstacle?>>,
  // The berth at each stop as its loading ends. There are none until a load is kept.
  berths: List<Berth> = [],
}

// Plans a route that starts now at its first stop, without changing the barge. Loads are offered by
// stop and then by position, the urgent ones first, and each is kept if the whole route can still
// be sailed. The limits have to hold through the final arrival, or the trip's end if that's later.
// `trip_end` is from 0 to 1,000,000,000.
export fn Barge.plan_route(
  self,
  stops: [input.Stop],
  forecast: input.Forecast,
  trip_end: Int,
) -> RoutePlan fails Problem {
  spec asked = checked_route(stops, forecast, trip_end)

  claim succeeds == (checked_route(stops, forecast, trip_end) succeeds and @can_plan_route(asked))

  // Following the plan gives just what it said.
  claim if succeeds and result.outcome is :sails(timetable) { @can_follow(timetable, asked) }

  route = checked_route(stops, forecast, trip_end)
  @check_route(route)

  choice = @choose(route)
  RoutePlan {
    outcome: @outcome(route, choice.orders),
    waiting: choice.obstacles.map(obstacles => left_ashore(obstacles)),
  }
}

fn Barge.outcome(self, route: Route, orders: [List<Size>]) -> Outcome {
  sailing = Berth(self).sail_on(route, 0, orders) catch obstacle { return :blocked(obstacle) }
  :sails(sailing.timetable)
}

// A load may only fit once another is kept, so the offers go on until a whole round keeps none.
fn Barge.choose(self, route: Route) -> Choice {
  var choice = Choice {
    orders: List.filled(route.stops.size, List<Size>()),
    obstacles: route.stops.map(stop => List<Obstacle?>.filled(stop.loads.size, none)),
  }

  while choice.offer_each(self, route, is_urgent: true) {}
  loop {
    kept_urgent = choice.offer_each(self, route, is_urgent: true)
    kept_other = choice.offer_each(self, route, is_urgent: false)
    if not kept_urgent and not kept_other { return choice }
  }
}

// Offers the remaining loads that are urgent, or those that aren't. Returns true if it keeps any.
fn Choice.offer_each(edit self, barge: Barge, route: Route, is_urgent: Bool) -> Bool {
  var has_kept = false
  for at, stop in route.stops {
    for load, offered in stop.loads {
      if offered.is_urgent != is_urgent or @orders[at].has(load) { continue }
      if @offer(barge, route, at, load) { has_kept = true }
    }
  }

  has_kept
}

// Puts a load last in its stop's order, and keeps it if the whole choice then sails.
fn Choice.offer(edit self, barge: Barge, route: Route, at: Size, load: Size) -> Bool {
  orders = with_load(@orders, at, load)

  // Nothing changes before this load lands, so that part needn't be sailed again.
  (first, berth) = if @berths.is_empty() { (0, Berth(barge)) } else { (at, @berths[at]) }
  sailing = berth.sail_on(route, first, orders) catch obstacle {
    @obstacles[at][load] = obstacle
    return false
  }

  @orders = orders
  @obstacles[at][load] = none
  @berths.truncate(first)
  @berths.append(sailing.berths)
  true
}

fn with_load(take orders: List<List<Size>>, at: Size, load: Size) -> List<List<Size>> {
  orders[at].push(load)
  orders
}

fn left_ashore(obstacles: [Obstacle?]) -> List<LeftAshore> {
  var waiting = List<LeftAshore>()
  for load, met in obstacles {
    if met is some(obstacle) { waiting.push(LeftAshore { load, obstacle }) }
  }

  waiting
}

spec fn Barge.can_plan_route(self, route: Route) -> Bool {
  route.stops.size > 0 and every stop in route.stops {
    @can_plan(Plan.for_stop(stop, route)) and every offered in stop.loads { @knows(offered.load) }
  }
}

// Each stop is checked as for a visit made now, whether or not the barge would get there.
fn Barge.check_route(self, route: Route) fails Problem {
  claim succeeds == @can_plan_route(route)

  if route.stops.is_empty() { fail :no_stops }
  for stop in route.stops {
    @check_plan(Plan.for_stop(stop, route))
    for offered in stop.loads { @check_parcels(offered.load) }
  }
}

fn Plan.for_stop(stop: Stop, route: Route) -> Plan {
  Plan {
    channel: stop.channel,
    tides: route.tides,
    showers: route.showers,
    latest: stop.latest,
    trip_end: route.trip_end,
  }
}
