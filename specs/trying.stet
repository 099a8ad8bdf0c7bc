// Says, for the claims of `plan_route`, what comes of sailing a choice of loads from the start.
// The code takes the same steps, but resumes from the berths that it has kept.

part of barge

type Progress = moored(Berth) | stopped(Obstacle)

// These three are only here because a claim can't call a method that edits.
fn Berth.after_add_landing(self, route: Route, at: Size, load: Size) -> Progress? {
  var next = self
  next.add_landing(route, at, load) catch obstacle { return :stopped(obstacle) }
  :moored(next)
}

fn Berth.after_leave(self, route: Route, at: Size) -> Progress? {
  var next = self
  _ = next.leave(route, at) catch obstacle { return :stopped(obstacle) }
  :moored(next)
}

fn Berth.after_end_trip(self, route: Route) -> Progress? {
  var next = self
  next.end_trip(route) catch obstacle { return :stopped(obstacle) }
  :moored(next)
}

// It lands the first few loads of an order.
spec fn Berth.after_turns(self, route: Route, at: Size, order: [Size], turns: Int) -> Progress? {
  if turns <= 0 { return :moored(self) }
  before = try @after_turns(route, at, order, turns - 1)
  :moored(berth) = before else return before
  berth.after_add_landing(route, at, try order.get(turns - 1))
}

// It loads at the first few stops, and leaves each.
spec fn Barge.after_stops(self, route: Route, orders: [List<Size>], stops: Int) -> Progress? {
  decreases stops

  if stops <= 0 {
    return :moored(Berth { barge: self, arrival: @now, landings: [] })
  }

  before = try @after_stops(route, orders, stops - 1)
  :moored(arrived) = before else return before
  at = try Size.of(stops - 1)
  order = try orders.get(at)
  loading = try arrived.after_turns(route, at, order, order.size)
  :moored(loaded) = loading else return loading
  loaded.after_leave(route, at)
}

spec fn Barge.after_trip(self, route: Route, orders: [List<Size>]) -> Progress? {
  before = try @after_stops(route, orders, route.stops.size)
  :moored(arrived) = before else return before
  arrived.after_end_trip(route)
}

spec fn Barge.meets(self, obstacle: Obstacle, route: Route, orders: [List<Size>]) -> Bool {
  opaque
  @after_trip(route, orders) is some(:stopped(met)) and met == obstacle
}

spec fn Barge.gets_through(self, route: Route, orders: [List<Size>]) -> Bool {
  opaque
  @after_trip(route, orders) is some(:moored(_))
}

// The barge is at that berth at some point in a stop's loading.
spec fn Barge.passes(self, berth: Berth, route: Route, at: Int, orders: [List<Size>]) -> Bool {
  opaque
  0 <= at < orders.size
    and Size.of(at) is some(stop)
    and berth.landings.size <= orders[at].size
    and @after_stops(route, orders, at) is some(:moored(arrived))
    and identical(
      arrived.after_turns(route, stop, orders[at], berth.landings.size),
      some(:moored(berth)),
    )
}

// They're the berths from stop `first` on, each as its loading ends.
spec fn Barge.passes_each(
  self,
  berths: [Berth],
  route: Route,
  first: Int,
  orders: [List<Size>],
) -> Bool {
  0 <= first and first + berths.size <= orders.size and every index, berth in berths {
    @passes(berth, route, first + index, orders)
      and are_all_of(berth.landings, orders[first + index])
  }
}

spec fn are_first_of(landings: [Landing], order: [Size]) -> Bool {
  landings.size <= order.size and every turn, landing in landings { landing.load == order[turn] }
}

spec fn are_all_of(landings: [Landing], order: [Size]) -> Bool {
  landings.size == order.size and are_first_of(landings, order)
}

// Each stay lands just the loads in its stop's order.
spec fn takes(stays: [Stay], orders: [List<Size>]) -> Bool {
  stays.size <= orders.size and every at, stay in stays { are_all_of(stay.landings, orders[at]) }
}

// They're the same orders, but for a load that goes last at one stop.
spec fn has_one_more(more: [List<Size>], orders: [List<Size>], at: Size, load: Size) -> Bool {
  more.size == orders.size and every stop, order in orders {
    more[stop] == if stop == at { order + [load] } else { order }
  }
}
