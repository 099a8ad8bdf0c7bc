// Says, for the claims of `plan_route`, when a choice of loads is sound and complete.

part of barge

// Its lists fit the route, no load is in an order twice, and none that's kept has an obstacle.
spec fn Choice.is_tidy(self, route: Route) -> Bool {
  @orders.size == route.stops.size
    and @obstacles.size == route.stops.size
    and every at, stop in route.stops {
      @obstacles[at].size == stop.loads.size and every load in 0..stop.loads.size {
        @orders[at].count_of(load) <= if @obstacles[at][load] is none { 1 } else { 0 }
      }
    }
}

// It has no loads, or else it sails by way of its berths.
spec fn Barge.is_sound_choice(self, route: Route, orders: [List<Size>], berths: [Berth]) -> Bool {
  if berths.is_empty() {
    every order in orders { order.is_empty() }
  } else {
    @gets_through(route, orders)
      and berths.size == route.stops.size
      and @passes_each(berths, route, 0, orders)
  }
}

spec fn Choice.is_sound(self, barge: Barge, route: Route) -> Bool {
  @is_tidy(route) and barge.is_sound_choice(route, @orders, @berths)
}

// With that load added, the orders meet that obstacle.
spec fn Barge.is_barred(
  self,
  route: Route,
  orders: List<List<Size>>,
  at: Size,
  load: Size,
  obstacle: Obstacle,
) -> Bool {
  opaque
  any more: List<List<Size>> {
    has_one_more(more, orders, at, load) and @meets(obstacle, route, more)
  }
}

// The load is kept, or its obstacle is what it would meet if it were offered now.
spec fn Choice.has_settled(self, barge: Barge, route: Route, at: Size, load: Size) -> Bool {
  at < @orders.size
    and at < @obstacles.size
    and load < @obstacles[at].size
    and match @obstacles[at][load] {
      none => @orders[at].has(load)
      some(obstacle) => barge.is_barred(route, @orders, at, load, obstacle)
    }
}

// The loads of that urgency are settled up to a stop and position, and so is any that was before.
spec fn Choice.has_offered(
  self,
  before: Choice,
  barge: Barge,
  route: Route,
  is_urgent: Bool,
  stops: Int,
  loads: Int,
) -> Bool {
  every at, stop in route.stops {
    every load, offered in stop.loads {
      if before.has_settled(barge, route, at, load)
          or (offered.is_urgent == is_urgent and (at < stops or (at == stops and load < loads))) {
        @has_settled(barge, route, at, load)
      }
    }
  }
}

spec fn lists_once(waiting: [LeftAshore], obstacles: [Obstacle?]) -> Bool {
  (every left in waiting {
    left.load < obstacles.size and obstacles[left.load] == some(left.obstacle)
  })
    and every load, met in obstacles {
      waiting.count(left => left.load == load) == if met is none { 0 } else { 1 }
    }
}
