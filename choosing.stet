// Chooses which of a route's loads to take.

part of barge

// The loads that have been kept so far.
type Choice {
  // The positions of the loads to take at each stop.
  orders: List<List<Size>>,
  // What each load met at its last offer. It's none for one that's kept, or not yet offered.
  obstacles: List<List<Obstacle?>>,
  // The berth at each stop as its loading ends. There are none until a load is kept.
  berths: List<Berth> = [],
}

// A load may only fit once another is kept, so the offers go on until a whole round keeps none.
fn Barge.choose(self, route: Route) -> Choice {
  claim result.is_sound(self, route)
  claim every at, stop in route.stops {
    every load, _ in stop.loads { result.has_settled(self, route, at, load) }
  }

  var choice = Choice {
    orders: List.filled(route.stops.size, List<Size>()),
    obstacles: route.stops.map(stop => List<Obstacle?>.filled(stop.loads.size, none)),
  }

  while choice.offer_each(self, route, is_urgent: true) {}

  loop {
    kept_urgent = choice.offer_each(self, route, is_urgent: true)
    kept_other = choice.offer_each(self, route, is_urgent: false)
    if not kept_urgent and not kept_other { return choice }
  }
}

// Offers the remaining loads that are urgent, or those that aren't. Returns true if it keeps any.
fn Choice.offer_each(edit self, barge: Barge, route: Route, is_urgent: Bool) -> Bool {
  proved require @is_sound(barge, route)
  claim @is_sound(barge, route)
  claim result or @has_offered(old self, barge, route, is_urgent, route.stops.size, 0)

  var has_kept = false
  for at, stop in route.stops {
    invariant @is_sound(barge, route)
    invariant has_kept or @has_offered(old self, barge, route, is_urgent, at, 0)

    for load, offered in stop.loads {
      invariant has_kept or @has_offered(old self, barge, route, is_urgent, at, load)

      if offered.is_urgent != is_urgent or @orders[at].has(load) { continue }
      if @offer(barge, route, at, load) { has_kept = true }
    }
  }

  has_kept
}

// Puts a load last in its stop's order, and keeps it if the whole choice then sails.
fn Choice.offer(edit self, barge: Barge, route: Route, at: Size, load: Size) -> Bool {
  proved require @is_sound(barge, route)
    and at < route.stops.size
    and load < route.stops[at].loads.size
    and not @orders[at].has(load)
  claim @is_sound(barge, route)
  claim if not result {
    @orders == old @orders
      and @has_settled(barge, route, at, load)
      and every stop, obstacles in @obstacles {
        every other, met in obstacles {
          (stop == at and other == load) or met == (old @obstacles)[stop][other]
        }
      }
  }

  orders = with_one_more(@orders, at, load)
  prove every earlier, berth in @berths {
    if earlier <= at { barge.passes(berth, route, earlier, orders) }
  } by {
    still_passes(barge, berth, route, earlier, @orders, orders, at, load)
  }

  // Nothing changes before this load lands, so that part needn't be sailed again.
  sailing = barge.sail(route, orders, @berths.first_items(at + 1)) catch obstacle {
    @obstacles[at][load] = obstacle
    return false
  }

  @orders = orders
  @obstacles[at][load] = none
  @berths.truncate(at)
  @berths.append(sailing.berths)
  true
}

fn with_one_more(take orders: List<List<Size>>, at: Size, load: Size) -> List<List<Size>> {
  claim has_one_more(result, old orders, at, load)

  orders[at].push(load)
  orders
}
