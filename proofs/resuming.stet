// Shows that resuming from a berth ends just as sailing from the start does.

part of barge

proof fn loading_stays_stopped(
  berth: Berth,
  route: Route,
  at: Size,
  order: [Size],
  turns: Int,
  later: Int,
) {
  require turns <= later and berth.after_turns(route, at, order, turns) is some(:stopped(_))
  claim identical(
    berth.after_turns(route, at, order, later),
    berth.after_turns(route, at, order, turns),
  )

  if turns < later {
    loading_stays_stopped(berth, route, at, order, turns, later - 1)
  }
}

proof fn sailing_stays_stopped(
  barge: Barge,
  route: Route,
  orders: [List<Size>],
  stops: Int,
  later: Int,
) {
  require stops <= later and barge.after_stops(route, orders, stops) is some(:stopped(_))
  claim identical(barge.after_stops(route, orders, later), barge.after_stops(route, orders, stops))

  if stops < later {
    sailing_stays_stopped(barge, route, orders, stops, later - 1)
  }
}

// What the next step from a berth meets is what the whole choice meets.
proof fn meets_next(barge: Barge, berth: Berth, route: Route, at: Size, orders: [List<Size>]) {
  spec turn = berth.landings.size

  require at < route.stops.size and at < orders.size and barge.passes(berth, route, at, orders)

  claim if turn < orders[at].size
      and berth.after_add_landing(route, at, orders[at][turn]) is some(:stopped(obstacle)) {
    barge.meets(obstacle, route, orders)
  }

  claim if turn == orders[at].size and berth.after_leave(route, at) is some(:stopped(obstacle)) {
    barge.meets(obstacle, route, orders)
  }

  if turn < orders[at].size
      and barge.after_stops(route, orders, at) is some(:moored(arrived))
      and arrived.after_turns(route, at, orders[at], turn + 1) is some(:stopped(_)) {
    loading_stays_stopped(arrived, route, at, orders[at], turn + 1, orders[at].size)
  }

  if barge.after_stops(route, orders, at + 1) is some(:stopped(_)) {
    sailing_stays_stopped(barge, route, orders, at + 1, route.stops.size)
  }
}

proof fn later_turns_change_nothing(
  berth: Berth,
  route: Route,
  at: Size,
  order: [Size],
  other: [Size],
  turns: Int,
) {
  require turns <= order.size <= other.size
    and every turn in 0..turns { order[turn] == other[turn] }
  claim identical(
    berth.after_turns(route, at, order, turns),
    berth.after_turns(route, at, other, turns),
  )

  if turns > 0 {
    later_turns_change_nothing(berth, route, at, order, other, turns - 1)
  }
}

proof fn later_stops_change_nothing(
  barge: Barge,
  route: Route,
  orders: [List<Size>],
  others: [List<Size>],
  stops: Int,
) {
  require stops <= orders.size
    and orders.size == others.size
    and every at in 0..stops { orders[at] == others[at] }
  claim identical(barge.after_stops(route, orders, stops), barge.after_stops(route, others, stops))

  if stops > 0 {
    later_stops_change_nothing(barge, route, orders, others, stops - 1)
  }
}

// One more load at a stop leaves each berth up to there on the barge's way.
proof fn still_passes(
  barge: Barge,
  berth: Berth,
  route: Route,
  earlier: Size,
  orders: List<List<Size>>,
  more: List<List<Size>>,
  at: Size,
  load: Size,
) {
  require earlier <= at
    and has_one_more(more, orders, at, load)
    and barge.passes(berth, route, earlier, orders)
  claim barge.passes(berth, route, earlier, more)

  // The barge arrives as it did before, and then lands the same loads.
  later_stops_change_nothing(barge, route, orders, more, earlier)
  if barge.after_stops(route, orders, earlier) is some(:moored(arrived)) {
    later_turns_change_nothing(
      arrived,
      route,
      earlier,
      orders[earlier],
      more[earlier],
      berth.landings.size,
    )
  }
}
