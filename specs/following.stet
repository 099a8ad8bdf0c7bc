// Says, for the claims of `plan_route`, what it is to follow a timetable. Each step gives the barge
// that it leaves, or none if anything isn't as the timetable said.

part of barge

spec fn has_tide_of_at_least(route: Route, minute: Int, height_mm: Int) -> Bool {
  at = Size.of(minute) else return false
  tide_mm(route.tides, at) returns _ and tide_mm(route.tides, at) >= height_mm
}

// The deepest corner at every minute of the crossing leaves the margin at every minute's tide.
spec fn Barge.is_clear_at(self, departure: Int, channel: Channel, route: Route) -> Bool {
  opaque
  every deep in departure..=departure + channel.minutes {
    every low in departure..=departure + channel.minutes {
      @flotation_at(deep, route.rain.showers) is some(flotation)
        and has_tide_of_at_least(
          route,
          low,
          flotation.deepest_mm + channel.margin_mm - channel.depth_mm,
        )
    }
  }
}

spec fn Barge.is_held_before(self, until: Int, channel: Channel, route: Route) -> Bool {
  every departure in @now..until { not @is_clear_at(departure, channel, route) }
}

// No crossing is clear up to the latest departure, or before a limit is broken.
spec fn Barge.is_held_by(self, obstacle: Obstacle, stop: Stop, at: Size, route: Route) -> Bool {
  match obstacle {
    :refused(_) => false
    :over_limit(broken) => @first_breaks(broken.breach, broken.minute, route.rain.showers)
      and broken.minute <= max(@now, stop.latest + stop.channel.minutes)
      and @is_held_before(broken.minute - stop.channel.minutes, stop.channel, route)
    :no_departure(named) => named == at and @is_held_before(stop.latest + 1, stop.channel, route)
  }
}

spec fn Barge.follow_landing(self, landing: Landing, stop: Stop, route: Route) -> Barge? {
  if landing.minute != @now or not @is_within_limits() { return none }
  loaded = try @after_load_if_safe((try stop.loads.get(landing.load)).load)
  loaded.safely_advanced(@now + stop.minutes_per_load, route.rain.showers)
}

spec fn Barge.follow_landings(self, landings: [Landing], stop: Stop, route: Route) -> Barge? {
  last = landings.last() else return self
  (try @follow_landings(landings[..landings.size - 1], stop, route)).follow_landing(
    last, stop, route,
  )
}

spec fn Barge.follow_departure(self, departure: Departure, stop: Stop, route: Route) -> Barge? {
  if @now <= departure.minute <= stop.latest
      and @flotation_at(departure.minute, route.rain.showers) == some(departure.flotation)
      and @is_clear_at(departure.minute, stop.channel, route) {
    @safely_advanced(departure.minute + stop.channel.minutes, route.rain.showers)
  } else {
    none
  }
}

spec fn Barge.follow_stay(self, stay: Stay, stop: Stop, route: Route) -> Barge? {
  if stay.arrival != @now { return none }
  loaded = try @follow_landings(stay.landings, stop, route)
  across = try loaded.follow_departure(stay.departure, stop, route)
  across.safely_advanced(across.now + stop.minutes_at_sea, route.rain.showers)
}

spec fn Barge.follow_stays(self, stays: [Stay], route: Route) -> Barge? {
  last = stays.last() else return self
  arrived = try @follow_stays(stays[..stays.size - 1], route)
  arrived.follow_stay(last, try route.stops.get(stays.size - 1), route)
}

spec fn Barge.can_follow(self, timetable: Timetable, route: Route) -> Bool {
  timetable.stays.size == route.stops.size
    and @follow_stays(timetable.stays, route) is some(arrived)
    and arrived.now == timetable.final_arrival
    and arrived.safely_advanced(max(arrived.now, route.trip_end), route.rain.showers) is not none
}
