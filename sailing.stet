// Sails a copy of the barge along a route, to find its times or the first obstacle.

part of barge

// A load to take, by its position in its stop's list, and the minute that it lands.
pub data Landing { load: Size, minute: Int }

pub data Departure {
  // The first minute when the crossing is clear.
  minute: Int,
  // How the barge floats at that minute.
  flotation: Flotation,
  clearance: Clearance,
}

// What happens at one stop. The landings are in order.
pub data Stay { arrival: Int, landings: List<Landing>, departure: Departure }

// It has a stay for each stop.
pub data Timetable { stays: List<Stay>, final_arrival: Int }

// On a route, a breach at any minute is an obstacle.
fn Fitness.or_obstacle(self, minute: Int) -> Flotation fails Obstacle {
  match self {
    :fit(flotation) => flotation
    :unfit(breach) => fail :over_limit(TimedBreach { breach, minute })
  }
}

// Advances to a minute, if no limit is broken from now through then.
fn Barge.last_until(edit self, minute: Int, rain: Rain) fails Obstacle {
  require @now <= minute
  claim if succeeds {
    identical((old self).safely_advanced(minute, rain.showers), some(self))
  }

  claim if fails obstacle {
    obstacle is :over_limit(broken)
      and broken.minute <= minute
      and (old self).first_breaks(broken.breach, broken.minute, rain.showers)
  }

  var watch = Watch(self)
  while watch.barge.now < minute and watch.fitness is :fit(_) {
    // No limit was broken before this minute.
    invariant @is_fit_through(watch.barge.now - 1, rain.showers)

    watch.step(minute, rain)
  }

  _ = watch.fitness.or_obstacle(watch.barge.now)
  self = watch.barge
}

// Leaves a stop at the first chance, and advances to the far end of its channel.
fn Barge.cross(edit self, route: Route, at: Size) -> Departure fails Obstacle {
  claim if succeeds {
    identical((old self).follow_departure(result, route.stops[at], route), some(self))
  }

  // No chance to leave is passed over.
  claim if succeeds {
    (old self).is_held_before(result.minute, route.stops[at].channel, route)
  }

  claim if fails obstacle { (old self).is_held_by(obstacle, route.stops[at], at, route) }

  stop = route.stops[at]
  var watch = Watch(self), flotations = List<Flotation>(), soundings = List<Sounding>()

  // The deck changes alike at the jetty and under way. So time only has to run forward once, and
  // each minute settles the crossing that would end then.
  for minute in @now..stop.latest + stop.channel.minutes + 1 {
    invariant watch.is_sound(route.rain.showers) and identical(watch.start, self)
    invariant watch.barge.now == max(@now, minute - 1)
    invariant flotations.size == minute - @now and soundings.size == minute - @now
    invariant every past in @now..minute {
      @flotation_at(past, route.rain.showers) == some(flotations[past - @now])
    }

    invariant every wait, sounding in soundings { @has_sounding(sounding, @now + wait, route) }
    invariant @is_held_before(minute - stop.channel.minutes, stop.channel, route)

    if minute > @now { watch.step(minute, route.rain) }
    flotation = watch.fitness.or_obstacle(minute)
    flotations.push(flotation)
    soundings.push(Sounding {
      deepest_mm: flotation.deepest_mm,
      tide_mm: tide_mm(route.tides, minute),
    })

    proof is_clear_by_soundings(
      self,
      soundings,
      minute - stop.channel.minutes - @now,
      stop.channel,
      route,
    )
    if Size.of(minute - stop.channel.minutes - @now) is some(wait)
        and stop.channel.clearance(soundings, wait) is some(clearance)
        and clearance.is_enough() {
      departure = Departure { minute: @now + wait, flotation: flotations[wait], clearance }
      self = watch.barge
      return departure
    }
  }

  fail :no_departure(at)
}

// The barge at a stop or the unloading place, once the loading so far is over.
type Berth { barge: Barge, arrival: Int, landings: List<Landing> }

fn Berth.new(take barge: Barge) -> Berth { Berth { arrival: barge.now, landings: [], barge } }

// Lands one more load, and lets its minutes pass.
fn Berth.add_landing(edit self, route: Route, at: Size, load: Size) fails Obstacle {
  spec landing = Landing { load, minute: old @barge.now }

  claim @arrival == old @arrival
  claim if succeeds {
    @landings == old @landings + [landing]
      and identical((old @barge).follow_landing(landing, route.stops[at], route), some(@barge))
  }

  claim if fails :refused(refused) {
    refused.stop == at
      and refused.load == load
      and (old @barge).would_break(refused.breach, route.stops[at].loads[load].load)
  }

  stop = route.stops[at]

  // A breach counts even if the load would put it right.
  _ = @barge.fitness().or_obstacle(@barge.now)
  if @barge.load_if_safe(stop.loads[load].load) is some(breach) {
    fail :refused(RefusedLoad { stop: at, load, breach })
  }

  @landings.push(Landing { load, minute: @barge.now })
  @barge.last_until(@barge.now + stop.minutes_per_load, route.rain)
}

// Lands the rest of a stop's order. `start` is the barge as the route began.
fn Berth.finish_loading(
  edit self,
  route: Route,
  at: Size,
  orders: [List<Size>],
  start: ProofOnly<Barge>,
) fails Obstacle {
  proved require at < route.stops.size
    and at < orders.size
    and start.passes(self, route, at, orders)
  proved require are_first_of(@landings, orders[at])
  claim @arrival == old @arrival
  claim if succeeds and (old @landings).is_empty() {
    identical((old @barge).follow_landings(@landings, route.stops[at], route), some(@barge))
  }

  claim if succeeds {
    start.passes(self, route, at, orders) and are_all_of(@landings, orders[at])
  }

  claim if fails obstacle { start.meets(obstacle, route, orders) }

  for turn in @landings.size..orders[at].size {
    invariant @landings.size == turn and are_first_of(@landings, orders[at])

    // Sailing from the start would reach this very berth.
    invariant start.passes(self, route, at, orders)

    // The landings so far can be followed.
    invariant if (old @landings).is_empty() {
      identical((old @barge).follow_landings(@landings, route.stops[at], route), some(@barge))
    }

    proof meets_next(start, self, route, at, orders)
    @add_landing(route, at, orders[at][turn])
  }
}

// Moves on to the next berth, and returns the stay at this one.
fn Berth.leave(edit self, route: Route, at: Size) -> Stay fails Obstacle {
  claim if succeeds {
    result.arrival == old @arrival
      and result.landings == old @landings
      and @arrival == @barge.now
      and @landings.is_empty()
      and (old @barge).follow_departure(result.departure, route.stops[at], route) is some(across)
      and identical(
        across.safely_advanced(across.now + route.stops[at].minutes_at_sea, route.rain.showers),
        some(@barge),
      )
  }

  stay = Stay { arrival: @arrival, landings: @landings, departure: @barge.cross(route, at) }
  @barge.last_until(@barge.now + route.stops[at].minutes_at_sea, route.rain)
  self = Berth(@barge)
  stay
}

// Waits at the unloading place, if the trip ends after the barge arrives.
fn Berth.end_trip(edit self, route: Route) fails Obstacle {
  @barge.last_until(max(@arrival, route.trip_end), route.rain)
}

// The stays from some stop on, and each one's berth as its loading ends.
type Sailing { timetable: Timetable, berths: List<Berth> }

// Each stop's order has the positions of the loads to take there. If the berths at the first few
// stops are known, this resumes from the last of them.
fn Barge.sail(self, route: Route, orders: [List<Size>], known: [Berth]) -> Sailing fails Obstacle {
  spec skipped = max(known.size - 1, 0)

  proved require known.size <= route.stops.size and orders.size == route.stops.size
  proved require if known.last() is some(berth) {
    @passes(berth, route, skipped, orders) and are_first_of(berth.landings, orders[skipped])
  }

  claim if fails obstacle { @meets(obstacle, route, orders) }
  claim if succeeds { @gets_through(route, orders) }
  claim if succeeds and known.is_empty() { @can_follow(result.timetable, route) }
  claim if succeeds and known.is_empty() { takes(result.timetable.stays, orders) }
  claim if succeeds {
    skipped + result.berths.size == route.stops.size
      and @passes_each(result.berths, route, skipped, orders)
  }

  first = max(known.size - 1, 0)
  var berth = if known.is_empty() { Berth(self) } else { known[first] }
  var stays = List<Stay>(), berths = List<Berth>()
  for at in first..route.stops.size {
    invariant first + berths.size == at and @passes_each(berths, route, first, orders)
    invariant if at < route.stops.size {
      @passes(berth, route, at, orders) and are_first_of(berth.landings, orders[at])
    }

    invariant if at == route.stops.size {
      identical(@after_stops(route, orders, at), some(:moored(berth)))
    }

    invariant if known.is_empty() {
      stays.size == at
        and takes(stays, orders)
        and berth.landings.is_empty()
        and berth.arrival == berth.barge.now
        and identical(@follow_stays(stays, route), some(berth.barge))
    }

    berth.finish_loading(route, at, orders, proof_only(self))
    berths.push(berth)
    proof meets_next(self, berth, route, at, orders)
    stays.push(berth.leave(route, at))
  }

  berth.end_trip(route)
  Sailing { timetable: Timetable { stays, final_arrival: berth.arrival }, berths }
}
