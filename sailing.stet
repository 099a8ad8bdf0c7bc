// Sails a copy of the barge along a route, to find its times or the first obstacle.

part of barge

// A load to take, by its position in its stop's list, and the minute that it lands.
pub data Landing { load: Size, minute: Int }

pub data Departure {
  // The first minute when the crossing is clear.
  minute: Int,
  // How the barge floats at that minute.
  flotation: Flotation,
  clearance: Clearance,
}

// What happens at one stop. The landings are in order.
pub data Stay { arrival: Int, landings: List<Landing>, departure: Departure }

// It has a stay for each stop.
pub data Timetable { stays: List<Stay>, final_arrival: Int }

// Checks a barge's limits at each minute as time passes.
type Watch {
  barge: Barge,
  flotation: Flotation,
  // The last tick left the deck alone, so nothing has to be worked out until it rains.
  is_still: Bool,
}

fn Watch.new(take barge: Barge) -> Watch fails Obstacle {
  Watch { flotation: barge.safe_flotation(), barge, is_still: false }
}

fn Watch.tick(edit self, showers: [Shower]) fails Obstacle {
  rain = rain_during(showers, @barge.now)
  if rain > 0 or not @is_still { @is_still = not @barge.deck.tick(rain) }
  @barge.now += 1
  if not @is_still { @flotation = @barge.safe_flotation() }
}

fn Barge.safe_flotation(self) -> Flotation fails Obstacle {
  balance = @balance()
  if @breach_with(balance) is some(breach) {
    fail :over_limit(TimedBreach { breach, minute: @now })
  }

  :afloat(flotation) = balance else panic("a barge with no breach is afloat")
  flotation
}

// Advances to a minute, if no limit is broken from now through then.
fn Barge.last_until(edit self, minute: Int, showers: [Shower]) fails Obstacle {
  var watch = Watch(self)
  while watch.barge.now < minute { watch.tick(showers) }
  self = watch.barge
}

// Lands some of a stop's loads in order, and advances to the end of the loading.
fn Barge.load_up(edit self, route: Route, at: Size, order: [Size]) -> List<Landing> fails Obstacle {
  stop = route.stops[at]
  var landings = List<Landing>()

  // A breach counts even if the first load would put it right.
  @last_until(@now, route.showers)
  for load in order {
    if @land(stop.loads[load].load) is some(breach) {
      fail :refused(RefusedLoad { stop: at, load, breach })
    }

    landings.push(Landing { load, minute: @now })
    @last_until(@now + stop.minutes_per_load, route.showers)
  }

  landings
}

// Leaves a stop at the first chance, and advances to the far end of its channel.
fn Barge.cross(edit self, route: Route, at: Size) -> Departure fails Obstacle {
  stop = route.stops[at]
  var watch = Watch(self), flotations = List<Flotation>(), soundings = List<Sounding>()

  // The deck changes alike at the jetty and under way. So time only has to run forward once, and
  // each minute settles the crossing that would end then.
  for minute in @now..stop.latest + stop.channel.minutes + 1 {
    if minute > @now { watch.tick(route.showers) }
    flotations.push(watch.flotation)
    soundings.push(Sounding {
      deepest_mm: watch.flotation.deepest_mm,
      tide_mm: tide_mm(route.tides, minute),
    })

    if Size.of(minute - stop.channel.minutes - @now) is some(wait)
        and stop.channel.clearance(soundings, wait) is some(clearance)
        and clearance.is_enough() {
      departure = Departure { minute: @now + wait, flotation: flotations[wait], clearance }
      self = watch.barge
      return departure
    }
  }

  fail :no_departure(at)
}

// Each stop's order has the positions of the loads to take there.
fn Barge.sail(self, route: Route, orders: [List<Size>]) -> Timetable fails Obstacle {
  var barge = copy self, stays = List<Stay>()
  for at, stop in route.stops {
    arrival = barge.now
    landings = barge.load_up(route, at, orders[at])
    stays.push(Stay { arrival, landings, departure: barge.cross(route, at) })
    barge.last_until(barge.now + stop.minutes_at_sea, route.showers)
  }

  final_arrival = barge.now
  barge.last_until(max(final_arrival, route.trip_end), route.showers)
  Timetable { stays, final_arrival }
}
