// What a caller passes in. Each number here is a plain Int, because a value from C that breaks a
// `where` aborts the process. `checked` gives the library's own record of the same name, whose
// fields have ranges, or else a `Problem`. Each one claims to succeed exactly when there's such a
// record with the caller's numbers. The comments on these types are what the header shows.

import ./bay
import ./channel { CrossingTime }
import ./deck
import ./heap { Absorbency, Bulk }
import ./hull { HullWeight, Span }
import ./limits
import ./problem { Field, Place, Problem }
import ./rain { Rain, RainRate }
import ./route { LoadingTime, Route, SeaTime }
import ./tide
import ./units { Distance, ForecastMinute, Kilograms, Length, Minute, Offset, Slope }

pub data Hull {
  length_mm: Int,          // From 1,000 to 200,000.
  beam_mm: Int,            // From 1,000 to 200,000.
  // From the bottom to the deck.
  side_mm: Int,            // From 1 to 200,000.
  empty_kg: Int,           // From 1 to 1,000,000,000.
  // How far forward of amidships the empty barge's center of gravity is. It's on the centerline.
  center_forward_mm: Int,  // From -200,000 to 200,000.
  // How far above the bottom that center is.
  center_height_mm: Int,   // From 0 to 200,000.
}

pub fn Hull.checked(self) -> hull.Hull fails Problem {
  claim never panics
  claim every valid: hull.Hull {
    (succeeds and result == valid)
      == (valid.length_mm == @length_mm
        and valid.beam_mm == @beam_mm
        and valid.side_mm == @side_mm
        and valid.empty_kg == @empty_kg
        and valid.center_forward_mm == @center_forward_mm
        and valid.center_height_mm == @center_height_mm)
  }

  place = Place.hull
  hull.Hull {
    length_mm: Span.of(@length_mm) else fail place.bad(:length_mm, @length_mm),
    beam_mm: Span.of(@beam_mm) else fail place.bad(:beam_mm, @beam_mm),
    side_mm: Length.of(@side_mm) else fail place.bad(:side_mm, @side_mm),
    empty_kg: HullWeight.of(@empty_kg) else fail place.bad(:empty_kg, @empty_kg),
    center_forward_mm: Offset.of(@center_forward_mm)
      else fail place.bad(:center_forward_mm, @center_forward_mm),
    center_height_mm: Distance.of(@center_height_mm)
      else fail place.bad(:center_height_mm, @center_height_mm),
  }
}

pub data Limits {
  max_tilt_mm_per_m: Int,   // From 1 to 100,000.
  // The least height above the water for any corner of the deck.
  min_deck_height_mm: Int,  // From 0 to 200,000.
  // The greatest height above the deck for any heap.
  max_heap_height_mm: Int,  // From 1 to 200,000.
}

pub fn Limits.checked(self) -> limits.Limits fails Problem {
  claim never panics
  claim every valid: limits.Limits {
    (succeeds and result == valid)
      == (valid.max_tilt_mm_per_m == @max_tilt_mm_per_m
        and valid.min_deck_height_mm == @min_deck_height_mm
        and valid.max_heap_height_mm == @max_heap_height_mm)
  }

  place = Place.limits
  limits.Limits {
    max_tilt_mm_per_m: Slope.of(@max_tilt_mm_per_m)
      else fail place.bad(:max_tilt_mm_per_m, @max_tilt_mm_per_m),
    min_deck_height_mm: Distance.of(@min_deck_height_mm)
      else fail place.bad(:min_deck_height_mm, @min_deck_height_mm),
    max_heap_height_mm: Length.of(@max_heap_height_mm)
      else fail place.bad(:max_heap_height_mm, @max_heap_height_mm),
  }
}

// A rectangle of deck that holds one heap. Its place is that of its aft port corner.
pub data Bay {
  from_stern_mm: Int,  // From 0 to 200,000.
  from_port_mm: Int,   // From 0 to 200,000.
  length_mm: Int,      // From 1 to 200,000.
  width_mm: Int,       // From 1 to 200,000.
  // The height of the wall around it, or 0. Waste only slides out over the top.
  wall_mm: Int = 0,    // From 0 to 200,000.
}

pub fn Bay.checked(self, index: Size) -> bay.Bay fails Problem {
  claim never panics
  claim every valid: bay.Bay {
    (succeeds and result == valid)
      == (valid.from_stern_mm == @from_stern_mm
        and valid.from_port_mm == @from_port_mm
        and valid.length_mm == @length_mm
        and valid.width_mm == @width_mm
        and valid.wall_mm == @wall_mm)
  }

  place = Place.bay(index)
  bay.Bay {
    from_stern_mm: Distance.of(@from_stern_mm) else fail place.bad(:from_stern_mm, @from_stern_mm),
    from_port_mm: Distance.of(@from_port_mm) else fail place.bad(:from_port_mm, @from_port_mm),
    length_mm: Length.of(@length_mm) else fail place.bad(:length_mm, @length_mm),
    width_mm: Length.of(@width_mm) else fail place.bad(:width_mm, @width_mm),
    wall_mm: Distance.of(@wall_mm) else fail place.bad(:wall_mm, @wall_mm),
  }
}

// One kind of waste.
pub data Waste {
  // The room that it takes, which is also its milliliters per kilogram.
  liters_per_tonne: Int,  // From 1 to 100,000.
  // The steepest slope that it stands at without sliding.
  repose_mm_per_m: Int,   // From 1 to 100,000.
  // The grams of rain that each kilogram of it can soak up.
  absorbs_g_per_kg: Int,  // From 0 to 10,000.
}

pub fn Waste.checked(self, index: Size) -> heap.Waste fails Problem {
  claim never panics
  claim every valid: heap.Waste {
    (succeeds and result == valid)
      == (valid.liters_per_tonne == @liters_per_tonne
        and valid.repose_mm_per_m == @repose_mm_per_m
        and valid.absorbs_g_per_kg == @absorbs_g_per_kg)
  }

  place = Place.waste(index)
  heap.Waste {
    liters_per_tonne: Bulk.of(@liters_per_tonne)
      else fail place.bad(:liters_per_tonne, @liters_per_tonne),
    repose_mm_per_m: Slope.of(@repose_mm_per_m)
      else fail place.bad(:repose_mm_per_m, @repose_mm_per_m),
    absorbs_g_per_kg: Absorbency.of(@absorbs_g_per_kg)
      else fail place.bad(:absorbs_g_per_kg, @absorbs_g_per_kg),
  }
}

// Some waste of one kind, for one bay. Both are positions in the lists that the barge was made
// with.
pub data Parcel {
  bay: Int,   // From 0 to 2^56.
  kind: Int,  // From 0 to 2^56.
  kg: Int,    // From 0 to 1,000,000,000.
}

fn Parcel.checked(self, place: Place) -> deck.Parcel fails Problem {
  claim never panics
  claim every valid: deck.Parcel {
    (succeeds and result == valid)
      == (valid.bay == @bay and valid.kind == @kind and valid.kg == @kg)
  }

  deck.Parcel {
    bay: Size.of(@bay) else fail place.bad(:bay, @bay),
    kind: Size.of(@kind) else fail place.bad(:kind, @kind),
    kg: Kilograms.of(@kg) else fail place.bad(:kg, @kg),
  }
}

// Parcels that come aboard, or go ashore, together or not at all.
pub data Load { parcels: List<Parcel> }

// It has an index if it's one of a list of loads.
pub fn Load.checked(self, index: Size?) -> deck.Load fails Problem {
  deck.Load { parcels: check_each(@parcels, (parcel, at) => parcel.checked(:parcel(at, index))) }
}

pub data Channel {
  // The depth below chart datum at its shallowest. It's negative if the channel dries.
  depth_mm: Int,   // From -200,000 to 200,000.
  // The water that has to be left under the deepest corner, for swell and for errors in the chart.
  margin_mm: Int,  // From 0 to 200,000.
  // The time from leaving the jetty to being clear of the reef.
  minutes: Int,    // From 1 to 1,440.
}

pub fn Channel.checked(self) -> channel.Channel fails Problem {
  claim never panics
  claim every valid: channel.Channel {
    (succeeds and result == valid)
      == (valid.depth_mm == @depth_mm
        and valid.margin_mm == @margin_mm
        and valid.minutes == @minutes)
  }

  place = Place.channel
  channel.Channel {
    depth_mm: Offset.of(@depth_mm) else fail place.bad(:depth_mm, @depth_mm),
    margin_mm: Distance.of(@margin_mm) else fail place.bad(:margin_mm, @margin_mm),
    minutes: CrossingTime.of(@minutes) else fail place.bad(:minutes, @minutes),
  }
}

// The sea's height above chart datum. Between two readings it follows a straight line.
pub data Tide {
  minute: Int,     // From -1,000,000,000 to 1,000,000,000.
  height_mm: Int,  // From -200,000 to 200,000.
}

pub fn Tide.checked(self, index: Size) -> tide.Tide fails Problem {
  claim never panics
  claim every valid: tide.Tide {
    (succeeds and result == valid) == (valid.minute == @minute and valid.height_mm == @height_mm)
  }

  place = Place.tide(index)
  tide.Tide {
    minute: ForecastMinute.of(@minute) else fail place.bad(:minute, @minute),
    height_mm: Offset.of(@height_mm) else fail place.bad(:height_mm, @height_mm),
  }
}

// Steady rain from the start of one minute to the start of another. Showers that overlap add up.
pub data Shower {
  from: Int,              // From -1,000,000,000 to 1,000,000,000.
  until: Int,             // From -1,000,000,000 to 1,000,000,000.
  microns_per_hour: Int,  // From 0 to 10,000,000.
}

pub fn Shower.checked(self, index: Size) -> rain.Shower fails Problem {
  claim never panics
  claim every valid: rain.Shower {
    (succeeds and result == valid)
      == (valid.from == @from
        and valid.until == @until
        and valid.microns_per_hour == @microns_per_hour)
  }

  place = Place.shower(index)
  rain.Shower {
    from: ForecastMinute.of(@from) else fail place.bad(:from, @from),
    until: ForecastMinute.of(@until) else fail place.bad(:until, @until),
    microns_per_hour: RainRate.of(@microns_per_hour)
      else fail place.bad(:microns_per_hour, @microns_per_hour),
  }
}

// The tides have to be in order, and to run from the present to the end of the last crossing, with
// at most 60 minutes between readings in that time.
pub data Forecast { tides: [Tide], showers: [Shower] }

// An urgent load is offered a place ahead of the others, at whichever stops they are.
pub data StopLoad { load: Load, is_urgent: Bool = false }

fn StopLoad.checked(self, index: Size) -> route.StopLoad fails Problem {
  route.StopLoad { load: @load.checked(index), is_urgent: @is_urgent }
}

// One island on a route.
pub data Stop {
  loads: List<StopLoad>,
  // The time that passes after each load lands.
  minutes_per_load: Int,  // From 0 to 1,440.
  // The channel that the barge leaves by.
  channel: Channel,
  // The latest departure.
  latest: Int,          // From 0 to 1,000,000,000.
  // The time from the end of the channel to the next stop, or to the unloading place.
  minutes_at_sea: Int,  // From 0 to 10,080.
}

fn Stop.checked(self) -> route.Stop fails Problem {
  claim succeeds
    == ((every index, given in @loads { given.load.checked(index) succeeds })
      and 0 <= @minutes_per_load <= 24 * 60
      and @channel.checked() succeeds
      and 0 <= @latest <= 1_000_000_000
      and 0 <= @minutes_at_sea <= 7 * 24 * 60)
  claim if succeeds {
    result.minutes_per_load == @minutes_per_load
      and result.channel == @channel.checked()
      and result.latest == @latest
      and result.minutes_at_sea == @minutes_at_sea
      and result.loads.size == @loads.size
      and every index, given in @loads {
        result.loads[index].load == given.load.checked(index)
          and result.loads[index].is_urgent == given.is_urgent
      }
  }

  place = Place.stop
  route.Stop {
    loads: check_each(@loads, (given, index) => given.checked(index)),
    minutes_per_load: LoadingTime.of(@minutes_per_load)
      else fail place.bad(:minutes_per_load, @minutes_per_load),
    channel: @channel.checked(),
    latest: Minute.of(@latest) else fail place.bad(:latest, @latest),
    minutes_at_sea: SeaTime.of(@minutes_at_sea)
      else fail place.bad(:minutes_at_sea, @minutes_at_sea),
  }
}

pub fn checked_route(stops: [Stop], forecast: Forecast, trip_end: Int) -> Route fails Problem {
  // The claims of `plan_route` are about the route, so it has to be just what the caller gave.
  claim succeeds
    == ((every stop in stops { stop.checked() succeeds })
      and checked_tides(forecast.tides) succeeds
      and checked_showers(forecast.showers) succeeds
      and checked_minute(:trip_end, trip_end) succeeds)
  claim if succeeds {
    result.stops.size == stops.size
      and (every at, stop in stops { result.stops[at] == stop.checked() })
      and result.tides == checked_tides(forecast.tides)
      and result.rain.showers == checked_showers(forecast.showers)
      and result.trip_end == trip_end
  }

  Route {
    stops: check_each(stops, (given, index) => given.checked() catch problem {
      fail problem.at_stop(index)
    }),
    tides: checked_tides(forecast.tides),
    rain: Rain(checked_showers(forecast.showers)),
    trip_end: checked_minute(:trip_end, trip_end),
  }
}

pub fn checked_minute(name: Field, minute: Int) -> Minute fails Problem {
  claim never panics
  claim if 0 <= minute <= 1_000_000_000 { succeeds and result == minute } else { fails }

  Minute.of(minute) else fail Place.argument.bad(name, minute)
}

pub fn checked_bays(bays: [Bay]) -> List<bay.Bay> fails Problem {
  check_each(bays, (given, index) => given.checked(index))
}

pub fn checked_wastes(wastes: [Waste]) -> List<heap.Waste> fails Problem {
  check_each(wastes, (given, index) => given.checked(index))
}

pub fn checked_loads(loads: [Load]) -> List<deck.Load> fails Problem {
  check_each(loads, (given, index) => given.checked(index))
}

pub fn checked_tides(tides: [Tide]) -> List<tide.Tide> fails Problem {
  check_each(tides, (given, index) => given.checked(index))
}

pub fn checked_showers(showers: [Shower]) -> List<rain.Shower> fails Problem {
  check_each(showers, (given, index) => given.checked(index))
}

fn check_each<Given, Valid: Owned>(
  items: [Given],
  check: fn(Given, Size) -> Valid fails Problem,
) -> List<Valid> fails Problem {
  claim succeeds == every index, item in items { check(item, index) succeeds }
  claim if succeeds {
    result.size == items.size
      and every index, item in items { identical(result[index], check(item, index)) }
  }

  var valid = List<Valid>()
  for index, item in items { valid.push(check(item, index)) }
  valid
}
