// Tracks a waste barge's tilt and depth, for a planning tool that's written in C.

part choosing
part island
part loading
part passage
part round
part sailing
part ticking
part unloading

// These are only for claims.
part specs/choosing
part specs/following
part specs/island
part specs/limits
part specs/loading
part specs/queries
part specs/ticking
part specs/trying
part proofs/resting
part proofs/resuming
part proofs/sending_back
part proofs/skipping
part proofs/soundings

import ./src/bay { Bay, are_laid_out }
import ./src/channel { Channel, Clearance, Sounding, Window, are_in_order, covers }
import ./src/deck { Deck, Load, kg_in, unloading_undoes_loading }
import ./src/heap { Waste }
import ./src/hull { Balance, Flotation, Hull, Weight }
import ./src/input {
  checked_bays, checked_loads, checked_minute, checked_route, checked_showers, checked_tides,
  checked_wastes,
}
import ./src/limits { Breach, Limits }
import ./src/obstacle { Obstacle, RefusedLoad, TimedBreach }
import ./src/problem { Field, Problem }
import ./src/rain { Rain, Shower, all_run_forward, check_showers, is_dry }
import ./src/route { Route, Stop }
import ./src/tide { Tide, check_tides, is_hourly, is_table_for, tide_mm }
import ./src/units { Minute, max_wait_minutes }

// The fields are private, so C gets a handle, and can only move waste by the library's calls.
pub type Barge {
  hull: Hull,
  limits: Limits,
  deck: Deck,
  // It isn't a `Minute`, since a copy that sails a route may arrive after the last of those.
  now: Size,
}

// What's in one bay.
pub data HeapReport {
  height_mm: Int,
  // The kilograms of each kind of waste, not counting the rain that they've soaked up.
  kg: List<Size>,
  water_g: Size,
}

// Makes an empty barge. From here on, a bay or a kind of waste is named by its position in its
// list. `now` is from 0 to 1,000,000,000.
export fn Barge.new(
  hull: input.Hull,
  limits: input.Limits,
  bays: [input.Bay],
  wastes: [input.Waste],
  now: Int,
) -> Barge fails Problem {
  // It only fails if a number is out of range, the bays are badly laid out, or the hull is outside
  // the limits with no load.
  claim succeeds
    == (hull.checked() returns shape
      and limits.checked() returns allowed
      and checked_bays(bays) returns layout
      and checked_wastes(wastes) succeeds
      and checked_minute(:now, now) succeeds
      and are_laid_out(layout, shape)
      and allowed.hull_breach(shape.balance(Weight.at(0, 0, 0, 0))) is none)
  claim if succeeds {
    result.hull == hull.checked()
      and result.limits == limits.checked()
      and result.now == now
      and result.deck.bays == checked_bays(bays)
      and result.deck.wastes == checked_wastes(wastes)
      and result.deck.is_bare()
      and result.is_within_limits()
  }

  Barge.empty(
    hull.checked(),
    limits.checked(),
    checked_bays(bays),
    checked_wastes(wastes),
    checked_minute(:now, now),
  )
}

fn Barge.empty(hull: Hull, limits: Limits, bays: [Bay], wastes: [Waste], now: Minute) -> Barge
    fails Problem {
  for index, bay in bays {
    invariant are_laid_out(bays[..index], hull)

    if not bay.fits_on(hull) { fail :bay_off_deck(index) }
    if bays[..index].any(earlier => earlier.overlaps(bay)) { fail :bay_overlaps(index) }
  }

  barge = Barge { hull, limits, deck: Deck(bays, wastes), now }
  if barge.breach() is some(breach) { fail :unfit_when_empty(breach) }
  barge
}

// How the barge floats now: its corner depths, deck height and tilt.
export fn Barge.balance(self) -> Balance { @hull.balance(@deck.weight(@hull)) }

// The heap in each bay.
export fn Barge.heaps(self) -> List<HeapReport> {
  claim result.size == @deck.bays.size and every bay, report in result {
    report.height_mm == @deck.level_mm(bay)
      and report.kg == @deck.heaps[bay].kg
      and report.water_g == @deck.heaps[bay].water_g
  }

  List.filled_by(@deck.bays.size, bay => HeapReport {
    height_mm: @deck.height_mm(bay),
    kg: @deck.heaps[bay].kg,
    water_g: @deck.heaps[bay].water_g,
  })
}

// The first limit that the barge breaks now, if there is one.
export fn Barge.breach(self) -> Breach? {
  claim (result is none) == @is_within_limits()
  claim if result is some(breach) { @is_in_breach(breach) }
  claim if result is none { @hull.has_metacentric_height(@deck.weight(@hull), 150_000) }

  // Stepping stone, for `Barge.new`.
  claim if @deck.is_bare() {
    result == @limits.hull_breach(@hull.balance(Weight.at(0, 0, 0, 0)))
  }

  @breach_with(@balance())
}

// The same, for a caller that has already worked out the barge's balance.
fn Barge.breach_with(self, balance: Balance) -> Breach? {
  if @limits.hull_breach(balance) is some(breach) { return breach }
  for bay in 0..@deck.bays.size {
    if @deck.height_mm(bay) > @limits.max_heap_height_mm { return :heap_too_high }
  }

  if balance is :afloat(float)
      and @deck.heaps.any(heap => heap.runs_at(float.tilt_mm_per_m, @deck.wastes)) {
    return :waste_would_run
  }

  none
}

// The minute that the barge has been advanced to.
export fn Barge.minute(self) -> Size { @now }

// Runs one tick for each minute until the given one. Rain can't be refused, so it may leave the
// barge outside its limits, and `breach` then says so. `minute` is from 0 to 1,000,000,000.
// It can be at most `max_wait_minutes` ahead.
export fn Barge.advance_to(edit self, minute: Int, showers: [input.Shower]) fails Problem {
  // No waste appears or vanishes.
  claim every kind: Size { @deck.kg_of(kind) == (old @deck).kg_of(kind) }
  claim fails
    == (checked_minute(:minute, minute) fails
      or checked_showers(showers) fails
      or minute < old @now
      or showers.any(shower => shower.until < shower.from)
      or minute > old @now + 31 * 24 * 60)
  claim if fails { identical(self, old self) } else { @now == minute }
  claim @is_same_vessel(old self)

  // It lives through just the ticks that looking ahead foresees.
  claim if succeeds {
    identical((old self).advanced(minute, checked_showers(showers)), some(self))
  }

  until = checked_minute(:minute, minute)
  rain = Rain(checked_showers(showers))
  if until < @now { fail :in_the_past }
  check_showers(rain.showers)
  if until - @now > max_wait_minutes { fail :too_far_ahead(:advance) }

  var is_still = false
  while @now < until {
    spec before = self
    is_still = @step(until, rain, is_still)
    proof steps_as_foreseen(old self, before, self, rain.showers)
  }
}
