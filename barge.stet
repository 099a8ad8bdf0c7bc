// Tracks a waste barge's tilt and depth, for a planning tool that's written in C.

part island, passage

import ./src/bay { Bay }
import ./src/channel { Channel, Clearance, Sounding, Window, covers }
import ./src/deck { Deck, Parcel, kg_in }
import ./src/heap { Waste }
import ./src/hull { Balance, Hull }
import ./src/limits { Breach, Limits }
import ./src/problem { Problem }
import ./src/rain { Shower, check_showers, rain_during }
import ./src/tide { Tide, check_tides, tide_mm }
import ./src/units { Minute, max_wait_minutes }

// The fields are private, so C gets a handle, and can only add waste by `load`.
pub type Barge { hull: Hull, limits: Limits, deck: Deck, now: Minute }

// Parcels that come aboard together or not at all.
pub data Load { parcels: List<Parcel> }

// What's in one bay.
pub data HeapReport {
  height_mm: Int,
  // The kilograms of each kind of waste, not counting the rain that they've soaked up.
  kg: List<Size>,
  water_g: Size,
}

// Makes an empty barge. From here on, a bay or a kind of waste is named by its position in its
// list.
export fn Barge.new(hull: Hull, limits: Limits, bays: [Bay], wastes: [Waste], now: Minute) -> Barge
    fails Problem {
  for index, bay in bays {
    if not bay.fits_on(hull) { fail :bay_off_deck(index) }
    if bays[..index].any(earlier => earlier.overlaps(bay)) { fail :bay_overlaps(index) }
  }

  barge = Barge { hull, limits, deck: Deck(bays, wastes), now }
  if barge.breach() is some(breach) { fail :unfit_when_empty(breach) }
  barge
}

// How the barge floats now: its corner depths, deck height and tilt.
export fn Barge.balance(self) -> Balance { @hull.balance(@deck.weight(@hull)) }

// The heap in each bay.
export fn Barge.heaps(self) -> List<HeapReport> {
  List.filled_by(@deck.bays.size, bay => HeapReport {
    height_mm: @deck.height_mm(bay),
    kg: @deck.heaps[bay].kg,
    water_g: @deck.heaps[bay].water_g,
  })
}

spec fn Barge.is_within_limits(self) -> Bool {
  @balance() is :afloat(float)
    and float.tilt_mm_per_m <= @limits.max_tilt_mm_per_m
    and float.corners.all().all(depth => @hull.side_mm - depth >= @limits.min_deck_height_mm)
    and every bay in 0..@deck.bays.size { @deck.height_mm(bay) <= @limits.max_heap_height_mm }
}

// The first limit that the barge breaks now, if there is one.
export fn Barge.breach(self) -> Breach? {
  claim (result is none) == @is_within_limits()

  if @limits.hull_breach(@balance()) is some(breach) { return breach }
  for bay in 0..@deck.bays.size {
    if @deck.height_mm(bay) > @limits.max_heap_height_mm { return :heap_too_high }
  }

  none
}

// Takes a load aboard and returns none, or refuses it and returns the limit that it would break,
// as it lands or while it slumps.
export fn Barge.load(edit self, load: Load) -> Breach? fails Problem {
  // A load comes aboard whole and within the limits, or nothing changes.
  claim if succeeds and result is none {
    @is_within_limits() and every kind: Size {
      @deck.kg_of(kind) == (old @deck).kg_of(kind) + kg_in(load.parcels, kind)
    }
  } else {
    identical(self, old self)
  }

  // It's taken exactly when the barge would stay within them for as long as it slumps.
  claim if succeeds and load.parcels.sum(parcel => parcel.kg) <= @hull.max_displacement_kg() {
    (result is none) == (old self).carrying(load).stays_within_limits()
  }

  claim if succeeds and result is none { @stays_within_limits() }

  @check_parcels(load)

  // This comes first so that no number of parcels can overflow a heap's measurements.
  if load.parcels.sum(parcel => parcel.kg) > @hull.max_displacement_kg() { return :upset(:awash) }

  loaded = @carrying(load)
  if loaded.breach_before_rest() is some(breach) { return breach }
  self = loaded
  none
}

fn Barge.carrying(self, load: Load) -> Barge {
  var loaded = self
  loaded.deck.add(load.parcels)
  loaded
}

fn Barge.check_parcels(self, load: Load) fails Problem {
  for parcel in load.parcels {
    if parcel.bay >= @deck.bays.size { fail :unknown_bay(parcel.bay) }
    if parcel.kind >= @deck.wastes.size { fail :unknown_kind(parcel.kind) }
  }
}

// The first limit that the barge breaks between now and when its heaps stop sliding.
fn Barge.breach_before_rest(self) -> Breach? {
  claim if result is none { @is_within_limits() }
  claim (result is none) == @stays_within_limits()

  var future = copy self
  spec var slumps = 0
  loop {
    invariant slumps >= 0 and identical(@after_slumps(slumps), some(future))
    invariant every earlier in 0..slumps { @is_fit_after_slumps(earlier) }

    if future.breach() is some(breach) {
      prove not @is_fit_after_slumps(Slumps { count: slumps }.count)
      return breach
    }

    prove @is_fit_after_slumps(slumps)
    if not future.deck.slump() {
      prove every later: Slumps {
        later.count < slumps or identical(@after_slumps(later.count), @after_slumps(slumps))
      } by {
        rest_lasts(self, slumps, later.count)
      }

      return none
    }

    spec slumps += 1
  }
}

// This is only for `after_slumps`, since a claim can't call a method that edits.
fn Barge.slumped(self) -> Barge? {
  var next = self
  _ = next.deck.slump()
  next
}

spec fn Barge.after_slumps(self, slumps: Int) -> Barge? {
  if slumps <= 0 { return self }
  (try @after_slumps(slumps - 1)).slumped()
}

spec fn Barge.is_fit_after_slumps(self, slumps: Int) -> Bool {
  @after_slumps(slumps) is some(future) and future.breach() is none
}

// A number of slumps, with no upper limit.
spec data Slumps { count: Int }

spec fn Barge.stays_within_limits(self) -> Bool {
  every slumps: Slumps { slumps.count < 0 or @is_fit_after_slumps(slumps.count) }
}

// Once a slump moves nothing, no later one does.
proof fn rest_lasts(barge: Barge, rest: Int, later: Int) {
  require rest >= 0 and identical(barge.after_slumps(rest + 1), barge.after_slumps(rest))
  claim later < rest or identical(barge.after_slumps(later), barge.after_slumps(rest))

  if later > rest { rest_lasts(barge, rest, later - 1) }
}

// The minute that the barge has been advanced to.
export fn Barge.minute(self) -> Minute { @now }

// Runs one tick for each minute until the given one. Rain can't be refused, so it may leave the
// barge outside its limits, and `breach` then says so.
export fn Barge.advance_to(edit self, minute: Minute, showers: [Shower]) fails Problem {
  // No waste appears or vanishes.
  claim every kind: Size { @deck.kg_of(kind) == (old @deck).kg_of(kind) }
  claim fails == (minute < old @now or showers.any(shower => shower.until < shower.from))
  claim if fails { identical(self, old self) } else { @now == minute }

  if minute < @now { fail :in_the_past }
  check_showers(showers)
  while @now < minute { @tick(showers) }
}

// The hull needs no step of its own, since its balance is always worked out from the deck.
fn Barge.tick(edit self, showers: [Shower]) {
  _ = @deck.slump()
  @deck.soak(rain_during(showers, @now))
  @now += 1
}
