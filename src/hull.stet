// Works out how a box-shaped hull floats under a given weight.
//
// This is the metacentric method: along each axis, the slope is the weight's moment divided by the
// hull's stiffness. While the waterline stays on the hull's four sides, that overstates the tilt a
// little, which is the safe direction. Beyond that it would understate it, so no depths are given.

part specs/hull

import ./units {
  Distance, Kilograms, Length, Offset, divide_outward, grams_per_kg, microns_per_mm, mm_per_meter,
}

pub type Span = Int where 1000 <= it <= 200_000
pub type HullWeight = Kilograms where it >= 1

// An `input.Hull` whose numbers are in range.
pub data Hull {
  length_mm: Span,
  beam_mm: Span,
  side_mm: Length,
  empty_kg: HullWeight,
  center_forward_mm: Offset,
  center_height_mm: Distance,
}

// How far each corner of the bottom is below the waterline, rounded up.
pub data Corners {
  bow_port_mm: Int,
  bow_starboard_mm: Int,
  stern_port_mm: Int,
  stern_starboard_mm: Int,
}

pub data Flotation {
  corners: Corners,
  deepest_mm: Int,
  // The height of the deck's lowest corner above the water.
  deck_height_mm: Int,
  // The deck's steepest slope, from heel and trim together, rounded up.
  tilt_mm_per_m: Int,
}

// Why a hull has no depths to report: it's top-heavy, with under 150 mm of metacentric height along
// or across, a corner of its deck is under water, or a corner of its bottom is out of the water.
pub type Upset = unstable | awash | corner_lifted

pub type Balance = afloat(Flotation) | upset(Upset)

// A mass, with its moments about the middle of the hull's bottom, in gram-microns.
pub data Weight { grams: i128, forward: i128, starboard: i128, up: i128 }

// Warm lagoon water is lighter than the textbook's 1,025, so a barge sits deeper in it.
const seawater_kg_per_m3 = 1022

// With less than this, a small weight in the wrong place could roll the barge over.
const min_metacentric_height_mm = 150

// A mass whose center is at the given place, in microns.
pub fn Weight.at(grams: i128, forward: i128, starboard: i128, up: i128) -> Weight {
  Weight { grams, forward: grams * forward, starboard: grams * starboard, up: grams * up }
}

pub fn Weight.plus(self, other: Weight) -> Weight {
  Weight {
    grams: @grams + other.grams,
    forward: @forward + other.forward,
    starboard: @starboard + other.starboard,
    up: @up + other.up,
  }
}

pub fn Hull.balance(self, cargo: Weight) -> Balance {
  // It's top-heavy with under 150 mm of metacentric height, and rounding adds at most a micron.
  claim match result {
    :afloat(_) => @has_metacentric_height(cargo, 150_000)
    :upset(:unstable) => cargo.grams < 0 or not @has_metacentric_height(cargo, 150_001)
    :upset(_) => cargo.grams < 0 or @has_metacentric_height(cargo, 150_000)
  }

  // The deepest corner is the deepest of all four, and the deck's height is measured there.
  claim if result is :afloat(float) {
    float.corners.all().has(float.deepest_mm)
      and float.corners.all().all(depth => depth <= float.deepest_mm)
      and float.deck_height_mm == @side_mm - float.deepest_mm
  }

  // Both diagonals agree with Archimedes. Halfway along each, the depth is the one that displaces
  // the barge's weight, but for rounding up.
  claim if result is :afloat(float) {
    grams = @empty_kg * 1000 + cargo.grams
    @displaces(grams, float.corners.bow_port_mm, float.corners.stern_starboard_mm)
      and @displaces(grams, float.corners.bow_starboard_mm, float.corners.stern_port_mm)
  }

  // It never leans away from the weight, and is only called level if that's exactly centered.
  claim if result is :afloat(float) {
    forward = @empty_kg * @center_forward_mm * 1_000_000 + cargo.forward
    leans_with(forward, float.corners.bow_port_mm - float.corners.stern_port_mm)
      and leans_with(forward, float.corners.bow_starboard_mm - float.corners.stern_starboard_mm)
      and leans_with(cargo.starboard, float.corners.bow_starboard_mm - float.corners.bow_port_mm)
      and leans_with(
        cargo.starboard,
        float.corners.stern_starboard_mm - float.corners.stern_port_mm,
      )
      and (float.tilt_mm_per_m == 0) == (forward == 0 and cargo.starboard == 0)
  }

  // Stepping stone: this is why `Barge.load` can refuse such a weight without balancing it.
  claim if @is_sunk_by(@empty_kg + cargo.grams / 1000) and cargo.grams >= 0 { result is :upset(_) }

  // Depths are only given while the waterline is on the hull's sides.
  claim if result is :afloat(float) { float.corners.all().all(depth => 0 <= depth <= @side_mm) }

  (along, across) = @stability(cargo) else return :upset(:unstable)
  weight = @empty_weight().plus(cargo)
  draft = @mean_draft(weight.grams)
  bow = dip(weight.forward, along, @length_mm)
  starboard = dip(weight.starboard, across, @beam_mm)

  lean = bow.abs() + starboard.abs()
  if draft + lean > @side_mm * microns_per_mm { return :upset(:awash) }
  if lean > draft { return :upset(:corner_lifted) }

  prove draft * @nanograms_per_micron() <= @side_mm * 1000 * @nanograms_per_micron()

  deepest_mm = whole_mm(draft + lean)
  corners = Corners {
    bow_port_mm: whole_mm(draft + bow - starboard),
    bow_starboard_mm: whole_mm(draft + bow + starboard),
    stern_port_mm: whole_mm(draft - bow - starboard),
    stern_starboard_mm: whole_mm(draft - bow + starboard),
  }

  proof near_the_draft(self, weight.grams, draft, corners.bow_port_mm, corners.stern_starboard_mm)
  proof near_the_draft(self, weight.grams, draft, corners.bow_starboard_mm, corners.stern_port_mm)

  :afloat(Flotation {
    corners,
    deepest_mm,
    deck_height_mm: @side_mm - deepest_mm,
    tilt_mm_per_m: @tilt(bow, starboard),
  })
}

// Its stiffness along and across, or none if it's top-heavy.
fn Hull.stability(self, cargo: Weight) -> (i128, i128)? {
  claim if result is not none and @empty_kg * 1000 + cargo.grams >= 0 {
    @has_metacentric_height(cargo, 150_000)
  }

  claim if result is none and cargo.grams >= 0 { not @has_metacentric_height(cargo, 150_001) }

  weight = @empty_weight().plus(cargo)
  (along, across) = (@stiffness(@length_mm, weight), @stiffness(@beam_mm, weight))
  least = weight.grams * min_metacentric_height_mm * microns_per_mm
  if along < least or across < least { none } else { (along, across) }
}

// No more than this can float, with the hull's own weight included.
pub fn Hull.max_displacement_kg(self) -> Int {
  claim not @is_sunk_by(result) and @is_sunk_by(result + 1)

  (seawater_kg_per_m3 * @length_mm * @beam_mm * @side_mm) / 1_000_000_000
}

fn Hull.empty_weight(self) -> Weight {
  forward = @center_forward_mm * microns_per_mm
  Weight.at(@empty_kg * grams_per_kg, forward, 0, @center_height_mm * microns_per_mm)
}

// The weight of the water that the hull displaces for each micron that it sinks.
fn Hull.nanograms_per_micron(self) -> i128 { seawater_kg_per_m3 * @length_mm * @beam_mm }

// The depth amidships in microns, rounded up.
fn Hull.mean_draft(self, grams: i128) -> i128 {
  divide_outward(grams * 1_000_000_000, @nanograms_per_micron())
}

// The mass times the metacentric height along the length or the beam, in gram-microns, rounded
// down.
fn Hull.stiffness(self, span_mm: Span, weight: Weight) -> i128 {
  // The hull never seems stiffer than it is. Both sides are scaled up to be whole numbers.
  spec per_micron = 1022 * @length_mm * @beam_mm
  claim if weight.grams >= 0 {
    (result + weight.up) * 12_000 * per_micron
      <= per_micron * per_micron * span_mm * span_mm
        + 6000 * weight.grams * weight.grams * 1_000_000_000
  }

  // Nor does it seem to have a micron less of metacentric height.
  claim if weight.grams >= 1000 {
    (result + weight.grams + weight.up) * 12_000 * per_micron
      > per_micron * per_micron * span_mm * span_mm
        + 6000 * weight.grams * weight.grams * 1_000_000_000
  }

  waterplane = @nanograms_per_micron() * span_mm * span_mm / 12_000
  buoyancy = weight.grams * (@mean_draft(weight.grams) - 1) / 2

  proof rounds_stiffness_down(
    per_micron,
    span_mm,
    weight.grams,
    @mean_draft(weight.grams),
    waterplane,
    buoyancy,
  )
  waterplane + buoyancy - weight.up
}

// How many microns a moment pushes one end of a span down.
fn dip(moment: i128, stiffness: i128, span_mm: Span) -> i128 {
  require stiffness > 0
  claim (result > 0) == (moment > 0) and (result < 0) == (moment < 0)
  claim (result.abs() - 1) * stiffness < moment.abs() * span_mm * 500 <= result.abs() * stiffness

  divide_outward(moment * (span_mm * microns_per_mm / 2), stiffness)
}

// The deck's steepest slope, given how many microns the bow and the starboard side dip.
fn Hull.tilt(self, bow: i128, starboard: i128) -> Int {
  claim (result == 0) == (bow == 0 and starboard == 0)

  // It's the least whole number that covers both slopes together.
  spec along = microns_per_meter(bow, @length_mm)
  spec across = microns_per_meter(starboard, @beam_mm)
  claim along * along + across * across <= (1000 * result) * (1000 * result)
  claim result == 0
    or (1000 * result - 1000) * (1000 * result - 1000) < along * along + across * across

  trim = divide_outward(2 * bow * mm_per_meter, @length_mm)
  heel = divide_outward(2 * starboard * mm_per_meter, @beam_mm)
  square = Int(trim * trim + heel * heel)
  root = square.isqrt()
  steepest = if root * root < square { root + 1 } else { root }

  prove trim.abs() == along and heel.abs() == across
  prove square == along * along + across * across
  proof squares_keep_order(steepest, 1000 * whole_mm(steepest))
  proof squares_keep_order(1000 * whole_mm(steepest) - 1000, steepest - 1)
  whole_mm(steepest)
}

fn whole_mm(microns: i128) -> Int { Int(microns).ceil_div(microns_per_mm) }
