// Says, for claims, what it is for a hull to float.

part of hull

pub spec fn Corners.all(self) -> [Int] {
  [@bow_port_mm, @bow_starboard_mm, @stern_port_mm, @stern_starboard_mm]
}

// The mean of two depths is at least the level draft for that weight, and under a millimeter more.
spec fn Hull.displaces(self, grams: Int, one_mm: Int, other_mm: Int) -> Bool {
  mean_microns = 500 * (one_mm + other_mm)
  nanograms_per_micron = 1022 * @length_mm * @beam_mm
  (mean_microns - 1000) * nanograms_per_micron
    < grams * 1_000_000_000
    <= mean_microns * nanograms_per_micron
}

spec fn leans_with(moment: Int, dip_mm: Int) -> Bool {
  if moment > 0 { dip_mm >= 0 } else if moment < 0 { dip_mm <= 0 } else { dip_mm == 0 }
}

// The metacenter is at least so many microns above the center of gravity, both along and across.
// It's draft / 2 + span * span / (12 * draft) above the bottom. Nothing here is rounded, since both
// sides are scaled up to be whole numbers.
pub spec fn Hull.has_metacentric_height(self, cargo: Weight, microns: Int) -> Bool {
  opaque
  grams = @empty_kg * 1000 + cargo.grams
  up = @empty_kg * @center_height_mm * 1_000_000 + cargo.up
  per_micron = 1022 * @length_mm * @beam_mm
  [@length_mm, @beam_mm].all(
    span => (microns * grams + up) * 12_000 * per_micron
      <= per_micron * per_micron * span * span + 6000 * grams * grams * 1_000_000_000
  )
}

// That's more than the weight of the water that the whole hull would displace.
pub spec fn Hull.is_sunk_by(self, kg: Int) -> Bool {
  kg * 1_000_000_000 > 1022 * @length_mm * @beam_mm * @side_mm
}

// The slope of a span whose end dips by so much from its middle, rounded up.
spec fn microns_per_meter(dip_microns: Int, span_mm: Span) -> Int {
  (2000 * dip_microns.abs()).ceil_div(span_mm)
}

// Carries the rounding of the draft, in microns, over to the mean of two corners.
proof fn near_the_draft(hull: Hull, grams: Int, draft: Int, one_mm: Int, other_mm: Int) {
  spec per_micron = 1022 * hull.length_mm * hull.beam_mm

  require (draft - 1) * per_micron < grams * 1_000_000_000 <= draft * per_micron
  require draft <= 500 * (one_mm + other_mm) < draft + 1000

  claim hull.displaces(grams, one_mm, other_mm)
}

proof fn squares_keep_order(small: Int, large: Int) {
  claim if 0 <= small <= large { small * small <= large * large }
}

// Both terms of the stiffness are rounded down, so their sum is too.
proof fn rounds_stiffness_down(
  per_micron: Int,
  span: Int,
  grams: Int,
  draft: Int,
  waterplane: Int,
  buoyancy: Int,
) {
  require per_micron > 0 and 12_000 * waterplane <= per_micron * span * span
  require grams < 0
    or (2 * buoyancy <= grams * (draft - 1) and (draft - 1) * per_micron <= grams * 1_000_000_000)
  claim if grams >= 0 {
    (waterplane + buoyancy) * 12_000 * per_micron
      <= per_micron * per_micron * span * span + 6000 * grams * grams * 1_000_000_000
  }

  if grams >= 0 {
    // The buoyancy's bound still holds when it's scaled up as in the claim.
    mul_monotonic(2 * buoyancy, grams * (draft - 1), per_micron)
  }
}
