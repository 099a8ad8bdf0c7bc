// It displaces 306.6 kg for each millimeter, so it draws 250 mm when it's empty.
const hull = Hull {
  length_mm: 30_000,
  beam_mm: 10_000,
  side_mm: 2000,
  empty_kg: 76_650,
  center_forward_mm: 0,
  center_height_mm: 1000,
}

fn cargo(kg: Int, forward_mm: Int = 0, starboard_mm: Int = 0, up_mm: Int = 2500) -> Weight {
  Weight.at(kg * 1000, forward_mm * 1000, starboard_mm * 1000, up_mm * 1000)
}

fn floated(weight: Weight) -> Flotation {
  :afloat(float) = hull.balance(weight) else panic("the hull is upset")
  float
}

test "an empty hull floats level, and displaces its own weight" {
  expect floated(cargo(0)) == Flotation {
    corners: Corners {
      bow_port_mm: 250,
      bow_starboard_mm: 250,
      stern_port_mm: 250,
      stern_starboard_mm: 250,
    },
    deepest_mm: 250,
    deck_height_mm: 1750,
    tilt_mm_per_m: 0,
  }
}

test "depths are rounded up" { expect floated(cargo(1)).deepest_mm == 251 }

// By hand: the draft is 1 m, the metacentric heights are 73.375 m and 6.708 m, and the center of
// gravity is 1.5 m aft and 0.375 m to starboard. So the stern dips 306.6 mm and the side 279.5 mm.
test "the corner nearest the weight is the deepest" {
  float = floated(cargo(229_950, -2000, 500))
  expect float.corners == Corners {
    bow_port_mm: 414,
    bow_starboard_mm: 973,
    stern_port_mm: 1028,
    stern_starboard_mm: 1587,
  }

  expect float.tilt_mm_per_m == 60
}

test "an engine aft trims the empty hull by the stern" {
  expect Hull { ..hull, center_forward_mm: -1000 }.balance(cargo(0)) is :afloat(float)
    and float.corners.stern_port_mm == 301
    and float.corners.bow_port_mm == 200
}

test "an upset hull has no depths" {
  expect floated(cargo(536_550)).deck_height_mm == 0
  expect hull.balance(cargo(536_551)) == :upset(:awash)
  expect hull.balance(cargo(229_950, up_mm: 12_000)) == :upset(:unstable)
  expect hull.balance(cargo(30_000, 14_000, 4000)) == :upset(:corner_lifted)
}

// By hand: the draft is 300 mm and the stiffness 2,453.822 tonne-meters, so it takes 147.22932
// tonne-meters to dip a side by as much.
test "a corner may rise to the surface, and no further" {
  limit = Weight { ..cargo(15_330), starboard: 147_229_000_000_000 }
  expect floated(limit).corners.bow_port_mm == 0
  expect hull.balance(Weight { ..limit, starboard: 147_230_000_000_000 }) == :upset(:corner_lifted)
}

// The textbook's sums, in floating point and in millimeters. Returns the level draft, and how far
// the bow and the starboard side dip, or none if a metacentric height is under 150.
fn by_textbook(shape: Hull, kg: Int, forward: Int, starboard: Int, up: Int) -> (F64, F64, F64)? {
  (length, beam, total) = (F64(shape.length_mm), F64(shape.beam_mm), F64(shape.empty_kg + kg))
  draft = total / 1022.0 * 1e9 / length / beam
  gravity = F64(shape.empty_kg * shape.center_height_mm + kg * up) / total
  along = draft / 2.0 + length * length / (12.0 * draft) - gravity
  across = draft / 2.0 + beam * beam / (12.0 * draft) - gravity
  if along < 150.0 or across < 150.0 { return none }

  trim = F64(shape.empty_kg * shape.center_forward_mm + kg * forward) / total / along
  heel = F64(kg * starboard) / total / across
  (draft, trim * length / 2.0, heel * beam / 2.0)
}

// The library works in microns, so it can be a few of those either side before it rounds up.
fn is_rounded_from(whole: Int, exact: F64) -> Bool { exact - 0.01 <= F64(whole) < exact + 1.01 }

fn expect_textbook_balance(shape: Hull, kg: Int, forward: Int, starboard: Int, up: Int) {
  balance = shape.balance(cargo(kg, forward, starboard, up))
  (draft, bow, side) = by_textbook(shape, kg, forward, starboard, up) else {
    expect balance == :upset(:unstable)
    return
  }

  if draft + bow.abs() + side.abs() > F64(shape.side_mm) {
    expect balance == :upset(:awash)
  } else if bow.abs() + side.abs() > draft {
    expect balance == :upset(:corner_lifted)
  } else {
    (trim, heel) = (2000.0 * bow / F64(shape.length_mm), 2000.0 * side / F64(shape.beam_mm))
    expect balance is :afloat(float)
      and is_rounded_from(float.corners.bow_port_mm, draft + bow - side)
      and is_rounded_from(float.corners.bow_starboard_mm, draft + bow + side)
      and is_rounded_from(float.corners.stern_port_mm, draft - bow - side)
      and is_rounded_from(float.corners.stern_starboard_mm, draft - bow + side)
      and is_rounded_from(float.tilt_mm_per_m, (trim * trim + heel * heel).sqrt())
  }
}

test "hulls of many shapes float, or are upset, as the textbook says" {
  (length_mm, beam_mm) = (each(6000, 23_000, 90_000), each(3100, 8000, 27_000))
  side_mm = each(900, 4500)
  percent_kg = length_mm * beam_mm * side_mm / 100_000_000
  shape = Hull {
    length_mm,
    beam_mm,
    side_mm,
    empty_kg: 12 * percent_kg,
    center_forward_mm: -length_mm / 50,
    center_height_mm: side_mm * 2 / 5,
  }

  for percent in [1, 9, 30, 55, 80] {
    for forward in -4..=4 {
      for starboard in -4..=4 {
        expect_textbook_balance(
          shape,
          percent * percent_kg,
          forward * length_mm / 25,
          starboard * beam_mm / 25,
          side_mm + 700,
        )
      }
    }
  }
}

// Finds the true waterline with no formula for stability. It adds up the buoyancy of columns of
// water, and leans the hull until their center is plumb under the center of gravity. Returns the
// deepest corner in millimeters and the tilt in millimeters per meter.
fn settle_by_columns(weight: Weight) -> (F64, F64) {
  kg = F64(Int(weight.grams)) / 1e3 + 76_650.0
  forward = F64(Int(weight.forward)) / 1e9 / kg
  starboard = F64(Int(weight.starboard)) / 1e9 / kg
  up = (F64(Int(weight.up)) / 1e9 + 76_650.0) / kg
  draft = kg / 1022.0 / 300.0

  // Simpson's rule is exact for a flat waterline.
  stations = [(-0.5, 1.0 / 6.0), (0.0, 4.0 / 6.0), (0.5, 1.0 / 6.0)]
  var trim = 0.0, heel = 0.0
  for _ in 0..600 {
    var buoyancy_x = 0.0, buoyancy_y = 0.0, buoyancy_z = 0.0
    for (along, along_share) in stations {
      for (across, across_share) in stations {
        (x, y) = (along * 30.0, across * 10.0)
        depth = draft + trim * x + heel * y
        share = along_share * across_share * depth / draft
        buoyancy_x += share * x
        buoyancy_y += share * y
        buoyancy_z += share * depth / 2.0
      }
    }

    trim += (forward - buoyancy_x + trim * (up - buoyancy_z)) / 300.0
    heel += (starboard - buoyancy_y + heel * (up - buoyancy_z)) / 35.0
  }

  // A level hull's tilt comes out near 1e-19 and not 0, so that noise is rounded off.
  tilt = ((trim * trim + heel * heel).sqrt() * 1e15).round() / 1e15
  ((draft + trim.abs() * 15.0 + heel.abs() * 5.0) * 1e3, tilt * 1e3)
}

test "depth and tilt are never less than the true ones, and are close to them" {
  var compared = 0
  for kg in [1, 9000, 60_000, 200_000, 450_000] {
    for forward_mm in [-9000, -700, 0, 3000] {
      for starboard_mm in [-1200, 0, 100, 3500] {
        weight = cargo(kg, forward_mm, starboard_mm)
        :afloat(float) = hull.balance(weight) else continue
        (deepest, tilt) = settle_by_columns(weight)
        expect deepest <= F64(float.deepest_mm) <= deepest * 1.01 + 1.0
        expect tilt <= F64(float.tilt_mm_per_m) <= tilt * 1.02 + 1.0
        compared += 1
      }
    }
  }

  expect compared >= 50
}

test "any hull balances under any weight without overflow" (
  any_hull: Hull,
  kg: Kilograms,
  forward_mm: Offset,
  starboard_mm: Offset,
  up_mm: Distance,
) {
  if any_hull.balance(cargo(kg, forward_mm, starboard_mm, up_mm)) is :afloat(float) {
    expect 0 < float.deepest_mm <= any_hull.side_mm
  }
}
