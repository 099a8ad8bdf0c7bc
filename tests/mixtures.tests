// A mixture stays mixed as it slides, though it moves in whole kilograms.

import /barge { Barge }
import /src/input { Bay, Load }
import ./samples {
  empty_barge, flotation, middle, one_parcel, paper, parcels, plastic, rubble, sample_bays,
  sample_hull, sample_limits, sample_wastes, sludge, starboard_side,
}

fn stiffened_sludge(bay: Int, sludge_kg: Int, plastic_kg: Int) -> Load {
  parcels([(bay, sludge, sludge_kg), (bay, plastic, plastic_kg)])
}

// It stands at 111.
test "a mixture that stands at six times the tilt is taken" {
  var barge = empty_barge()
  expect barge.load(stiffened_sludge(starboard_side, 13_000, 350)) is none
  expect flotation(barge).tilt_mm_per_m == 17
}

// They stand at 33 or more, against a tilt of 25.
test "a kilogram more of plastic doesn't set sludge running" {
  var barge = empty_barge()
  expect barge.load(stiffened_sludge(starboard_side, 20_000, each(90..=120))) is none
}

test "a mixture that stands keeps no later load ashore, as a heap of sludge does" {
  var mixed = empty_barge(), runny = empty_barge()
  expect mixed.load(stiffened_sludge(middle, 13_000, 350)) is none
  expect runny.load(one_parcel(middle, sludge, 5000)) is none

  mixed.advance_to(each(0, 60), [])
  later = one_parcel(starboard_side, rubble, 10_000)
  expect mixed.load(later) is none
  expect runny.load(later) == :waste_would_run
}

// It stands at 417, against a tilt of 28.
test "a mixture is taken whichever of its kinds is listed first" {
  bays = sample_bays.map(bay => Bay { ..bay, from_stern_mm: 12_000, length_mm: 6000 })
  var wastes = sample_wastes
  if each(false, true) { wastes.swap(paper, sludge) }

  var barge = Barge(sample_hull, sample_limits, bays, wastes, 0)
  mixture = [(paper, 11_200), (sludge, 11_200), (plastic, 20)]
  expect barge.load(parcels(mixture.map(((kind, kg)) => (starboard_side, kind, kg)))) is none
}
