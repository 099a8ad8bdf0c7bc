import /src/input { Bay, Limits, Load, Parcel }
import /src/limits { Breach }
import ./samples {
  downpour, empty_barge, flotation, heights, in_every_bay, middle, one_parcel, paper, plastic,
  port_side, rubble, sample_bays, sample_limits, starboard_side,
}

test "bays have to be on the deck, and apart" {
  bay = sample_bays[0]
  _ = empty_barge([Bay { ..bay, from_stern_mm: 10_000, from_port_mm: 7000 }])
  expect empty_barge([Bay { ..bay, from_stern_mm: 10_001 }]) fails :bay_off_deck(0)
  expect empty_barge([bay, Bay { ..bay, from_port_mm: 7001 }]) fails :bay_off_deck(1)
  expect empty_barge([bay, Bay { ..bay, from_port_mm: 3499 }]) fails :bay_overlaps(1)
}

test "a problem names the first item that's at fault" {
  (good, other) = (sample_bays[0], sample_bays[1])
  off_deck = Bay { ..good, from_port_mm: 7001 }
  expect empty_barge([good, off_deck, off_deck, other]) fails :bay_off_deck(1)
  expect empty_barge([good, other, good, other]) fails :bay_overlaps(2)

  var barge = empty_barge()
  parcels = [Parcel { bay: 0, kind: 9, kg: 1 }, Parcel { bay: 0, kind: 8, kg: 1 }]
  expect barge.load(Load { parcels }) fails :unknown_kind(9)
  showers = [downpour(0, 3), downpour(0, 3), downpour(8, 7), downpour(6, 5)]
  expect barge.advance_to(9, showers) fails :shower_backward(2)
}

test "limits that the empty barge breaks are a mistake" {
  expect empty_barge(limits: Limits {
    ..sample_limits,
    min_deck_height_mm: 1751,
  }) fails :unfit_when_empty(:deck_too_low)
}

test "a load to port leans the barge to port" {
  var barge = empty_barge()
  expect barge.load(one_parcel(port_side, rubble, 12_000)) is none
  expect heights(barge) == [100, 0, 0]

  // By hand: the draft is 289.1 mm, and 36 tonne-meters over a stiffness of 2,466.6 dip a side
  // 73.0 mm.
  corners = flotation(barge).corners
  expect corners.bow_port_mm == 363 and corners.stern_port_mm == 363
  expect corners.bow_starboard_mm == 217 and corners.stern_starboard_mm == 217
}

// By hand: 114 tonnes stand 38 m high, and the center of gravity is then 12.96 m up, under a
// metacenter at 13.71 m. With 120 tonnes it's 13.81 m up, over one at 13.31 m.
test "a heap that lifts the center of gravity above the metacenter is refused" {
  limits = Limits { ..sample_limits, max_heap_height_mm: 50_000 }
  var barge = empty_barge([sample_bays[middle]], limits)
  expect barge.load(one_parcel(0, plastic, 120_000)) == :upset(:unstable)
  expect barge.load(one_parcel(0, plastic, 114_000)) is none
}

test "a load at the bow sinks the bow" {
  var barge = empty_barge([Bay { ..sample_bays[middle], from_stern_mm: 10_000 }])
  expect barge.load(one_parcel(0, rubble, 12_000)) is none
  corners = flotation(barge).corners
  expect corners.bow_port_mm == 329 and corners.stern_port_mm == 250
}

test "a load that tilts too far is refused, unless its own parcels balance it" {
  var barge = empty_barge()
  expect barge.load(one_parcel(starboard_side, rubble, 30_000)) == :too_tilted
  expect barge.load(in_every_bay(rubble, 30_000)) is none
}

test "the deck may come down to its limit, and not a kilogram further" {
  var barge = empty_barge()
  expect barge.load(in_every_bay(rubble, 127_750)) is none
  expect flotation(barge).deck_height_mm == 500
  expect barge.load(one_parcel(middle, rubble, 1)) == :deck_too_low
}

test "a heap may reach its limit, and not a kilogram more" {
  var barge = empty_barge()
  expect barge.load(one_parcel(middle, plastic, 12_001)) == :heap_too_high
  expect barge.load(one_parcel(middle, plastic, 12_000)) is none
}

fn refusal(load: Load, limits: Limits) -> Breach? {
  var barge = empty_barge(limits: limits)
  barge.load(load)
}

test "of several broken limits, tilt is named first, then the deck's height, then a heap's" {
  load = one_parcel(port_side, rubble, 12_000)
  var limits = Limits { max_tilt_mm_per_m: 14, min_deck_height_mm: 1638, max_heap_height_mm: 99 }
  expect refusal(load, limits) == :too_tilted
  limits.max_tilt_mm_per_m = 15
  expect refusal(load, limits) == :deck_too_low
  limits.min_deck_height_mm = 1637
  expect refusal(load, limits) == :heap_too_high
  limits.max_heap_height_mm = 100
  expect refusal(load, limits) is none
}

test "one bad parcel keeps the whole load ashore" {
  var barge = empty_barge()
  good = Parcel { bay: middle, kind: paper, kg: 100 }
  expect barge.load(Load { parcels: [good, Parcel { ..good, kg: 48_000 }] }) == :heap_too_high
  expect barge.load(Load { parcels: [good, Parcel { ..good, bay: 3 }] }) fails :unknown_bay(3)
  expect barge.load(Load { parcels: [good, Parcel { ..good, kind: 4 }] }) fails :unknown_kind(4)
  expect heights(barge) == [0, 0, 0]
}

test "an absurd load is refused like any other" {
  var barge = empty_barge()
  parcels = List.filled(1000, Parcel { bay: middle, kind: plastic, kg: 1_000_000_000 })
  expect barge.load(Load { parcels }) == :upset(:awash)
}

test "a manifest may list nothing, or none of some kind" {
  var barge = empty_barge()
  expect barge.load(Load { parcels: [] }) is none
  expect barge.load(one_parcel(middle, paper, 0)) is none
  expect heights(barge) == [0, 0, 0]
}
