import /barge { Barge, Visit, Waiting }
import /src/channel { Window }
import /src/input { Channel, Forecast, Load, Shower }
import ./samples {
  BayIndex, Kind, downpour, dry, empty_barge, heights, in_every_bay, middle, one_parcel, paper,
  port_side, rubble, sample_channel, sample_tides, starboard_side,
}

fn collect(edit barge: Barge, loads: [Load], showers: [Shower] = []) -> Visit {
  barge.collect(loads, sample_channel, Forecast { tides: sample_tides, showers }, 380, 0)
}

test "a load that would close the channel waits, and a smaller one after it goes" {
  var barge = empty_barge()
  visit = collect(edit barge, [
    in_every_bay(rubble, 70_000),
    one_parcel(middle, rubble, 4621),
    one_parcel(middle, rubble, 4620),
  ])
  expect visit.boarded == [0, 2]
  expect visit.waiting == [Waiting { load: 1, reason: :no_window }]
  expect visit.windows == [Window { first: 90, last: 90 }, Window { first: 290, last: 290 }]
  expect visit.balance is :afloat(float) and float.deepest_mm == 950
}

test "a load that tilts too far goes after one that balances it" {
  heavy = one_parcel(port_side, rubble, 40_000)
  var barge = empty_barge()
  expect collect(edit barge, [heavy]).waiting
    == [Waiting { load: 0, reason: :over_limit(:too_tilted) }]
  expect collect(edit barge, [heavy, one_parcel(starboard_side, rubble, 20_000)]).boarded == [1, 0]
}

// Only one of the two heavy loads fits, and neither does until the light one balances it.
test "refused loads are offered again in the order of the list, after the rest have had a turn" {
  heavy = one_parcel(port_side, rubble, 40_000)
  var barge = empty_barge()
  visit = collect(edit barge, [
    heavy,
    heavy,
    one_parcel(starboard_side, rubble, 20_000),
    one_parcel(middle, rubble, 1),
  ])
  expect visit.boarded == [2, 3, 0]
  expect visit.waiting == [Waiting { load: 1, reason: :over_limit(:too_tilted) }]
}

test "a load that's fine while it's dry waits if rain is coming" {
  loads = [one_parcel(port_side, paper, 15_000)]
  var barge = empty_barge()
  expect collect(edit barge, loads, [downpour(0, 400)]).waiting
    == [Waiting { load: 0, reason: :over_limit_when_wet(:too_tilted) }]
  expect collect(edit barge, loads).boarded == [0]
}

test "an island with no loads still gets its windows" {
  var barge = empty_barge()
  expect collect(edit barge, []).windows.size == 2
}

test "a barge that can't cross anyway takes nothing" {
  var barge = empty_barge()
  reef = Channel { ..sample_channel, depth_mm: -700 }
  visit = barge.collect([one_parcel(middle, paper, 1)], reef, dry(sample_tides), 380, 0)
  expect visit.windows == [] and visit.waiting == [Waiting { load: 0, reason: :no_window }]
}

test "a mistake in the last load keeps them all ashore" {
  var barge = empty_barge()
  expect collect(edit barge, [
    one_parcel(middle, paper, 100),
    one_parcel(7, paper, 100),
  ]) fails :unknown_bay(7)
  expect heights(barge) == [0, 0, 0]
}

type Tonnes = Int where 1 <= it <= 60

test "the order can be followed, and no load waits that could have gone" (
  drops: [(BayIndex, Kind, Tonnes); 8],
  is_raining: Bool,
) {
  loads = drops.map(((bay, kind, tonnes)) => one_parcel(bay, kind, tonnes * 1000))
  showers = [downpour(0, if is_raining { 300 } else { 0 })]
  var barge = empty_barge(), followed = empty_barge()
  visit = collect(edit barge, loads, showers)

  for load in visit.boarded { expect followed.load(loads[load]) is none }
  expect followed.heaps() == barge.heaps()
  for waiting in visit.waiting {
    expect collect(edit barge, [loads[waiting.load]], showers).waiting
      == [Waiting { ..waiting, load: 0 }]
  }

  for minute in 0..=400 {
    barge.advance_to(minute, showers)
    expect barge.breach() is none
  }
}
