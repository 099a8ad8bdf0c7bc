// Putting waste ashore.

import random
import /barge { Barge }
import /src/input { Limits, Load, Parcel, Shower, Stop }
import /src/limits { Breach }
import /src/problem { Shortage }
import ./samples {
  barge_with, channel_of, depths, downpour, dry, empty_barge, flotation, heights, in_every_bay,
  middle, one_parcel, paper, parcels, plastic, port_side, rubble, sample_bays, sample_limits,
  sludge, starboard_side, steady_tide,
}

fn kg_by_bay(barge: Barge, kind: Size) -> List<Int> { barge.heaps().map(heap => heap.kg[kind]) }

const shallows = channel_of(450)

test "a barge that's too deep for a channel can be lightened for it" {
  var barge = barge_with(one_parcel(middle, rubble, 61_320))
  forecast = dry(steady_tide[..2])
  expect barge.crossing(shallows, forecast, 0) is :too_shallow(short) and short.spare_mm == -100

  half = one_parcel(middle, rubble, 30_660)
  expect barge.put_ashore(half) is none
  expect depths(flotation(barge)) == [350, 350, 350, 350] and barge.minute() == 0
  expect barge.crossing(shallows, forecast, 0) is :clear(clearance) and clearance.spare_mm == 0

  expect barge.put_ashore(half) is none
  expect heights(barge) == [0, 0, 0] and depths(flotation(barge)) == [250, 250, 250, 250]
}

test "a route's plan puts nothing ashore, but starts from a barge that has been lightened" {
  var barge = barge_with(one_parcel(middle, rubble, 61_320))
  forecast = dry(steady_tide[..2])
  stop = Stop { loads: [], minutes_per_load: 0, channel: shallows, latest: 40, minutes_at_sea: 0 }
  expect barge.plan_route([stop], forecast, 0).outcome == :blocked(:no_departure(0))
  expect barge.put_ashore(one_parcel(middle, rubble, 30_660)) is none
  expect barge.plan_route([stop], forecast, 0).outcome is :sails(times)
    and times.final_arrival == 20
}

test "one kind can be picked out of a mixed heap" {
  var barge = barge_with(parcels([(middle, rubble, 30_660), (middle, plastic, 1000)]))
  expect barge.put_ashore(one_parcel(middle, plastic, 400)) is none
  expect barge.heaps()[middle].kg == [30_660, 0, 600, 0]
  expect heights(barge) == [0, 456, 0] and depths(flotation(barge)) == [352, 352, 352, 352]
}

const both_sides = parcels([(port_side, rubble, 40_000), (starboard_side, rubble, 40_000)])

test "one side can only be lightened as far as the tilt allows" {
  var barge = barge_with(both_sides)
  expect barge.put_ashore(one_parcel(port_side, rubble, 40_000)) == :too_tilted
  expect depths(flotation(barge)) == [511, 511, 511, 511]
  expect barge.put_ashore(one_parcel(port_side, rubble, 20_000)) is none
  expect depths(flotation(barge)) == [320, 572, 320, 572]
}

test "parcels from both sides leave together" {
  var barge = barge_with(both_sides)
  expect barge.put_ashore(both_sides) is none
  expect barge == empty_barge()
}

test "waste stays aboard if the barge would tilt too far as it slumps without it" {
  others = [(middle, paper, 40_000), (starboard_side, plastic, 6000), (port_side, rubble, 24_000)]
  before = barge_with(parcels(others + [(port_side, plastic, 6000)]))
  expect flotation(before).tilt_mm_per_m == 32
  var barge = copy before
  expect barge.put_ashore(one_parcel(port_side, plastic, 6000)) == :too_tilted
  expect barge == before

  // A looser limit shows what would have happened.
  barge = empty_barge(limits: Limits { ..sample_limits, max_tilt_mm_per_m: 100 })
  expect barge.load(parcels(others)) is none and flotation(barge).tilt_mm_per_m == 24
  barge.advance_to(60, [])
  expect flotation(barge).tilt_mm_per_m == 37
}

test "a bay gives up what it holds now, and the heaps slump again afterward" {
  var barge = barge_with(one_parcel(middle, paper, 36_000))
  barge.advance_to(60, [])
  expect kg_by_bay(barge, paper) == [6000, 24_000, 6000]
  expect barge.put_ashore(one_parcel(middle, paper, 36_000)) fails :not_enough_waste(Shortage {
    bay: 1,
    kind: 1,
  })

  expect barge.put_ashore(one_parcel(port_side, paper, 6000)) is none
  expect kg_by_bay(barge, paper) == [0, 24_000, 6000]
  barge.advance_to(120, [])
  expect kg_by_bay(barge, paper) == [3000, 21_000, 6000]
}

test "an empty list or a parcel of 0 kg takes nothing out" {
  before = barge_with(one_parcel(middle, rubble, 30_660))
  var barge = copy before
  expect barge.put_ashore(each(parcels([]), one_parcel(port_side, plastic, 0))) is none
  expect barge == before
}

test "parcels for the same bay and kind add up" {
  var barge = barge_with(one_parcel(middle, rubble, 30_660))
  too_much = parcels([(middle, rubble, 20_000), (middle, rubble, 10_661)])
  expect barge.put_ashore(too_much) fails :not_enough_waste(Shortage { bay: 1, kind: 0 })
  expect kg_by_bay(barge, rubble) == [0, 30_660, 0]
  expect barge.put_ashore(parcels([(middle, rubble, 20_000), (middle, rubble, 10_660)])) is none
  expect barge == empty_barge()
}

test "a shortage names the first parcel that can't be met after those before it" {
  var barge = barge_with(in_every_bay(paper, 100))
  asked = parcels([(port_side, paper, 60), (starboard_side, paper, 101), (port_side, paper, 60)])
  expect barge.put_ashore(asked) fails :not_enough_waste(Shortage { bay: 2, kind: 1 })
}

test "a number out of range comes first, then an unknown bay or kind, and then a shortage" {
  var barge = barge_with(one_parcel(middle, rubble, 30_660))
  too_much = (middle, rubble, 99_999)
  expect barge.put_ashore(parcels([too_much, (3, rubble, 1)])) fails :unknown_bay(3)
  expect barge.put_ashore(parcels([too_much, (middle, 4, 0)])) fails :unknown_kind(4)

  mistyped = parcels([(3, rubble, 1), (middle, rubble, -5)])
  expect barge.put_ashore(mistyped) fails problem
    and problem.message() == "kg of parcel 1 is out of range: -5"
}

fn barge_with_wet_paper(minutes_of_rain: Int) -> Barge {
  var barge = barge_with(one_parcel(middle, paper, 5000))
  barge.advance_to(minutes_of_rain, [downpour(0, minutes_of_rain)])
  barge
}

test "dry paper that lands on wet paper and goes straight back takes no water with it" {
  var barge = barge_with_wet_paper(180)
  forecast = dry(steady_tide)
  before = barge.crossing(channel_of(380), forecast, 180)
  expect before is :too_shallow(short) and short.spare_mm == -11

  dry = one_parcel(middle, paper, 13_000)
  expect barge.load(dry) is none
  expect barge.put_ashore(dry) is none
  expect barge.crossing(channel_of(380), forecast, 180) == before
  expect barge.heaps()[middle].water_g == 7_500_000
}

test "water stays aboard as far as what's left can absorb it" {
  var barge = barge_with_wet_paper(60)
  for (kg, water_g) in [(0, 3_600_000), (2000, 3_600_000), (1000, 3_000_000)] {
    expect barge.put_ashore(one_parcel(middle, paper, kg)) is none
    expect barge.heaps()[middle].water_g == water_g
  }
}

// The paper can absorb 1,500 kg of rain, the sludge 500 and the plastic none.
test "any kind that's left in a heap can keep its water" {
  var barge = empty_barge([sample_bays[middle]])
  expect barge.load(parcels([(0, paper, 1000), (0, sludge, 5000), (0, plastic, 100)])) is none
  barge.advance_to(10, [downpour(0, 10)])
  expect barge.heaps()[0].water_g == 600_000

  for (kind, kg, water_g) in [
    (plastic, 50, 600_000),
    (paper, 500, 600_000),
    (paper, 500, 500_000),
    (sludge, 5000, 0),
  ] {
    expect barge.put_ashore(one_parcel(0, kind, kg)) is none
    expect barge.heaps()[0].water_g == water_g
  }
}

test "the same water stays aboard, however a bay's parcels are split" {
  var barge = barge_with_wet_paper(60)
  split = parcels([(middle, paper, 1300), (middle, paper, 1301)])
  expect barge.put_ashore(each(one_parcel(middle, paper, 2601), split)) is none
  expect barge.heaps()[middle].water_g == 3_598_500
}

test "a barge that's outside its limits only gives up waste that puts it right" {
  var barge = barge_with(one_parcel(port_side, paper, 15_000))
  barge.advance_to(600, [downpour(0, 600)])
  expect barge.breach() == :too_tilted
  soaked = barge
  expect barge.put_ashore(each(parcels([]), one_parcel(port_side, paper, 1000))) == :too_tilted
  expect barge.put_ashore(one_parcel(middle, paper, 1)) fails :not_enough_waste(_)
  expect barge == soaked

  expect barge.put_ashore(one_parcel(port_side, paper, 7500)) is none
  expect barge.breach() is none
}

test "a load can't go straight back if the barge would break a limit as it slumps without it" {
  var barge = barge_with(parcels([
    (port_side, plastic, 5000),
    (middle, paper, 43_000),
    (starboard_side, rubble, 23_000),
  ]))
  barge.advance_to(1, [Shower { from: 0, until: 1, microns_per_hour: 600_000 }])
  expect barge.breach() is none

  ballast = one_parcel(port_side, rubble, 5000)
  expect barge.load(ballast) is none
  expect barge.put_ashore(ballast) == :too_tilted
}

// The two ways to reach a dry barge have to agree: taking waste off one, and loading what would be
// left onto an empty one.
test "what's left is judged just as if it had come aboard as a single load" {
  var answers = Set<Breach?>()
  for seed in 0..2000 {
    var rng = random.new(seed), barge = empty_barge()
    if rng.below(2) == 0 { _ = barge.load(in_every_bay(rubble, rng.below(120_000))) }
    for _ in 0..8 {
      kind = rng.below(4)
      _ = barge.load(
        one_parcel(rng.below(3), kind, rng.below([60_000, 30_000, 9000, 20_000][kind]))
      )
    }

    barge.advance_to(rng.below(3), [])
    var leaving = List<Parcel>(), left = List<Parcel>()
    for bay, heap in barge.heaps() {
      for kind, held in heap.kg {
        kg = [0, held, rng.below(held + 1)][rng.below(3)]
        leaving.push(Parcel { bay, kind, kg })
        left.push(Parcel { bay, kind, kg: held - kg })
      }
    }

    var reloaded = empty_barge()
    reloaded.advance_to(barge.minute(), [])
    answer = reloaded.load(Load { parcels: left })
    expected = if answer is none { reloaded } else { barge }
    expect (seed, barge.put_ashore(Load { parcels: leaving })) == (seed, answer)
    expect (seed, barge) == (seed, expected)
    answers.add(answer)
  }

  expect answers.has(none)
    and answers.has(:too_tilted)
    and answers.has(:waste_would_run)
    and answers.has(:upset(:corner_lifted))
}
