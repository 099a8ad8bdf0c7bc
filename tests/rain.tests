import /barge { Barge }
import /src/input { Bay, Shower }
import /src/rain { RainRate }
import ./samples {
  BayIndex, Kind, downpour, empty_barge, flotation, in_every_bay, middle, one_parcel, paper,
  plastic, port_side, sample_bays, sludge, starboard_side,
}

fn water_g(barge: Barge) -> List<Int> { barge.heaps().map(heap => heap.water_g) }

test "rain stays in absorbent waste, and runs off plastic and bare deck" {
  var barge = empty_barge()
  expect barge.load(one_parcel(port_side, plastic, 1000)) is none
  expect barge.load(one_parcel(middle, paper, 1000)) is none
  barge.advance_to(30, [downpour(10, 20)])
  expect water_g(barge) == [0, 600_000, 0]
}

test "waste that's soaked through takes no more, and the barge sits deeper" {
  var barge = empty_barge()
  expect barge.load(in_every_bay(paper, 2044)) is none
  expect flotation(barge).deepest_mm == 270
  barge.advance_to(600, [downpour(0, 600)])
  expect water_g(barge) == [3_066_000, 3_066_000, 3_066_000]
  expect flotation(barge).deepest_mm == 300
}

test "showers add up, in any order" {
  var barge = empty_barge()
  expect barge.load(one_parcel(middle, paper, 1000)) is none
  barge.advance_to(4, [downpour(2, 9), downpour(1, 1), downpour(0, 3)])
  expect water_g(barge) == [0, 300_000, 0]
  expect barge.advance_to(9, [downpour(0, 3), downpour(8, 7)]) fails :shower_backward(1)
}

test "skipping the quiet minutes between showers misses none of their rain" {
  var barge = empty_barge()
  expect barge.load(one_parcel(middle, paper, 1000)) is none
  barge.advance_to(91, [downpour(90, 99), downpour(40, 41), downpour(20, 20), downpour(43, 44)])
  expect barge.minute() == 91 and water_g(barge) == [0, 180_000, 0]
}

test "a dry row is checked like any other, and counts toward the positions of the rest" {
  var barge = empty_barge()
  dry = Shower { from: 0, until: 5, microns_per_hour: 0 }
  expect barge.advance_to(9, [
    dry,
    each(downpour(8, 7), Shower { ..dry, from: 6 }),
  ]) fails :shower_backward(1)
}

// A micron an hour is exactly a gram a minute on 60 square meters.
test "a minute's rain is rounded up to a whole gram" {
  (length_mm, grams) = each((1000, 1), (20_000, 1), (20_001, 2))
  var barge = empty_barge([Bay { ..sample_bays[middle], length_mm }])
  expect barge.load(one_parcel(0, paper, 100)) is none
  barge.advance_to(1, [Shower { from: 0, until: 1, microns_per_hour: 1 }])
  expect water_g(barge) == [grams]
}

test "waste that slides into a bare bay catches that minute's rain there" {
  var barge = empty_barge()
  expect barge.load(one_parcel(middle, paper, 36_000)) is none
  barge.advance_to(1, [downpour(0, 1)])
  expect water_g(barge) == [60_000, 60_000, 60_000]
}

test "waste that slides takes its water along" {
  var barge = empty_barge()
  expect barge.load(one_parcel(middle, paper, 18_000)) is none
  barge.advance_to(10, [downpour(0, 10)])
  expect barge.load(one_parcel(middle, paper, 18_000)) is none
  barge.advance_to(11, [])
  expect water_g(barge) == [100_000, 400_000, 100_000]
}

// Wet paper slides from the middle strip to the two beside it, as dry paper slides out of those.
test "wet waste on the centerline slumps without giving the barge a list" {
  strips =
    List.filled_by(5, strip => Bay { ..sample_bays[0], from_port_mm: 2000 * strip, width_mm: 2000 })
  var barge = empty_barge(strips)
  expect barge.load(one_parcel(2, paper, 8000)) is none
  barge.advance_to(300, [downpour(0, 300)])
  expect water_g(barge) == [0, 0, 12_000_000, 0, 0]

  for (bay, kg) in [(1, 16_000), (3, 16_000), (2, 24_000)] {
    expect barge.load(one_parcel(bay, paper, kg)) is none
  }

  barge.advance_to(301, [])
  expect water_g(barge) == [0, 750_000, 10_500_000, 750_000, 0]
  expect flotation(barge).tilt_mm_per_m == 0
}

test "rain can tilt the barge past its limit, and a load can put that right" {
  var barge = empty_barge()
  expect barge.load(one_parcel(port_side, paper, 15_000)) is none
  barge.advance_to(600, [downpour(0, 600)])
  expect barge.breach() == :too_tilted
  expect barge.load(one_parcel(middle, paper, 1)) == :too_tilted
  expect barge.load(one_parcel(starboard_side, paper, 15_000)) is none
}

type Amount = Int where 1 <= it <= 40_000
type Wait = Int where 0 <= it <= 20

type Step =
  | load(BayIndex, Kind, Amount)
  | put_ashore(BayIndex, Kind, Amount)
  | rain(Wait, RainRate)
  | dry(Wait)

test "a voyage keeps its waste and its water, and no heap holds more than it can" (steps: [Step]) {
  var barge = empty_barge(), manifest = [0; 4]
  for step in steps {
    now = barge.minute()
    match step {
      :load(bay, kind, kg) => if barge.load(one_parcel(bay, kind, kg)) is none {
        manifest[kind] += kg
      }
      :put_ashore(bay, kind, at_most) => {
        kg = min(at_most, barge.heaps()[bay].kg[kind])
        if barge.put_ashore(one_parcel(bay, kind, kg)) is none { manifest[kind] -= kg }
      }
      :rain(wait, microns_per_hour) =>
        barge.advance_to(now + wait, [Shower { from: now, until: now + wait, microns_per_hour }])
      :dry(wait) => {
        before = water_g(barge).sum()
        barge.advance_to(now + wait, [])
        expect water_g(barge).sum() == before
      }
    }

    heaps = barge.heaps()
    for kind, kg in manifest { expect heaps.sum(heap => heap.kg[kind]) == kg }
    for heap in heaps {
      expect heap.water_g <= heap.kg[paper] * 1500 + heap.kg[sludge] * 100
    }
  }
}
