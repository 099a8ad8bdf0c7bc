// A tide table with a hole in it says nothing about the water there.

import /src/channel { Window }
import /src/input { Tide }
import ./samples { dry, empty_barge, heights, middle, one_parcel, rubble, sample_channel }

fn tides(readings: [(Int, Int)]) -> List<Tide> {
  readings.map(((minute, height_mm)) => Tide { minute, height_mm })
}

test "two high waters don't clear a crossing at the low water between them" {
  highs = tides([(0, 1000), (745, 1000)])
  loads = [one_parcel(middle, rubble, 1000)]
  var barge = empty_barge()
  expect barge.crossing(sample_channel, dry(highs), 360) fails :tide_gap(1)
  expect barge.windows(sample_channel, dry(highs), 360) fails :tide_gap(1)
  expect barge.collect(loads, sample_channel, dry(highs), 360, 0) fails :tide_gap(1)
  expect heights(barge) == [0, 0, 0]
}

test "readings may be an hour apart, and not a minute more" {
  barge = empty_barge()
  expect barge.windows(sample_channel, dry(tides([(0, 0), (60, 600)])), 40)
    == [Window { first: 20, last: 40 }]
  expect barge.windows(sample_channel, dry(tides([(0, 0), (61, 610)])), 40) fails :tide_gap(1)
}

test "a gap only counts from the present to the end of the last crossing, and the first is named" {
  readings = tides([(0, 0), (100, 0), (160, 600), (400, 0)])
  var barge = empty_barge()
  barge.advance_to(99, [])
  expect barge.windows(sample_channel, dry(readings), 140) fails :tide_gap(1)
  expect barge.windows(sample_channel, dry(readings), 141) fails :tide_gap(1)
  barge.advance_to(100, [])
  expect barge.windows(sample_channel, dry(readings), 140) == [Window { first: 120, last: 140 }]
  expect barge.windows(sample_channel, dry(readings), 141) fails :tide_gap(3)
}

test "a table that's out of order or too short is named for that, and not for its gap" {
  barge = empty_barge()
  expect barge.windows(
    sample_channel,
    dry(tides([(0, 0), (99, 0), (98, 0)])),
    40,
  ) fails :tide_out_of_order(2)
  expect barge.windows(sample_channel, dry(tides([(1, 0), (99, 0)])), 40) fails :no_tide_for(0)
  expect barge.windows(sample_channel, dry(tides([(0, 0), (99, 0)])), 80) fails :no_tide_for(100)
}
