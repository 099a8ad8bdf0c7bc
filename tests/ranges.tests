// Numbers that an operator may type. hosts/c/ranges.c tries each field in turn, from C.

import /src/channel { Window }
import /src/input { Load, Parcel, Tide }
import /src/problem { BadNumber }
import ./samples { downpour, dry, empty_barge, heights, middle, one_parcel, paper, sample_channel }

test "a tide reading or a shower may be from last night" {
  var barge = empty_barge()
  tides = [Tide { minute: -10, height_mm: 0 }, Tide { minute: 50, height_mm: 600 }]
  expect barge.windows(sample_channel, dry(tides), 30) == [Window { first: 10, last: 30 }]
  expect barge.load(one_parcel(middle, paper, 1000)) is none
  barge.advance_to(10, [downpour(-30, 5)])
  expect barge.heaps()[middle].water_g == 300_000
}

test "a number out of range is named before an earlier mistake, and nothing comes aboard" {
  var barge = empty_barge()
  good = Parcel { bay: middle, kind: paper, kg: 100 }
  parcels = [good, Parcel { ..good, bay: 3 }, Parcel { ..good, kind: -1 }]
  expect barge.load(Load { parcels }) fails :out_of_range(BadNumber {
    field: :kind,
    place: :parcel(2, none),
    value: -1,
    stop: none,
  })

  expect heights(barge) == [0, 0, 0]
}

test "advancing to a minute with too many digits doesn't hang the tool" {
  var barge = empty_barge()
  expect barge.load(one_parcel(middle, paper, 36_000)) is none
  showers = [downpour(500, 505), downpour(5, 6)]
  expect barge.advance_to(each(44_641, 1_000_000_000), showers) fails :too_far_ahead(:advance)
  expect barge.minute() == 0 and heights(barge) == [0, 3000, 0]

  barge.advance_to(44_640, showers)
  expect barge.minute() == 44_640
  expect heights(barge) == [500, 2000, 500] and barge.heaps()[middle].water_g == 360_000
}

test "the limit on advancing counts from the present, and comes after any other mistake" {
  var barge = empty_barge()
  barge.advance_to(5, [])
  expect barge.advance_to(44_646, [downpour(8, 7)]) fails :shower_backward(0)
  expect barge.advance_to(44_646, []) fails :too_far_ahead(:advance)
  barge.advance_to(44_645, [])
  expect barge.minute() == 44_645
}
