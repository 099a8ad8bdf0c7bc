// The answers don't depend on bays that play no part, or on how a bay is cut up.

import /barge { Barge }
import /src/input { Bay, Forecast, Load }
import ./samples {
  channel_of, empty_barge, flotation, middle, one_parcel, paper, parcels, port_side, rubble,
  sample_bays, starboard_side, steady_tide,
}

const dry = Forecast { tides: steady_tide, showers: [] }

const bins: List<Bay> = List.filled_by(4, bin => Bay {
  from_stern_mm: 5000 + 2000 * bin,
  from_port_mm: 9500,
  length_mm: 2000,
  width_mm: 500,
  wall_mm: 1200,
})

// The sample's bays, with the starboard one as a row.
fn cut_up(lengths: [Int]) -> List<Bay> {
  sample_bays[..2] + List.filled_by(lengths.size, at => Bay {
    ..sample_bays[starboard_side],
    from_stern_mm: 5000 + lengths[..at].sum(),
    length_mm: lengths[at],
  })
}

fn paper_and_rubble(side: Int, kg: Int) -> Load {
  parcels([(middle, paper, 48_000), (side, rubble, kg)])
}

fn depths(barge: Barge) -> List<Int> {
  corners = flotation(barge).corners
  [corners.bow_port_mm, corners.bow_starboard_mm, corners.stern_port_mm, corners.stern_starboard_mm]
}

fn greatest_difference(one: Barge, other: Barge) -> Int {
  var greatest = 0
  for corner, depth in depths(one) {
    greatest = max(greatest, (depth - depths(other)[corner]).abs())
  }

  greatest
}

test "empty bins don't clear a channel that's too shallow" {
  var plain = empty_barge(), binned = empty_barge(sample_bays + bins)
  load = paper_and_rubble(starboard_side, 10_000)
  expect plain.load(load) is none
  expect binned.load(load) is none
  expect binned.crossing(channel_of(585), dry, 60) is :too_shallow(short)
    and 497 <= short.deepest_mm <= 502

  for minute in 0..=80 {
    plain.advance_to(minute, [])
    binned.advance_to(minute, [])
    expect binned.balance() == plain.balance() and binned.heaps()[..3] == plain.heaps()
  }
}

test "paper on the centerline rests level beside empty bins" {
  var barge = empty_barge(sample_bays + bins)
  expect barge.load(one_parcel(middle, paper, 48_000)) is none
  barge.advance_to(60, [])
  expect depths(barge) == [407, 407, 407, 407]
}

test "empty bins keep no load ashore" {
  var barge = empty_barge(sample_bays + bins[..each(0, 4)])
  expect barge.load(paper_and_rubble(port_side, 25_000)) is none
}

test "cutting a bay into ten doesn't clear a channel that's too shallow" {
  var whole = empty_barge(), cut = empty_barge(cut_up(List.filled(10, 2000)))
  load = paper_and_rubble(port_side, 10_000)
  expect whole.load(load) is none
  expect cut.load(load) is none
  expect cut.crossing(channel_of(585), dry, 60) is :too_shallow(_)

  whole.advance_to(1440, [])
  cut.advance_to(1440, [])
  expect greatest_difference(whole, cut) <= 2
}
