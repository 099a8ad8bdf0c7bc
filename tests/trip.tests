// Rain that falls after the channel is crossed, while the waste is still aboard.

import /barge { Barge, Visit, Waiting }
import /src/channel { Window }
import /src/input { Channel, Forecast }
import ./samples {
  empty_barge, heights, hour_of_high_water, one_parcel, paper, sample_channel, starboard_side,
  storm,
}

const left_for_rain = Waiting { load: 0, reason: :over_limit_when_wet(:too_tilted) }

fn forecast() -> Forecast { Forecast { tides: hour_of_high_water, showers: storm } }

// With this load, the storm tilts the barge too far from minute 253.
fn offer_paper(edit barge: Barge, trip_end: Int, channel: Channel = sample_channel) -> Visit {
  barge.collect([one_parcel(starboard_side, paper, 20_000)], channel, forecast(), 10, trip_end)
}

test "a load isn't taken if forecast rain would tilt the barge too far at sea" {
  var barge = empty_barge()
  visit = offer_paper(edit barge, each(253, 44_640))
  expect visit.waiting == [left_for_rain] and visit.windows == [Window { first: 0, last: 10 }]
  barge.advance_to(253, storm)
  expect barge.breach() is none
}

test "rain after the trip's end keeps nothing ashore" {
  var barge = empty_barge()
  visit = offer_paper(edit barge, each(252, 0))
  expect visit.boarded == [0] and visit.windows == [Window { first: 0, last: 10 }]
}

test "the trip's end may be past, or up to a month from the present" {
  now = each(0, 5)
  var barge = empty_barge()
  barge.advance_to(now, [])
  expect offer_paper(edit barge, now + 44_641) fails :too_far_ahead(:trip_end)
  expect offer_paper(edit barge, now + 44_640).waiting == [left_for_rain]
  expect heights(barge) == [0, 0, 0]
  expect offer_paper(edit barge, 0).boarded == [0]
}

test "a breach at sea is named ahead of a channel that's too shallow" {
  var barge = empty_barge()
  reef = Channel { ..sample_channel, depth_mm: -700 }
  expect offer_paper(edit barge, 253, reef).waiting == [left_for_rain]
  expect offer_paper(edit barge, 252, reef).waiting == [Waiting { load: 0, reason: :no_window }]
}

test "a breach at sea closes no window" {
  var barge = empty_barge()
  expect offer_paper(edit barge, 0).boarded == [0]
  windows = [Window { first: 0, last: 10 }]
  expect barge.collect([], sample_channel, forecast(), 10, 253).windows == windows
  expect barge.windows(sample_channel, forecast(), 10) == windows
  expect barge.crossing(sample_channel, forecast(), 10) is :clear(_)
}
