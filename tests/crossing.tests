import /barge { Forecast }
import /src/channel { Channel, Clearance }
import /src/tide { Tide }
import ./samples {
  downpour, empty_barge, in_every_bay, middle, one_parcel, paper, port_side, rubble, sample_channel,
  sample_tides,
}

fn dry() -> Forecast { Forecast { tides: sample_tides, showers: [] } }

test "exactly enough water is enough" {
  expect empty_barge().crossing(sample_channel, dry(), 20)
    == :clear(Clearance { deepest_mm: 250, lowest_tide_mm: 200, spare_mm: 0 })
  expect empty_barge().crossing(Channel { ..sample_channel, margin_mm: 101 }, dry(), 20)
    is :too_shallow(_)
}

test "a falling tide is judged at the minute of arrival" {
  expect empty_barge().crossing(sample_channel, dry(), 160) is :clear(_)
  expect empty_barge().crossing(sample_channel, dry(), 161) is :too_shallow(_)
}

test "low water in the middle of a crossing counts" {
  expect empty_barge().crossing(Channel { ..sample_channel, minutes: 200 }, dry(), 100)
    == :too_shallow(Clearance { deepest_mm: 250, lowest_tide_mm: 0, spare_mm: -200 })
}

test "the same weight crosses if it's level, and not if it dips a corner" {
  var level = empty_barge(), leaning = empty_barge()
  expect level.load(one_parcel(middle, rubble, 12_000)) is none
  expect leaning.load(one_parcel(port_side, rubble, 12_000)) is none
  expect level.crossing(sample_channel, dry(), 30) is :clear(_)
  expect leaning.crossing(sample_channel, dry(), 30)
    is :too_shallow(Clearance { deepest_mm: 363, .. })
}

test "rain during the crossing counts, against the lowest tide" {
  var barge = empty_barge()
  expect barge.load(in_every_bay(paper, 2044)) is none
  expect barge.crossing(sample_channel, dry(), 22) is :clear(_)

  showers = [downpour(22, 60)]
  expect barge.crossing(sample_channel, Forecast { ..dry(), showers }, 22)
    == :too_shallow(Clearance { deepest_mm: 282, lowest_tide_mm: 220, spare_mm: -12 })
}

test "a barge that rain would tilt too far is unfit to cross" {
  var barge = empty_barge()
  expect barge.load(one_parcel(port_side, paper, 15_000)) is none
  showers = [downpour(0, 400)]
  expect barge.crossing(sample_channel, Forecast { ..dry(), showers }, 90) is :clear(_)
  expect barge.crossing(sample_channel, Forecast { ..dry(), showers }, 290) == :unfit(:too_tilted)
}

test "a departure has to be within the coming month, and within the tide table" {
  var barge = empty_barge()
  barge.advance_to(10, [])
  expect barge.crossing(sample_channel, dry(), 9) fails :in_the_past
  expect barge.crossing(sample_channel, dry(), 381) fails :no_tide_for(401)

  tides = [Tide { minute: 0, height_mm: 500 }, Tide { minute: 1_000_000_000, height_mm: 500 }]
  expect barge.crossing(sample_channel, Forecast { ..dry(), tides }, 44_650) is :clear(_)
  expect barge.crossing(sample_channel, Forecast { ..dry(), tides }, 44_651) fails :too_far_ahead
}
