// Waste that can't stand at the slope of the deck. Sludge stands at 10 mm/m.

import /barge { Waiting }
import /src/channel { Window }
import /src/input { Forecast }
import ./samples {
  downpour, flotation, hour_of_high_water, in_every_bay, middle, one_parcel, paper, plastic, rubble,
  sample_channel, sludge, starboard_side, walled_barge,
}

test "a load is refused if it would tilt the deck more than sludge can stand" {
  var barge = walled_barge()
  expect barge.load(in_every_bay(sludge, 30_000)) is none
  expect barge.load(one_parcel(starboard_side, rubble, 20_000)) == :waste_would_run
  expect barge.load(one_parcel(starboard_side, rubble, 8000)) == :waste_would_run
  expect barge.load(one_parcel(starboard_side, rubble, 7000)) is none
  expect flotation(barge).tilt_mm_per_m == 10
}

test "any other breach is named before running waste" {
  var barge = walled_barge()
  expect barge.load(in_every_bay(sludge, 30_000)) is none
  expect barge.load(one_parcel(starboard_side, rubble, 30_000)) == :too_tilted
  expect barge.load(one_parcel(starboard_side, plastic, 12_000)) == :heap_too_high
}

// 30,000 liters of sludge and 44 of rubble stand at 11.01 mm/m, and with 43.5 at 10.999.
test "a mixture stands at the mean of its kinds' slopes by volume" {
  var barge = walled_barge()
  expect barge.load(one_parcel(middle, sludge, 30_000)) is none
  expect barge.load(one_parcel(middle, rubble, 87)) is none
  expect barge.load(one_parcel(starboard_side, rubble, 8500)) == :waste_would_run
  expect barge.load(one_parcel(middle, rubble, 1)) is none
  expect barge.load(one_parcel(starboard_side, rubble, 8500)) is none
  expect flotation(barge).tilt_mm_per_m == 11
}

test "rain that would set sludge running counts in every call" {
  var barge = walled_barge()
  expect barge.load(one_parcel(middle, sludge, 30_000)) is none
  showers = [downpour(0, 60)]
  forecast = Forecast { tides: hour_of_high_water, showers }
  load = one_parcel(starboard_side, paper, 6000)
  expect barge.collect([load], sample_channel, forecast, 40, 60).waiting
    == [Waiting { load: 0, reason: :over_limit_when_wet(:waste_would_run) }]

  expect barge.load(load) is none and flotation(barge).tilt_mm_per_m == 8
  expect barge.windows(sample_channel, forecast, 40) == [Window { first: 0, last: 13 }]
  expect barge.crossing(sample_channel, forecast, 40) == :unfit(:waste_would_run)
  barge.advance_to(33, showers)
  expect barge.breach() is none
  barge.advance_to(34, showers)
  expect barge.breach() == :waste_would_run
}
