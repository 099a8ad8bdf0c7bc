// Rain that falls after the channel is crossed, while the waste is still aboard.

import /src/input { Forecast, Shower, Tide }
import ./samples { downpour, empty_barge, one_parcel, paper, sample_channel, starboard_side }

const high_water: List<Tide> = [
  Tide { minute: 0, height_mm: 1000 },
  Tide { minute: 60, height_mm: 1000 },
]

const storm_at_sea: List<Shower> = [downpour(100, 280)]

fn forecast() -> Forecast { Forecast { tides: high_water, showers: storm_at_sea } }

test "a load isn't taken if forecast rain would tilt the barge too far at sea" {
  var barge = empty_barge()
  _ = barge.collect(
    [one_parcel(starboard_side, paper, 20_000)],
    sample_channel,
    forecast(),
    10,
    253,
  )
  barge.advance_to(253, storm_at_sea)
  expect barge.breach() is none
}
