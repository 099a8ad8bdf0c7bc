// A tide table with a hole in it says nothing about the water there.

import /barge { Forecast }
import /src/tide { Tide }
import ./samples { empty_barge, sample_channel }

fn readings(pairs: [(Int, Int)]) -> List<Tide> {
  pairs.map(((minute, height_mm)) => Tide { minute, height_mm })
}

test "two high waters don't clear a crossing at the low water between them" {
  tides = readings([(0, 1000), (745, 1000)])
  expect empty_barge().crossing(sample_channel, Forecast { tides, showers: [] }, 360) fails
}
