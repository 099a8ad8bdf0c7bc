// Waste that can't stand at the slope of the deck. Sludge stands at 10 mm/m.

import /barge { Barge }
import /src/input { Bay }
import ./samples {
  empty_barge, in_every_bay, one_parcel, rubble, sample_bays, sludge, starboard_side,
}

fn walled_barge() -> Barge {
  empty_barge(sample_bays.map(bay => Bay { ..bay, wall_mm: 1000 }))
}

test "a load is refused if it would tilt the deck more than sludge can stand" {
  var barge = walled_barge()
  expect barge.load(in_every_bay(sludge, 30_000)) is none
  expect barge.load(one_parcel(starboard_side, rubble, 20_000)) is not none
}
