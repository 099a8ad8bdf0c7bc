// The stops of a round, and the forecast that it's sailed in.

import ./channel { Channel }
import ./rain { Shower }
import ./tide { Tide }
import ./units { Minute }

pub type SeaTime = Int where 0 <= it <= 10_080

// An `input.Stop` whose numbers are in range.
pub data Stop { channel: Channel, latest: Minute, minutes_at_sea: SeaTime }

pub data Route { stops: List<Stop>, tides: List<Tide>, showers: List<Shower>, trip_end: Minute }
