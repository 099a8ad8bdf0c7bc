// The stops of a round, and the forecast that it's sailed in.

import ./channel { Channel }
import ./deck { Load }
import ./rain { Rain }
import ./tide { Tide }
import ./units { Minute }

pub type LoadingTime = Int where 0 <= it <= 1440
pub type SeaTime = Int where 0 <= it <= 10_080

// An `input.StopLoad` whose numbers are in range.
pub data StopLoad { load: Load, is_urgent: Bool }

// An `input.Stop` whose numbers are in range.
pub data Stop {
  loads: List<StopLoad>,
  minutes_per_load: LoadingTime,
  channel: Channel,
  latest: Minute,
  minutes_at_sea: SeaTime,
}

pub data Route { stops: List<Stop>, tides: List<Tide>, rain: Rain, trip_end: Minute }
