// What can keep a barge from sailing a route.

import ./limits { Breach }

// The first thing on the way that stops a choice of loads from sailing. `no_departure` holds the
// position of a stop.
pub type Obstacle = over_limit(TimedBreach) | no_departure(Size)

pub data TimedBreach { breach: Breach, minute: Int }

// The obstacle in words, for the operator.
export fn Obstacle.message(self) -> Text {
  match self {
    :over_limit(broken) => "at minute {broken.minute}, {broken.breach}"
    :no_departure(stop) => "stop {stop} has no departure"
  }
}
