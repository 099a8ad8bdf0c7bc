// What can keep a barge from sailing a route.

import ./limits { Breach }

// The first thing on the way that stops a choice of loads from sailing. `no_departure` holds the
// position of a stop.
pub type Obstacle = refused(RefusedLoad) | over_limit(TimedBreach) | no_departure(Size)

// A load that's refused as it lands, by its position in its stop's list.
pub data RefusedLoad { stop: Size, load: Size, breach: Breach }

pub data TimedBreach { breach: Breach, minute: Int }

// The obstacle in words, for the operator.
export fn Obstacle.message(self) -> Text {
  match self {
    :refused(refused) =>
      "load {refused.load} of stop {refused.stop} is refused because {refused.breach}"
    :over_limit(broken) => "at minute {broken.minute}, {broken.breach}"
    :no_departure(stop) => "stop {stop} has no departure"
  }
}
