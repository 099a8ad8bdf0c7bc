// What the operator allows, and the ways that a barge can be outside that.

import ./hull { Balance, Upset }
import ./units { Distance, Length, Slope }

// An `input.Limits` whose numbers are in range.
pub data Limits {
  max_tilt_mm_per_m: Slope,
  min_deck_height_mm: Distance,
  max_heap_height_mm: Length,
}

// Waste would run if the deck's tilt is greater than the slope that some heap's mixture stands at.
pub type Breach = upset(Upset) | too_tilted | deck_too_low | heap_too_high | waste_would_run

pub Breach is Shown {
  fn text(self) -> Text {
    match self {
      :upset(:unstable) => "the barge is top-heavy"
      :upset(:awash) => "the deck is awash"
      :upset(:corner_lifted) => "a corner lifts out of the water"
      :too_tilted => "the barge tilts too far"
      :deck_too_low => "the deck is too near the water"
      :heap_too_high => "a heap is too high"
      :waste_would_run => "waste would run across the deck"
    }
  }
}

pub fn Limits.hull_breach(self, balance: Balance) -> Breach? {
  match balance {
    :upset(upset) => :upset(upset)
    :afloat(float) if float.tilt_mm_per_m > @max_tilt_mm_per_m => :too_tilted
    :afloat(float) if float.deck_height_mm < @min_deck_height_mm => :deck_too_low
    :afloat(_) => none
  }
}

// The breach in words, for the operator.
export fn Breach.message(self) -> Text { @text() }
