// The rain that the caller expects, or has seen.

import ./problem { Problem }
import ./units { Minute, divide_outward }

// A tropical downpour of 50 mm an hour is 50,000.
pub type RainRate = Int where 0 <= it <= 10_000_000

// Steady rain from the start of one minute to the start of another. Showers that overlap add up.
pub data Shower { from: Minute, until: Minute, microns_per_hour: RainRate }

pub spec fn all_run_forward(showers: [Shower]) -> Bool {
  every shower in showers { shower.from <= shower.until }
}

// A shower with its times swapped would never fall, and would make the barge seem too light.
pub fn check_showers(showers: [Shower]) fails Problem {
  claim succeeds == all_run_forward(showers)

  if showers.find_where(shower => shower.until < shower.from) is some(index) {
    fail :shower_backward(index)
  }
}

// The microns an hour that fall during a minute.
pub fn rain_during(showers: [Shower], minute: Int) -> Size {
  showers.sum(shower => if shower.from <= minute < shower.until {
    shower.microns_per_hour
  } else {
    0
  })
}

// The grams that fall on an area in one minute, rounded up. A gram is a micron on a square meter.
pub fn grams_per_minute(microns_per_hour: Size, area_mm2: Int) -> Size {
  Size(divide_outward(i128(microns_per_hour) * area_mm2, 60 * 1_000_000))
}
