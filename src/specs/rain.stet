// Says, for claims, how much rain falls and when.

part of rain

pub spec fn all_run_forward(showers: [Shower]) -> Bool {
  every shower in showers { shower.from <= shower.until }
}

pub spec fn rate_at(showers: [Shower], minute: Int) -> Int {
  showers
    .filter(shower => shower.from <= minute and minute + 1 <= shower.until)
    .sum(shower => shower.microns_per_hour)
}

// A minute's rain in whole grams. It's never less than really falls, or the barge would seem too
// light.
pub spec fn fallen_g(microns_per_hour: Int, area_mm2: Int) -> Int {
  claim (result - 1) * 60_000_000 < microns_per_hour * area_mm2 <= result * 60_000_000

  (microns_per_hour * area_mm2).ceil_div(60_000_000)
}

pub spec fn is_dry(showers: [Shower], from: Int, until: Int) -> Bool {
  every minute in from..until { rate_at(showers, minute) == 0 }
}
