// The rain that the caller expects, or has seen.

part specs/rain

import ./problem { Problem }
import ./units { ForecastMinute, divide_outward }

// A tropical downpour of 50 mm an hour is 50,000.
pub type RainRate = Int where 0 <= it <= 10_000_000

// An `input.Shower` whose numbers are in range.
pub data Shower { from: ForecastMinute, until: ForecastMinute, microns_per_hour: RainRate }

// A shower with its times swapped would never fall, and would make the barge seem too light.
pub fn check_showers(showers: [Shower]) fails Problem {
  claim succeeds == all_run_forward(showers)

  if showers.find_where(shower => shower.until < shower.from) is some(index) {
    fail :shower_backward(index)
  }
}

// The caller's showers, made ready for asking about each minute of a month.
pub type Rain {
  // Dry rows are kept here, since they can have mistakes, and a `Problem` names a row's position.
  pub readonly showers: List<Shower>,
  wet: List<Shower>,
  dry_from: Int,
}
  claim every minute: Int { rate_at(@wet, minute) == rate_at(@showers, minute) }
  claim every shower in @wet { shower.until <= @dry_from }

pub fn Rain.new(take showers: List<Shower>) -> Rain {
  claim result.showers == showers

  wet = showers.filter(shower => shower.microns_per_hour > 0)
  Rain { dry_from: wet.max_by(shower => shower.until)?.until else 0, showers, wet }
}

// The microns an hour that fall during a minute.
pub fn Rain.during(self, minute: Int) -> Size {
  claim result == rate_at(@showers, minute)

  if minute >= @dry_from { return 0 }
  @wet.sum(shower => if shower.from <= minute < shower.until { shower.microns_per_hour } else { 0 })
}

// The first minute from `now` on when rain may fall, or `limit` if that's sooner.
pub fn Rain.dry_until(self, now: Size, limit: Size) -> Size {
  proved require now <= limit
  claim result <= limit and is_dry(@showers, now, result)

  if now >= @dry_from { return limit }
  var until = limit
  for at, shower in @wet {
    invariant until <= limit and is_dry(@wet[..at], now, until)

    if shower.from < until and now < shower.until { until = max(now, shower.from) }
  }

  until
}

// The grams that fall on an area in one minute, rounded up. A gram is a micron on a square meter.
pub fn grams_per_minute(microns_per_hour: Size, area_mm2: Int) -> Size {
  claim if area_mm2 >= 0 { result == fallen_g(microns_per_hour, area_mm2) }

  Size(divide_outward(i128(microns_per_hour) * area_mm2, 60 * 1_000_000))
}
