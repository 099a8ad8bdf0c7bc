// The height of the tide at any minute, from the caller's table.

part specs/tide

import ./problem { Problem }
import ./units { ForecastMinute, Offset, max_tide_gap_minutes }

// An `input.Tide` whose numbers are in range.
pub data Tide { minute: ForecastMinute, height_mm: Offset }

// The table has to cover every minute that's asked about, with no gap that could hide a low water.
pub fn check_tides(tides: [Tide], from: Int, until: Int) fails Problem {
  require from <= until
  claim succeeds == (is_table_for(tides, from, until) and is_hourly(tides, from, until))

  for index in 1..tides.size {
    if tides[index].minute <= tides[index - 1].minute { fail :tide_out_of_order(index) }
  }

  if tides.is_empty() or from < tides[0].minute { fail :no_tide_for(from) }
  if until > tides[tides.size - 1].minute { fail :no_tide_for(until) }

  for index in 1..tides.size {
    (before, after) = (tides[index - 1].minute, tides[index].minute)
    if after - before > max_tide_gap_minutes and before < until and from < after {
      prove is_guessed(tides, max(before + 1, from))
      fail :tide_gap(index)
    }
  }
}

pub fn tide_mm(tides: [Tide], minute: Int) -> Int {
  spec is_covered = is_table_for(tides, minute, minute)
  claim if is_covered {
    every tide in tides {
      if tide.minute == minute { result == tide.height_mm }
    }
  }

  claim if is_covered {
    every at in 1..tides.size {
      if tides[at - 1].minute < minute < tides[at].minute {
        is_on_line(tides[at - 1], tides[at], minute, result)
      }
    }
  }

  prove if is_covered {
    every later in 0..tides.size {
      every earlier in 0..later { tides[earlier].minute < tides[later].minute }
    }
  }

  next = tides.partition_point(tide => tide.minute < minute)
  if tides[next].minute == minute { return tides[next].height_mm }
  interpolate(tides[next - 1], tides[next], minute)
}

fn interpolate(before: Tide, after: Tide, minute: Int) -> Int {
  require before.minute < minute < after.minute <= before.minute + max_tide_gap_minutes
  claim is_on_line(before, after, minute, result)

  rise = (after.height_mm - before.height_mm) * (minute - before.minute)
  before.height_mm + rise.floor_div(after.minute - before.minute)
}
