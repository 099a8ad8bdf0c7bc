// The height of the tide at any minute, from the caller's table.

import ./problem { Problem }
import ./units { Minute, Offset }

// The sea's height above chart datum. Between two readings it follows a straight line.
pub data Tide { minute: Minute, height_mm: Offset }

// The readings are in order, and run from one minute to the other, or further.
pub spec fn is_table_for(tides: [Tide], from: Int, until: Int) -> Bool {
  tides.size > 0
    and tides[0].minute <= from
    and until <= tides[tides.size - 1].minute
    and every index in 1..tides.size { tides[index - 1].minute < tides[index].minute }
}

// The tide is never guessed at, so the table has to cover every minute that's asked about.
pub fn check_tides(tides: [Tide], from: Int, until: Int) fails Problem {
  claim succeeds == is_table_for(tides, from, until)

  for index in 1..tides.size {
    if tides[index].minute <= tides[index - 1].minute { fail :tide_out_of_order(index) }
  }

  if tides.is_empty() or from < tides[0].minute { fail :no_tide_for(from) }
  if until > tides[tides.size - 1].minute { fail :no_tide_for(until) }
}

// The table has to have passed `check_tides` for this minute.
pub fn tide_mm(tides: [Tide], minute: Int) -> Int {
  next = tides.partition_point(tide => tide.minute < minute)
  if tides[next].minute == minute { return tides[next].height_mm }
  interpolate(tides[next - 1], tides[next], minute)
}

fn interpolate(before: Tide, after: Tide, minute: Int) -> Int {
  require before.minute < minute < after.minute

  // It never promises more water than the straight line has, and is less than a millimeter short.
  spec line =
    before.height_mm * (after.minute - minute) + after.height_mm * (minute - before.minute)
  claim result * (after.minute - before.minute)
    <= line
    < (result + 1) * (after.minute - before.minute)

  rise = (after.height_mm - before.height_mm) * (minute - before.minute)
  before.height_mm + rise.floor_div(after.minute - before.minute)
}
