// Says, for claims, what a sound tide table is, and what it gives.

part of tide

// The readings are in order, and run from one minute to the other, or further.
pub spec fn is_table_for(tides: [Tide], from: Int, until: Int) -> Bool {
  tides.size > 0
    and tides[0].minute <= from
    and until <= tides[tides.size - 1].minute
    and every index in 1..tides.size { tides[index - 1].minute < tides[index].minute }
}

// The minute lies between two neighboring readings that are more than an hour apart.
spec fn is_guessed(tides: [Tide], minute: Int) -> Bool {
  any at in 1..tides.size {
    tides[at - 1].minute < minute < tides[at].minute
      and tides[at].minute - tides[at - 1].minute > 60
  }
}

pub spec fn is_hourly(tides: [Tide], from: Int, until: Int) -> Bool {
  every minute in from..=until { not is_guessed(tides, minute) }
}

// The height never promises more water than the straight line between two readings has, and is less
// than a millimeter short.
spec fn is_on_line(before: Tide, after: Tide, minute: Int, height_mm: Int) -> Bool {
  line = before.height_mm * (after.minute - minute) + after.height_mm * (minute - before.minute)
  height_mm * (after.minute - before.minute)
    <= line
    < (height_mm + 1) * (after.minute - before.minute)
}
