// Decides whether a reef channel can be crossed, from the depths and tides that are expected.

part specs/channel

import ./units { Distance, Offset }

pub type CrossingTime = Int where 1 <= it <= 1440

// An `input.Channel` whose numbers are in range.
pub data Channel { depth_mm: Offset, margin_mm: Distance, minutes: CrossingTime }

// The worst of a crossing. Its deepest corner and lowest tide needn't come at the same minute.
pub data Clearance {
  deepest_mm: Int,
  lowest_tide_mm: Int,
  // The water that's left over after the margin. It's negative if there's too little.
  spare_mm: Int,
}

// The barge's deepest corner, and the tide, at one minute. A list of these starts at the present.
pub data Sounding { deepest_mm: Int, tide_mm: Int }

pub fn Clearance.is_enough(self) -> Bool { @spare_mm >= 0 }

// The clearance of a crossing that starts after a wait, or none if the soundings end too soon.
pub fn Channel.clearance(self, soundings: [Sounding], wait: Size) -> Clearance? {
  claim (result is some(clearance) and clearance.is_enough()) == @is_safe(soundings, wait)
  claim (result is none) == (wait + @minutes >= soundings.size)
  claim if result is some(clearance) { @is_worst_of(clearance, soundings, wait) }

  end = wait + @minutes + 1
  if end > soundings.size { return none }

  var deepest_mm = soundings[wait].deepest_mm, lowest_tide_mm = soundings[wait].tide_mm
  for at in wait + 1..end {
    // No minute so far is deeper,
    invariant every seen in wait..at { soundings[seen].deepest_mm <= deepest_mm }

    // and none has a lower tide.
    invariant every seen in wait..at { soundings[seen].tide_mm >= lowest_tide_mm }
    invariant any seen in wait..at { soundings[seen].deepest_mm == deepest_mm }
    invariant any seen in wait..at { soundings[seen].tide_mm == lowest_tide_mm }

    deepest_mm = max(deepest_mm, soundings[at].deepest_mm)
    lowest_tide_mm = min(lowest_tide_mm, soundings[at].tide_mm)
  }

  Clearance {
    deepest_mm,
    lowest_tide_mm,
    spare_mm: @depth_mm + lowest_tide_mm - deepest_mm - @margin_mm,
  }
}

// The first and last of a run of minutes that are all safe to leave at.
pub data Window { first: Int, last: Int }

// The safe departures, for soundings that start at `now`.
pub fn Channel.windows(self, soundings: [Sounding], now: Size) -> List<Window> {
  claim every minute: Int { covers(result, minute) == @is_safe(soundings, minute - now) }
  claim are_in_order(result)

  var windows = List<Window>()
  for wait in 0..soundings.size {
    invariant every minute: Int {
      covers(windows, minute) == (minute < now + wait and @is_safe(soundings, minute - now))
    }

    if @clearance(soundings, wait) is some(clearance) and clearance.is_enough() {
      add_departure(edit windows, now + wait)
    }
  }

  windows
}

fn add_departure(edit windows: List<Window>, departure: Int) {
  proved require are_in_order(windows) and every window in windows { window.last < departure }
  claim are_in_order(windows) and every window in windows { window.last <= departure }
  claim every minute: Int {
    covers(windows, minute) == (minute == departure or covers(old windows, minute))
  }

  if edit windows.last() is some(window) and window.last + 1 == departure {
    window.last = departure
  } else {
    windows.push(Window { first: departure, last: departure })
  }
}
