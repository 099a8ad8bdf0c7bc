// Says, for claims, which crossings are safe.

part of channel

// No depth in the crossing is too much for any tide in it.
pub spec fn Channel.is_safe(self, soundings: [Sounding], wait: Int) -> Bool {
  0 <= wait and wait + @minutes < soundings.size and every deep in wait..=wait + @minutes {
    every low in wait..=wait + @minutes {
      soundings[deep].deepest_mm + @margin_mm <= @depth_mm + soundings[low].tide_mm
    }
  }
}

// The clearance has the crossing's greatest depth, its least tide, and the water that those leave.
pub spec fn Channel.is_worst_of(
  self,
  clearance: Clearance,
  soundings: [Sounding],
  wait: Int,
) -> Bool {
  arrival = wait + @minutes
  0 <= wait
    and arrival < soundings.size
    and (every at in wait..=arrival { soundings[at].deepest_mm <= clearance.deepest_mm })
    and (any at in wait..=arrival { soundings[at].deepest_mm == clearance.deepest_mm })
    and (every at in wait..=arrival { soundings[at].tide_mm >= clearance.lowest_tide_mm })
    and (any at in wait..=arrival { soundings[at].tide_mm == clearance.lowest_tide_mm })
    and clearance.deepest_mm + @margin_mm + clearance.spare_mm
      == @depth_mm + clearance.lowest_tide_mm
}

pub spec fn covers(windows: [Window], minute: Int) -> Bool {
  any window in windows { window.first <= minute <= window.last }
}

// No window is empty, and there's at least a minute between each and the next.
pub spec fn are_in_order(windows: [Window]) -> Bool {
  (every window in windows { window.first <= window.last })
    and every at in 1..windows.size { windows[at - 1].last + 1 < windows[at].first }
}
