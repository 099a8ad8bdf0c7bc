// Says, for claims, when bays are soundly laid out.

part of bay

// Every bay is on the deck, and is wholly aft, forward, to port or to starboard of each other one.
pub spec fn are_laid_out(bays: [Bay], hull: Hull) -> Bool {
  every index, bay in bays {
    bay.from_stern_mm + bay.length_mm <= hull.length_mm
      and bay.from_port_mm + bay.width_mm <= hull.beam_mm
      and every other in bays[..index] { bay.ends_before(other) or other.ends_before(bay) }
  }
}

spec fn Bay.ends_before(self, other: Bay) -> Bool {
  @from_stern_mm + @length_mm <= other.from_stern_mm
    or @from_port_mm + @width_mm <= other.from_port_mm
}
