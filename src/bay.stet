// The geometry of the deck's bays.

part specs/bay

import ./hull { Hull }
import ./units { Distance, Length, microns_per_mm }

// An `input.Bay` whose numbers are in range.
pub data Bay {
  from_stern_mm: Distance,
  from_port_mm: Distance,
  length_mm: Length,
  width_mm: Length,
  wall_mm: Distance,
}

// The stretch of one axis that a bay covers.
type Extent { start: Int, end: Int }

fn Bay.along(self) -> Extent {
  Extent { start: @from_stern_mm, end: @from_stern_mm + @length_mm }
}

fn Bay.across(self) -> Extent {
  Extent { start: @from_port_mm, end: @from_port_mm + @width_mm }
}

fn Extent.overlaps(self, other: Extent) -> Bool { @start < other.end and other.start < @end }
fn Extent.shared_mm(self, other: Extent) -> Int { min(@end, other.end) - max(@start, other.start) }
fn Extent.middle_microns(self) -> Int { (@start + @end) * microns_per_mm / 2 }

pub fn Bay.area_mm2(self) -> Int { @length_mm * @width_mm }

pub fn Bay.fits_on(self, hull: Hull) -> Bool {
  @along().end <= hull.length_mm and @across().end <= hull.beam_mm
}

pub fn Bay.overlaps(self, other: Bay) -> Bool {
  @along().overlaps(other.along()) and @across().overlaps(other.across())
}

// How far the bay's center is forward of the deck's center, and to starboard of it.
pub fn Bay.offset_microns(self, hull: Hull) -> (Int, Int) {
  forward = @along().middle_microns() - Extent { start: 0, end: hull.length_mm }.middle_microns()
  starboard = @across().middle_microns() - Extent { start: 0, end: hull.beam_mm }.middle_microns()
  (forward, starboard)
}

// Where a bay meets one of its neighbors.
pub data Border {
  neighbor: Size,
  // The distance between the two bays' centers, square to the border.
  run_microns: Int,
  // How much of a side they share.
  length_mm: Int,
  // The higher of their two walls.
  wall_mm: Distance,
}

// Two bays are neighbors if they share some of a side. Meeting at a corner isn't enough.
pub fn Bay.borders(self, bays: [Bay]) -> List<Border> {
  var borders = List<Border>()
  for neighbor, other in bays {
    run_microns = @run_to(other) else continue
    length_mm = max(@along().shared_mm(other.along()), @across().shared_mm(other.across()))
    borders.push(Border { neighbor, run_microns, length_mm, wall_mm: max(@wall_mm, other.wall_mm) })
  }

  borders
}

fn Bay.run_to(self, other: Bay) -> Int? {
  if @along().overlaps(other.along()) { return @across().run_to(other.across()) }
  if @across().overlaps(other.across()) { return @along().run_to(other.along()) }
  none
}

// The microns between the middles of two extents, if one ends where the other starts.
fn Extent.run_to(self, other: Extent) -> Int? {
  if @end != other.start and other.end != @start { return none }
  (@middle_microns() - other.middle_microns()).abs()
}
