// The bays, and the heap that's in each.

part sliding

import ./bay { Bay, Border }
import ./heap { Heap, Waste, absorbable_g }
import ./hull { Hull, Weight }
import ./problem { Problem, Shortage }
import ./rain { Shower, fallen_g, grams_per_minute, rate_at }
import ./units { Kilograms, divide_outward, microns_per_mm, mm3_per_ml, mm_per_meter }

// An `input.Parcel` whose numbers are in range.
pub data Parcel { bay: Size, kind: Size, kg: Kilograms }

pub data Load { parcels: List<Parcel> }

pub type Deck {
  pub readonly wastes: List<Waste>,
  pub readonly bays: List<Bay>,
  pub readonly heaps: List<Heap>,
  borders: List<List<Border>>,
}
  claim @heaps.size == @bays.size and @borders.size == @bays.size
  claim every heap in @heaps { heap.kg.size == @wastes.size }
  // Waste holds no more rain than it can absorb.
  claim every heap in @heaps { heap.can_hold_its_water(@wastes) }

pub fn Deck.new(bays: [Bay], wastes: [Waste]) -> Deck {
  Deck {
    wastes,
    bays,
    heaps: List.filled(bays.size, Heap.dry(List.filled(wastes.size, 0))),
    borders: bays.map(bay => bay.borders(bays)),
  }
}

pub spec fn Deck.is_bare(self) -> Bool {
  every heap in @heaps {
    heap.water_g == 0 and every kg in heap.kg { kg == 0 }
  }
}

// They differ at most in what their heaps hold.
pub spec fn Deck.has_layout_of(self, other: Deck) -> Bool {
  @wastes == other.wastes and @bays == other.bays and @borders == other.borders
}

pub spec fn Deck.kg_of(self, kind: Int) -> Int { @heaps.sum(heap => heap.kg_of(kind)) }
pub spec fn Deck.water_g(self) -> Int { @heaps.sum(heap => heap.water_g) }

pub spec fn kg_in(parcels: [Parcel], kind: Int) -> Int {
  parcels.sum(parcel => if parcel.kind == kind { parcel.kg } else { 0 })
}

spec fn kg_for_bay(parcels: [Parcel], bay: Int, kind: Int) -> Int {
  parcels.sum(parcel => if parcel.bay == bay and parcel.kind == kind { parcel.kg } else { 0 })
}

// Each heap has gained just the parcels that name its bay, and they came dry.
pub spec fn Deck.is_loaded_from(self, before: Deck, parcels: [Parcel]) -> Bool {
  @has_layout_of(before) and every bay, heap in @heaps {
    heap.water_g == before.heaps[bay].water_g and every kind: Size {
      heap.kg_of(kind) == before.heaps[bay].kg_of(kind) + kg_for_bay(parcels, bay, kind)
    }
  }
}

pub fn Deck.add(edit self, parcels: [Parcel]) {
  claim every kind: Size {
    @kg_of(kind) == (old self).kg_of(kind) + kg_in(parcels, kind)
  }

  claim @is_loaded_from(old self, parcels)

  for parcel in parcels { @heaps[parcel.bay].add(parcel.kind, parcel.kg) }
}

// Each bay has all of each kind that the parcels ask of it.
pub spec fn Deck.holds(self, parcels: [Parcel]) -> Bool {
  every bay, heap in @heaps {
    every kind, kg in heap.kg { kg_for_bay(parcels, bay, kind) <= kg }
  }
}

// Each heap has lost just the parcels that name its bay, and only the water that it can't now hold.
pub spec fn Deck.is_unloaded_from(self, before: Deck, parcels: [Parcel]) -> Bool {
  @has_layout_of(before) and every bay, heap in @heaps {
    heap.water_g == min(before.heaps[bay].water_g, absorbable_g(heap.kg, @wastes))
      and every kind, kg in heap.kg {
        kg == before.heaps[bay].kg_of(kind) - kg_for_bay(parcels, bay, kind)
      }
  }
}

// Takes the parcels out, with any water that what's left can't absorb.
pub fn Deck.remove(edit self, parcels: [Parcel]) fails Problem {
  claim succeeds == (old self).holds(parcels)
  claim if succeeds { @is_unloaded_from(old self, parcels) }

  portions = @tally(parcels)
  for bay, portion in portions { @heaps[bay].remove(portion, @wastes) }
}

pub proof fn unloading_undoes_loading(before: Deck, loaded: Deck, after: Deck, parcels: [Parcel]) {
  require loaded.is_loaded_from(before, parcels) and after.is_unloaded_from(loaded, parcels)
  claim identical(after, before)

  prove every bay, heap in after.heaps { identical(heap, before.heaps[bay]) }
}

// The kilograms of each kind that the parcels ask of each bay.
fn Deck.tally(self, parcels: [Parcel]) -> List<List<Size>> fails Problem {
  claim succeeds == @holds(parcels)
  claim if succeeds { @is_tally(result, parcels) }

  var asked = List.filled(@bays.size, List.filled(@wastes.size, Size(0)))
  for at, parcel in parcels {
    invariant @is_tally(asked, parcels[..at]) and @holds(parcels[..at])

    Parcel { bay, kind, kg } = parcel
    if asked[bay][kind] + kg > @heaps[bay].kg[kind] {
      fail :not_enough_waste(Shortage { bay, kind })
    }

    asked[bay][kind] += kg
  }

  asked
}

// The portions have the parcels' total for every bay and kind.
spec fn Deck.is_tally(self, portions: [List<Size>], parcels: [Parcel]) -> Bool {
  portions.size == @bays.size and every bay, portion in portions {
    portion.size == @wastes.size
      and every kind, kg in portion { kg == kg_for_bay(parcels, bay, kind) }
  }
}

// The fewest whole millimeters that hold a heap's volume, when it's spread level over its bay.
pub spec fn Deck.level_mm(self, index: Int) -> Int {
  if not (0 <= index < @bays.size) { return 0 }
  (1000 * @heaps[index].volume_ml(@wastes)).ceil_div(@bays[index].length_mm * @bays[index].width_mm)
}

// The height of a bay's heap, rounded up.
pub fn Deck.height_mm(self, bay: Size) -> Int {
  claim result == @level_mm(bay)
  claim if @is_bare() { result == 0 }

  (@heaps[bay].milliliters(@wastes) * mm3_per_ml).ceil_div(@bays[bay].area_mm2())
}

// A place, in microns from the middle of the hull's bottom.
spec data Point { forward: Int, starboard: Int, up: Int }

// A heap is an even box that stands on the deck, so its center of gravity is that box's middle.
spec fn Deck.center_of(self, index: Int, hull: Hull) -> Point {
  bay = @bays.get(index) else return Point { forward: 0, starboard: 0, up: 0 }
  Point {
    forward: 1000 * bay.from_stern_mm + 500 * bay.length_mm - 500 * hull.length_mm,
    starboard: 1000 * bay.from_port_mm + 500 * bay.width_mm - 500 * hull.beam_mm,
    up: 1000 * hull.side_mm + 500 * @level_mm(index),
  }
}

spec fn Deck.grams_in(self, index: Int) -> Int {
  heap = @heaps.get(index) else return 0
  heap.wet_g()
}

// The weight has the mass and the moments of the heaps in the first few bays.
pub spec fn Deck.weighs(self, weight: Weight, hull: Hull, bays: Int) -> Bool {
  indexes = range_list(0, bays)
  weight.grams == indexes.sum(bay => @grams_in(bay))
    and weight.forward == indexes.sum(bay => @grams_in(bay) * @center_of(bay, hull).forward)
    and weight.starboard == indexes.sum(bay => @grams_in(bay) * @center_of(bay, hull).starboard)
    and weight.up == indexes.sum(bay => @grams_in(bay) * @center_of(bay, hull).up)
}

pub fn Deck.weight(self, hull: Hull) -> Weight {
  claim @weighs(result, hull, @bays.size)
  claim if @is_bare() { result == Weight.at(0, 0, 0, 0) }

  var total = Weight.at(0, 0, 0, 0)
  for index, bay in @bays {
    invariant @weighs(total, hull, index)

    (forward, starboard) = bay.offset_microns(hull)
    up = hull.side_mm * microns_per_mm + i128(@height_mm(index)) * microns_per_mm / 2
    total = total.plus(Weight.at(@heaps[index].grams(), forward, starboard, up))
  }

  total
}

// Lives through one minute. Returns false if nothing slid and no rain fell.
pub fn Deck.tick(edit self, microns_per_hour: Size) -> Bool {
  // The heaps slump first, so the minute's rain falls on the waste where it has slid to.
  claim (old self).after_slump() is some(slumped) and @is_soaked_from(slumped, microns_per_hour)
  claim result or (microns_per_hour == 0 and identical(self, old self))

  has_slid = @slump()
  @soak(microns_per_hour)
  has_slid or microns_per_hour > 0
}

// This is only for claims, since they can't call a method that edits.
fn Deck.after_slump(self) -> Deck? {
  var next = self
  _ = next.slump()
  next
}

// So is this.
pub fn Deck.after_tick(self, microns_per_hour: Size) -> Deck? {
  var next = self
  _ = next.tick(microns_per_hour)
  next
}

// A dry tick would leave it alone.
pub spec fn Deck.is_still(self) -> Bool { identical(@after_tick(0), some(self)) }

// The deck as it will be at a minute to come.
pub spec fn Deck.advanced(self, now: Int, minute: Int, showers: [Shower]) -> Deck? {
  decreases minute - now

  if minute <= now { return self }
  (try @advanced(now, minute - 1, showers)).after_tick(try Size.of(rate_at(showers, minute - 1)))
}

// Each heap has the waste that it had before, and has kept as much of a minute's rain on its bay as
// it had room for.
pub spec fn Deck.is_soaked_from(self, before: Deck, microns_per_hour: Int) -> Bool {
  @has_layout_of(before) and every index, bay in @bays {
    rain_g = fallen_g(microns_per_hour, bay.length_mm * bay.width_mm)
    @heaps[index].kg == before.heaps[index].kg
      and @heaps[index].water_g
        == min(before.heaps[index].water_g + rain_g, absorbable_g(before.heaps[index].kg, @wastes))
  }
}

// Lets one minute's rain fall on each bay.
pub fn Deck.soak(edit self, microns_per_hour: Size) {
  claim every kind: Size { @kg_of(kind) == (old self).kg_of(kind) }
  claim @is_soaked_from(old self, microns_per_hour)
  claim if microns_per_hour == 0 { identical(self, old self) }

  if microns_per_hour == 0 { return }
  for index, bay in @bays {
    @heaps[index].soak(grams_per_minute(microns_per_hour, bay.area_mm2()), @wastes)
  }
}
