// The bays, and the heap that's in each.

part sliding
part specs/deck

import ./bay { Bay, Border }
import ./heap { Heap, Waste, absorbable_g }
import ./hull { Hull, Weight }
import ./problem { Problem, Shortage }
import ./rain { Shower, fallen_g, grams_per_minute, rate_at }
import ./units { Kilograms, divide_outward, microns_per_mm, mm3_per_ml, mm_per_meter }

// An `input.Parcel` whose numbers are in range.
pub data Parcel { bay: Size, kind: Size, kg: Kilograms }

pub data Load { parcels: List<Parcel> }

pub type Deck {
  pub readonly wastes: List<Waste>,
  pub readonly bays: List<Bay>,
  pub readonly heaps: List<Heap>,
  borders: List<List<Border>>,
}
  claim @heaps.size == @bays.size and @borders.size == @bays.size
  claim every heap in @heaps { heap.kg.size == @wastes.size }
  // Waste holds no more rain than it can absorb.
  claim every heap in @heaps { heap.can_hold_its_water(@wastes) }

pub fn Deck.new(bays: [Bay], wastes: [Waste]) -> Deck {
  Deck {
    wastes,
    bays,
    heaps: List.filled(bays.size, Heap.dry(List.filled(wastes.size, 0))),
    borders: bays.map(bay => bay.borders(bays)),
  }
}

pub fn Deck.add(edit self, parcels: [Parcel]) {
  claim every kind: Size {
    @kg_of(kind) == (old self).kg_of(kind) + kg_in(parcels, kind)
  }

  claim @is_loaded_from(old self, parcels)

  for parcel in parcels { @heaps[parcel.bay].add(parcel.kind, parcel.kg) }
}

// Takes the parcels out, with any water that what's left can't absorb.
pub fn Deck.remove(edit self, parcels: [Parcel]) fails Problem {
  claim succeeds == (old self).holds(parcels)
  claim if succeeds { @is_unloaded_from(old self, parcels) }

  portions = @tally(parcels)
  for bay, portion in portions { @heaps[bay].remove(portion, @wastes) }
}

// The kilograms of each kind that the parcels ask of each bay.
fn Deck.tally(self, parcels: [Parcel]) -> List<List<Size>> fails Problem {
  claim succeeds == @holds(parcels)
  claim if succeeds { @is_tally(result, parcels) }

  var asked = List.filled(@bays.size, List.filled(@wastes.size, Size(0)))
  for at, parcel in parcels {
    invariant @is_tally(asked, parcels[..at]) and @holds(parcels[..at])

    Parcel { bay, kind, kg } = parcel
    if asked[bay][kind] + kg > @heaps[bay].kg[kind] {
      fail :not_enough_waste(Shortage { bay, kind })
    }

    asked[bay][kind] += kg
  }

  asked
}

// The height of a bay's heap, rounded up.
pub fn Deck.height_mm(self, bay: Size) -> Int {
  claim result == @level_mm(bay)

  // Stepping stone, for `Barge.new`.
  claim if @is_bare() { result == 0 }

  (@heaps[bay].milliliters(@wastes) * mm3_per_ml).ceil_div(@bays[bay].area_mm2())
}

pub fn Deck.weight(self, hull: Hull) -> Weight {
  claim @weighs(result, hull, @bays.size)

  // Stepping stone, for `Barge.new`.
  claim if @is_bare() { result == Weight.at(0, 0, 0, 0) }

  var total = Weight.at(0, 0, 0, 0)
  for index, bay in @bays {
    invariant @weighs(total, hull, index)

    (forward, starboard) = bay.offset_microns(hull)
    up = hull.side_mm * microns_per_mm + i128(@height_mm(index)) * microns_per_mm / 2
    total = total.plus(Weight.at(@heaps[index].grams(), forward, starboard, up))
  }

  total
}

// Lives through one minute. Returns false if nothing slid and no rain fell.
pub fn Deck.tick(edit self, microns_per_hour: Size) -> Bool {
  // The heaps slump first, so the minute's rain falls on the waste where it has slid to.
  claim (old self).after_slump() is some(slumped) and @is_soaked_from(slumped, microns_per_hour)
  claim result or (microns_per_hour == 0 and identical(self, old self))

  has_slid = @slump()
  @soak(microns_per_hour)
  has_slid or microns_per_hour > 0
}

// Lets one minute's rain fall on each bay.
pub fn Deck.soak(edit self, microns_per_hour: Size) {
  claim every kind: Size { @kg_of(kind) == (old self).kg_of(kind) }
  claim @is_soaked_from(old self, microns_per_hour)
  claim if microns_per_hour == 0 { identical(self, old self) }

  if microns_per_hour == 0 { return }
  for index, bay in @bays {
    @heaps[index].soak(grams_per_minute(microns_per_hour, bay.area_mm2()), @wastes)
  }
}
