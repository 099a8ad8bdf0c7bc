// The bays, and the heap that's in each.

import ./bay { Bay }
import ./heap { Heap, Waste }
import ./hull { Hull, Weight }
import ./units { Kilograms, microns_per_mm, mm3_per_ml }

// Some waste of one kind, for one bay. Both are positions in the lists that the barge was made
// with.
pub data Parcel { bay: Size, kind: Size, kg: Kilograms }

pub type Deck {
  pub readonly wastes: List<Waste>,
  pub readonly bays: List<Bay>,
  pub readonly heaps: List<Heap>,
}

pub fn Deck.new(bays: [Bay], wastes: [Waste]) -> Deck {
  Deck { wastes, bays, heaps: List.filled(bays.size, Heap.empty(wastes.size)) }
}

pub spec fn Deck.kg_of(self, kind: Int) -> Int { @heaps.sum(heap => heap.kg_of(kind)) }

pub spec fn kg_in(parcels: [Parcel], kind: Int) -> Int {
  parcels.sum(parcel => if parcel.kind == kind { parcel.kg } else { 0 })
}

pub fn Deck.add(edit self, parcels: [Parcel]) {
  claim every kind: Size {
    @kg_of(kind) == (old self).kg_of(kind) + kg_in(parcels, kind)
  }

  for parcel in parcels { @heaps[parcel.bay].add(parcel.kind, parcel.kg) }
}

// The height of a bay's heap, rounded up.
pub fn Deck.height_mm(self, bay: Size) -> Int {
  (@heaps[bay].milliliters(@wastes) * mm3_per_ml).ceil_div(@bays[bay].area_mm2())
}

pub fn Deck.weight(self, hull: Hull) -> Weight {
  var total = Weight.at(0, 0, 0, 0)
  for index, bay in @bays {
    (forward, starboard) = bay.offset_microns(hull)
    up = hull.side_mm * microns_per_mm + i128(@height_mm(index)) * microns_per_mm / 2
    total = total.plus(Weight.at(@heaps[index].grams(), forward, starboard, up))
  }

  total
}
