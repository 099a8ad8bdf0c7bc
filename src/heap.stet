// The waste in one bay. It's evenly mixed, and its top is level.

import ./units { Kilograms, grams_per_kg }

pub type Bulk = Int where 1 <= it <= 100_000

// One kind of waste.
pub data Waste {
  // The room that it takes, which is also its milliliters per kilogram.
  liters_per_tonne: Bulk,
}

// It has the kilograms of each kind, in the order of the barge's list of wastes.
pub type Heap { pub readonly kg: List<Size> }

pub fn Heap.empty(kinds: Size) -> Heap { Heap { kg: List.filled(kinds, 0) } }

pub spec fn Heap.kg_of(self, kind: Int) -> Int {
  if 0 <= kind < @kg.size { @kg[kind] } else { 0 }
}

pub fn Heap.add(edit self, kind: Size, kg: Kilograms) {
  claim every each: Size {
    @kg_of(each) == (old self).kg_of(each) + if each == kind { kg } else { 0 }
  }

  @kg[kind] += kg
}

pub fn Heap.grams(self) -> Int { @kg.sum() * grams_per_kg }

pub fn Heap.milliliters(self, wastes: [Waste]) -> Int {
  @total(wastes, waste => waste.liters_per_tonne)
}

// Adds up a quantity over all of the heap's kilograms.
fn Heap.total(self, wastes: [Waste], per_kg: fn(Waste) -> Int) -> Int {
  var total = 0
  for kind, kg in @kg { total += kg * per_kg(wastes[kind]) }
  total
}
