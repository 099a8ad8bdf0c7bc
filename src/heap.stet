// The waste in one bay. It's evenly mixed, and its top is level.

import ./units { Kilograms, Slope, grams_per_kg }

pub type Bulk = Int where 1 <= it <= 100_000

// One kind of waste.
pub data Waste {
  // The room that it takes, which is also its milliliters per kilogram.
  liters_per_tonne: Bulk,
  // The steepest slope that it stands at without sliding.
  repose_mm_per_m: Slope,
}

// It has the kilograms of each kind, in the order of the barge's list of wastes.
pub type Heap { pub readonly kg: List<Size> }

pub fn Heap.empty(kinds: Size) -> Heap { Heap { kg: List.filled(kinds, 0) } }

pub spec fn Heap.kg_of(self, kind: Int) -> Int {
  if 0 <= kind < @kg.size { @kg[kind] } else { 0 }
}

pub fn Heap.add(edit self, kind: Size, kg: Kilograms) {
  claim every each: Size {
    @kg_of(each) == (old self).kg_of(each) + if each == kind { kg } else { 0 }
  }

  @kg[kind] += kg
}

// Moves the given kilograms of each kind to another heap.
pub fn Heap.pour(edit self, edit other: Heap, portion: [Size]) {
  claim every kind: Size {
    @kg_of(kind) + other.kg_of(kind) == (old self).kg_of(kind) + (old other).kg_of(kind)
  }

  for kind, kg in portion {
    @kg[kind] -= kg
    other.kg[kind] += kg
  }
}

// The whole kilograms of each kind that are in some of the heap's volume.
pub fn Heap.portion(self, wastes: [Waste], milliliters: Int) -> List<Size> {
  whole = @milliliters(wastes)
  @kg.map(kg => Size(i128(kg) * milliliters / whole))
}

// The steepest slope of the mixture, which is the mean of its kinds' by volume. An empty heap has
// none.
pub fn Heap.repose_mm_per_m(self, wastes: [Waste]) -> Int? {
  var weighted = i128(0)
  for kind, kg in @kg {
    weighted += i128(kg * wastes[kind].liters_per_tonne) * wastes[kind].repose_mm_per_m
  }

  if weighted == 0 { none } else { Int(weighted / @milliliters(wastes)) }
}

pub fn Heap.grams(self) -> Int { @kg.sum() * grams_per_kg }

pub fn Heap.milliliters(self, wastes: [Waste]) -> Int {
  @total(wastes, waste => waste.liters_per_tonne)
}

// Adds up a quantity over all of the heap's kilograms.
fn Heap.total(self, wastes: [Waste], per_kg: fn(Waste) -> Int) -> Int {
  var total = 0
  for kind, kg in @kg { total += kg * per_kg(wastes[kind]) }
  total
}
