// Says, for claims, how a heap is measured.

part of heap

pub spec fn Heap.kg_of(self, kind: Int) -> Int {
  if 0 <= kind < @kg.size { @kg[kind] } else { 0 }
}

pub spec fn Heap.wet_g(self) -> Int { 1000 * @kg.sum() + @water_g }

// Rain doesn't swell it.
pub spec fn Heap.volume_ml(self, wastes: [Waste]) -> Int {
  range_list(0, @kg.size).sum(kind => @kg_of(kind) * (wastes.get(kind)?.liters_per_tonne else 0))
}

// The slope is no more than the mean, by volume, of those that its kinds stand at. An empty heap
// stands at any.
pub spec fn Heap.stands_at(self, mm_per_m: Int, wastes: [Waste]) -> Bool {
  mm_per_m * @volume_ml(wastes) <= @slope_by_volume(wastes, @kg.size)
}

// The sum, over its first few kinds, of each one's volume times the slope that it stands at.
spec fn Heap.slope_by_volume(self, wastes: [Waste], kinds: Int) -> Int {
  range_list(0, kinds).sum(
    kind => @kg_of(kind) * (wastes.get(kind)?.liters_per_tonne else 0)
      * (wastes.get(kind)?.repose_mm_per_m else 0)
  )
}

// The grams of rain that some kilograms of each kind can soak up.
pub spec fn absorbable_g(kg: [Size], wastes: [Waste]) -> Int {
  claim result >= 0

  range_list(0, kg.size)
    .sum(kind => (kg.get(kind) else 0) * (wastes.get(kind)?.absorbs_g_per_kg else 0))
}

pub spec fn Heap.can_hold_its_water(self, wastes: [Waste]) -> Bool {
  @water_g <= absorbable_g(@kg, wastes)
}

// Its water is the same part of what it can absorb as the other heap's is, rounded up to a gram.
pub spec fn Heap.is_as_wet_as(self, other: Heap, wastes: [Waste]) -> Bool {
  room = absorbable_g(other.kg, wastes)
  if other.water_g == 0 { return @water_g == 0 }
  (@water_g - 1) * room < other.water_g * absorbable_g(@kg, wastes) <= @water_g * room
}

// Two lots of waste absorb as much together as they do apart.
proof fn absorbable_adds_up(part: [Size], rest: [Size], whole: [Size], wastes: [Waste]) {
  require part.size == whole.size and rest.size == whole.size
  require every kind, kg in whole { kg == part[kind] + rest[kind] }
  claim absorbable_g(whole, wastes) == absorbable_g(part, wastes) + absorbable_g(rest, wastes)
}
