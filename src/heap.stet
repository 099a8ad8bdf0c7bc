// The waste in one bay. It's evenly mixed, and its top is level.

part specs/heap

import ./units { Kilograms, Slope, grams_per_kg }

pub type Bulk = Int where 1 <= it <= 100_000
pub type Absorbency = Int where 0 <= it <= 10_000

// An `input.Waste` whose numbers are in range.
pub data Waste { liters_per_tonne: Bulk, repose_mm_per_m: Slope, absorbs_g_per_kg: Absorbency }

// It has the kilograms of each kind, in the order of the barge's list of wastes. The rain that it
// has soaked up is counted apart from those.
pub type Heap { pub readonly kg: List<Size>, pub readonly water_g: Size = 0 }

pub fn Heap.dry(take kg: List<Size>) -> Heap { Heap { kg } }

pub fn Heap.add(edit self, kind: Size, kg: Kilograms) {
  claim every each: Size {
    @kg_of(each) == (old self).kg_of(each) + if each == kind { kg } else { 0 }
  }

  @kg[kind] += kg
}

// Takes out the given kilograms of each kind. Nobody can say how wet those were, so the water
// stays, as far as the rest can absorb it.
pub fn Heap.remove(edit self, portion: [Size], wastes: [Waste]) {
  proved require @kg.size == portion.size
  claim @kg.size == portion.size and every kind, kg in portion { @kg[kind] == (old @kg)[kind] - kg }
  claim @water_g == min(old @water_g, absorbable_g(@kg, wastes))

  for kind, kg in portion { @kg[kind] -= kg }
  @water_g = min(@water_g, capacity_g(@kg, wastes))
}

// Moves the given kilograms of each kind to another heap, with their share of the water.
pub fn Heap.pour(edit self, edit other: Heap, portion: [Size], wastes: [Waste]) {
  proved require @kg.size == portion.size and other.kg.size == portion.size
  claim every kind, kg in portion { other.kg_of(kind) == (old other).kg_of(kind) + kg }
  claim every kind: Size {
    @kg_of(kind) + other.kg_of(kind) == (old self).kg_of(kind) + (old other).kg_of(kind)
  }

  claim @water_g + other.water_g == old @water_g + old other.water_g
  claim @is_as_wet_as(old self, wastes)
  claim if (old self).can_hold_its_water(wastes) and (old other).can_hold_its_water(wastes) {
    @can_hold_its_water(wastes) and other.can_hold_its_water(wastes)
  }

  if @water_g > 0 {
    water_g = Int(i128(@water_g) * capacity_g(portion, wastes) / capacity_g(@kg, wastes))
    @water_g -= water_g
    other.water_g += water_g
  }

  for kind, kg in portion {
    @kg[kind] -= kg
    other.kg[kind] += kg
  }

  proof absorbable_adds_up(@kg, portion, old @kg, wastes)
  proof absorbable_adds_up(old other.kg, portion, other.kg, wastes)
}

// Takes up as much of the rain as there's room for. The rest drains overboard.
pub fn Heap.soak(edit self, rain_g: Size, wastes: [Waste]) {
  @water_g = min(@water_g + rain_g, capacity_g(@kg, wastes))
}

// The steepest slope of the mixture, which is the mean of its kinds' by volume. An empty heap has
// none.
pub fn Heap.repose_mm_per_m(self, wastes: [Waste]) -> Int? {
  spec volume = @volume_ml(wastes)
  spec sum = @slope_by_volume(wastes, @kg.size)

  claim match result {
    none => volume == 0 and sum == 0
    some(repose) => repose * volume <= sum < (repose + 1) * volume and any kg in @kg { kg > 0 }
  }

  var weighted = i128(0)
  for kind, kg in @kg {
    invariant weighted == @slope_by_volume(wastes, kind)
    invariant weighted >= 0 and (weighted == 0) == every earlier in 0..kind { @kg[earlier] == 0 }

    weighted += i128(kg * wastes[kind].liters_per_tonne) * wastes[kind].repose_mm_per_m
  }

  if weighted == 0 { none } else { Int(weighted / @milliliters(wastes)) }
}

pub fn Heap.runs_at(self, tilt_mm_per_m: Int, wastes: [Waste]) -> Bool {
  claim result == not @stands_at(tilt_mm_per_m, wastes)

  // Stepping stone, for `Barge.new`.
  claim if result {
    any kg in @kg { kg > 0 }
  }

  @repose_mm_per_m(wastes) is some(repose) and tilt_mm_per_m > repose
}

pub fn Heap.grams(self) -> Int { @kg.sum() * grams_per_kg + @water_g }

pub fn Heap.milliliters(self, wastes: [Waste]) -> Int {
  claim result == @volume_ml(wastes)

  total(@kg, wastes, waste => waste.liters_per_tonne)
}

fn capacity_g(kg_by_kind: [Size], wastes: [Waste]) -> Int {
  claim result == absorbable_g(kg_by_kind, wastes)

  total(kg_by_kind, wastes, waste => waste.absorbs_g_per_kg)
}

// Adds up a quantity that each kilogram has.
fn total(kg_by_kind: [Size], wastes: [Waste], per_kg: fn(Waste) -> Int) -> Int {
  var sum = 0
  for kind, kg in kg_by_kind { sum += kg * per_kg(wastes[kind]) }
  sum
}
