// Says, for claims, what a deck holds and weighs, and how it changes.

part of deck

pub spec fn Deck.is_bare(self) -> Bool {
  every heap in @heaps {
    heap.water_g == 0 and every kg in heap.kg { kg == 0 }
  }
}

// They differ at most in what their heaps hold.
pub spec fn Deck.has_layout_of(self, other: Deck) -> Bool {
  @wastes == other.wastes and @bays == other.bays and @borders == other.borders
}

pub spec fn Deck.kg_of(self, kind: Int) -> Int { @heaps.sum(heap => heap.kg_of(kind)) }

pub spec fn Deck.water_g(self) -> Int { @heaps.sum(heap => heap.water_g) }

pub spec fn kg_in(parcels: [Parcel], kind: Int) -> Int {
  parcels.sum(parcel => if parcel.kind == kind { parcel.kg } else { 0 })
}

spec fn kg_for_bay(parcels: [Parcel], bay: Int, kind: Int) -> Int {
  parcels.sum(parcel => if parcel.bay == bay and parcel.kind == kind { parcel.kg } else { 0 })
}

// Each heap has gained just the parcels that name its bay, and they came dry.
pub spec fn Deck.is_loaded_from(self, before: Deck, parcels: [Parcel]) -> Bool {
  @has_layout_of(before) and every bay, heap in @heaps {
    heap.water_g == before.heaps[bay].water_g and every kind: Size {
      heap.kg_of(kind) == before.heaps[bay].kg_of(kind) + kg_for_bay(parcels, bay, kind)
    }
  }
}

// Each bay has all of each kind that the parcels ask of it.
pub spec fn Deck.holds(self, parcels: [Parcel]) -> Bool {
  every bay, heap in @heaps {
    every kind, kg in heap.kg { kg_for_bay(parcels, bay, kind) <= kg }
  }
}

// Each heap has lost just the parcels that name its bay, and only the water that it can't now hold.
pub spec fn Deck.is_unloaded_from(self, before: Deck, parcels: [Parcel]) -> Bool {
  @has_layout_of(before) and every bay, heap in @heaps {
    heap.water_g == min(before.heaps[bay].water_g, absorbable_g(heap.kg, @wastes))
      and every kind, kg in heap.kg {
        kg == before.heaps[bay].kg_of(kind) - kg_for_bay(parcels, bay, kind)
      }
  }
}

// The portions have the parcels' total for every bay and kind.
spec fn Deck.is_tally(self, portions: [List<Size>], parcels: [Parcel]) -> Bool {
  portions.size == @bays.size and every bay, portion in portions {
    portion.size == @wastes.size
      and every kind, kg in portion { kg == kg_for_bay(parcels, bay, kind) }
  }
}

// The fewest whole millimeters that hold a heap's volume, when it's spread level over its bay.
pub spec fn Deck.level_mm(self, index: Int) -> Int {
  if not (0 <= index < @bays.size) { return 0 }
  (1000 * @heaps[index].volume_ml(@wastes)).ceil_div(@bays[index].length_mm * @bays[index].width_mm)
}

// A place, in microns from the middle of the hull's bottom.
spec data Point { forward: Int, starboard: Int, up: Int }

// A heap is an even box that stands on the deck, so its center of gravity is that box's middle.
spec fn Deck.center_of(self, index: Int, hull: Hull) -> Point {
  bay = @bays.get(index) else return Point { forward: 0, starboard: 0, up: 0 }
  Point {
    forward: 1000 * bay.from_stern_mm + 500 * bay.length_mm - 500 * hull.length_mm,
    starboard: 1000 * bay.from_port_mm + 500 * bay.width_mm - 500 * hull.beam_mm,
    up: 1000 * hull.side_mm + 500 * @level_mm(index),
  }
}

spec fn Deck.grams_in(self, index: Int) -> Int {
  heap = @heaps.get(index) else return 0
  heap.wet_g()
}

// The weight has the mass and the moments of the heaps in the first few bays.
pub spec fn Deck.weighs(self, weight: Weight, hull: Hull, bays: Int) -> Bool {
  indexes = range_list(0, bays)
  weight.grams == indexes.sum(bay => @grams_in(bay))
    and weight.forward == indexes.sum(bay => @grams_in(bay) * @center_of(bay, hull).forward)
    and weight.starboard == indexes.sum(bay => @grams_in(bay) * @center_of(bay, hull).starboard)
    and weight.up == indexes.sum(bay => @grams_in(bay) * @center_of(bay, hull).up)
}

fn Deck.after_slump(self) -> Deck? {
  var next = self
  _ = next.slump()
  next
}

pub fn Deck.after_tick(self, microns_per_hour: Size) -> Deck? {
  var next = self
  _ = next.tick(microns_per_hour)
  next
}

// A dry tick would leave it alone.
pub spec fn Deck.is_still(self) -> Bool { identical(@after_tick(0), some(self)) }

// The deck as it will be at a minute to come.
pub spec fn Deck.advanced(self, now: Int, minute: Int, showers: [Shower]) -> Deck? {
  decreases minute - now

  if minute <= now { return self }
  (try @advanced(now, minute - 1, showers)).after_tick(try Size.of(rate_at(showers, minute - 1)))
}

// Each heap has the waste that it had before, and has kept as much of a minute's rain on its bay as
// it had room for.
pub spec fn Deck.is_soaked_from(self, before: Deck, microns_per_hour: Int) -> Bool {
  @has_layout_of(before) and every index, bay in @bays {
    rain_g = fallen_g(microns_per_hour, bay.length_mm * bay.width_mm)
    @heaps[index].kg == before.heaps[index].kg
      and @heaps[index].water_g
        == min(before.heaps[index].water_g + rain_g, absorbable_g(before.heaps[index].kg, @wastes))
  }
}

pub proof fn unloading_undoes_loading(before: Deck, loaded: Deck, after: Deck, parcels: [Parcel]) {
  require loaded.is_loaded_from(before, parcels) and after.is_unloaded_from(loaded, parcels)
  claim identical(after, before)

  prove every bay, heap in after.heaps { identical(heap, before.heaps[bay]) }
}
