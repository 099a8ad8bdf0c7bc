import /barge { Barge }
import /src/deck { Deck, Parcel }
import /src/heap { Waste }
import /src/input { Bay, Hull, Limits, Load, checked_bays, checked_wastes }
import ./samples {
  Kind, bare_deck, empty_barge, flotation, heights, middle, one_parcel, paper, plastic, sample_bays,
  sample_hull, sample_limits, sample_wastes, sludge,
}

// The heights an hour after some paper lands in the first bay.
fn slumped(bays: [Bay], kg: Int = 36_000) -> List<Int> {
  var barge = empty_barge(bays)
  expect barge.load(one_parcel(0, paper, kg)) is none
  barge.advance_to(60, [])
  heights(barge)
}

const center = sample_bays[1]
const side = sample_bays[2]

// Paper stands at 500 mm/m, and the bays' centers are 3 m apart.
test "a heap slumps to its angle of repose, and no further" {
  expect slumped([center, side], 18_000) == [1500, 0]
  expect slumped([center, side], 36_000) == [2250, 750]
}

test "a heap slumps fore and aft too" {
  bay = Bay { from_stern_mm: 12_000, from_port_mm: 0, length_mm: 6000, width_mm: 10_000 }
  expect slumped([bay, Bay { ..bay, from_stern_mm: 18_000, length_mm: 2000 }]) == [2750, 750]
}

test "only what tops the higher wall slides over it" {
  expect slumped([center, Bay { ..side, wall_mm: 2800 }]) == [2800, 200]
  expect slumped([Bay { ..center, wall_mm: 3000 }, side]) == [3000, 0]
}

test "nothing slides across a gap, or through a corner" {
  expect slumped([center, Bay { ..side, from_port_mm: 6501 }]) == [3000, 0]
  expect slumped([center, Bay { ..side, from_stern_mm: 25_000, length_mm: 1000 }]) == [3000, 0]
}

test "a mixed heap on the centerline spreads evenly, and keeps its mix" {
  var barge = empty_barge()
  expect barge.load(one_parcel(middle, paper, 18_000)) is none
  expect barge.load(one_parcel(middle, plastic, 4500)) is none
  barge.advance_to(1, [])
  expect heights(barge) == [600, 1800, 600]
  expect barge.heaps()[0].kg == [0, 3600, 900, 0]
  expect flotation(barge).tilt_mm_per_m == 0
}

test "a load that lands level is refused if it would slump to one side" {
  load = one_parcel(0, sludge, 70_000)
  var open = empty_barge([center, side])
  var walled = empty_barge([center, Bay { ..side, wall_mm: 2000 }])
  expect open.load(load) == :too_tilted
  expect walled.load(load) is none
}

// The starboard side is cut into strips, so the sludge takes longer to spread that way. The hull is
// twice the sample's beam, so that it never tilts more than sludge can stand.
test "a load is refused if it would tilt too far on its way to a safe rest" {
  strips =
    List.filled_by(6, strip => Bay { ..side, from_port_mm: 6500 + 500 * strip, width_mm: 500 })
  bays = ([center, sample_bays[0]] + strips).map(bay => Bay {
    ..bay,
    from_port_mm: bay.from_port_mm + 5000,
  })

  hull = Hull { ..sample_hull, beam_mm: 20_000, empty_kg: 153_300 }
  load = one_parcel(0, sludge, 150_000)

  var lenient = Barge(hull, sample_limits, bays, sample_wastes, 0)
  expect lenient.load(load) is none and flotation(lenient).tilt_mm_per_m == 0
  lenient.advance_to(600, [])

  // The port bay fills first, and only drains back until it's 30 mm above the center.
  expect heights(lenient)[1] - heights(lenient)[0] == 30
  expect flotation(lenient).tilt_mm_per_m == 1

  var strict = Barge(hull, Limits { ..sample_limits, max_tilt_mm_per_m: 4 }, bays, sample_wastes, 0)
  expect strict.load(load) == :too_tilted
}

test "the clock doesn't go back" {
  var barge = empty_barge()
  barge.advance_to(5, [])
  barge.advance_to(5, [])
  expect barge.advance_to(4, []) fails :in_the_past
  expect barge.minute() == 5
}

type GridBay = Int where 0 <= it < 9
type Amount = Int where 1 <= it <= 20_000

// Three rows of three bays, of unlike sizes.
fn grid() -> List<Bay> {
  cuts = [0, 500, 2500, 6000]
  List.filled_by(9, bay => Bay {
    from_stern_mm: cuts[bay / 3],
    from_port_mm: cuts[bay % 3],
    length_mm: cuts[bay / 3 + 1] - cuts[bay / 3],
    width_mm: cuts[bay % 3 + 1] - cuts[bay % 3],
  })
}

// Each heap's volume times its height, which falls as the waste settles.
fn potential(deck: Deck) -> i128 {
  var total = i128(0)
  for bay, heap in deck.heaps {
    volume = i128(heap.milliliters(deck.wastes))
    total += volume * volume * 1_000_000 / deck.bays[bay].area_mm2()
  }

  total
}

test "any heaps come to rest, in the same way whatever order the bays are in" (
  drops: [(GridBay, Kind, Amount)],
) {
  var deck = bare_deck(grid()), reordered = bare_deck(grid().reversed())
  deck.add(drops.map(((bay, kind, kg)) => Parcel { bay, kind, kg }))
  reordered.add(drops.map(((bay, kind, kg)) => Parcel { bay: 8 - bay, kind, kg }))

  var before = potential(deck)
  while deck.slump() {
    expect potential(deck) < before
    before = potential(deck)
    expect reordered.slump()
  }

  expect deck.heaps.map(heap => heap.kg) == reordered.heaps.map(heap => heap.kg).reversed()
}

// Each of a bay's four borders can round its share of the water by a gram or two.
test "water slides in the same way whatever order the bays are in" (
  wet: [(GridBay, Kind, Amount); 6],
  dry: [(GridBay, Kind, Amount); 6],
) {
  var deck = bare_deck(grid()), reordered = bare_deck(grid().reversed())
  for (drops, microns_per_hour) in [(wet, 10_000_000), (dry, 0)] {
    deck.add(drops.map(((bay, kind, kg)) => Parcel { bay, kind, kg }))
    reordered.add(drops.map(((bay, kind, kg)) => Parcel { bay: 8 - bay, kind, kg }))
    deck.soak(microns_per_hour)
    reordered.soak(microns_per_hour)
  }

  expect deck.slump() == reordered.slump()
  for bay, heap in deck.heaps {
    expect (heap.water_g - reordered.heaps[8 - bay].water_g).abs() <= 8
  }
}

// Slumps the heaps on the grid, and checks each drop between two bays once they're at rest.
fn expect_gentle_rest(wastes: [Waste], parcels: [Parcel]) {
  var deck = Deck(checked_bays(grid()), wastes)
  deck.add(parcels)
  while deck.slump() {}

  for high, from in deck.bays {
    var neighbors = List<(Size, Int)>()
    for low, to in deck.bays {
      match ((high / 3 - low / 3).abs(), (high % 3 - low % 3).abs()) {
        (1, 0) => neighbors.push((low, (from.length_mm + to.length_mm) / 2))
        (0, 1) => neighbors.push((low, (from.width_mm + to.width_mm) / 2))
        else => {}
      }
    }

    // Waste moves in whole kilograms, and no neighbor is favored. So a heap can stay where it is if
    // it has no kind with a kilogram for each of them.
    heap = deck.heaps[high]
    if heap.kg.all(kg => kg < neighbors.size) { continue }

    // Otherwise a bay can be out by one kilogram for each of its four borders.
    var bulkiest = 0
    for kind, kg in heap.kg {
      if kg > 0 { bulkiest = max(bulkiest, wastes[kind].liters_per_tonne) }
    }

    repose = heap.repose_mm_per_m(wastes) else panic("the heap isn't empty")
    for (low, run_mm) in neighbors {
      slack_mm = [from, deck.bays[low]].sum(bay => (4 * bulkiest * 1000).ceil_div(bay.area_mm2()))
      expect deck.height_mm(high) - deck.height_mm(low)
        <= (repose * run_mm).ceil_div(1000) + slack_mm
    }
  }
}

test "no heap comes to rest steeper than it can stand" (kind: Kind, drops: [(GridBay, Amount)]) {
  expect_gentle_rest(
    checked_wastes(sample_wastes),
    drops.map(((bay, kg)) => Parcel { bay, kind, kg }),
  )
}

test "a kind with too few kilograms to go round stays where it is" {
  var deck =
    bare_deck(grid(), List.filled(8, input.Waste { ..sample_wastes[plastic], repose_mm_per_m: 1 }))
  deck.add(List.filled_by(8, kind => Parcel { bay: 4, kind, kg: 3 }))
  expect not deck.slump()
  deck.add([Parcel { bay: 4, kind: 5, kg: 1 }])
  expect deck.slump()
  expect [1, 3, 5, 7].map(bay => deck.heaps[bay].kg[5]) == [1, 1, 1, 1]
}

type Helping = Int where 0 <= it <= 2000

test "no mixture comes to rest steeper than it can stand" (
  wastes: [Waste; 8],
  mixtures: [(GridBay, [Helping; 8]); 3],
) {
  expect_gentle_rest(wastes, mixtures.flat_map(((bay, helpings)) => {
    List.filled_by(8, kind => Parcel { bay, kind, kg: helpings[kind] })
  }))
}

// The heights in nine bays of a square meter, a day after 96 kg of bottles land in the middle one.
fn slumped_bottles(kinds: Size) -> List<Int> {
  bays = List.filled_by(9, bay => Bay {
    from_stern_mm: 1000 * (bay / 3),
    from_port_mm: 1000 * (bay % 3),
    length_mm: 1000,
    width_mm: 1000,
  })

  bottles = input.Waste { liters_per_tonne: 25_000, repose_mm_per_m: 350, absorbs_g_per_kg: 0 }
  var barge = Barge(sample_hull, sample_limits, bays, List.filled(kinds, bottles), 0)
  parcels = List.filled_by(kinds, kind => input.Parcel { bay: 4, kind, kg: 96 / kinds })
  expect barge.load(Load { parcels }) is none
  barge.advance_to(1440, [])
  heights(barge)
}

test "bottles slump as far when they're counted as many kinds as when they're one" {
  expect slumped_bottles(each(1, 2, 8, 16)) == [0, 400, 0, 400, 800, 400, 0, 400, 0]
}
