// A mixture stays mixed as it slides, though it moves in whole kilograms.

import random
import /barge { Barge }
import /src/deck { Parcel }
import /src/input { Bay, Load, Waste }
import ./samples {
  bare_deck, empty_barge, flotation, middle, one_parcel, paper, parcels, plastic, rubble,
  sample_bays, sample_hull, sample_limits, sample_wastes, sludge, starboard_side,
}

fn stiffened_sludge(bay: Int, sludge_kg: Int, plastic_kg: Int) -> Load {
  parcels([(bay, sludge, sludge_kg), (bay, plastic, plastic_kg)])
}

// It stands at 111.
test "a mixture that stands at six times the tilt is taken" {
  var barge = empty_barge()
  expect barge.load(stiffened_sludge(starboard_side, 13_000, 350)) is none
  expect flotation(barge).tilt_mm_per_m == 17
}

// They stand at 33 or more, against a tilt of 25.
test "a kilogram more of plastic doesn't set sludge running" {
  var barge = empty_barge()
  expect barge.load(stiffened_sludge(starboard_side, 20_000, each(90..=120))) is none
}

test "a mixture that stands keeps no later load ashore, as a heap of sludge does" {
  var mixed = empty_barge(), runny = empty_barge()
  expect mixed.load(stiffened_sludge(middle, 13_000, 350)) is none
  expect runny.load(one_parcel(middle, sludge, 5000)) is none

  mixed.advance_to(each(0, 60), [])
  later = one_parcel(starboard_side, rubble, 10_000)
  expect mixed.load(later) is none
  expect runny.load(later) == :waste_would_run
}

// It stands at 417, against a tilt of 28.
test "a mixture is taken whichever of its kinds is listed first" {
  bays = sample_bays.map(bay => Bay { ..bay, from_stern_mm: 12_000, length_mm: 6000 })
  var wastes = sample_wastes
  if each(false, true) { wastes.swap(paper, sludge) }

  var barge = Barge(sample_hull, sample_limits, bays, wastes, 0)
  mixture = [(paper, 11_200), (sludge, 11_200), (plastic, 20)]
  expect barge.load(parcels(mixture.map(((kind, kg)) => (starboard_side, kind, kg)))) is none
}

// The sample's three bays, in up to three rows of some length.
fn random_bays(edit rng: random.Rng) -> List<Bay> {
  length_mm = 4000 + rng.below(16_000)
  List.filled_by(3 * (1 + rng.below(3)), bay => Bay {
    ..sample_bays[bay % 3],
    from_stern_mm: bay / 3 * length_mm,
    length_mm,
  })
}

test "every heap that a mixture spreads into stands nearly as steeply as it did" {
  for seed in 0..3000 {
    var rng = random.new(seed)
    var deck = bare_deck(random_bays(edit rng))
    bay = rng.below(deck.bays.size)
    deck.add([Parcel { bay, kind: sludge, kg: 1000 + rng.below(40_000) }])
    for _ in 0..=rng.below(2) {
      deck.add([Parcel { bay, kind: rng.below(3), kg: 10 * deck.bays.size + rng.below(500) }])
    }

    mixture = deck.heaps[bay].repose_mm_per_m(deck.wastes) else panic("the heap isn't empty")
    while deck.slump() {
      slopes = deck.heaps.filter_map(heap => heap.repose_mm_per_m(deck.wastes))
      expect (seed, slopes.filter(slope => slope < mixture * 4 / 5)) == (seed, [])
    }
  }
}

// Several kinds have the same kilograms, and some stand at the same slope, so that there are ties.
test "the order of the kinds changes no heap, at any minute" {
  wastes = sample_wastes + [
    Waste { ..sample_wastes[paper], liters_per_tonne: 1000 },
    Waste { ..sample_wastes[paper], absorbs_g_per_kg: 0 },
  ]

  for seed in 0..1000 {
    var rng = random.new(seed), order = List.filled_by(wastes.size, kind => Size(kind))
    rng.shuffle(edit order)
    bays = random_bays(edit rng)
    var deck = bare_deck(bays, wastes), shuffled = bare_deck(bays, order.map(kind => wastes[kind]))

    (bay, plenty) = (rng.below(bays.size), rng.below(20_000))
    for position, kind in order {
      kg = [0, rng.below(30), plenty, plenty][rng.below(4)]
      deck.add([Parcel { bay, kind, kg }])
      shuffled.add([Parcel { bay, kind: position, kg }])
    }

    for _ in 0..20 {
      _ = deck.tick(60_000)
      _ = shuffled.tick(60_000)
      expect (seed, deck.heaps.map(heap => (order.map(kind => heap.kg[kind]), heap.water_g)))
        == (seed, shuffled.heaps.map(heap => (heap.kg, heap.water_g)))
    }
  }
}
