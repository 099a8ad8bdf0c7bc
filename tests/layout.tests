// The answers don't depend on bays that play no part, or on how a bay is cut up.

import random
import /barge { Barge }
import /src/deck { Deck, Parcel }
import /src/input { Bay, Load }
import ./samples {
  bare_deck, channel_of, depths, dry, empty_barge, flotation, middle, one_parcel, paper, parcels,
  plastic, port_side, rubble, sample_bays, sludge, starboard_side, steady_tide,
}

const bins: List<Bay> = List.filled_by(4, bin => Bay {
  from_stern_mm: 5000 + 2000 * bin,
  from_port_mm: 9500,
  length_mm: 2000,
  width_mm: 500,
  wall_mm: 1200,
})

// The sample's bays, with the starboard one as a row.
fn cut_up(lengths: [Int]) -> List<Bay> {
  sample_bays[..2] + List.filled_by(lengths.size, at => Bay {
    ..sample_bays[starboard_side],
    from_stern_mm: 5000 + lengths[..at].sum(),
    length_mm: lengths[at],
  })
}

fn paper_and_rubble(side: Int, kg: Int) -> Load {
  parcels([(middle, paper, 48_000), (side, rubble, kg)])
}

fn greatest_difference(one: Barge, other: Barge) -> Int {
  var greatest = 0
  for corner, depth in depths(flotation(one)) {
    greatest = max(greatest, (depth - depths(flotation(other))[corner]).abs())
  }

  greatest
}

test "empty bins don't clear a channel that's too shallow" {
  var plain = empty_barge(), binned = empty_barge(sample_bays + bins)
  load = paper_and_rubble(starboard_side, 10_000)
  expect plain.load(load) is none
  expect binned.load(load) is none
  expect binned.crossing(channel_of(585), dry(steady_tide), 60) is :too_shallow(short)
    and 497 <= short.deepest_mm <= 502

  for minute in 0..=80 {
    plain.advance_to(minute, [])
    binned.advance_to(minute, [])
    expect binned.balance() == plain.balance() and binned.heaps()[..3] == plain.heaps()
  }
}

test "paper on the centerline rests level beside empty bins" {
  var barge = empty_barge(sample_bays + bins)
  expect barge.load(one_parcel(middle, paper, 48_000)) is none
  barge.advance_to(60, [])
  expect depths(flotation(barge)) == [407, 407, 407, 407]
}

test "empty bins keep no load ashore" {
  var barge = empty_barge(sample_bays + bins[..each(0, 4)])
  expect barge.load(paper_and_rubble(port_side, 25_000)) is none
}

test "cutting a bay into ten doesn't clear a channel that's too shallow" {
  var whole = empty_barge(), cut = empty_barge(cut_up(List.filled(10, 2000)))
  load = paper_and_rubble(port_side, 10_000)
  expect whole.load(load) is none
  expect cut.load(load) is none
  expect cut.crossing(channel_of(585), dry(steady_tide), 60) is :too_shallow(_)

  whole.advance_to(1440, [])
  cut.advance_to(1440, [])
  expect greatest_difference(whole, cut) <= 2
}

test "whole kilograms of a mixture can move a cut bay's depths by 4 mm" {
  var whole = empty_barge(), cut = empty_barge(cut_up(List.filled(10, 2000)))
  load = parcels([(port_side, sludge, 20_827), (port_side, plastic, 132)])
  expect whole.load(load) is none
  expect cut.load(load) is none

  whole.advance_to(1440, [])
  cut.advance_to(1440, [])
  expect depths(flotation(whole)) == [402, 236, 402, 236]
  expect depths(flotation(cut)) == [398, 240, 398, 240]
}

// Four rows of four bays, of unlike sizes and with unlike walls.
fn random_grid(edit rng: random.Rng) -> List<Bay> {
  var along: List<Int> = [0], across: List<Int> = [0]
  for at in 0..4 {
    along.push(along[at] + 500 + rng.below(6000))
    across.push(across[at] + 500 + rng.below(2000))
  }

  List.filled_by(16, bay => Bay {
    from_stern_mm: along[bay / 4],
    from_port_mm: across[bay % 4],
    length_mm: along[bay / 4 + 1] - along[bay / 4],
    width_mm: across[bay % 4 + 1] - across[bay % 4],
    wall_mm: [0, 0, 400, 1200][rng.below(4)],
  })
}

// The deck at each minute of a wet half hour, after some parcels land on it.
fn history(bays: [Bay], landed: [Parcel]) -> List<Deck> {
  var deck = bare_deck(bays), decks = List<Deck>()
  deck.add(landed)
  for _ in 0..30 {
    decks.push(deck)
    _ = deck.tick(60_000)
  }

  decks
}

// It's an empty bay of the grid, and no heap beside it tops its wall.
fn is_idle(deck: Deck, bay: Size) -> Bool {
  for other in 0..16 {
    is_beside = (bay / 4 - other / 4).abs() + (bay % 4 - other % 4).abs() == 1
    if is_beside and deck.height_mm(other) > deck.bays[bay].wall_mm { return false }
  }

  deck.height_mm(bay) == 0
}

test "an empty bay whose walls no heap tops changes no other heap, at any minute" {
  var left_out = 0
  for seed in 0..1000 {
    var rng = random.new(seed)
    bays = random_grid(edit rng)
    landed =
      List.filled_by(3, _ => Parcel { bay: rng.below(16), kind: rng.below(4), kg: rng.below(5000) })
    with_all = history(bays, landed)

    kept = List
      .filled_by(16, bay => Size(bay))
      .filter(bay => not with_all.all(deck => is_idle(deck, bay)))
    renumbered = landed.filter_map(parcel => Parcel { ..parcel, bay: try kept.find(parcel.bay) })
    for minute, deck in history(kept.map(bay => bays[bay]), renumbered) {
      expect (seed, deck.heaps) == (seed, kept.map(bay => with_all[minute].heaps[bay]))
    }

    left_out += 16 - kept.size
  }

  expect left_out > 3000
}

test "however a bay is cut into a row, any kind of waste that slides into it rests at the same depths" {
  var compared = 0
  for seed in 0..3000 {
    var rng = random.new(seed), lengths = List<Int>()
    longest = 500 + rng.below(8000)
    while lengths.sum() < 20_000 {
      lengths.push(min(200 + rng.below(longest), 20_000 - lengths.sum()))
    }

    wall_mm = [0, rng.below(2000)][rng.below(2)]
    var whole = empty_barge(sample_bays.map(bay => Bay { ..bay, wall_mm }))
    var cut = empty_barge(cut_up(lengths).map(bay => Bay { ..bay, wall_mm }))
    kind = rng.below(4)
    load = parcels([
      (middle, kind, rng.below([380_000, 48_000, 12_000, 240_000][kind])),
      (port_side, rubble, rng.below([2000, 25_000][rng.below(2)])),
    ])

    if whole.load(load) is none and cut.load(load) is none {
      whole.advance_to(1440, [])
      cut.advance_to(1440, [])
      expect (seed, greatest_difference(whole, cut) <= 2) == (seed, true)
      compared += 1
    }
  }

  expect compared > 2000
}
