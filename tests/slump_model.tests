// Compares each tick of a slump with a slow, plain model. It shares no code with the library, so
// that one slip can't change both.

import /src/bay { Bay }
import /src/deck { Deck, Parcel }
import /src/input { checked_wastes }
import ./samples { Kind, sample_wastes }

fn area(bay: Bay) -> Int { bay.length_mm * bay.width_mm }

fn volume_mm3(kg: [Int]) -> Int {
  List.filled_by(4, kind => kg[kind] * sample_wastes[kind].liters_per_tonne * 1000).sum()
}

fn height_mm(bay: Bay, kg: [Int]) -> Int { volume_mm3(kg).ceil_div(area(bay)) }

fn repose(kg: [Int]) -> Int {
  volume_mm3(List.filled_by(4, kind => kg[kind] * sample_wastes[kind].repose_mm_per_m))
    / volume_mm3(kg)
}

// Twice the distance from center to center, and the length of side that the bays share, if any.
fn border(one: Bay, other: Bay) -> (Int, Int)? {
  shared_length = min(one.from_stern_mm + one.length_mm, other.from_stern_mm + other.length_mm)
    - max(one.from_stern_mm, other.from_stern_mm)
  shared_width = min(one.from_port_mm + one.width_mm, other.from_port_mm + other.width_mm)
    - max(one.from_port_mm, other.from_port_mm)
  if shared_length > 0 and shared_width == 0 {
    return (one.width_mm + other.width_mm, shared_length)
  }

  if shared_width > 0 and shared_length == 0 {
    return (one.length_mm + other.length_mm, shared_width)
  }

  none
}

// A number for each bay that waste could leave, and each that it could enter.
type Pairs = List<List<Int>>

fn for_pairs(number: fn(Size, Size) -> Int) -> Pairs {
  List.filled_by(6, from => List.filled_by(6, to => number(from, to)))
}

fn over_wall_mm3(high: Bay, low: Bay, heap: [Int]) -> Int {
  volume_mm3(heap) - max(high.wall_mm, low.wall_mm) * area(high)
}

// How much too steep the drop is from one bay to another, or 0 if nothing would slide there.
fn excess_mm(bays: [Bay], heaps: [List<Int>], from: Size, to: Size) -> Int {
  (high, low) = (bays[from], bays[to])
  (double_run, _) = border(high, low) else return 0
  if over_wall_mm3(high, low, heaps[from]) <= 0 { return 0 }

  drop = height_mm(high, heaps[from]) - height_mm(low, heaps[to])
  max(drop - (repose(heaps[from]) * double_run).ceil_div(2000), 0)
}

// The whole milliliters that slide in a tick, if each pair has so many parts of both bays' areas.
// That volume lowers one bay's parts and raises the other's, by the excess between them.
fn volumes_by(parts: Pairs, bays: [Bay], heaps: [List<Int>]) -> Pairs {
  for_pairs((from, to) => {
    if parts[from][to] == 0 { return 0 }

    (high, low) = (bays[from], bays[to])
    high_parts = parts[from].sum() + parts.sum(row => row[from])
    low_parts = parts[to].sum() + parts.sum(row => row[to])
    to_rest = i128(excess_mm(bays, heaps, from, to)) * parts[from][to] * area(high) * area(low)
      / (high_parts * area(low) + low_parts * area(high))
    over_wall = over_wall_mm3(high, low, heaps[from]) * parts[from][to] / high_parts
    milliliters = min(Int(to_rest), over_wall) / 1000

    // It needs room for a kilogram of any kind that's in the heap.
    for kind, kg in heaps[from] {
      if kg > 0 and sample_wastes[kind].liters_per_tonne > milliliters { return 0 }
    }

    milliliters
  })
}

// The pairs that would move something on equal parts get parts by length, unless none then would.
fn sliding_ml(bays: [Bay], heaps: [List<Int>]) -> Pairs {
  steep = for_pairs((from, to) => excess_mm(bays, heaps, from, to).sign())
  equal_parts = for_pairs((from, to) => {
    if heaps[from].any(kg => kg >= steep[from].sum()) { steep[from][to] } else { 0 }
  })

  equal = volumes_by(equal_parts, bays, heaps)
  lengths = for_pairs((from, to) => {
    if equal[from][to] > 0 and border(bays[from], bays[to]) is some((_, length)) {
      length
    } else {
      0
    }
  })

  by_length = volumes_by(lengths, bays, heaps)
  if by_length.any(row => row.sum() > 0) { by_length } else { equal }
}

// The sample's kinds are listed from the steepest to the runniest, and go in that order until one
// doesn't fit. Each is rounded up if there's a kilogram to spare for each slide off the heap.
fn rounded_up(heap: [Int], milliliters: Int, all_leaving: [Int]) -> List<Int> {
  var moved = List.filled(4, 0)
  for kind, kg in heap {
    spare = kg - all_leaving.sum(ml => rounded_down(heap, ml)[kind])
    due = if spare >= all_leaving.size {
      (kg * milliliters * 1000).ceil_div(volume_mm3(heap))
    } else {
      rounded_down(heap, milliliters)[kind]
    }

    fits = (milliliters - volume_mm3(moved) / 1000) / sample_wastes[kind].liters_per_tonne
    moved[kind] = min(due, fits)
    if fits < due { break }
  }

  moved
}

fn rounded_down(heap: [Int], milliliters: Int) -> List<Int> {
  heap.map(kg => kg * milliliters * 1000 / volume_mm3(heap))
}

// Each kind slides in proportion, rounded down. It's rounded up if that's nothing, or if the lower
// heap would end up runnier than both are now, were every slide into it the same.
fn sliding_kg(heaps: [List<Int>], volumes: Pairs, from: Size, to: Size) -> List<Int> {
  moved = rounded_down(heaps[from], volumes[from][to])
  arrivals = volumes.count(row => row[to] > 0)
  landed = List.filled_by(4, kind => heaps[to][kind] + arrivals * moved[kind])
  if moved.sum() > 0
      and [from, to].any(bay => heaps[bay].sum() > 0 and repose(heaps[bay]) <= repose(landed)) {
    return moved
  }

  rounded_up(heaps[from], volumes[from][to], volumes[from].filter(ml => ml > 0))
}

fn slumped(bays: [Bay], heaps: [List<Int>]) -> List<List<Int>> {
  volumes = sliding_ml(bays, heaps)
  var next = copy heaps
  for from, row in volumes {
    for to, milliliters in row {
      if milliliters == 0 { continue }
      for kind, moved in sliding_kg(heaps, volumes, from, to) {
        next[from][kind] -= moved
        next[to][kind] += moved
      }
    }
  }

  next
}

type Side = short | medium | long
type Wall = open | low | high
type BrickBay = Int where 0 <= it < 6
type Tonnes = Int where 1 <= it <= 12

// Two rows of three bays, laid like bricks, so that a bay may meet several along one side.
fn bricks(shapes: [(Side, Wall); 6], is_turned: Bool) -> List<Bay> {
  var bays = List<Bay>(), ends = [0, 0]
  for index, (side, wall) in shapes {
    row = index % 2
    (start, length) = (ends[row], [701, 1402, 3000][Int(side)])
    (edge, width) = [(0, 1100), (1100, 2333)][row]
    wall_mm = [0, 300, 1250][Int(wall)]
    ends[row] += length
    bays.push(
      if is_turned {
        Bay {
          from_stern_mm: edge,
          from_port_mm: start,
          length_mm: width,
          width_mm: length,
          wall_mm,
        }
      } else {
        Bay {
          from_stern_mm: start,
          from_port_mm: edge,
          length_mm: length,
          width_mm: width,
          wall_mm,
        }
      }
    )
  }

  bays
}

fn kilograms(deck: Deck) -> List<List<Int>> { deck.heaps.map(heap => heap.kg.map(kg => Int(kg))) }

test "each tick of a slump matches the model, and drains no heap below its own wall" (
  shapes: [(Side, Wall); 6],
  is_turned: Bool,
  drops: [(BrickBay, Kind, Tonnes); 4],
) {
  bays = bricks(shapes, is_turned)
  var deck = Deck(bays, checked_wastes(sample_wastes))
  deck.add(drops.map(((bay, kind, tonnes)) => Parcel { bay, kind, kg: tonnes * 1000 }))

  loop {
    before = kilograms(deck)
    has_moved = deck.slump()
    expect kilograms(deck) == slumped(bays, before)
    expect has_moved == (kilograms(deck) != before)
    for index, bay in bays {
      expect deck.height_mm(index) >= min(height_mm(bay, before[index]), bay.wall_mm)
    }

    if not has_moved { return }
  }
}
