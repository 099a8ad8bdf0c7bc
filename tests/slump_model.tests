// Compares each tick of a slump with a slow, plain model. It shares no code with the library, so
// that one slip can't change both.

import /src/bay { Bay }
import /src/deck { Deck, Parcel }
import /src/input { checked_wastes }
import ./samples { Kind, sample_wastes }

fn area(bay: Bay) -> Int { bay.length_mm * bay.width_mm }

fn volume_mm3(kg: [Int]) -> Int {
  List.filled_by(4, kind => kg[kind] * sample_wastes[kind].liters_per_tonne * 1000).sum()
}

fn height_mm(bay: Bay, kg: [Int]) -> Int { volume_mm3(kg).ceil_div(area(bay)) }

// Twice the distance from center to center, if the bays share some of a side.
fn double_run_mm(one: Bay, other: Bay) -> Int? {
  shared_length = min(one.from_stern_mm + one.length_mm, other.from_stern_mm + other.length_mm)
    - max(one.from_stern_mm, other.from_stern_mm)
  shared_width = min(one.from_port_mm + one.width_mm, other.from_port_mm + other.width_mm)
    - max(one.from_port_mm, other.from_port_mm)
  if shared_length > 0 and shared_width == 0 { return one.width_mm + other.width_mm }
  if shared_width > 0 and shared_length == 0 { return one.length_mm + other.length_mm }
  none
}

fn count_neighbors(bays: [Bay], bay: Bay) -> Int {
  bays.count(other => double_run_mm(bay, other) is not none)
}

// The whole milliliters that slide from one bay to another in a tick.
fn sliding_ml(bays: [Bay], heaps: [List<Int>], from: Size, to: Size) -> Int {
  (high, low) = (bays[from], bays[to])
  double_run = double_run_mm(high, low) else return 0
  over_wall = volume_mm3(heaps[from]) - max(high.wall_mm, low.wall_mm) * area(high)
  if over_wall <= 0 { return 0 }

  by_slope = List.filled_by(4, kind => heaps[from][kind] * sample_wastes[kind].repose_mm_per_m)
  repose = volume_mm3(by_slope) / volume_mm3(heaps[from])
  drop = height_mm(high, heaps[from]) - height_mm(low, heaps[to])
  excess = drop - (repose * double_run).ceil_div(2000)
  if excess <= 0 { return 0 }

  // A bay gives an equal part of its area to each neighbor. The volume that slides lowers one such
  // part and raises the other, by the excess between them.
  (high_parts, low_parts) = (count_neighbors(bays, high), count_neighbors(bays, low))
  to_rest =
    i128(excess) * area(high) * area(low) / (high_parts * area(low) + low_parts * area(high))
  min(Int(to_rest), over_wall / high_parts) / 1000
}

// Each kind slides in proportion, rounded down. If that's nothing, the first of the most plentiful
// kinds gives one kilogram, provided that it fits and that each neighbor could have one.
fn sliding_kg(heap: [Int], milliliters: Int, neighbors: Int) -> List<Int> {
  moved = heap.map(kg => kg * milliliters * 1000 / volume_mm3(heap))
  if moved.sum() > 0 { return moved }

  var most = 0
  for kind, kg in heap {
    if kg > heap[most] { most = kind }
  }

  one_kg = List.filled_by(4, kind => if kind == most { 1 } else { 0 })
  if heap[most] >= neighbors and volume_mm3(one_kg) <= milliliters * 1000 { one_kg } else { moved }
}

fn slumped(bays: [Bay], heaps: [List<Int>]) -> List<List<Int>> {
  var next = copy heaps
  for from, heap in heaps {
    for to in 0..bays.size {
      milliliters = sliding_ml(bays, heaps, from, to)
      if milliliters == 0 { continue }
      for kind, moved in sliding_kg(heap, milliliters, count_neighbors(bays, bays[from])) {
        next[from][kind] -= moved
        next[to][kind] += moved
      }
    }
  }

  next
}

type Side = short | medium | long
type Wall = open | low | high
type BrickBay = Int where 0 <= it < 6
type Tonnes = Int where 1 <= it <= 12

// Two rows of three bays, laid like bricks, so that a bay may meet several along one side.
fn bricks(shapes: [(Side, Wall); 6], is_turned: Bool) -> List<Bay> {
  var bays = List<Bay>(), ends = [0, 0]
  for index, (side, wall) in shapes {
    row = index % 2
    (start, length) = (ends[row], [701, 1402, 3000][Int(side)])
    (edge, width) = [(0, 1100), (1100, 2333)][row]
    wall_mm = [0, 300, 1250][Int(wall)]
    ends[row] += length
    bays.push(
      if is_turned {
        Bay {
          from_stern_mm: edge,
          from_port_mm: start,
          length_mm: width,
          width_mm: length,
          wall_mm,
        }
      } else {
        Bay {
          from_stern_mm: start,
          from_port_mm: edge,
          length_mm: length,
          width_mm: width,
          wall_mm,
        }
      }
    )
  }

  bays
}

fn kilograms(deck: Deck) -> List<List<Int>> { deck.heaps.map(heap => heap.kg.map(kg => Int(kg))) }

test "each tick of a slump matches the model, and drains no heap below its own wall" (
  shapes: [(Side, Wall); 6],
  is_turned: Bool,
  drops: [(BrickBay, Kind, Tonnes); 4],
) {
  bays = bricks(shapes, is_turned)
  var deck = Deck(bays, checked_wastes(sample_wastes))
  deck.add(drops.map(((bay, kind, tonnes)) => Parcel { bay, kind, kg: tonnes * 1000 }))

  loop {
    before = kilograms(deck)
    has_moved = deck.slump()
    expect kilograms(deck) == slumped(bays, before)
    expect has_moved == (kilograms(deck) != before)
    for index, bay in bays {
      expect deck.height_mm(index) >= min(height_mm(bay, before[index]), bay.wall_mm)
    }

    if not has_moved { return }
  }
}
