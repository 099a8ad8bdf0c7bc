// Works out what slides in one tick, and moves it. Each steep drop becomes a spill, which has a
// volume, and each spill becomes a slide, which has whole kilograms.

part of deck

// A border where a heap tops the wall, and stands higher above its neighbor than it can.
type SteepDrop { from: Size, border: Border, excess_mm: Int }

// The volume that goes down a drop in one tick.
type Spill { drop: SteepDrop, ml: Int }

// The kilograms of each kind that go from one bay to another in one tick.
type Slide { from: Size, to: Size, portion: List<Size> }

fn SteepDrop.to(self) -> Size { @border.neighbor }
fn Slide.is_empty(self) -> Bool { @portion.all(kg => kg == 0) }

// Lets the heaps that are too steep slide for one tick. Returns false if they're all at rest.
pub fn Deck.slump(edit self) -> Bool {
  claim every kind: Size { @kg_of(kind) == (old self).kg_of(kind) }
  claim @water_g() == (old self).water_g()
  claim result or identical(self, old self)

  // All the slides are worked out before any is made. Otherwise the neighbor that's listed first
  // would get the most, and a heap on the centerline would give the barge a list.
  slides = @slides()
  for slide in slides {
    @heaps.edit_two(slide.from, slide.to, (from, to) => from.pour(edit to, slide.portion, @wastes))
  }

  not slides.is_empty()
}

fn Deck.slides(self) -> List<Slide> {
  claim every slide in result { slide.portion.size == @wastes.size }

  heights = List.filled_by(@bays.size, bay => @height_mm(bay))
  drops = @steep_drops(heights)
  if drops.is_empty() { return [] }

  spills = @spills(drops)
  if spills.is_empty() { return [] }

  var arrivals = List.filled(@bays.size, 0)
  for spill in spills { arrivals[spill.drop.to()] += 1 }

  var slides = List<Slide>()
  for leaving in spills.chunks_by(spill => spill.drop.from) {
    slides.append(@in_kilograms(leaving, arrivals))
  }

  // The lowest heaps go first, so that each has given up its own water before any arrives from
  // above.
  slides.sort_by_int(slide => heights[slide.from])
  slides
}

// They're in the order of the bays that they lead from.
fn Deck.steep_drops(self, heights: [Int]) -> List<SteepDrop> {
  var drops = List<SteepDrop>()
  for from, heap in @heaps {
    repose = heap.repose_mm_per_m(@wastes) else continue
    first = drops.size
    for border in @borders[from] {
      steepest_mm = (repose * border.run_microns).ceil_div(mm_per_meter * microns_per_mm)
      excess_mm = heights[from] - heights[border.neighbor] - steepest_mm
      if excess_mm > 0 and heights[from] > border.wall_mm {
        drops.push(SteepDrop { from, border, excess_mm })
      }
    }

    // No neighbor is favored, so a heap stays put if it has no kind with a kilogram for each.
    if heap.kg.all(kg => kg < drops.size - first) { drops.truncate(first) }
  }

  drops
}

fn Deck.spills(self, drops: [SteepDrop]) -> List<Spill> {
  // A drop that's within a few kilograms of rest is left out, so that it doesn't slow the others.
  moving = @spills_sharing_by(drops, _ => 1)

  // Going by length, a row of short bays fills as fast as one long one. That can leave every drop
  // too little to move a kilogram, and they then keep their equal shares.
  by_length = @spills_sharing_by(moving.map(spill => spill.drop), border => border.length_mm)
  if by_length.is_empty() { moving } else { by_length }
}

// Gives each drop the volume that would take out its excess, or as much of that as tops the wall.
// It leaves out those that are then too small to slide.
//
// Each drop works with only its share of a bay's area, so that all of them at once can't
// overshoot. That makes every tick lower the waste as a whole, so slumping always ends. A border
// with no steep drop gets no share, or a bay that plays no part would change the answers.
fn Deck.spills_sharing_by(self, drops: [SteepDrop], shares_of: fn(Border) -> Int) -> List<Spill> {
  if drops.is_empty() { return [] }

  var all_shares = List.filled(@bays.size, 0)
  for drop in drops {
    all_shares[drop.from] += shares_of(drop.border)
    all_shares[drop.to()] += shares_of(drop.border)
  }

  drops.filter_map(drop => {
    (from, to, shares) = (drop.from, drop.to(), i128(shares_of(drop.border)))
    (area, other_area) = (@bays[from].area_mm2(), @bays[to].area_mm2())
    to_rest = shares * drop.excess_mm * area * other_area
      / (all_shares[from] * other_area + all_shares[to] * area)
    over_wall = @heaps[from].milliliters(@wastes) * mm3_per_ml - drop.border.wall_mm * area

    ml = Int(min(to_rest, shares * over_wall / all_shares[from])) / mm3_per_ml
    if ml < least_spill_ml(@heaps[from], @wastes) { none } else { Spill { drop, ml } }
  })
}

// The least volume that slides off a heap, which is a kilogram of its bulkiest kind. Anything less
// could only take the finer kinds, and would sift them out of the mixture.
fn least_spill_ml(heap: Heap, wastes: [Waste]) -> Int {
  var bulkiest = 1
  for kind, kg in heap.kg {
    if kg > 0 { bulkiest = max(bulkiest, wastes[kind].liters_per_tonne) }
  }

  bulkiest
}

// Turns all the spills that leave one heap into slides. `arrivals` counts the spills into each bay.
//
// Each kind's share is rounded down. But that can leave nothing to slide, or leave out the scarce
// kind that holds the mixture up. Such a slide is rounded up instead. Doing so every time would
// strip the heap itself of that kind.
fn Deck.in_kilograms(self, leaving: [Spill], arrivals: [Int]) -> List<Slide> {
  claim every slide in result { slide.portion.size == @wastes.size }

  from = leaving[0].drop.from
  heap = @heaps[from]
  whole_ml = heap.milliliters(@wastes)
  var slides = leaving.map(spill => Slide {
    from,
    to: spill.drop.to(),
    portion: heap.kg.map(kg => Size(i128(kg) * spill.ml / whole_ml)),
  })

  // A kind is only rounded up if it has a kilogram to spare for every slide.
  can_round_up = List.filled_by(heap.kg.size, kind => {
    slides.sum(slide => slide.portion[kind] + 1) <= heap.kg[kind]
  })

  for at, spill in leaving {
    if slides[at].is_empty() or @is_too_runny(slides[at], arrivals[spill.drop.to()]) {
      slides[at].portion = rounded_up(heap, @wastes, spill.ml, can_round_up)
    }
  }

  slides.retain(slide => not slide.is_empty())
  slides
}

// The slide would leave the lower heap standing less steeply than both heaps do now. A true mixture
// of the two never does, so the rounding is to blame. The other slides into that bay may be just as
// runny, so this one is counted once for each arrival.
fn Deck.is_too_runny(self, slide: Slide, arrivals: Int) -> Bool {
  lower = @heaps[slide.to]
  mixed = Heap.dry(
    List.filled_by(lower.kg.size, kind => Size(lower.kg[kind] + arrivals * slide.portion[kind]))
  )

  repose = mixed.repose_mm_per_m(@wastes) else return false

  // An empty bay has no slope, so then only the upper heap counts.
  if lower.repose_mm_per_m(@wastes) is some(below) and repose >= below { return false }
  @heaps[slide.from].repose_mm_per_m(@wastes) is some(above) and repose < above
}

// Fills a volume with each kind's share of the heap rounded up, from the steepest kind to the
// runniest, until one doesn't fit. So if every kind can be rounded up, the portion stands at least
// as steeply as the heap.
fn rounded_up(heap: Heap, wastes: [Waste], ml: Int, can_round_up: [Bool]) -> List<Size> {
  claim result.size == heap.kg.size

  // Ties go by what the kinds are like, so that their order in the list doesn't matter.
  var kinds = List.filled_by(heap.kg.size, kind => Size(kind))
  kinds.sort_by(kind => {
    waste = wastes[kind]
    (-waste.repose_mm_per_m, -heap.kg[kind], waste.liters_per_tonne, waste.absorbs_g_per_kg)
  })

  whole_ml = heap.milliliters(wastes)
  var portion = List.filled(heap.kg.size, Size(0)), room_ml = ml
  for kind in kinds {
    share = i128(heap.kg[kind]) * ml
    due = Size(if can_round_up[kind] { divide_outward(share, whole_ml) } else { share / whole_ml })
    portion[kind] = min(due, room_ml / wastes[kind].liters_per_tonne)
    if portion[kind] < due { break }
    room_ml -= due * wastes[kind].liters_per_tonne
  }

  portion
}
