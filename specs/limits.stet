// Says, for claims, what never changes about a barge, and when it's within its limits.

part of barge

// They were made alike, and differ at most in their heaps and their clocks.
spec fn Barge.is_same_vessel(self, other: Barge) -> Bool {
  @hull == other.hull and @limits == other.limits and @deck.has_layout_of(other.deck)
}

spec fn Barge.is_within_limits(self) -> Bool {
  opaque
  @keeps_operators_limits() and @holds_its_waste()
}

spec fn Barge.keeps_operators_limits(self) -> Bool {
  @balance() is :afloat(float)
    and float.tilt_mm_per_m <= @limits.max_tilt_mm_per_m
    and float.corners.all().all(depth => @hull.side_mm - depth >= @limits.min_deck_height_mm)
    and every bay in 0..@deck.bays.size { @deck.level_mm(bay) <= @limits.max_heap_height_mm }
}

spec fn Barge.holds_its_waste(self) -> Bool {
  @balance() is :afloat(float)
    and every heap in @deck.heaps { heap.stands_at(float.tilt_mm_per_m, @deck.wastes) }
}

spec fn Barge.is_in_breach(self, breach: Breach) -> Bool {
  match breach {
    :upset(upset) => @balance() == :upset(upset)
    :too_tilted => @balance() is :afloat(float) and float.tilt_mm_per_m > @limits.max_tilt_mm_per_m
    :deck_too_low =>
      @balance() is :afloat(float) and @hull.side_mm - float.deepest_mm < @limits.min_deck_height_mm
    :heap_too_high => any bay in 0..@deck.bays.size {
      @deck.level_mm(bay) > @limits.max_heap_height_mm
    }
    :waste_would_run => @keeps_operators_limits() and not @holds_its_waste()
  }
}

fn Barge.after_slump(self) -> Barge? {
  var next = self
  _ = next.deck.slump()
  next
}

spec fn Barge.after_slumps(self, slumps: Int) -> Barge? {
  if slumps <= 0 { return self }
  (try @after_slumps(slumps - 1)).after_slump()
}

spec fn Barge.is_fit_after_slumps(self, slumps: Int) -> Bool {
  @after_slumps(slumps) is some(future) and future.is_within_limits()
}

// A number of slumps, with no upper limit.
spec data Slumps { count: Int }

// It's within its limits now, and at every step of its slump.
spec fn Barge.stays_within_limits(self) -> Bool {
  claim if result { @is_within_limits() }

  every slumps: Slumps { slumps.count < 0 or @is_fit_after_slumps(slumps.count) }
}

// That's its breach at some step of its slump.
spec fn Barge.comes_to(self, breach: Breach) -> Bool {
  any slumps: Slumps {
    @after_slumps(slumps.count) is some(future) and future.breach() == some(breach)
  }
}
