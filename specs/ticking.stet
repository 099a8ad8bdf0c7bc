// Says, for claims, what the barge will be like at each minute to come.

part of barge

// The barge as `advance_to` would leave it.
spec fn Barge.advanced(self, minute: Int, showers: [Shower]) -> Barge? {
  Barge { ..self, deck: try @deck.advanced(@now, minute, showers), now: try Size.of(minute) }
}

// How it floats at a minute to come, or none if it then breaks a limit.
spec fn Barge.flotation_at(self, minute: Int, showers: [Shower]) -> Flotation? {
  later = try @advanced(minute, showers)
  if later.is_within_limits() and later.balance() is :afloat(flotation) { flotation } else { none }
}

// No limit is broken from now through that minute.
spec fn Barge.is_fit_through(self, until: Int, showers: [Shower]) -> Bool {
  every minute in @now..=until { @flotation_at(minute, showers) is not none }
}

spec fn Barge.safely_advanced(self, until: Int, showers: [Shower]) -> Barge? {
  if @now <= until and @is_fit_through(until, showers) { @advanced(until, showers) } else { none }
}

// That would be its breach at that minute, and it has none before.
spec fn Barge.first_breaks(self, breach: Breach, minute: Int, showers: [Shower]) -> Bool {
  @now <= minute
    and @is_fit_through(minute - 1, showers)
    and @advanced(minute, showers) is some(later)
    and later.has_fitness(:unfit(breach))
}

spec fn Barge.has_fitness(self, fitness: Fitness) -> Bool {
  match fitness {
    :fit(flotation) => @is_within_limits() and @balance() == :afloat(flotation)
    :unfit(breach) => @breach() == some(breach) and @is_in_breach(breach)
  }
}

// It has lived through one tick, or else through dry minutes with a still deck.
spec fn Barge.is_step_from(self, before: Barge, showers: [Shower]) -> Bool {
  before.now < @now
    and @is_same_vessel(before)
    and (identical(before.advanced(before.now + 1, showers), some(self))
      or (before.deck.is_still()
        and identical(@deck, before.deck)
        and is_dry(showers, before.now, @now)))
}

// Its barge is the one that it started with at a later minute, and nothing that it keeps is stale.
spec fn Watch.is_sound(self, showers: [Shower]) -> Bool {
  @start.now <= @barge.now
    and identical(@start.advanced(@barge.now, showers), some(@barge))
    and @barge.has_fitness(@fitness)
    and (not @is_still or @barge.deck.is_still())
}
