// Runs time forward. `advance_to`, looking ahead and sailing a route all go by `Barge.step`.

part of barge

// Runs one tick, or skips minutes in which nothing can happen, going no further than `until`.
// Returns true if it left the deck alone, which the caller passes to the next step as `was_still`.
// The hull needs no step of its own, since its balance is always worked out from the deck.
inline fn Barge.step(edit self, until: Size, rain: Rain, was_still: Bool) -> Bool {
  proved require @now < until and (not was_still or @deck.is_still())
  claim @is_step_from(old self, rain.showers) and @now <= until
  claim every kind: Size { @deck.kg_of(kind) == (old @deck).kg_of(kind) }
  claim if result { @deck.is_still() and identical(@deck, old @deck) }

  // A still deck stays as it is until the next rain, and that's most of a long wait.
  if was_still {
    next_rain = rain.dry_until(@now, until)
    if next_rain > @now {
      @now = next_rain
      return true
    }
  }

  has_changed = @deck.tick(rain.during(@now))
  @now += 1
  not has_changed
}

// A copy of the barge that's judged again whenever a step changes it.
type Watch { start: ProofOnly<Barge>, barge: Barge, fitness: Fitness, is_still: Bool = false }

fn Watch.new(take barge: Barge) -> Watch {
  Watch { start: proof_only(barge), fitness: barge.fitness(), barge }
}

inline fn Watch.step(edit self, until: Size, rain: Rain) {
  proved require @is_sound(rain.showers) and @barge.now < until
  claim @is_sound(rain.showers) and identical(@start, old @start)
  claim old @barge.now < @barge.now <= until

  // It floats as it did before at any minutes that are skipped.
  claim every minute in old @barge.now..@barge.now {
    @start.flotation_at(minute, rain.showers) == @start.flotation_at(old @barge.now, rain.showers)
  }

  @is_still = @barge.step(until, rain, @is_still)
  proof steps_as_foreseen(@start, old @barge, @barge, rain.showers)
  if not @is_still { @fitness = @barge.fitness() }
}

// How a barge floats, or else the first limit that it breaks.
type Fitness = fit(Flotation) | unfit(Breach)

fn Barge.fitness(self) -> Fitness {
  claim @has_fitness(result)

  balance = @balance()
  if @breach_with(balance) is some(breach) { return :unfit(breach) }
  :afloat(flotation) = balance else panic("a barge with no breach is afloat")
  :fit(flotation)
}
