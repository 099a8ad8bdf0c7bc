// Puts waste ashore, if the barge can do without it.

part of barge

// Puts all of the parcels ashore and returns none, or refuses them and returns the limit that the
// barge would break without them, at once or while it slumps. Their kilograms don't count rain, as
// in a `HeapReport`, and a heap's water stays aboard as far as what's left can absorb it.
export fn Barge.put_ashore(edit self, load: input.Load) -> Breach? fails Problem {
  spec asked = load.checked(none)

  claim succeeds
    == (load.checked(none) succeeds and @knows(asked) and (old @deck).holds(asked.parcels))
  claim @is_same_vessel(old self) and @now == old @now

  // Each bay loses just what was asked for, or nothing changes.
  claim if succeeds and result is none {
    identical(self, (old self).without_load(asked))
      and @deck.is_unloaded_from(old @deck, asked.parcels)
  } else {
    identical(self, old self)
  }

  // It goes ashore exactly when the lighter barge would stay within its limits for as long as it
  // slumps.
  claim if succeeds {
    (result is none) == (old self).without_load(asked).stays_within_limits()
  }

  // A refusal names a limit that it would break.
  claim if succeeds and result is some(breach) { @without_load(asked).comes_to(breach) }

  leaving = load.checked(none)
  @check_parcels(leaving)

  lighter = @without_load(leaving)
  if lighter.breach_before_rest() is some(breach) { return breach }
  self = lighter
  none
}

fn Barge.without_load(self, load: Load) -> Barge fails Problem {
  claim succeeds == @deck.holds(load.parcels)
  claim if succeeds {
    result.is_same_vessel(self) and result.deck.is_unloaded_from(@deck, load.parcels)
  }

  var lighter = self
  lighter.deck.remove(load.parcels)
  lighter
}
