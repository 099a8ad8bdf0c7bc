// Shows that a load that goes straight back ashore leaves the barge as it was.

part of barge

// The barge once a load has come aboard and gone back ashore, or none if either was refused.
fn Barge.after_sending_back(self, load: input.Load) -> Barge? fails Problem {
  // The barge is exactly as it was, water included.
  claim if succeeds and result is some(after) { identical(after, self) }

  // A load that's taken can always go back, unless the barge would break a limit without it.
  claim if load.checked(none) returns offered and @knows(offered) {
    succeeds and (result is not none) == (@can_carry(offered) and @stays_within_limits())
  }

  var next = self
  if next.load(load) is not none { return none }

  spec sent = load.checked(none)
  prove next.deck.is_loaded_from(@deck, sent.parcels)
  prove if next.without_load(sent) returns lighter { identical(lighter, self) } by {
    if next.without_load(sent) returns back {
      unloading_undoes_loading(@deck, next.deck, back.deck, sent.parcels)
    }
  }

  if next.put_ashore(load) is none { next } else { none }
}
