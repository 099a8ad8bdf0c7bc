// Puts waste ashore, if the barge can do without it.

part of barge

// Puts all of the parcels ashore and returns none, or refuses them and returns the limit that the
// barge would break without them, at once or while it slumps. Their kilograms don't count rain, as
// in a `HeapReport`, and the waste takes its share of its heap's water along.
export fn Barge.put_ashore(edit self, load: input.Load) -> Breach? fails Problem {
  leaving = load.checked(none)
  @check_parcels(leaving)

  lighter = @without(leaving)
  if lighter.breach_before_rest() is some(breach) { return breach }
  self = lighter
  none
}

fn Barge.without(self, load: Load) -> Barge fails Problem {
  var lighter = self
  lighter.deck.remove(load.parcels)
  lighter
}
