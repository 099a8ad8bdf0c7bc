// Shows that skipping quiet minutes ends just as running each of their ticks does.

part of barge

// Once the deck is still, no tick changes it for as long as it stays dry.
proof fn stays_still(deck: Deck, now: Int, from: Int, until: Int, showers: [Shower]) {
  require now <= from <= until and is_dry(showers, from, until)
  require deck.advanced(now, from, showers) is some(later) and later.is_still()
  claim identical(deck.advanced(now, until, showers), deck.advanced(now, from, showers))
  decreases until - from

  if until > from { stays_still(deck, now, from, until - 1, showers) }
}

proof fn steps_as_foreseen(start: Barge, before: Barge, after: Barge, showers: [Shower]) {
  require start.now <= before.now and identical(start.advanced(before.now, showers), some(before))
  require after.is_step_from(before, showers)
  claim identical(start.advanced(after.now, showers), some(after))
  claim every minute in before.now..after.now {
    start.flotation_at(minute, showers) == start.flotation_at(before.now, showers)
  }

  if before.deck.is_still() and is_dry(showers, before.now, after.now) {
    prove every minute in before.now..=after.now {
      identical(start.deck.advanced(start.now, minute, showers), some(before.deck))
    } by {
      stays_still(start.deck, start.now, before.now, minute, showers)
    }
  }
}
