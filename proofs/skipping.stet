// Shows that skipping quiet minutes ends just as running each of their ticks does.

part of barge

proof fn steps_as_foreseen(start: Barge, before: Barge, after: Barge, showers: [Shower]) {
  require start.now <= before.now and identical(start.advanced(before.now, showers), some(before))
  require after.is_step_from(before, showers)
  claim identical(start.advanced(after.now, showers), some(after))
  claim every minute in before.now..after.now {
    start.flotation_at(minute, showers) == start.flotation_at(before.now, showers)
  }

  if before.deck.is_still() and is_dry(showers, before.now, after.now) {
    prove every minute in before.now..=after.now {
      identical(start.deck.advanced(start.now, minute, showers), some(before.deck))
    }
  }
}
