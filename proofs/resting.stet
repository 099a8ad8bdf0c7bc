// Shows that once a slump moves nothing, no later one does.

part of barge

proof fn stays_at_rest(barge: Barge, slumps: Int, later: Int) {
  require barge.after_slumps(slumps) is some(resting)
    and identical(resting.after_slump(), some(resting))
  claim if 0 <= slumps <= later {
    identical(barge.after_slumps(later), barge.after_slumps(slumps))
  }

  if 0 <= slumps < later { stays_at_rest(barge, slumps, later - 1) }
}
