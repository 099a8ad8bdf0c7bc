// Takes one load aboard, if the barge can carry it.

part of barge

// Takes a load aboard and returns none, or refuses it and returns the limit that it would break,
// as it lands or while it slumps.
export fn Barge.load(edit self, load: input.Load) -> Breach? fails Problem {
  spec offered = load.checked(none)

  claim succeeds == (load.checked(none) succeeds and @knows(offered))
  claim @is_same_vessel(old self) and @now == old @now

  // A load comes aboard whole, or nothing changes.
  claim if succeeds and result is none {
    identical(self, (old self).with_load(offered)) and every kind: Size {
      @deck.kg_of(kind) == (old @deck).kg_of(kind) + kg_in(offered.parcels, kind)
    }
  } else {
    identical(self, old self)
  }

  // It's taken exactly when the barge would stay within its limits for as long as it slumps.
  claim if succeeds { (result is none) == (old self).can_carry(offered) }

  // A refusal names a limit that it would break.
  claim if succeeds and result is some(breach) { @would_break(breach, offered) }

  arriving = load.checked(none)
  @check_parcels(arriving)
  @load_if_safe(arriving)
}

// The same, for a load whose parcels have been checked.
fn Barge.load_if_safe(edit self, load: Load) -> Breach? {
  // This comes first so that no number of parcels can overflow a heap's measurements.
  if load.parcels.sum(parcel => parcel.kg) > @hull.max_displacement_kg() { return :upset(:awash) }

  loaded = @with_load(load)
  if loaded.breach_before_rest() is some(breach) { return breach }
  self = loaded
  none
}

fn Barge.with_load(self, load: Load) -> Barge {
  claim result.deck.is_loaded_from(@deck, load.parcels)

  var loaded = self
  loaded.deck.add(load.parcels)
  loaded
}

fn Barge.check_parcels(self, load: Load) fails Problem {
  claim succeeds == @knows(load)

  for parcel in load.parcels {
    if parcel.bay >= @deck.bays.size { fail :unknown_bay(parcel.bay) }
    if parcel.kind >= @deck.wastes.size { fail :unknown_kind(parcel.kind) }
  }
}

// The first limit that the barge breaks between now and when its heaps stop sliding.
fn Barge.breach_before_rest(self) -> Breach? {
  claim (result is none) == @stays_within_limits()
  claim if result is some(breach) { @comes_to(breach) }

  var future = copy self
  spec var slumps = 0
  loop {
    invariant slumps >= 0 and identical(@after_slumps(slumps), some(future))
    invariant every earlier in 0..slumps { @is_fit_after_slumps(earlier) }

    if future.breach() is some(breach) { return breach }

    if not future.deck.slump() {
      // Once a slump moves nothing, no later one does.
      prove every later: Slumps {
        later.count < slumps or identical(@after_slumps(later.count), @after_slumps(slumps))
      } by {
        stays_at_rest(self, slumps, later.count)
      }

      return none
    }

    spec slumps += 1
  }
}
