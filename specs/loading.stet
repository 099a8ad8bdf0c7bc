// Says, for claims, which loads a barge can take.

part of barge

// Each parcel names a bay and a kind of waste that the barge was made with.
spec fn Barge.knows(self, load: Load) -> Bool {
  every parcel in load.parcels {
    parcel.bay < @deck.bays.size and parcel.kind < @deck.wastes.size
  }
}

spec fn Barge.is_sunk_by(self, load: Load) -> Bool {
  @hull.is_sunk_by(load.parcels.sum(parcel => parcel.kg))
}

spec fn Barge.can_carry(self, load: Load) -> Bool {
  not @is_sunk_by(load) and @with_load(load).stays_within_limits()
}

spec fn Barge.would_break(self, breach: Breach, load: Load) -> Bool {
  if @is_sunk_by(load) { breach == :upset(:awash) } else { @with_load(load).comes_to(breach) }
}

// The barge with a load aboard, if `load` takes it.
fn Barge.after_load_if_safe(self, load: Load) -> Barge? {
  var next = self
  if next.load_if_safe(load) is none { next } else { none }
}
