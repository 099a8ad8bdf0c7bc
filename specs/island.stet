// Says, for the claims of `collect`, which loads can be taken and why the others wait.

part of barge

spec fn kg_boarded(loads: [Load], boarded: [Size], kind: Int) -> Int {
  boarded.sum(load => if load < loads.size { kg_in(loads[load].parcels, kind) } else { 0 })
}

// It has a window, and stays within its limits until the trip and the latest crossing are over.
spec fn Barge.can_leave(self, query: Query) -> Bool {
  outlook = @outlook(query)
  outlook.breach is none and not query.channel.windows(outlook.soundings, @now).is_empty()
}

spec fn Barge.can_take(self, load: Load, query: Query) -> Bool {
  opaque
  @can_carry(load) and @with_load(load).can_leave(query)
}

spec fn Barge.is_reason(self, reason: Refusal, load: Load, query: Query) -> Bool {
  opaque
  match reason {
    :over_limit(breach) => @would_break(breach, load)
    :over_limit_when_wet(breach) =>
      @can_carry(load) and @with_load(load).outlook(query).breach == some(breach)
    :no_window => @can_carry(load)
      and @with_load(load).outlook(query).breach is none
      and not @with_load(load).can_leave(query)
  }
}

// What `offer` would answer.
fn Barge.refusal_of(self, load: Load, query: Query) -> Refusal? {
  var next = copy self
  next.offer(load, query)
}

// The barge with the load aboard, if `offer` takes it.
fn Barge.after_offer(self, load: Load, query: Query) -> Barge? {
  var next = self
  if next.offer(load, query) is none { next } else { none }
}

spec fn Barge.after_offers(self, loads: [Load], order: [Size], query: Query) -> Barge? {
  last = order.last() else return self
  before = try @after_offers(loads, order[..order.size - 1], query)
  before.after_offer(try loads.get(last), query)
}
