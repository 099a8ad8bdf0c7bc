// Decides which of an island's loads come aboard, and which wait for another trip.

part of barge

// Why a load waits. It would break a limit as it lands or slumps, or break one in the forecast's
// rain before the trip and the latest crossing are both over, or leave no time at which the channel
// can be crossed.
pub type Refusal = over_limit(Breach) | over_limit_when_wet(Breach) | no_window

// A load that stays ashore, by its position in the list that was offered.
pub data Waiting { load: Size, reason: Refusal }

pub data Visit {
  // The positions of the loads that were taken. Put them aboard in this order, since another order
  // may break a limit halfway.
  boarded: List<Size>,
  waiting: List<Waiting>,
  // How the barge floats as the loads land. Slumping and rain can take it deeper before it leaves.
  balance: Balance,
  // This is only empty if no load was taken.
  windows: List<Window>,
}

// Takes each of an island's loads that keeps the barge within its limits, and leaves it a window to
// cross the next channel by the latest departure. Earlier loads in the list get the first chance.
// The limits have to hold up to and including the trip's end, when the barge will be unloaded, or
// the latest crossing's end if that's later. The tides needn't reach the trip's end.
// `latest` is from 0 to 1,000,000,000. `trip_end` is from 0 to 1,000,000,000.
export fn Barge.collect(
  edit self,
  loads: [input.Load],
  channel: input.Channel,
  forecast: input.Forecast,
  latest: Int,
  trip_end: Int,
) -> Visit fails Problem {
  spec jetty = checked_loads(loads)
  spec asked = Query(channel, forecast, :latest, latest, trip_end)

  claim succeeds
    == (checked_loads(loads) succeeds
      and Query(channel, forecast, :latest, latest, trip_end) succeeds
      and @can_answer(asked)
      and every load in jetty { @knows(load) })
  claim @is_same_vessel(old self) and @now == old @now
  claim if fails or result.boarded.is_empty() { identical(self, old self) }

  // Each load is either aboard or waiting, and the deck gains just what's said to be aboard.
  claim if succeeds {
    every load in 0..jetty.size {
      result.boarded.count_of(load) + result.waiting.count(each => each.load == load) == 1
    }
  }

  claim if succeeds {
    every kind: Size {
      @deck.kg_of(kind) == (old @deck).kg_of(kind) + kg_boarded(jetty, result.boarded, kind)
    }
  }

  // No load strands the barge.
  claim if succeeds and not result.boarded.is_empty() {
    @stays_within_limits() and @can_leave(asked) and not result.windows.is_empty()
  }

  // A barge that took a load is within its limits at every minute until the trip's end.
  claim if succeeds and not result.boarded.is_empty() {
    @is_fit_through(trip_end, asked.rain.showers)
  }

  // The order can be followed: `offer` takes each load in turn, and ends with this very barge.
  claim if succeeds {
    identical((old self).after_offers(jetty, result.boarded, asked), some(self))
  }

  // No load waits that could still be taken: `offer` would refuse each, for the reason given.
  claim if succeeds {
    every left in result.waiting {
      left.load < jetty.size and @refusal_of(jetty[left.load], asked) == some(left.reason)
    }
  }

  claim if succeeds {
    result.balance == @balance() and result.windows == @windows(channel, forecast, latest)
  }

  offered = checked_loads(loads)
  query = Query(channel, forecast, :latest, latest, trip_end)
  @check_query(query)
  for load in offered { @check_parcels(load) }

  var loaded = self
  var boarded = List<Size>()
  var ashore = List.filled_by(offered.size, load => Size(load))

  // A load that tilts the barge may fit once another balances it, so those that are refused are
  // offered again, until a whole round takes none.
  loop {
    invariant every each in 0..offered.size { boarded.count_of(each) + ashore.count_of(each) == 1 }
    invariant loaded.is_same_vessel(self) and loaded.now == @now
    invariant every kind: Size {
      loaded.deck.kg_of(kind) == @deck.kg_of(kind) + kg_boarded(offered, boarded, kind)
    }

    invariant boarded.is_empty() or loaded.can_leave(query)
    invariant identical(@after_offers(offered, boarded, query), some(loaded))

    var waiting = List<Waiting>()
    for turn, load in ashore {
      invariant every each in 0..offered.size {
        boarded.count_of(each)
            + waiting.count(left => left.load == each)
            + ashore[turn..].count_of(each)
          == 1
      }

      invariant loaded.is_same_vessel(self) and loaded.now == @now
      invariant every kind: Size {
        loaded.deck.kg_of(kind) == @deck.kg_of(kind) + kg_boarded(offered, boarded, kind)
      }

      invariant boarded.is_empty() or loaded.can_leave(query)
      invariant identical(@after_offers(offered, boarded, query), some(loaded))
      invariant waiting.size <= turn
      invariant waiting.size < turn or every left in waiting {
        left.load < offered.size
          and loaded.refusal_of(offered[left.load], query) == some(left.reason)
      }

      match loaded.offer(offered[load], query) {
        some(reason) => waiting.push(Waiting { load, reason })
        none => boarded.push(load)
      }
    }

    if waiting.size == ashore.size {
      prove boarded.is_empty() or loaded.is_fit_through(trip_end, query.rain.showers)
      windows = loaded.windows(channel, forecast, latest)
      self = loaded
      return Visit { boarded, waiting, balance: @balance(), windows }
    }

    ashore = waiting.map(each => each.load)
  }
}

// Takes the load aboard and returns none, or returns why it has to wait. Its parcels have been
// checked.
fn Barge.offer(edit self, load: Load, query: Query) -> Refusal? {
  claim @is_same_vessel(old self) and @now == old @now
  claim (result is none) == (old self).can_take(load, query)

  claim if result is none {
    identical(self, (old self).with_load(load))
  } else {
    identical(self, old self)
  }

  claim if result is some(reason) { @is_reason(reason, load, query) }

  var loaded = self
  if loaded.load_if_safe(load) is some(breach) { return :over_limit(breach) }

  outlook = loaded.outlook(query)
  if outlook.breach is some(breach) { return :over_limit_when_wet(breach) }
  if query.channel.windows(outlook.soundings, loaded.now).is_empty() { return :no_window }

  self = loaded
  none
}

// The refusal in words, for the operator.
export fn Refusal.message(self) -> Text {
  match self {
    :over_limit(breach) => "with it, {breach}"
    :over_limit_when_wet(breach) => "with it and the rain, {breach}"
    :no_window => "with it, the channel is too shallow at every departure"
  }
}
