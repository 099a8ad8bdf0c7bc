// Looks ahead to say whether, and when, the barge can cross a channel.

part of barge

// A barge is `unfit` if it's expected to break a limit at any time before it would be across.
pub type Crossing = clear(Clearance) | too_shallow(Clearance) | unfit(Breach)

// What a call that looks ahead asks about: crossing a channel, at any minute up to the latest.
type Query {
  channel: Channel,
  tides: List<Tide>,
  rain: Rain,
  latest: Minute,
  // Only `collect` gives one. It adds nothing unless it's after the latest crossing ends.
  trip_end: Minute,
}

// `name` is what the caller knows `latest` as.
fn Query.new(
  channel: input.Channel,
  forecast: input.Forecast,
  name: Field,
  latest: Int,
  trip_end: Int = 0,
) -> Query fails Problem {
  // The exports' claims are about the query, so it has to be just what the caller gave.
  claim if succeeds {
    result.channel == channel.checked()
      and result.latest == latest
      and result.trip_end == trip_end
      and result.tides.size == forecast.tides.size
      and result.rain.showers.size == forecast.showers.size
      and (every at, reading in forecast.tides { result.tides[at] == reading.checked(at) })
      and (every at, shower in forecast.showers { result.rain.showers[at] == shower.checked(at) })
  }

  Query {
    channel: channel.checked(),
    tides: checked_tides(forecast.tides),
    rain: Rain(checked_showers(forecast.showers)),
    latest: checked_minute(name, latest),
    trip_end: checked_minute(:trip_end, trip_end),
  }
}

fn Query.crossing_end(self) -> Int { @latest + @channel.minutes }

// The deepest corner at each minute to come. The depths stop early at a breach.
type Voyage { depths_mm: List<Int>, breach: Breach? }

// A sounding for each minute until the latest crossing ends, or until a breach if that's sooner.
// The breach may also come later, by the trip's end.
type Outlook { soundings: List<Sounding>, breach: Breach? }

// Says whether the barge can cross if it leaves at the given minute, allowing for the slumping and
// the rain until it's across. `departure` is from 0 to 1,000,000,000.
export fn Barge.crossing(
  self,
  channel: input.Channel,
  forecast: input.Forecast,
  departure: Int,
) -> Crossing fails Problem {
  spec asked = Query(channel, forecast, :departure, departure)

  claim succeeds
    == (Query(channel, forecast, :departure, departure) succeeds and @can_answer(asked))
  claim if succeeds {
    (result is :clear(_)) == asked.channel.is_safe(@outlook(asked).soundings, departure - @now)
  }

  // It's unfit just when a breach lies ahead. Otherwise it goes by the water that's left over.
  claim if succeeds {
    ahead = @outlook(asked)
    match result {
      :unfit(breach) => ahead.breach == some(breach)
      :clear(clearance) | :too_shallow(clearance) => ahead.breach is none
        and asked.channel.is_worst_of(clearance, ahead.soundings, departure - @now)
        and (result is :too_shallow(_)) == (clearance.spare_mm < 0)
    }
  }

  query = Query(channel, forecast, :departure, departure)
  @check_query(query)
  outlook = @outlook(query)
  if outlook.breach is some(breach) { return :unfit(breach) }

  clearance = query.channel.clearance(outlook.soundings, departure - @now)
    else panic("an outlook with no breach is complete")
  if clearance.is_enough() { :clear(clearance) } else { :too_shallow(clearance) }
}

// The times when the barge can leave, from now until the latest departure, in order.
// `latest` is from 0 to 1,000,000,000.
export fn Barge.windows(
  self,
  channel: input.Channel,
  forecast: input.Forecast,
  latest: Int,
) -> List<Window> fails Problem {
  spec asked = Query(channel, forecast, :latest, latest)

  claim succeeds == (Query(channel, forecast, :latest, latest) succeeds and @can_answer(asked))
  claim if succeeds { are_in_order(result) }

  // The windows have every safe minute, and no other.
  claim if succeeds {
    every minute: Int {
      covers(result, minute) == asked.channel.is_safe(@outlook(asked).soundings, minute - @now)
    }
  }

  query = Query(channel, forecast, :latest, latest)
  @check_query(query)
  query.channel.windows(@outlook(query).soundings, @now)
}

fn Barge.check_query(self, query: Query) fails Problem {
  claim succeeds == @can_answer(query)

  if query.latest < @now { fail :in_the_past }
  if query.latest - @now > max_wait_minutes { fail :too_far_ahead(:departure) }
  if query.trip_end - @now > max_wait_minutes { fail :too_far_ahead(:trip_end) }
  check_showers(query.rain.showers)
  check_tides(query.tides, @now, query.crossing_end())
}

fn Barge.outlook(self, query: Query) -> Outlook {
  spec to_cross = query.latest + query.channel.minutes - @now + 1
  spec end = max(query.latest + query.channel.minutes, query.trip_end)

  require @now <= query.latest
  claim result.soundings.size <= to_cross
  claim result.soundings.size == to_cross
    or @flotation_at(@now + result.soundings.size, query.rain.showers) is none
  claim every wait, sounding in result.soundings {
    sounding.tide_mm == tide_mm(query.tides, @now + wait)
      and @flotation_at(@now + wait, query.rain.showers)?.deepest_mm == some(sounding.deepest_mm)
  }

  // It has a breach just if one would really happen, and then it has the first.
  claim match result.breach {
    none => @is_fit_through(end, query.rain.showers)
    some(breach) => any minute in @now..=end { @first_breaks(breach, minute, query.rain.showers) }
  }

  voyage = @voyage(query.rain, max(query.crossing_end(), query.trip_end))
  count = min(voyage.depths_mm.size, query.crossing_end() - @now + 1)
  soundings = List.filled_by(count, wait => Sounding {
    deepest_mm: voyage.depths_mm[wait],
    tide_mm: tide_mm(query.tides, @now + wait),
  })

  Outlook { soundings, breach: voyage.breach }
}

// Watches a copy of the barge from now through the given minute.
fn Barge.voyage(self, rain: Rain, until: Int) -> Voyage {
  require @now <= until
  claim result.depths_mm.size <= until - @now + 1
  claim (result.breach is none) == (result.depths_mm.size == until - @now + 1)
  claim every wait, depth in result.depths_mm {
    @flotation_at(@now + wait, rain.showers)?.deepest_mm == some(depth)
  }

  // It only stops early at a breach that would really happen.
  claim match result.breach {
    none => @is_fit_through(until, rain.showers)
    some(breach) => @first_breaks(breach, @now + result.depths_mm.size, rain.showers)
  }

  var watch = Watch(self), depths_mm = List<Int>()
  depths_mm.reserve(until - @now + 1)
  loop {
    invariant watch.barge.now == @now + depths_mm.size and watch.barge.now <= until

    deepest_mm = match watch.fitness {
      :fit(flotation) => flotation.deepest_mm
      :unfit(breach) => return Voyage { depths_mm, breach }
    }

    depths_mm.push(deepest_mm)
    if watch.barge.now == until { return Voyage { depths_mm, breach: none } }

    // Any minutes that the step skips have the same depth.
    watch.step(until, rain)
    depths_mm.grow_to(watch.barge.now - @now, deepest_mm)
  }
}
