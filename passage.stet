// Looks ahead to say whether, and when, the barge can cross a channel.

part of barge

// A barge is `unfit` if it's expected to break a limit at any time before it would be across.
pub type Crossing = clear(Clearance) | too_shallow(Clearance) | unfit(Breach)

// What a call that looks ahead asks about: crossing a channel, at any minute up to the latest.
type Plan { channel: Channel, tides: List<Tide>, showers: List<Shower>, latest: Minute }

// `name` is what the caller knows the minute as.
fn Plan.new(channel: input.Channel, forecast: input.Forecast, name: Field, latest: Int) -> Plan
    fails Problem {
  Plan {
    channel: channel.checked(),
    tides: checked_tides(forecast.tides),
    showers: checked_showers(forecast.showers),
    latest: checked_minute(name, latest),
  }
}

// The minute when the latest crossing ends.
fn Plan.end(self) -> Int { @latest + @channel.minutes }

// A sounding for each minute to come. They stop early at a breach.
type Outlook { soundings: List<Sounding>, breach: Breach? }

// Says whether the barge can cross if it leaves at the given minute, allowing for the slumping and
// the rain until it's across. `departure` is from 0 to 1,000,000,000.
export fn Barge.crossing(
  self,
  channel: input.Channel,
  forecast: input.Forecast,
  departure: Int,
) -> Crossing fails Problem {
  spec asked = Plan(channel, forecast, :departure, departure)

  claim succeeds == (Plan(channel, forecast, :departure, departure) succeeds and @can_plan(asked))
  claim if succeeds {
    (result is :clear(_)) == asked.channel.is_safe(@outlook(asked).soundings, departure - @now)
  }

  // It's unfit just when a breach lies ahead. Otherwise it goes by the water that's left over.
  claim if succeeds {
    ahead = @outlook(asked)
    match result {
      :unfit(breach) => ahead.breach == some(breach)
      :clear(clearance) | :too_shallow(clearance) => ahead.breach is none
        and asked.channel.is_worst_of(clearance, ahead.soundings, departure - @now)
        and (result is :too_shallow(_)) == (clearance.spare_mm < 0)
    }
  }

  plan = Plan(channel, forecast, :departure, departure)
  @check_departure(plan)
  outlook = @outlook(plan)
  if outlook.breach is some(breach) { return :unfit(breach) }

  clearance = plan.channel.clearance(outlook.soundings, departure - @now)
    else panic("an outlook with no breach is complete")
  if clearance.is_enough() { :clear(clearance) } else { :too_shallow(clearance) }
}

// The times when the barge can leave, from now until the latest departure, in order.
// `latest` is from 0 to 1,000,000,000.
export fn Barge.windows(
  self,
  channel: input.Channel,
  forecast: input.Forecast,
  latest: Int,
) -> List<Window> fails Problem {
  spec asked = Plan(channel, forecast, :latest, latest)

  claim succeeds == (Plan(channel, forecast, :latest, latest) succeeds and @can_plan(asked))
  claim if succeeds { are_in_order(result) }

  // The windows have every safe minute, and no other.
  claim if succeeds {
    every minute: Int {
      covers(result, minute) == asked.channel.is_safe(@outlook(asked).soundings, minute - @now)
    }
  }

  plan = Plan(channel, forecast, :latest, latest)
  @check_departure(plan)
  plan.channel.windows(@outlook(plan).soundings, @now)
}

// The departure is in the coming month, and the forecast is sound until its crossing ends.
spec fn Barge.can_plan(self, plan: Plan) -> Bool {
  @now <= plan.latest <= @now + 31 * 24 * 60
    and all_run_forward(plan.showers)
    and is_table_for(plan.tides, @now, plan.latest + plan.channel.minutes)
    and is_hourly(plan.tides, @now, plan.latest + plan.channel.minutes)
}

fn Barge.check_departure(self, plan: Plan) fails Problem {
  claim succeeds == @can_plan(plan)

  if plan.latest < @now { fail :in_the_past }
  if plan.latest - @now > max_wait_minutes { fail :too_far_ahead }
  check_showers(plan.showers)
  check_tides(plan.tides, @now, plan.end())
}

// Runs a copy of the barge's deck forward, by the same ticks as `advance_to`.
fn Barge.outlook(self, plan: Plan) -> Outlook {
  spec minutes = plan.latest + plan.channel.minutes - @now + 1

  require @now <= plan.latest
  claim result.soundings.size <= minutes
  claim (result.breach is none) == (result.soundings.size == minutes)
  claim every wait, sounding in result.soundings {
    sounding.tide_mm == tide_mm(plan.tides, @now + wait)
  }

  claim every wait, sounding in result.soundings {
    @after(wait, plan.showers) is some(future)
      and future.breach() is none
      and future.balance() is :afloat(float)
      and sounding.deepest_mm == float.deepest_mm
  }

  // It only stops early at a breach that would really happen.
  claim if result.breach is not none {
    @after(result.soundings.size, plan.showers) is some(future) and future.breach() == result.breach
  }

  var future = copy self, soundings = List<Sounding>(), deepest_mm = 0

  // Once a tick has left the deck alone, it stays as it is until the next rain. That's most of a
  // long wait, and for those minutes only the tide has to be worked out.
  var is_still = false
  loop {
    invariant identical(@after(soundings.size, plan.showers), some(future))
    invariant if is_still {
      identical(future.deck.ticked(0), some(future.deck))
        and future.breach() is none
        and future.balance() is :afloat(float)
        and float.deepest_mm == deepest_mm
    }

    if not is_still {
      if future.breach() is some(breach) { return Outlook { soundings, breach } }
      :afloat(float) = future.balance() else panic("a barge with no breach is afloat")
      deepest_mm = float.deepest_mm
    }

    minute = @now + soundings.size
    soundings.push(Sounding { deepest_mm, tide_mm: tide_mm(plan.tides, minute) })
    if minute == plan.end() { return Outlook { soundings, breach: none } }

    rain = rain_during(plan.showers, minute)
    if rain > 0 or not is_still { is_still = not future.deck.tick(rain) }
  }
}

// The barge, with its deck as it will be after some ticks.
spec fn Barge.after(self, ticks: Int, showers: [Shower]) -> Barge? {
  Barge { ..self, deck: try @deck.after(@now, ticks, showers) }
}
