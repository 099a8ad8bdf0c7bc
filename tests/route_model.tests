// Compares each plan with a slow model, which sails every choice from the start by the calls that
// an operator would make: `load`, `windows`, `crossing` and `advance_to`.

import random
import /barge { Barge, Departure, Landing, LeftAshore, Outcome, RoutePlan, Stay, Timetable }
import /src/input { Channel, Forecast, Stop, StopLoad }
import /src/obstacle { Obstacle, RefusedLoad, TimedBreach }
import ./samples { downpour, empty_barge, flotation, one_parcel, paper, rubble, sample_tides }

fn live_until(edit barge: Barge, until: Int, forecast: Forecast) {
  for minute in barge.minute()..=until {
    barge.advance_to(minute, forecast.showers)
    if barge.breach() is some(breach) { fail Obstacle.over_limit(TimedBreach { breach, minute }) }
  }
}

fn call_at(edit barge: Barge, stop: Stop, at: Size, order: [Size], forecast: Forecast) -> Stay {
  arrival = barge.minute()
  live_until(edit barge, arrival, forecast)
  var landings = List<Landing>()
  for load in order {
    if barge.load(stop.loads[load].load) is some(breach) {
      fail Obstacle.refused(RefusedLoad { stop: at, load, breach })
    }

    landings.push(Landing { load, minute: barge.minute() })
    live_until(edit barge, arrival + landings.size * stop.minutes_per_load, forecast)
  }

  if barge.minute() <= stop.latest
      and barge.windows(stop.channel, forecast, stop.latest).first() is some(window) {
    minute = window.first
    live_until(edit barge, minute, forecast)
    :clear(clearance) = barge.crossing(stop.channel, forecast, minute) else panic("it isn't clear")
    departure = Departure { minute, flotation: flotation(barge), clearance }
    live_until(edit barge, minute + stop.channel.minutes + stop.minutes_at_sea, forecast)
    return Stay { arrival, landings, departure }
  }

  live_until(edit barge, stop.latest + stop.channel.minutes, forecast)
  fail Obstacle.no_departure(at)
}

// `kept` has the stop and position of each load, in the order that they were kept.
fn sail(
  start: Barge,
  stops: [Stop],
  kept: [(Size, Size)],
  forecast: Forecast,
  trip_end: Int,
) -> Outcome {
  var barge = copy start, stays = List<Stay>()
  {
    for at, stop in stops {
      order = kept.filter(each => each.0 == at).map(each => each.1)
      stays.push(call_at(edit barge, stop, at, order, forecast))
    }

    final_arrival = barge.minute()
    live_until(edit barge, trip_end, forecast)
    Outcome.sails(Timetable { stays, final_arrival })
  } catch Obstacle(obstacle) {
    :blocked(obstacle)
  }
}

fn model(barge: Barge, stops: [Stop], forecast: Forecast, trip_end: Int) -> RoutePlan {
  var all = List<(Size, Size)>()
  for at, stop in stops {
    for load in 0..stop.loads.size { all.push((at, load)) }
  }

  urgent = all.filter(((at, load)) => stops[at].loads[load].is_urgent)
  var kept = List<(Size, Size)>()
  for offers in [urgent, urgent + all.filter(each => not urgent.has(each))] {
    loop {
      count = kept.size
      for offer in offers {
        if not kept.has(offer)
            and sail(barge, stops, kept + [offer], forecast, trip_end) is :sails(_) {
          kept.push(offer)
        }
      }

      if kept.size == count { break }
    }
  }

  var waiting = List.filled(stops.size, List<LeftAshore>())
  for (at, load) in all.filter(each => not kept.has(each)) {
    :blocked(obstacle) = sail(barge, stops, kept + [(at, load)], forecast, trip_end)
      else panic("a load waits that could be added")
    waiting[at].push(LeftAshore { load, obstacle })
  }

  RoutePlan { outcome: sail(barge, stops, kept, forecast, trip_end), waiting }
}

// Half are rubble, since the other kinds are more often refused.
fn any_load(edit rng: random.Rng) -> StopLoad {
  kind = if rng.below(3) == 0 { rubble } else { rng.below(4) }
  load = one_parcel(rng.below(3), kind, rng.below([45_000, 30_000, 12_000, 20_000][kind]))
  StopLoad { load, is_urgent: rng.below(3) == 0 }
}

fn any_stop(edit rng: random.Rng, at: Size) -> Stop {
  Stop {
    loads: List.filled_by(rng.below(5), _ => any_load(edit rng)),
    minutes_per_load: [0, 1, 10, 25][rng.below(4)],
    channel: Channel { depth_mm: rng.below(900) - 500, margin_mm: 100, minutes: 1 + rng.below(20) },
    latest: 40 + 80 * at + rng.below(100),
    minutes_at_sea: [0, 1, 20, 50][rng.below(4)],
  }
}

test "a plan is what the operator would find by trying each load with the other calls" {
  set_time_limit(120s)
  var seen = Set<Text>()
  for seed in 0..2000 {
    var rng = random.new(seed), barge = empty_barge()
    barge.advance_to(rng.below(20), [])
    if rng.below(2) == 0 {
      _ = barge.load(one_parcel(rng.below(3), paper, rng.below(30_000)))
    }

    stops = List.filled_by(1 + rng.below(4), at => any_stop(edit rng, at))
    from = rng.below(300)
    showers = [downpour(from, from + rng.below(300))]
    forecast = Forecast { tides: sample_tides, showers }
    trip_end = rng.below(500)

    planned = barge.plan_route(stops, forecast, trip_end)
    expect (seed, planned) == (seed, model(barge, stops, forecast, trip_end))
    for left in planned.waiting.flat_map(ashore => ashore) {
      seen.add(kind_of(planned.outcome, left.obstacle))
    }
  }

  // Each kind of obstacle came up, both in plans that sail and in those that are blocked.
  expect seen.size == 6
}

fn kind_of(outcome: Outcome, obstacle: Obstacle) -> Text {
  name = match obstacle {
    :refused(_) => "refused"
    :over_limit(_) => "over limit"
    :no_departure(_) => "no departure"
  }

  if outcome is :blocked(_) { "{name}, blocked" } else { name }
}
