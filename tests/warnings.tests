// Answers that may surprise an operator, and that README.md warns of.

import /barge { Landing, LeftAshore, Waiting }
import /src/channel { Window }
import /src/input { Forecast, Stop, StopLoad }
import /src/obstacle { RefusedLoad, TimedBreach }
import ./samples {
  barge_with, channel_of, depths, downpour, dry, empty_barge, flotation, heights, in_every_bay,
  middle, one_parcel, paper, parcels, plastic, port_side, rubble, sample_bays, sludge,
  starboard_side, steady_tide, storm, walled_barge,
}

const deep_channel = channel_of(5000)

test "a window can depend on the rain really falling" {
  load = parcels([(starboard_side, rubble, 24_000), (port_side, paper, 8000)])
  wet = Forecast { tides: steady_tide, showers: [downpour(0, 180)] }
  channel = channel_of(530)
  var barge = empty_barge()
  visit = barge.collect([load], channel, wet, 300, 400)
  expect visit.boarded == [0] and visit.windows == [Window { first: 135, last: 300 }]

  expect barge.windows(channel, dry(steady_tide), 300) == []
  expect barge.crossing(channel, dry(steady_tide), 180) is :too_shallow(short)
    and short.spare_mm == -24
}

test "once a counterweight goes ashore, a route shows the later breach and the windows don't" {
  load = parcels([(starboard_side, paper, 20_000), (port_side, rubble, 20_000)])
  forecast = Forecast { tides: steady_tide, showers: storm }
  var barge = empty_barge()
  visit = barge.collect([load], deep_channel, forecast, 10, 600)
  expect visit.boarded == [0] and visit.windows == [Window { first: 0, last: 10 }]

  expect barge.put_ashore(one_parcel(port_side, rubble, 20_000)) is none
  expect barge.windows(deep_channel, forecast, 10) == visit.windows

  stop = Stop {
    loads: [],
    minutes_per_load: 0,
    channel: deep_channel,
    latest: 10,
    minutes_at_sea: 0,
  }

  expect barge.plan_route([stop], forecast, 600).outcome
    == :blocked(:over_limit(TimedBreach { breach: :too_tilted, minute: 253 }))
}

test "a little plastic lets sludge stand" {
  var mixture = in_every_bay(sludge, 30_000)
  mixture.parcels += in_every_bay(plastic, 100).parcels
  var mixed = walled_barge(), runny = walled_barge()
  expect mixed.load(mixture) is none
  expect runny.load(in_every_bay(sludge, 30_000)) is none

  later = one_parcel(starboard_side, rubble, 20_000)
  expect mixed.load(later) is none and flotation(mixed).tilt_mm_per_m == 27
  expect runny.load(later) == :waste_would_run
}

test "the last kilogram of sludge counts as a heap" {
  var barge = barge_with(one_parcel(middle, sludge, 5000))
  later = one_parcel(starboard_side, rubble, 10_000)
  expect barge.put_ashore(one_parcel(middle, sludge, 4999)) is none
  expect barge.load(later) == :waste_would_run
  expect barge.put_ashore(one_parcel(middle, sludge, 1)) is none
  expect barge.load(later) is none and flotation(barge).tilt_mm_per_m == 13
}

test "waste stands sheer at a side with no touching bay" {
  var barge = empty_barge([sample_bays[middle]])
  expect barge.load(one_parcel(0, sludge, 200_000)) is none
  barge.advance_to(60, [])
  expect heights(barge) == [3334] and depths(flotation(barge)) == [903, 903, 903, 903]
}

test "the order that `collect` gives can fail if loading takes time" {
  loads = [one_parcel(port_side, plastic, 7000), one_parcel(starboard_side, paper, 34_000)]
  var barge = empty_barge()
  expect barge.collect(loads, deep_channel, dry(steady_tide), 60, 100).boarded == [0, 1]

  stop = Stop {
    loads: loads.map(load => StopLoad { load }),
    minutes_per_load: 10,
    channel: deep_channel,
    latest: 60,
    minutes_at_sea: 0,
  }

  planned = empty_barge().plan_route([stop], dry(steady_tide), 100)
  expect planned.outcome is :sails(times)
    and times.stays[0].landings == [Landing { load: 0, minute: 0 }]
    and times.stays[0].departure.minute == 10

  refused = RefusedLoad { stop: 0, load: 1, breach: :too_tilted }
  expect planned.waiting == [[LeftAshore { load: 1, obstacle: :refused(refused) }]]
}

test "loads that only balance together have to be offered as one" {
  sides = [(port_side, rubble, 40_000), (starboard_side, rubble, 40_000)]
  apart = sides.map(side => parcels([side]))
  var barge = empty_barge()
  expect barge.collect(apart, deep_channel, dry(steady_tide), 60, 100).waiting
    == [0, 1].map(load => Waiting { load, reason: :over_limit(:too_tilted) })
  expect barge.collect([parcels(sides)], deep_channel, dry(steady_tide), 60, 100).boarded == [0]
  expect depths(flotation(barge)) == [511, 511, 511, 511]
}
