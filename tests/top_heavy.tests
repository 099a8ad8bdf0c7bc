// A barge needs 150 mm of metacentric height.

import /barge { Barge, Waiting }
import /src/channel { Window }
import /src/input { Bay, Channel, Forecast, Hull, Load, Parcel, Stop, StopLoad, Waste }
import ./samples {
  channel_of, downpour, flotation, sample_bays, sample_hull, sample_limits, steady_tide,
}

const narrow_hull = Hull { ..sample_hull, beam_mm: 6000, empty_kg: 46_000 }

fn narrow_barge() -> Barge {
  bays = [0, 3000].map(from_port_mm => Bay { ..sample_bays[0], from_port_mm })
  food = Waste { liters_per_tonne: 1600, repose_mm_per_m: 250, absorbs_g_per_kg: 200 }
  Barge(narrow_hull, sample_limits, bays, [food], 0)
}

fn in_each_bay(kg: Int) -> Load {
  Load { parcels: [0, 1].map(bay => Parcel { bay, kind: 0, kg }) }
}

// The metacentric heights would be 2, 126 and 155 mm.
test "a load that would leave the barge top-heavy is refused" {
  var barge = narrow_barge()
  expect barge.load(in_each_bay(each(100_500, 96_000))) == :upset(:unstable)
  expect barge.load(in_each_bay(95_000)) is none
  expect flotation(barge).deepest_mm == 1283 and flotation(barge).tilt_mm_per_m == 0
}

// The metacentric height is 184 mm at first, 162 after 20 minutes and 120 after 60.
test "rain that would make the barge top-heavy counts in every call" {
  showers = [downpour(0, 60)]
  forecast = Forecast { tides: steady_tide, showers }
  (load, channel) = (in_each_bay(94_000), channel_of(5000))
  var barge = narrow_barge()
  expect barge.collect([load], channel, forecast, 0, 60).waiting
    == [Waiting { load: 0, reason: :over_limit_when_wet(:upset(:unstable)) }]

  stop = Stop {
    loads: [StopLoad { load }],
    minutes_per_load: 0,
    channel,
    latest: 0,
    minutes_at_sea: 0,
  }

  expect barge.plan_route([stop], forecast, 60).waiting[0][0].obstacle is :over_limit(broken)
    and broken.breach == :upset(:unstable)
    and broken.minute == 32

  expect barge.load(load) is none
  expect barge.crossing(channel, forecast, 0) is :clear(_)
  expect barge.crossing(Channel { ..channel, minutes: 60 }, forecast, 0)
    == :unfit(:upset(:unstable))
  expect barge.windows(channel, forecast, 40) == [Window { first: 0, last: 11 }]

  barge.advance_to(60, showers)
  expect barge.balance() == :upset(:unstable) and barge.breach() == :upset(:unstable)
  expect barge.put_ashore(in_each_bay(100)) == :upset(:unstable)
  expect barge.put_ashore(in_each_bay(2000)) is none
}

// By hand: it draws 250.05 mm, so its metacenter is 12,122.4 mm up.
test "a hull that's top-heavy when it's empty is a mistake, whichever way it would roll" {
  hull = each(narrow_hull, Hull { ..narrow_hull, length_mm: 6000, beam_mm: 30_000 })
  _ = Barge(Hull { ..hull, center_height_mm: 11_972 }, sample_limits, [], [], 0)

  higher = Hull { ..hull, center_height_mm: 11_973 }
  expect Barge(higher, sample_limits, [], [], 0) fails :unfit_when_empty(:upset(:unstable))
}
