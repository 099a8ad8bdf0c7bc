// The ends of the ranges, where the arithmetic is nearest to overflow.

import /barge { Barge }
import /src/channel { Window }
import /src/heap { Absorbency, Bulk }
import /src/input { Bay, Channel, Hull, Limits, Load, Parcel, Shower, Tide, Waste }
import /src/rain { RainRate }
import /src/units { Kilograms, Slope }
import ./samples { dry, heights, one_parcel, sample_bays, sample_limits, sample_wastes, sludge }

const largest_hull = Hull {
  length_mm: 200_000,
  beam_mm: 200_000,
  side_mm: 200_000,
  empty_kg: 1_000_000_000,
  center_forward_mm: 0,
  center_height_mm: 0,
}

const loosest_limits = Limits {
  max_tilt_mm_per_m: 100_000,
  min_deck_height_mm: 0,
  max_heap_height_mm: 200_000,
}

const foam = Waste { liters_per_tonne: 100_000, repose_mm_per_m: 100_000, absorbs_g_per_kg: 10_000 }
const whole_deck = Bay { from_stern_mm: 0, from_port_mm: 0, length_mm: 200_000, width_mm: 200_000 }

test "the bulkiest load that could float is refused by the smallest bay" {
  var barge = Barge(
    largest_hull,
    loosest_limits,
    [Bay { ..whole_deck, length_mm: 1, width_mm: 1 }],
    [foam],
    0,
  )
  parcels = List.filled(8, Parcel { bay: 0, kind: 0, kg: 1_000_000_000 })
  expect barge.load(Load { parcels }) == :upset(:unstable)
}

test "the heaviest rain upsets the largest hull, until its waste is put ashore" {
  var barge =
    Barge(largest_hull, loosest_limits, [whole_deck], [Waste { ..foam, liters_per_tonne: 1 }], 0)
  expect barge.load(one_parcel(0, 0, 700_000_000)) is none
  barge.advance_to(2000, [Shower { from: 0, until: 2000, microns_per_hour: 10_000_000 }])
  expect barge.heaps()[0].water_g == 7_000_000_000_000
  expect barge.balance() == :upset(:unstable)
  expect barge.put_ashore(one_parcel(0, 0, 1)) == :upset(:unstable)
  expect barge.put_ashore(one_parcel(0, 0, 699_999_999)) is none
  expect barge.heaps()[0].water_g == 10_000
}

test "a crossing can end at the clock's last minute" {
  last = 1_000_000_000
  barge = Barge(largest_hull, loosest_limits, [], [], last - 2)
  tides = [
    Tide { minute: 0, height_mm: -200_000 },
    Tide { minute: last - 60, height_mm: -200_000 },
    Tide { minute: last, height_mm: 200_000 },
  ]
  forecast = dry(tides)
  channel = Channel { depth_mm: 200_000, margin_mm: 200_000, minutes: 1 }
  expect barge.windows(channel, forecast, last - 1) == [Window { first: last - 2, last: last - 1 }]
  expect barge.windows(channel, forecast, last) fails :no_tide_for(1_000_000_001)
}

test "sludge that seeps through a bay of one square millimeter is judged in good time" {
  aft = Bay { ..sample_bays[1], length_mm: 10_000 }
  pinhole = Bay { ..aft, from_stern_mm: 15_000, length_mm: 1, width_mm: 1 }
  slit = Bay { ..pinhole, from_port_mm: 3501, width_mm: 2999 }
  bays = [aft, pinhole, slit, Bay { ..aft, from_stern_mm: 15_001 }]
  var barge = Barge(largest_hull, sample_limits, bays, sample_wastes, 0)
  expect barge.load(one_parcel(0, sludge, 110_000)) is none
  barge.advance_to(1000, [])
  expect heights(barge)[3] > 0
}

test "any wastes, loads and rain can be worked out" (
  kinds: [(Bulk, Slope, Absorbency); 2],
  kg: [Kilograms; 2],
  microns_per_hour: RainRate,
) {
  wastes = kinds.map(((liters_per_tonne, repose_mm_per_m, absorbs_g_per_kg)) => {
    Waste { liters_per_tonne, repose_mm_per_m, absorbs_g_per_kg }
  })

  half = Bay { ..whole_deck, length_mm: 100_000 }
  var barge =
    Barge(largest_hull, loosest_limits, [half, Bay { ..half, from_stern_mm: 100_000 }], wastes, 0)
  for kind in 0..2 {
    is_taken = barge.load(one_parcel(kind, kind, kg[kind])) is none
    barge.advance_to(barge.minute() + 5, [Shower { from: 0, until: 10, microns_per_hour }])
    expect barge.heaps().sum(heap => heap.kg[kind]) == if is_taken { kg[kind] } else { 0 }
  }
}
