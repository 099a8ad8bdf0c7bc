import /src/channel { Clearance, Window }
import /src/input { Channel, Forecast, Tide }
import ./samples {
  BayIndex, Kind, downpour, dry, empty_barge, flotation, in_every_bay, middle, one_parcel, paper,
  port_side, rubble, sample_channel, sample_tides,
}

test "exactly enough water is enough" {
  expect empty_barge().crossing(sample_channel, dry(sample_tides), 20)
    == :clear(Clearance { deepest_mm: 250, lowest_tide_mm: 200, spare_mm: 0 })
  expect empty_barge().crossing(Channel { ..sample_channel, margin_mm: 101 }, dry(sample_tides), 20)
    is :too_shallow(_)
}

test "a falling tide is judged at the minute of arrival" {
  expect empty_barge().crossing(sample_channel, dry(sample_tides), 160) is :clear(_)
  expect empty_barge().crossing(sample_channel, dry(sample_tides), 161) is :too_shallow(_)
}

test "low water in the middle of a crossing counts" {
  expect empty_barge().crossing(Channel { ..sample_channel, minutes: 200 }, dry(sample_tides), 100)
    == :too_shallow(Clearance { deepest_mm: 250, lowest_tide_mm: 0, spare_mm: -200 })
}

test "the same weight crosses if it's level, and not if it dips a corner" {
  var level = empty_barge(), leaning = empty_barge()
  expect level.load(one_parcel(middle, rubble, 12_000)) is none
  expect leaning.load(one_parcel(port_side, rubble, 12_000)) is none
  expect level.crossing(sample_channel, dry(sample_tides), 30) is :clear(_)
  expect leaning.crossing(sample_channel, dry(sample_tides), 30)
    is :too_shallow(Clearance { deepest_mm: 363, .. })
}

test "rain during the crossing counts, against the lowest tide" {
  var barge = empty_barge()
  expect barge.load(in_every_bay(paper, 2044)) is none
  expect barge.crossing(sample_channel, dry(sample_tides), 22) is :clear(_)

  showers = [downpour(22, 60)]
  expect barge.crossing(sample_channel, Forecast { tides: sample_tides, showers }, 22)
    == :too_shallow(Clearance { deepest_mm: 282, lowest_tide_mm: 220, spare_mm: -12 })
}

test "a barge that rain would tilt too far is unfit to cross" {
  var barge = empty_barge()
  expect barge.load(one_parcel(port_side, paper, 15_000)) is none
  showers = [downpour(0, 400)]
  expect barge.crossing(sample_channel, Forecast { tides: sample_tides, showers }, 90) is :clear(_)
  expect barge.crossing(sample_channel, Forecast { tides: sample_tides, showers }, 290)
    == :unfit(:too_tilted)
}

test "a departure has to be within the coming month, and within the tide table" {
  var barge = empty_barge()
  barge.advance_to(10, [])
  expect barge.crossing(sample_channel, dry(sample_tides), 9) fails :in_the_past
  expect barge.crossing(sample_channel, dry(sample_tides), 381) fails :no_tide_for(401)

  tides = List.filled_by(750, hour => Tide { minute: hour * 60, height_mm: 500 })
    + [Tide { minute: 1_000_000_000, height_mm: 500 }]
  expect barge.crossing(sample_channel, dry(tides), 44_650) is :clear(_)
  expect barge.crossing(sample_channel, dry(tides), 44_651) fails :too_far_ahead(:departure)
}

test "a shower with its times swapped is a mistake, and isn't taken for dry weather" {
  var barge = empty_barge()
  forecast = Forecast { tides: sample_tides, showers: [downpour(5, 5), downpour(400, 0)] }
  loads = [one_parcel(port_side, paper, 15_000)]
  expect barge.crossing(sample_channel, forecast, 290) fails :shower_backward(1)
  expect barge.windows(sample_channel, forecast, 290) fails :shower_backward(1)
  expect barge.collect(loads, sample_channel, forecast, 290, 0) fails :shower_backward(1)
}

test "each high water has a window, which a load narrows" {
  var barge = empty_barge()
  expect barge.windows(sample_channel, dry(sample_tides), 380)
    == [Window { first: 20, last: 160 }, Window { first: 220, last: 360 }]
  expect barge.load(in_every_bay(rubble, 71_540)) is none
  expect barge.windows(sample_channel, dry(sample_tides), 380)
    == [Window { first: 90, last: 90 }, Window { first: 290, last: 290 }]
  expect barge.load(one_parcel(middle, rubble, 1)) is none
  expect barge.windows(sample_channel, dry(sample_tides), 380) == []
}

test "a window is cut to the time from now until the latest departure" {
  var barge = empty_barge()
  barge.advance_to(50, [])
  expect barge.windows(sample_channel, dry(sample_tides), 70) == [Window { first: 50, last: 70 }]
  expect barge.windows(sample_channel, dry(sample_tides), 50) == [Window { first: 50, last: 50 }]
  expect barge.windows(sample_channel, dry(sample_tides), 49) fails :in_the_past
}

type Tonnes = Int where 1 <= it <= 40
type Soon = Int where 1 <= it <= 30
type Decimeters = Int where 0 <= it <= 9

test "the windows are the departures that turn out safe when the time is lived through" (
  drops: [(BayIndex, Kind, Tonnes)],
  levels: [Decimeters; 10],
  rain_from: Soon,
  minutes: Soon,
) {
  var barge = empty_barge()
  for (bay, kind, tonnes) in drops { _ = barge.load(one_parcel(bay, kind, tonnes * 1000)) }

  tides = List.filled_by(10, at => Tide { minute: at * 10, height_mm: levels[at] * 100 })
  showers = [downpour(rain_from, 90)]
  channel = Channel { ..sample_channel, minutes }
  forecast = Forecast { tides, showers }
  windows = barge.windows(channel, forecast, 59)

  var sailed = copy barge, depths = List<Int>(), waters = List<Int>()
  for minute in 0..90 {
    sailed.advance_to(minute, showers)
    if sailed.breach() is not none { break }

    corners = flotation(sailed).corners
    bow = max(corners.bow_port_mm, corners.bow_starboard_mm)
    depths.push(max(bow, max(corners.stern_port_mm, corners.stern_starboard_mm)))
    (reading, past) = (minute / 10, minute % 10)
    waters.push(150 + 10 * (levels[reading] * (10 - past) + levels[reading + 1] * past))
  }

  for start in 0..60 {
    end = start + minutes + 1
    is_safe = end <= depths.size
      and depths[start..end].all(depth => waters[start..end].all(water => water - depth >= 100))
    expect windows.any(window => window.first <= start <= window.last) == is_safe
    expect (barge.crossing(channel, forecast, start) is :clear(_)) == is_safe
  }
}
