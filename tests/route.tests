// Planning a whole route.

import /barge { Barge, RoutePlan, Timetable }
import /src/channel { Clearance }
import /src/input { Channel, Forecast, Shower, Stop, Tide }
import /src/obstacle { Obstacle, TimedBreach }
import ./samples {
  downpour, empty_barge, flotation, one_parcel, paper, sample_bays, sample_hull, sample_limits,
  sample_wastes, starboard_side,
}

const no_tide: List<Tide> = List.filled_by(11, hour => Tide { minute: hour * 60, height_mm: 0 })
const rising_tide: List<Tide> = no_tide.map(tide => Tide { ..tide, height_mm: tide.minute })
const storm: List<Shower> = [downpour(100, 280)]

// This is what the storm does to 20 tonnes of paper on one side.
const tilted_by_storm = Obstacle.over_limit(TimedBreach { breach: :too_tilted, minute: 253 })

fn stop(depth_mm: Int = 1000, latest: Int = 500, minutes_at_sea: Int = 30) -> Stop {
  Stop { channel: Channel { depth_mm, margin_mm: 100, minutes: 20 }, latest, minutes_at_sea }
}

fn plan(
  stops: [Stop],
  barge: Barge,
  tides: [Tide] = no_tide,
  showers: [Shower] = [],
  trip_end: Int = 0,
) -> RoutePlan {
  barge.plan_route(stops, Forecast { tides, showers }, trip_end)
}

fn timetable(planned: RoutePlan) -> Timetable {
  :sails(times) = planned.outcome else panic("the plan is blocked")
  times
}

fn departures(planned: RoutePlan) -> List<Int> {
  timetable(planned).stays.map(stay => stay.departure.minute)
}

fn barge_with_paper() -> Barge {
  var barge = empty_barge()
  expect barge.load(one_parcel(starboard_side, paper, 20_000)) is none
  barge
}

fn mistake(stops: [Stop], showers: [Shower] = [], trip_end: Int = 0) -> Text {
  _ = plan(stops, empty_barge(), no_tide, showers, trip_end) catch problem {
    return problem.message()
  }

  ""
}

test "the barge leaves at the first clear minute, up to the latest departure" {
  times = timetable(plan([stop(depth_mm: 300, latest: 50), stop()], empty_barge(), rising_tide))
  expect times.stays.map(stay => (stay.arrival, stay.departure.minute)) == [(0, 50), (100, 100)]
  expect times.stays[0].departure.clearance
    == Clearance { deepest_mm: 250, lowest_tide_mm: 50, spare_mm: 0 }
  expect times.final_arrival == 150
  expect plan([stop(depth_mm: 300, latest: 49)], empty_barge(), rising_tide).outcome
    == :blocked(:no_departure(0))
}

test "a stop that's reached too late has no departure, even beyond the tide table" {
  stops = [stop(minutes_at_sea: each(481, 500, 501, 10_080)), stop()]
  expect plan(stops, empty_barge()).outcome == :blocked(:no_departure(1))
}

test "a breach by the end of the latest crossing is named in place of no departure" {
  barge = barge_with_paper()
  expect plan([stop(depth_mm: 349, latest: 232)], barge, showers: storm).outcome
    == :blocked(:no_departure(0))
  expect plan([stop(depth_mm: 349, latest: 233)], barge, showers: storm).outcome
    == :blocked(tilted_by_storm)
}

test "a departure has the depths of its own minute, and the clearance of its whole crossing" {
  planned = plan([stop()], barge_with_paper(), showers: [downpour(0, 30)])
  departure = timetable(planned).stays[0].departure
  expect departure.minute == 0 and departure.flotation == flotation(barge_with_paper())
  expect departure.clearance.deepest_mm > departure.flotation.deepest_mm
}

test "a route can end after the clock's last minute" {
  last = 1_000_000_000
  barge = Barge(sample_hull, sample_limits, sample_bays, sample_wastes, last - 20)
  tides = [Tide { minute: last - 60, height_mm: 0 }, Tide { minute: last, height_mm: 0 }]
  far = stop(latest: last - 20, minutes_at_sea: 10_080)
  expect timetable(plan([far], barge, tides)).final_arrival == last + 10_080
  expect plan([far, far], barge, tides).outcome == :blocked(:no_departure(1))
}

test "a route needs a stop, and each is checked though the barge would never get there" {
  expect plan([], empty_barge()) fails :no_stops

  reef = stop(depth_mm: 349)
  expect plan([stop(), reef, stop(latest: 581)], empty_barge()) fails :no_tide_for(601)
  expect plan([reef, stop(latest: 44_641)], empty_barge()) fails :too_far_ahead(:departure)
  expect plan([reef], empty_barge(), trip_end: 44_641) fails :too_far_ahead(:trip_end)
  expect plan([reef], empty_barge(), showers: [downpour(8, 7)]) fails :shower_backward(0)
  expect plan([reef], empty_barge(), [no_tide[0], no_tide[10]]) fails :tide_gap(1)

  var later = empty_barge()
  later.advance_to(5, [])
  expect plan([reef, stop(latest: 4)], later) fails :in_the_past
  expect departures(plan([stop(latest: 5)], later)) == [5]
}

test "a number out of range comes first, and names its stop if it has one" {
  late = stop(latest: 581)
  expect mistake([late, stop(minutes_at_sea: 10_081)])
    == "minutes_at_sea at stop 1 is out of range: 10081"
  expect mistake([late, stop(depth_mm: 200_001)])
    == "depth_mm of the channel at stop 1 is out of range: 200001"
  expect mistake([late], [downpour(0, 1_000_000_001)])
    == "until of shower 0 is out of range: 1000000001"
  expect mistake([], trip_end: -1) == "trip_end is out of range: -1"
}
