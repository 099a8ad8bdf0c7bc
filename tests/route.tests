// Planning a whole route. A block is a load of rubble that adds 100 mm to the barge's draft.

import /barge { Barge, RoutePlan, Timetable }
import /src/channel { Clearance }
import /src/input { Forecast, Shower, Stop, StopLoad, Tide }
import /src/obstacle { Obstacle, RefusedLoad, TimedBreach }
import ./samples {
  barge_with, channel_of, depths, downpour, empty_barge, flotation, middle, one_parcel, paper,
  plastic, port_side, rubble, sample_bays, sample_hull, sample_limits, sample_wastes,
  starboard_side, steady_tide, storm,
}

const rising_tide: List<Tide> = steady_tide.map(tide => Tide { ..tide, height_mm: tide.minute })

const paper_to_starboard = one_parcel(starboard_side, paper, 20_000)

// This is what the storm does to that paper.
const tilted_by_storm = Obstacle.over_limit(TimedBreach { breach: :too_tilted, minute: 253 })

const block = load(middle, rubble, 30_660)

fn load(bay: Int, kind: Int, kg: Int) -> StopLoad { StopLoad { load: one_parcel(bay, kind, kg) } }

fn urgent(offered: StopLoad) -> StopLoad { StopLoad { ..offered, is_urgent: true } }

fn stop(
  loads: [StopLoad] = [],
  minutes_per_load: Int = 10,
  depth_mm: Int = 1000,
  latest: Int = 500,
  minutes_at_sea: Int = 30,
) -> Stop {
  Stop { loads, minutes_per_load, channel: channel_of(depth_mm), latest, minutes_at_sea }
}

fn plan(
  stops: [Stop],
  barge: Barge,
  tides: [Tide] = steady_tide,
  showers: [Shower] = [],
  trip_end: Int = 0,
) -> RoutePlan {
  barge.plan_route(stops, Forecast { tides, showers }, trip_end)
}

fn timetable(planned: RoutePlan) -> Timetable {
  :sails(times) = planned.outcome else panic("the plan is blocked")
  times
}

fn departures(planned: RoutePlan) -> List<Int> {
  timetable(planned).stays.map(stay => stay.departure.minute)
}

// The stop, position and minute of each load that's taken.
fn landings(planned: RoutePlan) -> List<(Int, Int, Int)> {
  var all = List<(Int, Int, Int)>()
  for at, stay in timetable(planned).stays {
    for landing in stay.landings { all.push((at, landing.load, landing.minute)) }
  }

  all
}

// The stop, position and obstacle of each load that waits.
fn waiting(planned: RoutePlan) -> List<(Int, Int, Obstacle)> {
  var all = List<(Int, Int, Obstacle)>()
  for at, ashore in planned.waiting {
    for left in ashore { all.push((at, left.load, left.obstacle)) }
  }

  all
}

fn depths_on_leaving(planned: RoutePlan, at: Size) -> List<Int> {
  depths(timetable(planned).stays[at].departure.flotation)
}

fn mistake(stops: [Stop], showers: [Shower] = [], trip_end: Int = 0) -> Text {
  _ = plan(stops, empty_barge(), steady_tide, showers, trip_end) catch problem {
    return problem.message()
  }

  ""
}

test "the barge leaves at the first clear minute, up to the latest departure" {
  times = timetable(plan([stop(depth_mm: 300, latest: 50), stop()], empty_barge(), rising_tide))
  expect times.stays.map(stay => (stay.arrival, stay.departure.minute)) == [(0, 50), (100, 100)]
  expect times.stays[0].departure.clearance
    == Clearance { deepest_mm: 250, lowest_tide_mm: 50, spare_mm: 0 }
  expect times.final_arrival == 150
  expect plan([stop(depth_mm: 300, latest: 49)], empty_barge(), rising_tide).outcome
    == :blocked(:no_departure(0))
}

test "a deeper barge waits longer for the tide, and planning leaves the barge alone" {
  barge = empty_barge()
  planned = plan([stop([block], depth_mm: 400), stop([block], depth_mm: 400)], barge, rising_tide)
  times = timetable(planned)
  expect times.stays.map(stay => stay.arrival) == [0, 100] and times.final_arrival == 200
  expect landings(planned) == [(0, 0, 0), (1, 0, 100)] and waiting(planned) == []
  expect departures(planned) == [50, 150]
  expect depths_on_leaving(planned, 0) == [350, 350, 350, 350]
    and depths_on_leaving(planned, 1) == [450, 450, 450, 450]
  expect times.stays.map(stay => stay.departure.clearance) == [
    Clearance { deepest_mm: 350, lowest_tide_mm: 50, spare_mm: 0 },
    Clearance { deepest_mm: 450, lowest_tide_mm: 150, spare_mm: 0 },
  ]
  expect barge.minute() == 0 and barge.heaps() == empty_barge().heaps()
}

test "a later channel keeps an earlier load ashore" {
  planned = plan([stop([block, block]), stop([block], depth_mm: 450)], empty_barge())
  expect landings(planned) == [(0, 0, 0)]
  expect waiting(planned) == [(0, 1, :no_departure(1)), (1, 0, :no_departure(1))]
  expect departures(planned) == [10, 60] and timetable(planned).final_arrival == 110
}

test "an urgent load gets its place ahead of those at earlier stops" {
  planned = plan([stop([block, block]), stop([urgent(block)], depth_mm: 450)], empty_barge())
  expect landings(planned) == [(1, 0, 50)] and departures(planned) == [0, 60]
  expect waiting(planned) == [(0, 0, :no_departure(1)), (0, 1, :no_departure(1))]
}

test "loading takes time" {
  slow = plan([stop([block, block, block]), stop(latest: 70)], empty_barge())
  expect landings(slow) == [(0, 0, 0), (0, 1, 10)] and departures(slow) == [20, 70]
  expect waiting(slow) == [(0, 2, :no_departure(1))]

  instant =
    plan([stop([block, block, block], minutes_per_load: 0), stop(latest: 70)], empty_barge())
  expect landings(instant) == [(0, 0, 0), (0, 1, 0), (0, 2, 0)] and departures(instant) == [0, 50]
}

test "heaps slump between loads" {
  loads = [load(middle, plastic, 10_000), load(middle, plastic, 4000)]
  slow = plan([stop(loads)], empty_barge())
  expect landings(slow) == [(0, 0, 0), (0, 1, 10)]
  expect departures(slow) == [20] and depths_on_leaving(slow, 0) == [296, 296, 296, 296]
  expect waiting(plan([stop(loads, minutes_per_load: 0)], empty_barge()))
    == [(0, 1, :refused(RefusedLoad { stop: 0, load: 1, breach: :heap_too_high }))]
}

test "a load waits if it would have a kept one refused at a later stop" {
  to_starboard = load(starboard_side, rubble, 20_000)
  planned = plan([stop([to_starboard]), stop([urgent(to_starboard)])], empty_barge())
  expect landings(planned) == [(1, 0, 50)]
  expect waiting(planned)
    == [(0, 0, :refused(RefusedLoad { stop: 1, load: 0, breach: :too_tilted }))]
}

test "an urgent load that can't go alone is offered again once another balances it" {
  stops = [
    stop([load(starboard_side, rubble, 20_000)]),
    stop([urgent(load(port_side, rubble, 40_000))]),
  ]
  planned = plan(stops, empty_barge())
  expect landings(planned) == [(0, 0, 0), (1, 0, 60)] and waiting(planned) == []
  expect departures(planned) == [10, 70] and depths_on_leaving(planned, 1) == [572, 320, 572, 320]
}

// The channel has room for the light load, and either the heavy one or the block.
test "urgent loads have all their own rounds first, and then one offer in each of the others" {
  (heavy, light) = (load(port_side, rubble, 40_000), load(starboard_side, rubble, 20_000))
  both = stop([block, urgent(heavy), urgent(light)], depth_mm: 700)
  expect landings(plan([both], empty_barge())) == [(0, 2, 0), (0, 1, 10)]

  one = stop([urgent(heavy), light, block], depth_mm: 700)
  expect landings(plan([one], empty_barge())) == [(0, 1, 0), (0, 2, 10)]

  rivals = stop([heavy, urgent(heavy), light], depth_mm: 700)
  expect landings(plan([rivals], empty_barge())) == [(0, 2, 0), (0, 1, 10)]
}

test "the limits hold through the final arrival or the trip's end, whichever is later" {
  loads = [load(starboard_side, paper, 20_000)]
  short = stop(loads, minutes_at_sea: 222)
  taken = plan([short], empty_barge(), showers: storm, trip_end: each(0, 252))
  expect departures(taken) == [10] and depths_on_leaving(taken, 0) == [199, 433, 199, 433]
  expect timetable(taken).final_arrival == 252

  long = plan([stop(loads, minutes_at_sea: 223)], empty_barge(), showers: storm)
  expect waiting(long) == [(0, 0, tilted_by_storm)] and timetable(long).final_arrival == 243
  expect waiting(plan([short], empty_barge(), showers: storm, trip_end: 253)) == waiting(long)
}

test "a blocked plan still lists every load" {
  planned = plan([stop([block]), stop([block], depth_mm: 349)], empty_barge())
  expect planned.outcome == :blocked(:no_departure(1))
  expect waiting(planned) == [(0, 0, :no_departure(1)), (1, 0, :no_departure(1))]
}

test "a load that levels the barge can open a route that's blocked without it" {
  barge = barge_with(paper_to_starboard)
  expect plan([stop(), stop(depth_mm: 500)], barge).outcome == :blocked(:no_departure(1))
  expect landings(plan([stop(), stop([load(port_side, rubble, 20_000)], depth_mm: 500)], barge))
    == [(1, 0, 50)]
}

test "a barge that's outside its limits now is blocked, though a load would put it right" {
  var barge = barge_with(paper_to_starboard)
  barge.advance_to(253, storm)
  ballast = load(port_side, rubble, 20_000)
  planned = plan([stop([ballast])], barge)
  expect planned.outcome == :blocked(tilted_by_storm)
    and waiting(planned) == [(0, 0, tilted_by_storm)]
  expect barge.load(ballast.load) is none
}

test "a load is refused before its stop is found to be reached too late" {
  planned = plan([stop(), stop([load(port_side, rubble, 40_000)], latest: 0)], empty_barge())
  expect planned.outcome == :blocked(:no_departure(1))
  expect waiting(planned)
    == [(1, 0, :refused(RefusedLoad { stop: 1, load: 0, breach: :too_tilted }))]
}

test "a limit that's broken while loading is named before a stop is found to be reached too late" {
  late = stop([load(starboard_side, paper, 20_000)], minutes_per_load: 300, latest: 0)
  planned = plan([stop(), late], empty_barge(), showers: storm)
  expect planned.outcome == :blocked(:no_departure(1))
  expect waiting(planned) == [(1, 0, tilted_by_storm)]
}

test "a stop that's reached too late has no departure, even beyond the tide table" {
  stops = [stop(minutes_at_sea: each(481, 500, 501, 10_080)), stop()]
  expect plan(stops, empty_barge()).outcome == :blocked(:no_departure(1))
}

test "a breach by the end of the latest crossing is named in place of no departure" {
  barge = barge_with(paper_to_starboard)
  expect plan([stop(depth_mm: 349, latest: 232)], barge, showers: storm).outcome
    == :blocked(:no_departure(0))
  expect plan([stop(depth_mm: 349, latest: 233)], barge, showers: storm).outcome
    == :blocked(tilted_by_storm)
}

test "a departure has the depths of its own minute, and the clearance of its whole crossing" {
  planned = plan([stop()], barge_with(paper_to_starboard), showers: [downpour(0, 30)])
  departure = timetable(planned).stays[0].departure
  expect departure.minute == 0 and departure.flotation == flotation(barge_with(paper_to_starboard))
  expect departure.clearance.deepest_mm > departure.flotation.deepest_mm
}

test "a route can end after the clock's last minute" {
  last = 1_000_000_000
  barge = Barge(sample_hull, sample_limits, sample_bays, sample_wastes, last - 20)
  tides = [Tide { minute: last - 60, height_mm: 0 }, Tide { minute: last, height_mm: 0 }]
  far = stop(latest: last - 20, minutes_at_sea: 10_080)
  expect timetable(plan([far], barge, tides)).final_arrival == last + 10_080
  expect plan([far, far], barge, tides).outcome == :blocked(:no_departure(1))
}

test "a route needs a stop, and each is checked though the barge would never get there" {
  expect plan([], empty_barge()) fails :no_stops

  reef = stop([block], depth_mm: 349)
  expect plan([reef, stop([block, load(3, rubble, 1)])], empty_barge()) fails :unknown_bay(3)
  expect plan([reef, stop([load(middle, 4, 1)])], empty_barge()) fails :unknown_kind(4)
  expect plan([stop([block]), reef, stop(latest: 581)], empty_barge()) fails :no_tide_for(601)
  expect plan([reef, stop(latest: 44_641)], empty_barge()) fails :too_far_ahead(:departure)
  expect plan([reef], empty_barge(), trip_end: 44_641) fails :too_far_ahead(:trip_end)
  expect plan([reef], empty_barge(), showers: [downpour(8, 7)]) fails :shower_backward(0)
  expect plan([reef], empty_barge(), [steady_tide[0], steady_tide[10]]) fails :tide_gap(1)

  var later = empty_barge()
  later.advance_to(5, [])
  expect plan([reef, stop(latest: 4)], later) fails :in_the_past
  expect departures(plan([stop(latest: 5)], later)) == [5]
}

test "a number out of range comes first, and names its stop if it has one" {
  expect mistake([stop([block]), stop([block], minutes_per_load: 1441, depth_mm: 349)])
    == "minutes_per_load at stop 1 is out of range: 1441"
  expect mistake([stop([block]), stop([load(middle, rubble, -5)], depth_mm: 349)])
    == "kg of parcel 0 in load 0 at stop 1 is out of range: -5"

  late = stop(latest: 581)
  expect mistake([late, stop(minutes_at_sea: 10_081)])
    == "minutes_at_sea at stop 1 is out of range: 10081"
  expect mistake([late, stop(depth_mm: 200_001)])
    == "depth_mm of the channel at stop 1 is out of range: 200001"
  expect mistake([late], [downpour(0, 1_000_000_001)])
    == "until of shower 0 is out of range: 1000000001"
  expect mistake([], trip_end: -1) == "trip_end is out of range: -1"
}
