// Calls each export from C. The physics has its own tests, so these are about what crosses the
// boundary: values, failures and who owns the memory.

#include "barge.h"

#include <stdio.h>
#include <stdlib.h>
#include <string.h>

#define CHECK(condition) check((condition), #condition, __LINE__)

static void check(bool passed, const char *condition, int line) {
  if (passed) return;
  fprintf(stderr, "tests.c:%d: failed: %s\n", line, condition);
  exit(1);
}

enum { PORT, MIDDLE, STARBOARD, BAYS };
enum { RUBBLE, PAPER, KINDS };

// It displaces 306.6 kg for each millimeter, so it draws 250 mm when it's empty.
static const barge_Hull hull = {
    .length_mm = 30000, .beam_mm = 10000, .side_mm = 2000,
    .empty_kg = 76650, .center_height_mm = 1000};

static const barge_Limits limits = {
    .max_tilt_mm_per_m = 35, .min_deck_height_mm = 500, .max_heap_height_mm = 4000};

static const barge_Bay bays[BAYS] = {
    {.from_stern_mm = 5000, .from_port_mm = 500, .length_mm = 20000, .width_mm = 3000},
    {.from_stern_mm = 5000, .from_port_mm = 3500, .length_mm = 20000, .width_mm = 3000},
    {.from_stern_mm = 5000, .from_port_mm = 6500, .length_mm = 20000, .width_mm = 3000},
};

static const barge_Waste wastes[KINDS] = {
    [RUBBLE] = {.liters_per_tonne = 500, .repose_mm_per_m = 700},
    [PAPER] = {.liters_per_tonne = 5000, .repose_mm_per_m = 500, .absorbs_g_per_kg = 1500},
};

// The empty barge needs 200 mm of tide to cross, and the tide moves 10 mm a minute.
static const barge_Channel channel = {.depth_mm = 150, .margin_mm = 100, .minutes = 20};
static const barge_Tide tides[] = {
    {.minute = 0}, {.minute = 50, .height_mm = 500}, {.minute = 100, .height_mm = 1000},
    {.minute = 150, .height_mm = 500}, {.minute = 200}};
static const barge_Forecast forecast = {.tides = {tides, 5}};

static barge_BargeOrProblem make_barge(const barge_Hull *shape) {
  return barge_Barge_new(shape, &limits, (barge_BaySlice){bays, BAYS},
                         (barge_WasteSlice){wastes, KINDS}, 0);
}

static barge_BreachOrNoneOrProblem load(barge_Barge *barge, int bay, int kind, int64_t kg) {
  barge_Parcel parcel = {.bay = bay, .kind = kind, .kg = kg};
  return barge_Barge_load(barge, &(barge_Load){.parcels = {&parcel, 1, 0}});
}

static bool is_taken(barge_BreachOrNoneOrProblem answer) {
  return answer.kind == barge_BreachOrNoneOrProblem_ok && !answer.ok.is_some;
}

static barge_Flotation flotation(const barge_Barge *barge) {
  barge_Balance balance = barge_Barge_balance(barge);
  CHECK(balance.kind == barge_Balance_afloat);
  return balance.afloat;
}

// Frees the message too.
static bool says(barge_Text message, const char *expected) {
  bool same = message.size == strlen(expected) && !memcmp(message.data, expected, message.size);
  barge_drop_Text(&message);
  return same;
}

static void test_load_changes_corners(barge_Barge *barge) {
  CHECK(flotation(barge).deepest_mm == 250);
  CHECK(is_taken(load(barge, PORT, RUBBLE, 12000)));
  CHECK(flotation(barge).corners.bow_port_mm == 363);
  CHECK(flotation(barge).corners.stern_starboard_mm == 217);

  barge_HeapReportList heaps = barge_Barge_heaps(barge);
  CHECK(heaps.size == BAYS && heaps.data[PORT].height_mm == 100);
  CHECK(heaps.data[PORT].kg.data[RUBBLE] == 12000);
  barge_drop_HeapReportList(&heaps);
}

static void test_refusal_has_a_reason(barge_Barge *barge) {
  barge_BreachOrNoneOrProblem answer = load(barge, PORT, RUBBLE, 30000);
  CHECK(answer.kind == barge_BreachOrNoneOrProblem_ok && answer.ok.is_some);
  CHECK(says(barge_Breach_message(&answer.ok.value), "the barge tilts too far"));
  CHECK(flotation(barge).deepest_mm == 250 && !barge_Barge_breach(barge).is_some);
}

static void test_waste_goes_ashore(barge_Barge *barge) {
  barge_Parcel sides[] = {{.bay = STARBOARD, .kind = RUBBLE, .kg = 40000}, {.bay = PORT, .kind = RUBBLE, .kg = 40000}};
  barge_Load nothing = {.parcels = {NULL, 0, 0}}, one = {.parcels = {sides, 1, 0}}, both = {.parcels = {sides, 2, 0}};
  CHECK(is_taken(barge_Barge_load(barge, &both)));
  CHECK(is_taken(barge_Barge_put_ashore(barge, &nothing)));

  barge_BreachOrNoneOrProblem answer = barge_Barge_put_ashore(barge, &one);
  CHECK(answer.kind == barge_BreachOrNoneOrProblem_ok && answer.ok.is_some);
  CHECK(says(barge_Breach_message(&answer.ok.value), "the barge tilts too far"));
  CHECK(flotation(barge).deepest_mm == 511);

  CHECK(is_taken(barge_Barge_put_ashore(barge, &both)));
  CHECK(flotation(barge).deepest_mm == 250);

  answer = barge_Barge_put_ashore(barge, &both);
  CHECK(answer.kind == barge_BreachOrNoneOrProblem_failed && answer.failed.kind == barge_Problem_not_enough_waste);
  CHECK(answer.failed.not_enough_waste.bay == STARBOARD && answer.failed.not_enough_waste.kind == RUBBLE);
  CHECK(says(barge_Problem_message(&answer.failed), "bay 2 doesn't hold that much waste of kind 0"));
}

static void test_mistakes_are_problems(barge_Barge *barge) {
  barge_BreachOrNoneOrProblem answer = load(barge, BAYS, RUBBLE, 1);
  CHECK(answer.kind == barge_BreachOrNoneOrProblem_failed);
  CHECK(says(barge_Problem_message(&answer.failed), "there's no bay 3"));

  barge_Hull narrow = hull;
  narrow.beam_mm = 9000;
  barge_BargeOrProblem made = make_barge(&narrow);
  CHECK(made.kind == barge_BargeOrProblem_failed);
  CHECK(made.failed.kind == barge_Problem_bay_off_deck && made.failed.bay_off_deck == STARBOARD);
}

static void test_mistyped_number_is_a_problem(barge_Barge *barge) {
  barge_BreachOrNoneOrProblem answer = load(barge, MIDDLE, RUBBLE, -5);
  CHECK(answer.kind == barge_BreachOrNoneOrProblem_failed);
  CHECK(says(barge_Problem_message(&answer.failed), "kg of parcel 0 is out of range: -5"));

  answer = load(barge, -1, RUBBLE, 5);
  CHECK(answer.kind == barge_BreachOrNoneOrProblem_failed);
  CHECK(says(barge_Problem_message(&answer.failed), "bay of parcel 0 is out of range: -1"));

  barge_Channel instant = channel;
  instant.minutes = 0;
  barge_WindowListOrProblem windows = barge_Barge_windows(barge, &instant, &forecast, 180);
  CHECK(windows.kind == barge_WindowListOrProblem_failed);
  CHECK(says(barge_Problem_message(&windows.failed), "minutes of the channel is out of range: 0"));

  barge_Hull flat = hull;
  flat.beam_mm = 0;
  barge_BargeOrProblem made = make_barge(&flat);
  CHECK(made.kind == barge_BargeOrProblem_failed);
  CHECK(says(barge_Problem_message(&made.failed), "beam_mm of the hull is out of range: 0"));

  barge_Parcel good = {.bay = MIDDLE, .kind = RUBBLE, .kg = 1000};
  barge_Parcel bad = {.bay = MIDDLE, .kind = RUBBLE, .kg = -5};
  barge_Load loads[] = {{.parcels = {&good, 1, 0}}, {.parcels = {&bad, 1, 0}}};
  barge_VisitOrProblem visit =
      barge_Barge_collect(barge, (barge_LoadSlice){loads, 2}, &channel, &forecast, 180, 200);
  CHECK(visit.kind == barge_VisitOrProblem_failed);
  CHECK(says(barge_Problem_message(&visit.failed), "kg of parcel 0 in load 1 is out of range: -5"));

  CHECK(flotation(barge).deepest_mm == 250);
  CHECK(is_taken(load(barge, MIDDLE, RUBBLE, 30660)));
  CHECK(flotation(barge).deepest_mm == 350);
}

static void test_heaps_slump_and_soak_as_time_passes(barge_Barge *barge) {
  CHECK(is_taken(load(barge, MIDDLE, PAPER, 36000)));
  barge_Shower shower = {.from = 5, .until = 6, .microns_per_hour = 60000};
  barge_ShowerSlice showers = {&shower, 1};
  CHECK(barge_Barge_advance_to(barge, 10, showers).kind == barge_NothingOrProblem_ok);
  CHECK(barge_Barge_minute(barge) == 10);

  barge_HeapReportList heaps = barge_Barge_heaps(barge);
  CHECK(heaps.data[PORT].kg.data[PAPER] == 6000 && heaps.data[MIDDLE].kg.data[PAPER] == 24000);
  CHECK(heaps.data[MIDDLE].water_g == 60000);
  barge_drop_HeapReportList(&heaps);
}

static void test_crossing_has_its_clearance(barge_Barge *barge) {
  barge_CrossingOrProblem early = barge_Barge_crossing(barge, &channel, &forecast, 19);
  CHECK(early.kind == barge_CrossingOrProblem_ok && early.ok.kind == barge_Crossing_too_shallow);
  CHECK(early.ok.too_shallow.spare_mm == -10);

  barge_CrossingOrProblem late = barge_Barge_crossing(barge, &channel, &forecast, 181);
  CHECK(late.kind == barge_CrossingOrProblem_failed);
  CHECK(says(barge_Problem_message(&late.failed), "the tide table doesn't cover minute 201"));
}

static void test_windows_are_a_list(barge_Barge *barge) {
  barge_WindowListOrProblem windows = barge_Barge_windows(barge, &channel, &forecast, 180);
  CHECK(windows.kind == barge_WindowListOrProblem_ok && windows.ok.size == 1);
  CHECK(windows.ok.data[0].first == 20 && windows.ok.data[0].last == 160);
  barge_drop_WindowList(&windows.ok);
}

static void test_visit_lists_what_waits(barge_Barge *barge) {
  barge_Parcel heavy = {.bay = MIDDLE, .kind = RUBBLE, .kg = 220000};
  barge_Parcel light = {.bay = MIDDLE, .kind = RUBBLE, .kg = 30660};
  barge_Load loads[] = {{.parcels = {&heavy, 1, 0}}, {.parcels = {&light, 1, 0}}};
  barge_VisitOrProblem answer =
      barge_Barge_collect(barge, (barge_LoadSlice){loads, 2}, &channel, &forecast, 180, 200);
  CHECK(answer.kind == barge_VisitOrProblem_ok);

  barge_Visit *visit = &answer.ok;
  CHECK(visit->boarded.size == 1 && visit->boarded.data[0] == 1);
  CHECK(visit->waiting.size == 1 && visit->waiting.data[0].load == 0);
  CHECK(says(barge_Refusal_message(&visit->waiting.data[0].reason),
             "with it, the channel is too shallow at every departure"));
  CHECK(visit->balance.afloat.deepest_mm == 350);
  CHECK(visit->windows.size == 1 && visit->windows.data[0].first == 30);
  barge_drop_Visit(visit);
}

static void test_route_sails_or_is_blocked(barge_Barge *barge) {
  barge_Parcel parcel = {.bay = MIDDLE, .kind = RUBBLE, .kg = 30660};
  barge_StopLoad block = {.load = {.parcels = {&parcel, 1, 0}}};
  barge_StopLoad urgent = {.load = block.load, .is_urgent = true};
  barge_Channel reef = {.depth_mm = -450, .margin_mm = 100, .minutes = 20};
  barge_Stop stops[] = {
      {.loads = {&block, 1, 0}, .minutes_per_load = 10, .channel = channel, .latest = 180, .minutes_at_sea = 30},
      {.loads = {&urgent, 1, 0}, .minutes_per_load = 10, .channel = reef, .latest = 180, .minutes_at_sea = 5},
  };

  barge_RoutePlanOrProblem answer = barge_Barge_plan_route(barge, (barge_StopSlice){stops, 2}, &forecast, 0);
  CHECK(answer.kind == barge_RoutePlanOrProblem_ok && answer.ok.outcome.kind == barge_Outcome_sails);
  const barge_Timetable *times = &answer.ok.outcome.sails;
  CHECK(times->stays.size == 2 && times->stays.data[0].landings.size == 0 && times->final_arrival == 115);

  const barge_Stay *stay = &times->stays.data[1];
  CHECK(stay->arrival == 70 && stay->landings.size == 1 && stay->landings.data[0].minute == 70);
  CHECK(stay->departure.minute == 90 && stay->departure.flotation.deepest_mm == 350);
  CHECK(stay->departure.clearance.lowest_tide_mm == 900 && stay->departure.clearance.spare_mm == 0);

  const barge_LeftAshoreList *waiting = answer.ok.waiting.data;
  CHECK(answer.ok.waiting.size == 2 && waiting[0].size == 1 && waiting[1].size == 0);
  CHECK(says(barge_Obstacle_message(&waiting[0].data[0].obstacle), "stop 1 has no departure"));
  CHECK(barge_Barge_minute(barge) == 0 && flotation(barge).deepest_mm == 250);
  barge_drop_RoutePlan(&answer.ok);

  stops[1].latest = 60;
  answer = barge_Barge_plan_route(barge, (barge_StopSlice){stops, 2}, &forecast, 0);
  CHECK(answer.kind == barge_RoutePlanOrProblem_ok && answer.ok.outcome.kind == barge_Outcome_blocked);
  CHECK(says(barge_Obstacle_message(&answer.ok.outcome.blocked), "stop 1 has no departure"));
  CHECK(answer.ok.waiting.data[0].size == 1 && answer.ok.waiting.data[1].size == 1);
  barge_drop_RoutePlan(&answer.ok);

  answer = barge_Barge_plan_route(barge, (barge_StopSlice){NULL, 0}, &forecast, 0);
  CHECK(answer.kind == barge_RoutePlanOrProblem_failed && answer.failed.kind == barge_Problem_no_stops);
}

// Gives a test an empty barge of its own.
static void run(void (*test)(barge_Barge *)) {
  barge_BargeOrProblem made = make_barge(&hull);
  CHECK(made.kind == barge_BargeOrProblem_ok);
  test(&made.ok);
  barge_drop_Barge(&made.ok);
}

int main(void) {
  run(test_load_changes_corners);
  run(test_refusal_has_a_reason);
  run(test_waste_goes_ashore);
  run(test_mistakes_are_problems);
  run(test_mistyped_number_is_a_problem);
  run(test_heaps_slump_and_soak_as_time_passes);
  run(test_crossing_has_its_clearance);
  run(test_windows_are_a_list);
  run(test_visit_lists_what_waits);
  run(test_route_sails_or_is_blocked);
}
