// Gives every number of every call the ends of its range, and values beyond them. Nothing here is
// inside barge_TRY, so a call that stops ends the program.

#include "barge.h"

#include <assert.h>
#include <inttypes.h>
#include <stdio.h>
#include <stdlib.h>
#include <string.h>
#include <time.h>

#define COUNT(array) (sizeof(array) / sizeof((array)[0]))

enum { BILLION = 1000000000, START = 360 };
enum { NEW = 1, LOAD = 2, ASHORE = 4, ADVANCE = 8, CROSSING = 16, WINDOWS = 32, COLLECT = 64, ROUTE = 128 };
enum { ONE_CHANNEL = CROSSING | WINDOWS | COLLECT, PLANS = ONE_CHANNEL | ROUTE };

typedef struct {
  barge_Hull hull;
  barge_Limits limits;
  barge_Bay bays[2];
  barge_Waste wastes[2];
  barge_Parcel parcels[3];
  barge_Channel channel;
  barge_Tide tides[2];
  barge_Shower showers[2];
  barge_Stop stop;
  int64_t now, minute, trip_end;
} Inputs;

static const Inputs sound = {
    .hull = {.length_mm = 30000, .beam_mm = 10000, .side_mm = 2000, .empty_kg = 76650},
    .limits = {.max_tilt_mm_per_m = 35, .min_deck_height_mm = 500, .max_heap_height_mm = 4000},
    .bays = {{.length_mm = 30000, .width_mm = 5000},
             {.from_port_mm = 5000, .length_mm = 30000, .width_mm = 5000}},
    .wastes = {{.liters_per_tonne = 500, .repose_mm_per_m = 700},
               {.liters_per_tonne = 5000, .repose_mm_per_m = 500}},
    .parcels = {{.kg = 1000}, {.kg = 1000}, {.bay = 1, .kind = 1, .kg = 1000}},
    .channel = {.depth_mm = 1000, .margin_mm = 100, .minutes = 20},
    .tides = {{.minute = START}, {.minute = START + 60}},
    .showers = {{.from = START, .until = START}, {.from = START, .until = START + 5}},
    .stop = {.minutes_per_load = 5, .latest = START + 40, .minutes_at_sea = 30},
    .now = START,
    .minute = START + 10,
};

// The inputs for the next call.
static Inputs given;

typedef struct {
  int64_t *value;
  const char *field, *place;
  int64_t low, high;
  int calls;
} Number;

#define FIELD(record, field, place) &given.record.field, #field, " of " place

static const Number numbers[] = {
    {FIELD(hull, length_mm, "the hull"), 1000, 200000, NEW},
    {FIELD(hull, beam_mm, "the hull"), 1000, 200000, NEW},
    {FIELD(hull, side_mm, "the hull"), 1, 200000, NEW},
    {FIELD(hull, empty_kg, "the hull"), 1, BILLION, NEW},
    {FIELD(hull, center_forward_mm, "the hull"), -200000, 200000, NEW},
    {FIELD(hull, center_height_mm, "the hull"), 0, 200000, NEW},
    {FIELD(limits, max_tilt_mm_per_m, "the limits"), 1, 100000, NEW},
    {FIELD(limits, min_deck_height_mm, "the limits"), 0, 200000, NEW},
    {FIELD(limits, max_heap_height_mm, "the limits"), 1, 200000, NEW},
    {FIELD(bays[1], from_stern_mm, "bay 1"), 0, 200000, NEW},
    {FIELD(bays[1], from_port_mm, "bay 1"), 0, 200000, NEW},
    {FIELD(bays[1], length_mm, "bay 1"), 1, 200000, NEW},
    {FIELD(bays[1], width_mm, "bay 1"), 1, 200000, NEW},
    {FIELD(bays[1], wall_mm, "bay 1"), 0, 200000, NEW},
    {FIELD(wastes[1], liters_per_tonne, "waste 1"), 1, 100000, NEW},
    {FIELD(wastes[1], repose_mm_per_m, "waste 1"), 1, 100000, NEW},
    {FIELD(wastes[1], absorbs_g_per_kg, "waste 1"), 0, 10000, NEW},
    {FIELD(parcels[2], bay, "parcel 2"), 0, INT64_C(1) << 56, LOAD | ASHORE},
    {FIELD(parcels[2], kind, "parcel 2"), 0, INT64_C(1) << 56, LOAD | ASHORE},
    {FIELD(parcels[2], kg, "parcel 2"), 0, BILLION, LOAD | ASHORE},
    {FIELD(parcels[2], bay, "parcel 2 in load 1"), 0, INT64_C(1) << 56, COLLECT},
    {FIELD(parcels[2], kind, "parcel 2 in load 1"), 0, INT64_C(1) << 56, COLLECT},
    {FIELD(parcels[2], kg, "parcel 2 in load 1"), 0, BILLION, COLLECT},
    {FIELD(parcels[2], bay, "parcel 2 in load 1 at stop 1"), 0, INT64_C(1) << 56, ROUTE},
    {FIELD(parcels[2], kind, "parcel 2 in load 1 at stop 1"), 0, INT64_C(1) << 56, ROUTE},
    {FIELD(parcels[2], kg, "parcel 2 in load 1 at stop 1"), 0, BILLION, ROUTE},
    {FIELD(channel, depth_mm, "the channel"), -200000, 200000, ONE_CHANNEL},
    {FIELD(channel, margin_mm, "the channel"), 0, 200000, ONE_CHANNEL},
    {FIELD(channel, minutes, "the channel"), 1, 1440, ONE_CHANNEL},
    {FIELD(channel, depth_mm, "the channel at stop 1"), -200000, 200000, ROUTE},
    {FIELD(channel, margin_mm, "the channel at stop 1"), 0, 200000, ROUTE},
    {FIELD(channel, minutes, "the channel at stop 1"), 1, 1440, ROUTE},
    {&given.stop.minutes_per_load, "minutes_per_load", " at stop 1", 0, 1440, ROUTE},
    {&given.stop.latest, "latest", " at stop 1", 0, BILLION, ROUTE},
    {&given.stop.minutes_at_sea, "minutes_at_sea", " at stop 1", 0, 10080, ROUTE},
    {FIELD(tides[0], minute, "tide reading 0"), -BILLION, BILLION, PLANS},
    {FIELD(tides[1], height_mm, "tide reading 1"), -200000, 200000, PLANS},
    {FIELD(showers[1], from, "shower 1"), -BILLION, BILLION, PLANS | ADVANCE},
    {FIELD(showers[1], until, "shower 1"), -BILLION, BILLION, PLANS | ADVANCE},
    {FIELD(showers[1], microns_per_hour, "shower 1"), 0, 10000000, PLANS | ADVANCE},
    {&given.now, "now", "", 0, BILLION, NEW},
    {&given.minute, "minute", "", 0, BILLION, ADVANCE},
    {&given.minute, "departure", "", 0, BILLION, CROSSING},
    {&given.minute, "latest", "", 0, BILLION, WINDOWS | COLLECT},
    {&given.trip_end, "trip_end", "", 0, BILLION, COLLECT},
};

// Gives each call some other problems, which a number out of range has to come before.
static void make_other_mistakes(void) {
  given.bays[0].from_stern_mm = 1;
  given.parcels[0].bay = 7;
  given.tides[1].minute = 0;
  given.showers[0].until = 0;
  given.stop.latest = 0;
  given.minute = 0;
}

static barge_BargeOrProblem make_barge(const Inputs *inputs) {
  return barge_Barge_new(&inputs->hull, &inputs->limits, (barge_BaySlice){inputs->bays, 2},
                         (barge_WasteSlice){inputs->wastes, 2}, inputs->now);
}

// Returns the message of the call's problem, which is empty if it has none.
static barge_Text problem_of(int call, barge_Barge *barge) {
  barge_Load loads[] = {{.parcels = {given.parcels, 1, 0}}, {.parcels = {given.parcels, 3, 0}}};
  barge_Forecast forecast = {.tides = {given.tides, 2}, .showers = {given.showers, 2}};

  if (call == NEW) {
    barge_BargeOrProblem made = make_barge(&given);
    if (made.kind == barge_BargeOrProblem_failed) return barge_Problem_message(&made.failed);
    barge_drop_Barge(&made.ok);
  } else if (call == LOAD) {
    barge_BreachOrNoneOrProblem answer = barge_Barge_load(barge, &loads[1]);
    if (answer.kind == barge_BreachOrNoneOrProblem_failed) return barge_Problem_message(&answer.failed);
  } else if (call == ASHORE) {
    barge_BreachOrNoneOrProblem answer = barge_Barge_put_ashore(barge, &loads[1]);
    if (answer.kind == barge_BreachOrNoneOrProblem_failed) return barge_Problem_message(&answer.failed);
  } else if (call == ADVANCE) {
    barge_NothingOrProblem answer = barge_Barge_advance_to(barge, given.minute, forecast.showers);
    if (answer.kind == barge_NothingOrProblem_failed) return barge_Problem_message(&answer.failed);
  } else if (call == CROSSING) {
    barge_CrossingOrProblem answer = barge_Barge_crossing(barge, &given.channel, &forecast, given.minute);
    if (answer.kind == barge_CrossingOrProblem_failed) return barge_Problem_message(&answer.failed);
  } else if (call == WINDOWS) {
    barge_WindowListOrProblem answer = barge_Barge_windows(barge, &given.channel, &forecast, given.minute);
    if (answer.kind == barge_WindowListOrProblem_failed) return barge_Problem_message(&answer.failed);
    barge_drop_WindowList(&answer.ok);
  } else if (call == COLLECT) {
    barge_VisitOrProblem answer = barge_Barge_collect(
        barge, (barge_LoadSlice){loads, 2}, &given.channel, &forecast, given.minute, given.trip_end);
    if (answer.kind == barge_VisitOrProblem_failed) return barge_Problem_message(&answer.failed);
    barge_drop_Visit(&answer.ok);
  } else {
    barge_StopLoad offered[] = {{.load = loads[0]}, {.load = loads[1]}};
    barge_Stop stops[] = {sound.stop, given.stop};
    stops[0].channel = sound.channel;
    stops[1].channel = given.channel;
    stops[1].loads = (barge_StopLoadList){.data = offered, .size = 2};
    barge_RoutePlanOrProblem answer =
        barge_Barge_plan_route(barge, (barge_StopSlice){stops, 2}, &forecast, given.trip_end);
    if (answer.kind == barge_RoutePlanOrProblem_failed) return barge_Problem_message(&answer.failed);
    barge_drop_RoutePlan(&answer.ok);
  }

  return (barge_Text){.data = ""};
}

static void try_value(const Number *number, int64_t value, int call, bool has_other_mistakes) {
  given = sound;
  if (has_other_mistakes) make_other_mistakes();
  *number->value = value;

  barge_BargeOrProblem made = make_barge(&sound);
  assert(made.kind == barge_BargeOrProblem_ok);
  clock_t start = clock();
  barge_Text problem = problem_of(call, &made.ok);
  assert(clock() - start < 2 * CLOCKS_PER_SEC);  // It should take under a millisecond.

  char said[200], expected[200];
  snprintf(said, sizeof said, "%.*s", (int)problem.size, problem.data);
  snprintf(expected, sizeof expected, "%s%s is out of range: %" PRId64, number->field, number->place, value);
  bool is_in_range = number->low <= value && value <= number->high;
  if (is_in_range ? strstr(said, "out of range") != NULL : strcmp(said, expected) != 0) {
    fprintf(stderr, "with %s%s at %" PRId64 ", call %d said \"%s\"\n", number->field, number->place,
            value, call, said);
    exit(1);
  }

  if (problem.size > 0) {
    assert(barge_Barge_minute(&made.ok) == START && barge_Barge_balance(&made.ok).afloat.deepest_mm == 250);
    barge_drop_Text(&problem);
  }

  barge_drop_Barge(&made.ok);
}

// The header gives the ranges in comments, so nothing else keeps them true.
static void find_in_header(const Number *number, const char *header) {
  char range[100], expected[200];
  snprintf(range, sizeof range, "%" PRId64 " to %" PRId64, number->low, number->high);
  if (number->high == INT64_C(1) << 56) snprintf(range, sizeof range, "%" PRId64 " to 2^56", number->low);

  if (*number->place) {
    snprintf(expected, sizeof expected, "// From %s.\n  int64_t %s;", range, number->field);
  } else {
    snprintf(expected, sizeof expected, "`%s` is from %s.", number->field, range);
  }

  if (!strstr(header, expected)) {
    fprintf(stderr, "the header doesn't say: %s\n", expected);
    exit(1);
  }
}

// Standard input is the header, with its commas removed.
int main(void) {
  static char header[1 << 17];
  size_t size = fread(header, 1, sizeof header - 1, stdin);
  assert(size > 0 && feof(stdin));

  for (const Number *number = numbers; number < numbers + COUNT(numbers); number++) {
    find_in_header(number, header);
    int64_t values[] = {INT64_MIN, number->low - 1, number->low, number->high, number->high + 1, INT64_MAX};
    for (int call = NEW; call <= ROUTE; call *= 2) {
      if (!(number->calls & call)) continue;
      for (size_t i = 0; i < COUNT(values); i++) {
        try_value(number, values[i], call, false);
        try_value(number, values[i], call, true);
      }
    }
  }
}
