// Plans one day's collection from three islands, and prints what happens at each. It goes island
// by island first, and then plans the whole round at once.
// The islands are real, but their channels, loads and tides are made up.

#include "barge.h"

#include <inttypes.h>
#include <math.h>
#include <stdio.h>
#include <stdlib.h>

#define COUNT(array) (sizeof(array) / sizeof((array)[0]))

enum { HOUR = 60, START = 6 * HOUR, LAST_DEPARTURE = 22 * HOUR, MIDNIGHT = 24 * HOUR };
enum { TIDE_STEP = 10, TIDE_READINGS = 24 * HOUR / TIDE_STEP + 1 };
enum { FOOD, CARDBOARD, PLASTIC, RUBBLE };
enum { AFT_PORT, AFT_STARBOARD, FORE_PORT, FORE_STARBOARD, BAYS };
enum { LOADS_PER_ISLAND = 3, MINUTES_PER_LOAD = 10 };

static const barge_Hull hull = {
    .length_mm = 24000, .beam_mm = 8000, .side_mm = 1800,
    .empty_kg = 60000, .center_forward_mm = -500, .center_height_mm = 1000};

static const barge_Limits limits = {
    .max_tilt_mm_per_m = 35, .min_deck_height_mm = 500, .max_heap_height_mm = 3000};

static const barge_Bay bays[] = {
    [AFT_PORT] = {.from_stern_mm = 4000, .from_port_mm = 500, .length_mm = 8500, .width_mm = 3500},
    [AFT_STARBOARD] = {.from_stern_mm = 4000, .from_port_mm = 4000, .length_mm = 8500, .width_mm = 3500},
    [FORE_PORT] = {.from_stern_mm = 12500, .from_port_mm = 500, .length_mm = 8500, .width_mm = 3500},
    [FORE_STARBOARD] = {.from_stern_mm = 12500, .from_port_mm = 4000, .length_mm = 8500, .width_mm = 3500},
};

static const barge_Waste wastes[] = {
    [FOOD] = {.liters_per_tonne = 1600, .repose_mm_per_m = 250, .absorbs_g_per_kg = 200},
    [CARDBOARD] = {.liters_per_tonne = 9000, .repose_mm_per_m = 700, .absorbs_g_per_kg = 1500},
    [PLASTIC] = {.liters_per_tonne = 25000, .repose_mm_per_m = 350},
    [RUBBLE] = {.liters_per_tonne = 700, .repose_mm_per_m = 800},
};

static const barge_Shower showers[] = {
    {.from = 9 * HOUR, .until = 11 * HOUR, .microns_per_hour = 25000}};

// A load of one kind of waste, with the kilograms for each bay.
typedef struct {
  const char *name;
  int kind;
  int64_t kg[BAYS];
  bool is_urgent;
} Consignment;

typedef struct {
  const char *name;
  Consignment loads[LOADS_PER_ISLAND];
  barge_Channel channel;
  int minutes_at_sea;
} Island;

static const Island route[] = {
    {"Guraidhoo",
     {{"harbor rubble", RUBBLE, {[AFT_PORT] = 12000, [FORE_PORT] = 12000}, false},
      {"kitchen waste", FOOD, {[AFT_STARBOARD] = 9000, [FORE_STARBOARD] = 9000}, false},
      {"bottles", PLASTIC, {[FORE_PORT] = 2000}, false}},
     {.depth_mm = 500, .margin_mm = 300, .minutes = 20}, 50},
    {"Maafushi",
     {{"cartons", CARDBOARD, {2000, 2000, 1000, 1000}, false},
      {"guesthouse waste", FOOD, {5000, 8000, 4000, 8000}, false},
      {"foam boxes", PLASTIC, {[FORE_PORT] = 1500}, false}},
     {.depth_mm = 300, .margin_mm = 300, .minutes = 30}, 180},
    {"Gulhi",
     {{"old seawall", RUBBLE, {18000, 18000, 18000, 18000}, false},
      {"fish waste", FOOD, {2000, 2000, 0, 0}, true},
      {"boatyard scrap", RUBBLE, {[AFT_STARBOARD] = 20000}, false}},
     {.depth_mm = 250, .margin_mm = 300, .minutes = 25}, 100},
};

// Frees the message too.
static void print_line(FILE *file, barge_Text message) {
  fprintf(file, "%.*s\n", (int)message.size, message.data);
  barge_drop_Text(&message);
}

static void give_up(const barge_Problem *problem) {
  print_line(stderr, barge_Problem_message(problem));
  exit(1);
}

static void print_time(const char *before, int64_t minute, const char *after) {
  printf("%s%02" PRId64 ":%02" PRId64 "%s", before, minute / HOUR, minute % HOUR, after);
}

// A tide with a range of one meter, which is high at 09:00 and every 745 minutes from then.
static void predict_tides(barge_Tide tides[TIDE_READINGS]) {
  for (int i = 0; i < TIDE_READINGS; i++) {
    int minute = i * TIDE_STEP;
    double height = 500 + 500 * cos(2 * M_PI * (minute - 9 * HOUR) / 745);
    tides[i] = (barge_Tide){.minute = minute, .height_mm = (int64_t)height};
  }
}

// The load points to `parcels`, which this fills in.
static barge_Load as_load(const Consignment *load, barge_Parcel parcels[BAYS]) {
  for (int bay = 0; bay < BAYS; bay++) {
    parcels[bay] = (barge_Parcel){.bay = bay, .kind = load->kind, .kg = load->kg[bay]};
  }
  return (barge_Load){.parcels = {.data = parcels, .size = BAYS}};
}

static barge_Visit collect(barge_Barge *barge, const Island *island, const barge_Forecast *forecast) {
  barge_Parcel parcels[LOADS_PER_ISLAND][BAYS];
  barge_Load loads[LOADS_PER_ISLAND];
  for (int i = 0; i < LOADS_PER_ISLAND; i++) loads[i] = as_load(&island->loads[i], parcels[i]);

  barge_VisitOrProblem visit = barge_Barge_collect(
      barge, (barge_LoadSlice){loads, LOADS_PER_ISLAND}, &island->channel, forecast, LAST_DEPARTURE,
      MIDNIGHT);
  if (visit.kind != barge_VisitOrProblem_ok) give_up(&visit.failed);
  return visit.ok;
}

static void print_depths(barge_Corners corners) {
  printf("  depth  bow %" PRId64 "/%" PRId64 " mm, stern %" PRId64 "/%" PRId64 " mm\n",
         corners.bow_port_mm, corners.bow_starboard_mm,
         corners.stern_port_mm, corners.stern_starboard_mm);
}

static void print_visit(const Island *island, const barge_Visit *visit) {
  for (size_t i = 0; i < visit->boarded.size; i++) {
    printf("  take   %s\n", island->loads[visit->boarded.data[i]].name);
  }

  for (size_t i = 0; i < visit->waiting.size; i++) {
    const barge_Waiting *waiting = &visit->waiting.data[i];
    printf("  leave  %s: ", island->loads[waiting->load].name);
    print_line(stdout, barge_Refusal_message(&waiting->reason));
  }

  if (visit->balance.kind == barge_Balance_afloat) print_depths(visit->balance.afloat.corners);

  for (size_t i = 0; i < visit->windows.size; i++) {
    print_time("  depart ", visit->windows.data[i].first, "");
    print_time(" to ", visit->windows.data[i].last, "\n");
  }
}

// Loads up, and sails at the first chance. Returns false if there's no chance today.
static bool call_at(barge_Barge *barge, const Island *island, const barge_Forecast *forecast) {
  print_time("", barge_Barge_minute(barge), " ");
  puts(island->name);
  barge_Visit visit = collect(barge, island, forecast);
  print_visit(island, &visit);

  bool can_leave = visit.windows.size > 0;
  if (can_leave) {
    int64_t arrival = visit.windows.data[0].first + island->channel.minutes + island->minutes_at_sea;
    barge_NothingOrProblem sailed = barge_Barge_advance_to(barge, arrival, forecast->showers);
    if (sailed.kind != barge_NothingOrProblem_ok) give_up(&sailed.failed);
  } else {
    puts("  the channel can't be crossed today");
  }

  barge_drop_Visit(&visit);
  return can_leave;
}

static void print_stay(const Island *island, const barge_Stay *stay, const barge_LeftAshoreList *waiting) {
  print_time("", stay->arrival, " ");
  puts(island->name);
  for (size_t i = 0; i < stay->landings.size; i++) {
    printf("  take   %s", island->loads[stay->landings.data[i].load].name);
    print_time(" at ", stay->landings.data[i].minute, "\n");
  }

  for (size_t i = 0; i < waiting->size; i++) {
    printf("  leave  %s: with it, ", island->loads[waiting->data[i].load].name);
    print_line(stdout, barge_Obstacle_message(&waiting->data[i].obstacle));
  }

  print_depths(stay->departure.flotation.corners);
  print_time("  depart ", stay->departure.minute, "");
  printf(", with %" PRId64 " mm to spare\n", stay->departure.clearance.spare_mm);
}

static void print_plan(const barge_RoutePlan *plan) {
  if (plan->outcome.kind == barge_Outcome_blocked) {
    printf("It can't be sailed: ");
    print_line(stdout, barge_Obstacle_message(&plan->outcome.blocked));
    return;
  }

  const barge_Timetable *times = &plan->outcome.sails;
  for (size_t i = 0; i < COUNT(route); i++) print_stay(&route[i], &times->stays.data[i], &plan->waiting.data[i]);
  print_time("", times->final_arrival, " Thilafushi\n");
}

static void plan_round(const barge_Barge *barge, const barge_Forecast *forecast) {
  barge_Parcel parcels[COUNT(route)][LOADS_PER_ISLAND][BAYS];
  barge_StopLoad loads[COUNT(route)][LOADS_PER_ISLAND];
  barge_Stop stops[COUNT(route)];
  for (size_t stop = 0; stop < COUNT(route); stop++) {
    const Island *island = &route[stop];
    for (int i = 0; i < LOADS_PER_ISLAND; i++) {
      const Consignment *load = &island->loads[i];
      loads[stop][i] = (barge_StopLoad){.load = as_load(load, parcels[stop][i]), .is_urgent = load->is_urgent};
    }
    stops[stop] = (barge_Stop){.loads = {.data = loads[stop], .size = LOADS_PER_ISLAND},
                               .minutes_per_load = MINUTES_PER_LOAD, .channel = island->channel,
                               .latest = LAST_DEPARTURE, .minutes_at_sea = island->minutes_at_sea};
  }

  barge_RoutePlanOrProblem plan =
      barge_Barge_plan_route(barge, (barge_StopSlice){stops, COUNT(route)}, forecast, MIDNIGHT);
  if (plan.kind != barge_RoutePlanOrProblem_ok) give_up(&plan.failed);
  print_plan(&plan.ok);
  barge_drop_RoutePlan(&plan.ok);
}

static barge_Barge empty_barge(void) {
  barge_BargeOrProblem made = barge_Barge_new(&hull, &limits, (barge_BaySlice){bays, COUNT(bays)},
                                              (barge_WasteSlice){wastes, COUNT(wastes)}, START);
  if (made.kind != barge_BargeOrProblem_ok) give_up(&made.failed);
  return made.ok;
}

int main(void) {
  barge_Tide tides[TIDE_READINGS];
  predict_tides(tides);
  barge_Forecast forecast = {.tides = {tides, COUNT(tides)}, .showers = {showers, COUNT(showers)}};

  barge_Barge barge = empty_barge();
  size_t visited = 0;
  while (visited < COUNT(route) && call_at(&barge, &route[visited], &forecast)) visited++;
  if (visited == COUNT(route)) print_time("", barge_Barge_minute(&barge), " Thilafushi\n");
  barge_drop_Barge(&barge);

  puts("\nThe whole round, planned before sailing");
  barge = empty_barge();
  plan_round(&barge, &forecast);
  barge_drop_Barge(&barge);
}
