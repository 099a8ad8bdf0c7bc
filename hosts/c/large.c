// Runs a busy island, a long route and the longest look ahead, and checks that time isn't wasted on them.

#include "barge.h"

#include <assert.h>
#include <math.h>
#include <stdio.h>
#include <time.h>

enum { ROWS = 20, COLUMNS = 5, BAYS = ROWS * COLUMNS, KINDS = 8, LOADS = 200, LOAD_KG = 4000, DAY = 1440 };
enum { MONTH = barge_max_wait_minutes, HOURS = (MONTH + DAY) / 60 + 1 };

static barge_Tide tides[HOURS];
static barge_Shower showers[HOURS], noon_showers[HOURS];
static const barge_Forecast drizzly = {.tides = {tides, HOURS}, .showers = {showers, HOURS}};
static const barge_Forecast showery = {.tides = {tides, HOURS}, .showers = {noon_showers, HOURS}};
static const barge_Forecast dry = {.tides = {tides, HOURS}};

// A tide from 0 to 1,200 mm every 12 hours, and a drizzle that never stops, or only falls at noon.
static void fill_forecast(void) {
  for (int hour = 0; hour < HOURS; hour++) {
    int from_low = hour % 12 <= 6 ? hour % 12 : 12 - hour % 12;
    tides[hour] = (barge_Tide){.minute = hour * 60, .height_mm = from_low * 200};
    showers[hour] = (barge_Shower){.from = hour * 60, .until = hour * 60 + 60, .microns_per_hour = 900};
    noon_showers[hour] = showers[hour];
    if (hour % 24 != 12) noon_showers[hour].microns_per_hour = 0;
  }
}

// A month's forecast with a row for every few minutes, which are all dry but for one shower. It lasts
// until the next call.
static barge_Forecast in_rows(barge_Shower shower, int minutes) {
  static barge_Shower rows[MONTH];
  size_t count = 0;
  for (int from = 0; from < MONTH; from += minutes) {
    bool is_wet = shower.from <= from && from < shower.until;
    rows[count++] = (barge_Shower){.from = from, .until = from + minutes,
                                   .microns_per_hour = is_wet ? shower.microns_per_hour : 0};
  }

  return (barge_Forecast){.tides = {tides, HOURS}, .showers = {rows, count}};
}

// A hash of the last job's answer.
static uint64_t answer_hash;

static void record(int64_t number) { answer_hash = answer_hash * 1000003 + (uint64_t)number + 1; }

// Its rows of bays are amidships.
static barge_Barge empty_barge(int rows) {
  barge_Hull hull = {.length_mm = 60000, .beam_mm = 15000, .side_mm = 3000,
                     .empty_kg = 250000, .center_height_mm = 1500};
  barge_Limits limits = {.max_tilt_mm_per_m = 35, .min_deck_height_mm = 500, .max_heap_height_mm = 6000};

  barge_Bay bays[BAYS];
  int first_mm = (ROWS - rows) * 1500;
  for (int i = 0; i < rows * COLUMNS; i++) {
    bays[i] = (barge_Bay){.from_stern_mm = first_mm + i / COLUMNS * 3000, .from_port_mm = i % COLUMNS * 3000,
                          .length_mm = 3000, .width_mm = 3000};
  }

  barge_Waste wastes[KINDS];
  for (int i = 0; i < KINDS; i++) {
    wastes[i] = (barge_Waste){.liters_per_tonne = 700 + i * 900, .repose_mm_per_m = 10 + i * 60,
                              .absorbs_g_per_kg = i * 200};
  }

  barge_BargeOrProblem made = barge_Barge_new(&hull, &limits, (barge_BaySlice){bays, rows * COLUMNS},
                                              (barge_WasteSlice){wastes, KINDS}, 0);
  assert(made.kind == barge_BargeOrProblem_ok);
  return made.ok;
}

typedef void Job(barge_Barge *barge, const barge_Forecast *forecast, int latest);

static void busy_island(barge_Barge *barge, const barge_Forecast *forecast, int latest) {
  barge_Parcel parcels[LOADS];
  barge_Load loads[LOADS];
  for (int i = 0; i < LOADS; i++) {
    parcels[i] = (barge_Parcel){.bay = i * 37 % BAYS, .kind = i % KINDS, .kg = LOAD_KG};
    loads[i] = (barge_Load){.parcels = {.data = &parcels[i], .size = 1}};
  }

  barge_Channel channel = {.depth_mm = 0, .margin_mm = 300, .minutes = 30};
  barge_VisitOrProblem visit =
      barge_Barge_collect(barge, (barge_LoadSlice){loads, LOADS}, &channel, forecast, latest, latest);
  assert(visit.kind == barge_VisitOrProblem_ok);
  assert(visit.ok.boarded.size > 0 && visit.ok.waiting.size > 0 && visit.ok.windows.size > 0);
  assert(visit.ok.boarded.size + visit.ok.waiting.size == LOADS);
  for (size_t i = 0; i < visit.ok.boarded.size; i++) record(visit.ok.boarded.data[i]);
  for (size_t i = 0; i < visit.ok.waiting.size; i++) record(visit.ok.waiting.data[i].reason.kind);
  for (size_t i = 0; i < visit.ok.windows.size; i++) {
    record(visit.ok.windows.data[i].first);
    record(visit.ok.windows.data[i].last);
  }

  barge_drop_Visit(&visit.ok);
}

static void longest_crossing(barge_Barge *barge, const barge_Forecast *forecast, int latest) {
  barge_Channel channel = {.depth_mm = 5000, .minutes = DAY};
  barge_WindowListOrProblem windows = barge_Barge_windows(barge, &channel, forecast, latest);
  assert(windows.kind == barge_WindowListOrProblem_ok && windows.ok.size == 1);
  assert(windows.ok.data[0].first == 0 && windows.ok.data[0].last == latest);
  barge_drop_WindowList(&windows.ok);
}

static const barge_Channel deep_channel = {.depth_mm = 5000, .minutes = 30};

static void one_crossing(barge_Barge *barge, const barge_Forecast *forecast, int latest) {
  barge_CrossingOrProblem crossing = barge_Barge_crossing(barge, &deep_channel, forecast, latest);
  assert(crossing.kind == barge_CrossingOrProblem_ok && crossing.ok.kind == barge_Crossing_clear);
}

static void all_windows(barge_Barge *barge, const barge_Forecast *forecast, int latest) {
  barge_WindowListOrProblem windows = barge_Barge_windows(barge, &deep_channel, forecast, latest);
  assert(windows.kind == barge_WindowListOrProblem_ok && windows.ok.size == 1);
  barge_drop_WindowList(&windows.ok);
}

static void one_load(barge_Barge *barge, const barge_Forecast *forecast, int latest) {
  barge_Load load = {.parcels = {.data = &(barge_Parcel){.kg = 1}, .size = 1}};
  barge_VisitOrProblem visit =
      barge_Barge_collect(barge, (barge_LoadSlice){&load, 1}, &deep_channel, forecast, latest, latest);
  assert(visit.kind == barge_VisitOrProblem_ok && visit.ok.boarded.size == 1);
  barge_drop_Visit(&visit.ok);
}

static void one_advance(barge_Barge *barge, const barge_Forecast *forecast, int latest) {
  barge_NothingOrProblem answer = barge_Barge_advance_to(barge, latest, forecast->showers);
  assert(answer.kind == barge_NothingOrProblem_ok);
}

// Empties the barge in one call, with a parcel for each kilogram.
static void all_ashore(barge_Barge *barge) {
  static barge_Parcel parcels[LOADS * LOAD_KG];
  size_t count = 0;
  barge_HeapReportList heaps = barge_Barge_heaps(barge);
  for (int bay = 0; bay < BAYS; bay++) {
    for (int kind = 0; kind < KINDS; kind++) {
      for (int64_t left = heaps.data[bay].kg.data[kind]; left > 0; left--) {
        parcels[count++] = (barge_Parcel){.bay = bay, .kind = kind, .kg = 1};
      }
    }
  }

  barge_drop_HeapReportList(&heaps);
  barge_BreachOrNoneOrProblem answer =
      barge_Barge_put_ashore(barge, &(barge_Load){.parcels = {.data = parcels, .size = count}});
  assert(answer.kind == barge_BreachOrNoneOrProblem_ok && !answer.ok.is_some);

  heaps = barge_Barge_heaps(barge);
  for (int bay = 0; bay < BAYS; bay++) assert(heaps.data[bay].height_mm == 0);
  barge_drop_HeapReportList(&heaps);
}

enum { STOPS = 10, LOADS_PER_STOP = 10, ROUTE_LOADS = STOPS * LOADS_PER_STOP, ROUTE_ROWS = 4 };

static void long_route(barge_Barge *barge, const barge_Forecast *forecast, int latest) {
  barge_Parcel parcels[ROUTE_LOADS];
  barge_StopLoad loads[ROUTE_LOADS];
  for (int i = 0; i < ROUTE_LOADS; i++) {
    parcels[i] = (barge_Parcel){.bay = i * 37 % (ROUTE_ROWS * COLUMNS), .kind = i % KINDS, .kg = 4000};
    loads[i] = (barge_StopLoad){.load = {.parcels = {.data = &parcels[i], .size = 1}}, .is_urgent = i % 7 == 0};
  }

  barge_Stop stops[STOPS];
  for (int i = 0; i < STOPS; i++) {
    stops[i] = (barge_Stop){.loads = {.data = &loads[i * LOADS_PER_STOP], .size = LOADS_PER_STOP},
                            .minutes_per_load = 10, .channel = {.margin_mm = 300, .minutes = 30},
                            .latest = latest, .minutes_at_sea = 120};
  }

  barge_RoutePlanOrProblem plan = barge_Barge_plan_route(barge, (barge_StopSlice){stops, STOPS}, forecast, latest);
  assert(plan.kind == barge_RoutePlanOrProblem_ok && plan.ok.outcome.kind == barge_Outcome_sails);
  size_t taken = 0, waiting = 0;
  for (int i = 0; i < STOPS; i++) {
    taken += plan.ok.outcome.sails.stays.data[i].landings.size;
    waiting += plan.ok.waiting.data[i].size;
    const barge_Stay *stay = &plan.ok.outcome.sails.stays.data[i];
    for (size_t turn = 0; turn < stay->landings.size; turn++) record(stay->landings.data[turn].load);
    record(stay->departure.minute);
  }

  assert(taken > 0 && waiting > 0 && taken + waiting == ROUTE_LOADS);
  barge_drop_RoutePlan(&plan.ok);
}

// Returns the seconds of CPU time. Only their ratios are checked, since machines differ.
static double seconds_for(Job *job, barge_Barge *barge, const barge_Forecast *forecast, int latest) {
  answer_hash = 0;
  clock_t start = clock();
  job(barge, forecast, latest);
  return (double)(clock() - start) / CLOCKS_PER_SEC;
}

static double timed(const char *name, Job *job, barge_Barge *barge, const barge_Forecast *forecast,
                    int latest) {
  double seconds = seconds_for(job, barge, forecast, latest);
  printf("%s: %.2f s\n", name, seconds);
  fflush(stdout);
  return seconds;
}

// Looking ahead should only be costly for the minutes in which something happens on deck.
static bool spares_quiet_minutes(const char *call, Job *job, barge_Barge *barge) {
  puts(call);
  double busy = timed("  a month that's always wet", job, barge, &drizzly, MONTH);
  double quiet = timed("  a month that's wet for an hour a day", job, barge, &showery, MONTH);
  return quiet < busy / 2;
}

// The least of three runs on an empty barge, since some jobs are too short to time just once.
static double best_time(Job *job, int rows_of_bays, const barge_Forecast *forecast, int latest) {
  double best = INFINITY;
  for (int run = 0; run < 3; run++) {
    barge_Barge barge = empty_barge(rows_of_bays);
    best = fmin(best, seconds_for(job, &barge, forecast, latest));
    barge_drop_Barge(&barge);
  }

  return best;
}

// A shower among a month of five-minute rows should give the same answer as by itself, and the rows
// should cost little more than reading them.
static bool ignores_dry_rows(const char *call, Job *job, int rows_of_bays, barge_Shower shower) {
  barge_Forecast alone = {.tides = {tides, HOURS}, .showers = {&shower, 1}}, among = in_rows(shower, 5);
  double reading = best_time(one_advance, rows_of_bays, &among, 0);
  double plain = best_time(job, rows_of_bays, &alone, MONTH);
  uint64_t expected = answer_hash;
  double padded = best_time(job, rows_of_bays, &among, MONTH);
  printf("%s: %.4f s with one shower, and %.4f s among dry rows\n", call, plain, padded);
  fflush(stdout);
  return answer_hash == expected && padded < 2 * plain + 10 * reading;
}

int main(void) {
  fill_forecast();
  barge_Barge barge = empty_barge(ROWS);
  double wet_day = timed("200 loads on 100 bays, a wet day ahead", busy_island, &barge, &drizzly, DAY);
  timed("windows for a day-long crossing, a month ahead", longest_crossing, &barge, &drizzly, MONTH);
  assert(spares_quiet_minutes("crossing", one_crossing, &barge));
  assert(spares_quiet_minutes("windows", all_windows, &barge));
  assert(spares_quiet_minutes("collect", one_load, &barge));
  barge_drop_Barge(&barge);

  barge = empty_barge(ROWS);
  double dry_month = timed("200 loads on 100 bays, a dry month ahead", busy_island, &barge, &dry, MONTH);
  assert(dry_month < 4 * wet_day);
  all_ashore(&barge);
  barge_drop_Barge(&barge);

  barge = empty_barge(ROUTE_ROWS);
  barge_Forecast six_wet_hours = {.tides = {tides, HOURS}, .showers = {&showers[48], 6}};
  double route = timed("10 stops of 10 loads on 20 bays", long_route, &barge, &six_wet_hours, 3 * DAY);
  assert(route < wet_day / 5);
  barge_drop_Barge(&barge);

  barge_Shower noon = {.from = 720, .until = 780, .microns_per_hour = 5000};
  barge_Shower third_night = {.from = 48 * 60, .until = 54 * 60, .microns_per_hour = 900};
  assert(ignores_dry_rows("advance_to", one_advance, ROWS, noon));
  assert(ignores_dry_rows("crossing", one_crossing, ROWS, noon));
  assert(ignores_dry_rows("windows", all_windows, ROWS, noon));
  assert(ignores_dry_rows("collect", busy_island, ROWS, noon));
  assert(ignores_dry_rows("plan_route", long_route, ROUTE_ROWS, third_night));
}
