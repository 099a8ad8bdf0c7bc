// Runs a busy island and the longest look ahead, and prints how long each takes.

#include "barge.h"

#include <assert.h>
#include <stdio.h>
#include <time.h>

enum { ROWS = 20, COLUMNS = 5, BAYS = ROWS * COLUMNS, KINDS = 8, LOADS = 200, DAY = 1440 };
enum { HOURS = (barge_max_wait_minutes + DAY) / 60 + 1 };

static barge_Tide tides[HOURS];
static barge_Shower showers[HOURS];
static const barge_Forecast forecast = {.tides = {tides, HOURS}, .showers = {showers, HOURS}};

// A tide from 0 to 1,200 mm every 12 hours, and a drizzle that never stops.
static void fill_forecast(void) {
  for (int hour = 0; hour < HOURS; hour++) {
    int from_low = hour % 12 <= 6 ? hour % 12 : 12 - hour % 12;
    tides[hour] = (barge_Tide){.minute = hour * 60, .height_mm = from_low * 200};
    showers[hour] = (barge_Shower){.from = hour * 60, .until = hour * 60 + 60, .microns_per_hour = 900};
  }
}

static void busy_island(barge_Barge *barge) {
  barge_Parcel parcels[LOADS];
  barge_Load loads[LOADS];
  for (int i = 0; i < LOADS; i++) {
    parcels[i] = (barge_Parcel){.bay = i * 37 % BAYS, .kind = i % KINDS, .kg = 4000};
    loads[i] = (barge_Load){.parcels = {.data = &parcels[i], .size = 1}};
  }

  barge_Channel channel = {.depth_mm = 0, .margin_mm = 300, .minutes = 30};
  barge_VisitOrProblem visit =
      barge_Barge_collect(barge, (barge_LoadSlice){loads, LOADS}, &channel, &forecast, DAY);
  assert(visit.kind == barge_VisitOrProblem_ok);
  assert(visit.ok.boarded.size > 0 && visit.ok.waiting.size > 0 && visit.ok.windows.size > 0);
  assert(visit.ok.boarded.size + visit.ok.waiting.size == LOADS);
  barge_drop_Visit(&visit.ok);
}

static void longest_look_ahead(barge_Barge *barge) {
  barge_Channel channel = {.depth_mm = 5000, .minutes = DAY};
  barge_WindowListOrProblem windows =
      barge_Barge_windows(barge, &channel, &forecast, barge_max_wait_minutes);
  assert(windows.kind == barge_WindowListOrProblem_ok && windows.ok.size == 1);
  assert(windows.ok.data[0].first == 0 && windows.ok.data[0].last == barge_max_wait_minutes);
  barge_drop_WindowList(&windows.ok);
}

static void timed(const char *name, void (*job)(barge_Barge *), barge_Barge *barge) {
  clock_t start = clock();
  job(barge);
  printf("%s: %.2f s\n", name, (double)(clock() - start) / CLOCKS_PER_SEC);
}

int main(void) {
  barge_Hull hull = {.length_mm = 60000, .beam_mm = 15000, .side_mm = 3000,
                     .empty_kg = 250000, .center_height_mm = 1500};
  barge_Limits limits = {.max_tilt_mm_per_m = 35, .min_deck_height_mm = 500, .max_heap_height_mm = 6000};

  barge_Bay bays[BAYS];
  for (int i = 0; i < BAYS; i++) {
    bays[i] = (barge_Bay){.from_stern_mm = i / COLUMNS * 3000, .from_port_mm = i % COLUMNS * 3000,
                          .length_mm = 3000, .width_mm = 3000};
  }

  barge_Waste wastes[KINDS];
  for (int i = 0; i < KINDS; i++) {
    wastes[i] = (barge_Waste){.liters_per_tonne = 700 + i * 900, .repose_mm_per_m = 10 + i * 60,
                              .absorbs_g_per_kg = i * 200};
  }

  barge_BargeOrProblem made = barge_Barge_new(&hull, &limits, (barge_BaySlice){bays, BAYS},
                                              (barge_WasteSlice){wastes, KINDS}, 0);
  assert(made.kind == barge_BargeOrProblem_ok);

  fill_forecast();
  timed("200 loads on 100 bays, a day ahead", busy_island, &made.ok);
  timed("windows for a day-long crossing, a month ahead", longest_look_ahead, &made.ok);
  barge_drop_Barge(&made.ok);
}
