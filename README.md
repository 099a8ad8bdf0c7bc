# Loading the Island Barge

A garbage barge collects waste from several islands, and each load makes the next reef channel harder to cross. This library helps the operator's planning tool, written in C, decide what to take and when to leave.

You describe a box-shaped hull, the bays on its deck, the loads, the rain and the tides. The library tells you which loads can come aboard, which have to wait, how deep each corner sits and when the barge can cross. It can do that for one island, or plan a whole route.

Read the [warnings](#warnings-for-the-operator) before you sail by its answers.

## Try it

This program offers two loads at an island, and asks when the barge can leave. Save it as example.c, at the top of this project.

```c
#include "barge.h"
#include <stdio.h>

int main(void) {
  // The barge has one bay and one kind of waste. A slope of 35 mm a meter is about 2 degrees.
  barge_Hull hull = {.length_mm = 30000, .beam_mm = 10000, .side_mm = 2000,
                     .empty_kg = 76650, .center_height_mm = 1000};
  barge_Limits limits = {.max_tilt_mm_per_m = 35, .min_deck_height_mm = 500, .max_heap_height_mm = 3000};
  barge_Bay bay = {.from_stern_mm = 5000, .from_port_mm = 1000, .length_mm = 20000, .width_mm = 8000};
  barge_Waste food = {.liters_per_tonne = 1600, .repose_mm_per_m = 250, .absorbs_g_per_kg = 200};
  barge_BargeOrProblem barge =
      barge_Barge_new(&hull, &limits, (barge_BaySlice){&bay, 1}, (barge_WasteSlice){&food, 1}, 0);
  if (barge.kind != barge_BargeOrProblem_ok) return 1;

  // A parcel names its bay and kind by their positions in the lists above.
  barge_Parcel parcels[] = {{.bay = 0, .kind = 0, .kg = 92000}, {.bay = 0, .kind = 0, .kg = 250000}};
  barge_Load loads[] = {{.parcels = {.data = &parcels[0], .size = 1}},
                        {.parcels = {.data = &parcels[1], .size = 1}}};

  // The tide rises for six hours, and no rain is forecast. Times are minutes on your own clock.
  barge_Channel channel = {.depth_mm = 400, .margin_mm = 300, .minutes = 20};
  barge_Tide tides[7];
  for (int hour = 0; hour < 7; hour++) tides[hour] = (barge_Tide){.minute = hour * 60, .height_mm = hour * 150};
  barge_Forecast forecast = {.tides = {tides, 7}};

  // The barge has to leave by minute 340, and will be unloaded at minute 600.
  int64_t latest = 340, trip_end = 600;
  barge_VisitOrProblem visit =
      barge_Barge_collect(&barge.ok, (barge_LoadSlice){loads, 2}, &channel, &forecast, latest, trip_end);
  if (visit.kind != barge_VisitOrProblem_ok) return 1;

  for (size_t i = 0; i < visit.ok.boarded.size; i++) printf("take load %d\n", (int)visit.ok.boarded.data[i]);
  for (size_t i = 0; i < visit.ok.waiting.size; i++) printf("load %d waits\n", (int)visit.ok.waiting.data[i].load);
  for (size_t i = 0; i < visit.ok.windows.size; i++) {
    barge_Window window = visit.ok.windows.data[i];
    printf("leave from minute %d to %d\n", (int)window.first, (int)window.last);
  }

  barge_drop_Visit(&visit.ok);
  barge_drop_Barge(&barge.ok);
}
```

Build the library, and then compile and run the program:

```sh
stet release barge.stet --lib c -o dist/c
cc -O2 -iquote dist/c example.c dist/c/barge_rt.c dist/c/libbarge.a -pthread -lm -o dist/example
dist/example
```

It prints:

```text
take load 0
load 1 waits
leave from minute 181 to 340
```

For a longer demo, compile hosts/c/planner.c in place of example.c. It plans a day's round of three islands, first one at a time and then as a route, and says why each load waits.

## Warnings for the operator

**Rain and tides**
- **Overstating the rain isn't always safe.** A window can depend on the forecast's rain really falling, since wet waste on one side can lift the other. If the rain is in doubt, ask for the windows without it too.
- **The bays' drains have to be open.** Rain that the waste doesn't absorb is taken to run overboard at once, even from a walled bay. Water that pools there isn't counted, and can weigh tonnes.
- **Hourly tide readings can hide a low water.** The library draws a straight line between readings, which can overstate a 1 m tide by about 16 mm. Give readings more often, or add that to the channel's margin.
- **Swell, wind, current and squat aren't modeled.** The margin has to cover them too.

**What each call checks**
- **`put_ashore` can undo what `collect` checked to the trip's end.** If a counterweight goes ashore, later rain can tilt the barge too far. Asking again for windows doesn't show that, and nor does `collect` with no loads. `plan_route` does, if you give it the same trip's end, even for one stop with no loads.
- **`load` and `put_ashore` don't look at rain or channels.** Even lightening one side can sink the other, so any earlier windows or route are out of date.
- **`crossing` and all windows look only to the end of each crossing.** They don't warn of later rain on what's already aboard.
- **`collect` assumes that loading takes no time.** If heaps slump between loads, a load that it took may be refused. Advancing to the end of loading before you collect allows for the tide, but only `plan_route` allows for that slumping.
- **`collect` judges only the next channel.** A load that it takes can leave the barge too deep for a later one. `plan_route` judges them all.
- **Loads are tried one at a time, in the bays that you name.** The choice isn't always the heaviest that could sail, and two loads that only balance together have to be offered as one.

**How waste is modeled**
- **A little plastic can let sludge stand.** A heap stands at the mean of its kinds' slopes by volume. So 100 kg of bulky plastic in 30 tonnes of sludge allows a tilt at which sludge would run.
- **One kilogram of sludge counts as a heap.** It holds the whole barge to the tilt that sludge can stand.
- **Waste stands sheer at a side with no touching bay,** however runny it is, and even with no wall. Bays that are 1 mm apart don't touch.
- **Waste slides in whole kilograms.** If a mixture has too few of the kind that holds it up to go round, a safe load can be refused because waste would run. Describing one bay as a row of ten has moved a mixture's depths by 4 mm, and finer cuts can add more.
- **The water aboard can be overstated after `put_ashore`.** A heap keeps its water, as far as what's left can absorb it, even if the waste that went was wet.

## The calls

| `barge_Barge_…` | What it does |
|-|-|
| `new` | It makes an empty barge. |
| `collect` | It takes what it can of an island's loads. It returns the order to load them in, those that wait and why, the corner depths and the departure windows. |
| `plan_route` | It chooses the loads for a list of stops, without changing the barge. It returns the loads that wait, and either a timetable or the obstacle that blocks the route. |
| `load`, `put_ashore` | They move one load aboard or ashore, or refuse it and name the limit that would be broken. |
| `advance_to` | It moves the clock on. To follow a timetable, advance to each landing and `load` it. |
| `crossing`, `windows` | They judge one departure, or list all the safe ones, without changing the barge. |
| `balance`, `breach`, `heaps`, `minute` | They report how the barge floats, any limit that it breaks, what it holds and the time. |

The header, dist/c/barge.h, gives each number's unit and range. A mistake, such as an unknown bay or a number out of range, comes back as a `Problem`. Each problem, breach, refusal and obstacle has a `_message` function that puts it in words.

No departure, trip's end or advance can be more than 31 days ahead. The tide table needs a reading at least every hour, from the present to the end of the last crossing. Free what a call returns with its `barge_drop_` function, and use a barge from one thread at a time.

Most of a call's time goes on the minutes when it rains or waste slides. With 200 loads and 100 bays, `collect` takes under a second for a dry month, and 3 to 8 seconds for each day of rain. A three-day route of 100 loads on 20 bays usually takes under half a second, but has taken 3 seconds with very runny waste. Over a month of rain, it takes about 10 seconds.

## How it models the barge

Each bay holds one level, evenly mixed heap. Every minute, a heap slumps into a touching bay if it tops the wall between them and the drop is steeper than it can stand. Absorbent waste then soaks up that minute's rain. The hull is balanced by the metacentric method, with depths rounded up and tides rounded down.

A barge is *within its limits* when all of these are true:
- Its tilt, its deck's height above the water and each heap's height are what you allow.
- Its tilt is no steeper than any heap can stand at, whatever the walls. Otherwise waste would run.
- It isn't top-heavy, its deck isn't awash, and no corner of its bottom is out of the water.

## What's proved

These hold for every call that returns. The proofs take three things as given, which are only tested: how the input is read, how far the hull leans, and what slides where. The numbers are those of the rules in NOTES.md.

- Slumping and rain never change the kilograms of any kind of waste (1), and slumping neither gains nor loses water.
- Each heap keeps the rain that falls on its bay, up to what it can absorb and never more (7). Looking ahead foresees exactly what `advance_to` would do.
- A load comes aboard or goes ashore whole, in the bays that it names, or nothing changes (2).
- `load` and `put_ashore` accept a load exactly when the barge would stay within its limits, at once and as it slumps, with no more rain (3, 11). A refusal names a limit that would be broken, except that a load heavier than all that the hull can displace is always refused as awash.
- A load that goes straight back ashore leaves the barge exactly as it was, water included (12). It can't go back if the barge would break a limit without it, at once or as it slumps.
- A barge with under 150 mm of metacentric height is top-heavy (13), and one with a micron more than 150 isn't. Under a given weight, the hull sinks to the right mean depth, to a millimeter, and never leans away from the weight.
- A crossing is clear exactly when no limit is broken before its end, and its deepest corner leaves the margin at its lowest tide (4). The windows hold every clear minute up to the latest departure, and no other (5).
- `collect` lists each load once, as aboard or waiting. No waiting load could be added by itself, and the reason given for it is true (6). If any load is taken, the barge has a window, and stays within its limits in the forecast's rain until the trip and the latest crossing have both ended (3).
- A route's timetable can be followed in its forecast. Each load is taken, each crossing is clear, each arrival is on time, and no limit is broken through the final arrival and the trip's end (10). Each load is listed once, as planned or waiting (6).
- A call that fails changes nothing (9). It fails exactly when its input has one of the mistakes that NOTES.md lists, such as a gap of over an hour in the tides (8).

## What's only tested

- **Reading the input** is only tested to drop nothing, and to turn down nothing that's good. Every number of every call is tried from C, at each end of its range and beyond.
- **How far the hull leans,** and so when it's awash or lifts a corner, is compared with sums by hand, the textbook's formulas and a separate model of buoyancy. That `balance` uses the cargo's weight is only tested too.
- **What slides where** is compared with a slow, plain model. Tests also show that slumping comes to rest, that a mixture still stands nearly as steeply once it has spread, and that an empty bay whose walls no heap tops changes nothing (14).
- **A route's obstacles** aren't proved to be real, so the proofs would allow a plan that leaves too much behind (6) or sails later than it could. Whole plans are compared with a slow model on 2,000 routes.
- **The order** in which loads get their chance is only tested. So is which problem, limit or obstacle is named when several apply.
- **The speed, the messages and the C interface** are tested, with checks for leaks and bad memory use. No call is proved to end.

Overflow, indexes and a few of the library's own assumptions are checked at run time. A failed check would abort the process, unless the call is inside `barge_TRY`. The ranges are chosen so that none fails, which is tested at their ends.

To check all of this, run `stet prove --thorough` and then `stet test --thorough --scripts`. AGENTS.md says where things are in the code.
