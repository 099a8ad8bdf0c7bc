# Loading the Island Barge

A library for a planning tool in C. It tracks a waste barge's tilt and depth as loads, rain and tides change. At each island it says which loads can come aboard, which have to wait for another trip, and when the barge can cross the reef channel. It can also plan a whole round before the barge sails, so that no load strands it behind a later channel. Waste can be put ashore on the way, for a recycler or to lighten the barge.

## Build it, and run the demo

    stet release barge.stet --lib c -o dist/c
    cc -O2 -iquote dist/c hosts/c/planner.c dist/c/barge_rt.c dist/c/libbarge.a -pthread -lm -o dist/planner
    dist/planner

The demo plans a day's round of three islands, first island by island. This is its last stop, with depths as port/starboard:

    10:40 Gulhi
      take   fish waste
      leave  old seawall: with it, the channel is too shallow at every departure
      leave  boatyard scrap: with it, the barge tilts too far
      depth  bow 729/715 mm, stern 753/740 mm
      depart 19:38 to 22:00

It then plans the whole round at once, at 10 minutes a load, with the fish waste urgent:

    11:10 Gulhi
      take   fish waste at 11:10
      leave  old seawall: with it, stop 2 has no departure
      leave  boatyard scrap: with it, load 2 of stop 2 is refused because the barge tilts too far
      depth  bow 444/529 mm, stern 521/606 mm
      depart 18:57, with 2 mm to spare

## Call it

Compile this in place of planner.c:

```c
#include "barge.h"
#include <stdio.h>

int main(void) {
  barge_Hull hull = {.length_mm = 30000, .beam_mm = 10000, .side_mm = 2000,
                     .empty_kg = 76650, .center_height_mm = 1000};
  barge_Limits limits = {.max_tilt_mm_per_m = 35, .min_deck_height_mm = 500, .max_heap_height_mm = 3000};
  barge_Bay bay = {.from_stern_mm = 5000, .from_port_mm = 1000, .length_mm = 20000, .width_mm = 8000};
  barge_Waste food = {.liters_per_tonne = 1600, .repose_mm_per_m = 250, .absorbs_g_per_kg = 200};
  barge_BargeOrProblem barge =
      barge_Barge_new(&hull, &limits, (barge_BaySlice){&bay, 1}, (barge_WasteSlice){&food, 1}, 0);
  if (barge.kind != barge_BargeOrProblem_ok) return 1;

  barge_Parcel parcel = {.bay = 0, .kind = 0, .kg = 92000};
  barge_Load load = {.parcels = {.data = &parcel, .size = 1}};
  barge_Channel channel = {.depth_mm = 400, .margin_mm = 300, .minutes = 20};
  barge_Tide tides[7];
  for (int hour = 0; hour < 7; hour++) tides[hour] = (barge_Tide){.minute = hour * 60, .height_mm = hour * 150};
  barge_Forecast forecast = {.tides = {tides, 7}};
  int64_t latest = 340, trip_end = 600;
  barge_VisitOrProblem visit =
      barge_Barge_collect(&barge.ok, (barge_LoadSlice){&load, 1}, &channel, &forecast, latest, trip_end);
  if (visit.kind != barge_VisitOrProblem_ok) return 1;

  for (size_t i = 0; i < visit.ok.windows.size; i++) {
    barge_Window window = visit.ok.windows.data[i];
    printf("leave from minute %d to %d\n", (int)window.first, (int)window.last);  // 181 to 340
  }

  barge_drop_Visit(&visit.ok);
  barge_drop_Barge(&barge.ok);
}
```

| `barge_Barge_…` | What it does |
|-|-|
| `new` | Makes an empty barge for one trip, at a minute on your clock. |
| `collect` | Takes what it can of an island's loads. Returns the order to load them in, those that wait and why, the corner depths as they land, and the departure windows. |
| `plan_route` | Chooses the loads for a whole route, without changing the barge. Returns each stop's arrival, landings and departure, the loads that wait and why, and the final arrival. |
| `load` | Takes or refuses one load, by the barge's limits alone. |
| `put_ashore` | Takes some parcels out of their bays, or refuses them all, by the barge's limits alone. |
| `advance_to` | Runs one tick a minute, in which heaps slump and soak up rain. One call goes at most 31 days. |
| `crossing`, `windows` | Judge one departure, or list all the safe ones, without changing the barge. |
| `balance`, `breach`, `heaps`, `minute` | Report the barge as it is now. |

- dist/c/barge.h documents each field, with its unit and range. Slopes are in millimeters per meter, so 35 is about 2°.
- A mistake such as an unknown bay or a short tide table comes back as a `Problem`, and changes nothing. A `Problem`, a `Breach`, a `Refusal` and an `Obstacle` each have a `_message` function.
- A number outside its range is `out_of_range`, which comes before any other `Problem`, and needs no `barge_TRY`. Its message reads like "kg of parcel 0 in load 1 is out of range: -5", and names the stop too if the number is within one. Positions count from 0.
- The minutes of tide readings and showers may be negative, as last night's are on a clock that counts from midnight.
- **The answers only hold for bays with open drains.** Rain that the waste doesn't absorb is taken to run overboard at once, even from a walled bay. Water that pools there isn't counted, and can weigh tonnes.
- Free a barge, a visit, a route's plan, a list or a message with its `barge_drop_` function. Use a barge from one thread at a time.
- Tide readings can be at most 60 minutes apart, from the present to the end of the last crossing that you ask about. A longer gap is a `tide_gap`, which names the reading after it. The tide follows a straight line between readings, so hourly readings of a 1 m tide can be about 16 mm too generous. Give them more often, or allow for that in `margin_mm`.
- `collect` takes the latest departure, and then the trip's end, when the barge will be unloaded. A load waits if the forecast's rain would take the barge past a limit by the trip's end or the latest crossing's end, whichever is later. The tide table needn't reach the trip's end. `crossing` and all windows look only to the end of each crossing, so they don't warn of later rain on what's already aboard.
- With `collect`, loading takes no time on the barge's clock. To allow for it, advance to when loading will end, and then collect. The order of loading isn't checked for heaps that slump between one load and the next.

## Putting waste ashore

`put_ashore` takes a `barge_Load` and answers as `load` does. Each parcel names a bay, a kind and the kilograms to take out, counted without rain, as `heaps` reports them. Any kind can be picked out of a mixed heap, and parcels for the same bay and kind add up. They leave together, in no time on the barge's clock, and every other call carries on from the lighter barge. An empty list or a parcel of 0 kg takes nothing out.

In the program above, after `collect`:

```c
  barge_Parcel recycled = {.bay = 0, .kind = 0, .kg = 30000};
  barge_Load leaving = {.parcels = {.data = &recycled, .size = 1}};
  barge_BreachOrNoneOrProblem answer = barge_Barge_put_ashore(&barge.ok, &leaving);
  if (answer.kind != barge_BreachOrNoneOrProblem_ok) return 1;
  puts(answer.ok.is_some ? "refused" : "ashore");  // ashore
```

- It's refused, with the `Breach`, if the barge that's left would break a limit at once or as its heaps slump. Nothing then changes. So a barge that's already outside its limits has to be put right in one call.
- Asking for more of a kind than a bay holds now is the `Problem` `not_enough_waste`. It has the `bay` and `kind` of the first parcel that can't be met after those before it. A number out of range comes first, and then an unknown bay or kind, anywhere in the list.
- A heap's water stays aboard, as far as what's left can absorb it, and only the rest leaves. **This can overstate the water aboard,** since a call can't say whether the waste that left was wet or dry.
- Like `load`, it doesn't look at rain or channels. Lightening one side can sink the other, so ask again for any windows or route that you had planned.

## Planning a route

`plan_route` takes the stops in order, a forecast and the trip's end. Each stop has its loads, any of which may be urgent, the minutes that each takes, its channel and latest departure, and the minutes at sea after that channel. `plan_round` in hosts/c/planner.c shows the call.

The barge starts at the first stop, now, with whatever it holds, and a plan never puts waste ashore. At each stop the first load lands on arrival, the loading minutes pass after each one, and the barge leaves at the first clear minute. A choice of loads sails unless it meets an obstacle, and only the first on the way is named:

| `Obstacle` | What happened |
|-|-|
| `refused` | A load is refused as it lands, as `load` would refuse it. It may be a later load than the one that was offered. |
| `over_limit` | A limit is broken at some minute from now through the final arrival, or the trip's end if that's later. |
| `no_departure` | A stop has no clear crossing by its latest departure. If waiting there would break a limit by the end of the latest crossing, that's named instead. |

An offered load goes last in its stop's order, and is kept for good if the whole choice then sails. The urgent loads are offered by stop and then by position, in rounds until one keeps none. All the remaining loads are then offered likewise, the urgent ones first in each round. So the plan isn't always the heaviest that could sail.

A plan's `outcome` is `sails`, with a timetable, or else `blocked`, with an obstacle, if no load was kept and the barge can't sail the route as it is. Either way, `waiting` has a list for each stop. To follow a timetable, `advance_to` each landing and `load` it.

Ten stops of ten loads on 20 bays, over three days with six hours of rain, usually take under half a second. Each offer sails the rest of the route again, so very runny waste with many urgent loads at the later stops has taken 3 seconds, and more rounds take longer. Over a month of rain, that route takes about 10 seconds.

## The model

Each bay holds one level, evenly mixed heap. Waste slides to a touching bay when it tops the wall between them, and the drop from center to center is steeper than it can stand. It spreads by the length of the sides that it's sliding over, so an empty bay whose walls no heap tops changes nothing, and a row of short bays fills as one long one does. Flow down a tilted deck isn't modeled. Instead it's a breach, `waste_would_run`, when the tilt is greater than the slope that some heap stands at, whatever its walls. Absorbent waste keeps the rain that falls on its bay until it's soaked through. The hull is balanced by the metacentric method, in whole numbers, with depths rounded up and tides rounded down. It's top-heavy, or `unstable`, when its metacentric height is under 150 mm, across or along, counting soaked-up rain. That figure is fixed, and `new` refuses a hull that's top-heavy when empty. Swell, wind, current and squat are left to each channel's `margin_mm`.

A mixture slides in its own proportions, as nearly as whole kilograms allow. Where rounding would leave the lower heap runnier than either was, the steeper kinds are rounded up. Whole kilograms still leave these limits:
- Nothing slides until there's room for a kilogram of the heap's bulkiest kind, so a heap can rest too steep by a few of those.
- Each bay that a mixture spreads into can take a kilogram more than its share of the kind that holds it up. In the tests' mixtures, which have at least ten kilograms of it for each bay, every heap stands at four fifths of the mixture's slope or more. With too few to go round, some heap has none, and a safe load can be refused as `waste_would_run`.
- Each bay in a row rounds its own share of a mixture. On the tests' barge, cutting a bay into a row along the heap beside it moves the resting depths by 2 mm at most for one kind of waste. A row of ten has moved them by 4 for a few mixtures of very bulky and dense kinds, and finer cuts can add more.
- The order of the kinds only matters between two that have all the same numbers, where it decides which gives an odd kilogram.

`collect` looks ahead to the end of the trip and the latest crossing for every load that it tries, and most of its time goes on the minutes when it rains or waste slides. With 200 loads and 100 bays, a dry month takes under a second. Each whole day of rain takes about 3 seconds, or twice that if refused loads have to be offered several times. `advance_to` runs every tick until the heaps are at rest and its last shower is over, and skips the rest. In every call, a forecast's dry rows cost little more than reading them.

## What's proved

These hold for every call that returns, with an answer or a `Problem`. The numbers are those of the rules in NOTES.md.

The rules share three gaps, which are only tested:
- **Reading the input.** The proofs start from the bays, wastes, loads and parcels as the library has read them. They don't show that none was dropped, or that reading never turns down good input.
- **How far the hull leans.** The proofs about limits and crossings take the computed depths and tilts as given.
- **What slides where,** and how fast, as heaps slump.

**Mistakes**
- A call that fails changes nothing (9). It fails exactly when its input has one of these mistakes, though which `Problem` it gives is only tested:
  - a number out of range, or an unknown bay or kind
  - bays that overlap or overhang, or limits that the empty barge breaks
  - more waste to put ashore than a bay holds
  - a departure or an advance to a minute in the past
  - a departure, a trip's end or an advance over 31 days ahead
  - a shower with its times swapped
  - a tide table that's out of order, too short, or has a gap of over an hour at a minute that's asked about (8)
  - a route with no stops, or with a stop that `collect` would fail on now.
- A new barge is empty and within its limits. No call changes its hull, limits, bays or kinds of waste.

**Waste and rain**
- Slumping and rain never change the kilograms of any kind of waste on deck (1), and slumping neither gains nor loses water.
- No heap ever holds more rain than its waste can absorb (7).
- In each tick the heaps slump first. Each then keeps that minute's rain on its bay, rounded up to a gram, as far as it has room. `advance_to` runs the same ticks as looking ahead does.
- `heaps` reports what each bay holds. A heap's height is its volume over its bay's area, rounded up.

**Floating**
- The cargo's weight includes its water, and each heap's weight acts at the middle of its bay, halfway up the heap.
- Under a given weight, the mean depth of two opposite corners is the depth at which the hull floats level, or under a millimeter more.
- A barge is top-heavy if its metacentric height is under 150 mm, across or along (13), and isn't if both are a micron or more above that. Each heap counts at its height rounded up.
- The hull never leans away from the weight, and the deepest depth is the greatest of the four corners.

**Loads**
- A load that's taken adds exactly its parcels, each to its own bay, and one that's refused changes nothing (2).
- A barge is within its limits when its tilt, deck height and heap heights are all allowed, and the tilt is no more than any heap stands at. A heap stands at the mean of its kinds' slopes, by volume. A barge that's top-heavy, awash or has a corner out of the water is never within them.
- `load` takes a load exactly when the barge stays within its limits as the load lands and at every step of its slump, with no more rain (3).
- A refusal names a limit that would be broken, except that a load heavier than all that the hull can displace is always refused as awash.
- `collect` lists each load once, as aboard or as waiting. If it takes any, the barge has a window, and stays within its limits in the forecast's rain until the trip and the latest crossing have both ended (3, 6). That also holds after each load, in the order given, if no time passes between them.
- No waiting load could be added by itself to the barge as `collect` leaves it, and the reason given for each is true of that barge. That earlier loads get the first chance is only tested.

**Putting waste ashore**
- Each bay loses exactly the kilograms of each kind that its parcels add up to, or else the barge stays exactly as it was (2). No time passes.
- Each heap keeps all of its water, or as much as what's left can absorb.
- A load that's taken and goes straight back leaves the barge exactly as it was, water included (12). It can always go back, unless the barge as it was would break a limit, at once or as it slumps.
- Waste goes ashore exactly when the barge that's left is within its limits, as `load` judges them, at once and at every step of its slump, with no more rain (11). A refusal names a limit that would be broken.

**Crossings**
- A crossing is `unfit` exactly when the barge would break a limit before it's across, and it names the first such breach. Otherwise it's `clear` if the deepest corner at every minute of the crossing leaves the margin at every minute's tide, and `too_shallow` if not (4).
- A `Clearance` has the crossing's greatest depth, its lowest tide, and exactly the water that those leave after the margin.
- The windows hold every clear minute up to the latest departure, and no other (5). They're in order, and never touch.
- The tide at a reading is that reading. Between two, it's on the straight line that joins them, rounded down.

**Routes**
- A timetable can be followed, in its forecast (10). Each load is taken at its minute, each crossing is clear and starts by the latest departure, the barge floats as it says on leaving, and each arrival is when it says. No limit is broken from now through the final arrival and the trip's end.
- Each load is listed once, as planned or as waiting (6). A plan is only blocked if every load waits.
- No load waits that could still be added (6), but only part of that is proved. If a waiting load is added last at its stop, the planner meets the obstacle that's given for it. A blocked plan's obstacle is the one that it meets with no loads. That those obstacles are real is only tested, so the proofs would allow a plan that's too cautious.

## What's only tested

- That a route only stops for a real obstacle, and leaves each stop at the first clear minute. The checks for a refused load, a broken limit and the first clear minute are each proved, but not the code that joins them into a route.
- The order in which a route's loads are offered and listed, which obstacle is named when several apply, and the numbers in a planned crossing's `Clearance`. Whole plans are compared with a slow model that uses the other calls, on 2,000 routes.
- How far the hull leans, when it counts as awash or as lifting a corner, and that `balance` floats it under the cargo's weight. Depths and tilts are compared with sums by hand, with the textbook's formulas on 18 hulls, and on one hull with a separate model that adds up buoyancy. The steps for stiffness, dip and tilt are each proved to round to the safe side.
- Which bay and kind a `not_enough_waste` names, and which limit `put_ashore` names when several would be broken. Its answers are compared with loading what's left onto an empty barge, on 2,000 decks.
- Which bays are neighbors, and how much waste and water slides between them. Each tick's kilograms are compared with a plain model, on staggered and walled bays.
- That an empty bay whose walls no heap tops changes no answer (14), on 1,000 decks, and that cutting a bay into a row hardly moves the depths.
- That a mixture still stands once it has spread, and slides alike in any order of its kinds.
- That slumping comes to rest, whatever order the bays are listed in, and no steeper than any mixture can stand, but for a few kilograms. No call is proved to end.
- That looking ahead spends little time on minutes when nothing happens on deck, or on a forecast's dry rows, and that a long route is planned quickly.
- That a number out of range comes back to C as a `Problem`, before any other, and that the header gives its true range. Every number of every call is tried at each end of its range, and beyond.
- The words of each message, `minute`, and the C interface, which is run with checks for leaks and bad memory use.

## What's checked at run time

Overflow, indexes and a few of the library's own assumptions. A failed check would abort the process, unless the call is inside `barge_TRY`. The ranges are chosen so that no input makes one fail, but that's only tested, at their ends.
