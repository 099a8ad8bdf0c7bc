# Notes

## Rules that must always hold
1. No waste appears or vanishes. Shifting heaps and rain leave each kind exactly as it was, to the kilogram.
2. A load comes aboard or goes ashore whole, with each bay gaining or losing exactly its parcels, or else the barge stays exactly as it was.
3. No load is taken that would break the tilt or deck-height limit, or set waste running, as it lands or as it slumps. Nor does `collect` take one that would do so in the forecast's rain before the trip ends.
4. We're never told to cross unless the deepest corner clears the reef at the lowest tide of the whole crossing.
5. Every minute of a departure window is safe to leave at, and no safe minute is left out.
6. Every load at an island or on a route is either taken or listed as waiting. None is taken that would strand us, and none waits that could still be added.
7. Waste holds no more rain than it can absorb.
8. No crossing is judged on a tide guessed across more than an hour.
9. No number that the operator types stops the tool, and a call that fails changes nothing.
10. Following a route's plan with `advance_to`, `load` and `crossing`, in its forecast, gives just what it said: every load is taken, no limit is broken, and every crossing is clear.
11. Waste never goes ashore if that would leave the barge outside a limit, at once or as it slumps.
12. If a barge within its limits takes a load, and that load goes straight back ashore, the barge is exactly as it was, water included. Rule 11 outranks this one, so a load can't always go straight back.
13. A barge with under 150 mm of metacentric height, across or along, is never within its limits.
14. An empty bay whose walls no heap tops changes no answer, at any minute.

## Other rules

### Limits
- Tilt is the deck's steepest slope, with heel and trim together. A value that's exactly at a limit is allowed, and so is a crossing with exactly the margin.
- A barge that's top-heavy, awash or has a corner out of the water has no depths to report.
- If several limits are broken at once, the tilt is named first, then the deck's height, then a heap's, and then running waste. Of breaches at different minutes, the earliest is named.
- On a barge that's outside its limits, `load` and `put_ashore` are refused unless that one call puts it right, even if it moves nothing.

### Islands and crossings
- `collect` gives earlier loads the first chance, and offers refused ones again after it takes others.
- A load that would both break a limit in the rain and leave no window waits as `over_limit_when_wet`.
- A visit's depths are those as the loads land. Its windows allow for the slumping and the rain that follow.
- A crossing includes both its minute of departure and its minute of arrival. It's `unfit` if a limit is broken at any minute from now through its end, even if the barge would recover.
- `put_ashore` takes no time, counts kilograms without their rain, and can pick any kind out of a mixed heap. Parcels for the same bay and kind add up, and an empty list or a parcel of 0 kg is allowed.

### Routes
- The barge starts at the first stop, now, with whatever it holds, and puts nothing ashore. At each stop the first load lands on arrival, the loading minutes pass after each one, and it leaves at the first clear minute.
- An offered load goes last in its stop's order, and is kept for good if the whole route then sails. The urgent loads are offered by stop and then by position, in rounds until one keeps none. All the remaining loads are then offered likewise, the urgent ones first in each round.
- A plan is only blocked if no load was kept, and the barge can't sail the route as it is. It still lists every load as waiting.
- The barge has to be within its limits just before each load lands, as well as after. So one that's outside them now is blocked, even if a load would put it right.
- Only the first obstacle on the way is named. A refused load may be a later one than was offered, and is named by its position in its stop's list.
- At a stop that's reached too late to leave, the chosen loads still land. A refusal, or a limit that's broken while loading or by the end of the latest crossing, is named ahead of the missing departure.
- The final arrival may be over 31 days ahead, or after minute 1,000,000,000, though the barge can't be advanced past that minute.

### Mistakes
- A call fails for a number out of range, an unknown bay or kind, bays that overlap or overhang, limits that the empty barge breaks, more waste to put ashore than a bay holds, or a route with no stops.
- It also fails for a departure or an advance in the past, a time that's too far ahead, a shower with its times swapped, or a tide table that's out of order, too short or has a gap of over an hour at a minute that's asked about.
- A number out of range is named before any other mistake. Positions count from 0, and a `tide_gap` names the reading after the gap.
- The minutes of tide readings and showers may be negative. The trip's end may be in the past, but not negative.
- `advance_to` names any other mistake before a minute that's too far ahead.
- `put_ashore` names an unknown bay or kind anywhere in its list before `not_enough_waste`, which names the first parcel that can't be met after those before it.
- Of a route's numbers that are out of range, those in its stops are named first, with their stop, then the forecast's, and then the trip's end. Other mistakes don't name their stop. They're found stop by stop, as `collect` would find them now.

### Waste and water
- A drop is measured from one bay's center to the other's, and the deck's own tilt doesn't make waste slide. Waste never dries out.
- Waste spreads by the length of the sides that it's sliding over, so a row of short bays fills as one long one does. For a single kind on the tests' barge, the resting depths differ by 2 mm at most. A mixture's may differ by more.
- A mixture slides in its own proportions, as nearly as whole kilograms allow. Where rounding would leave the lower heap runnier than either was, the steeper kinds are rounded up.
- A heap stays put if it has no kind with a kilogram for each bay that it would slide into. Nothing slides until there's room for a kilogram of its bulkiest kind, so it can rest too steep by a few of those.
- The order of the kinds only matters between two that have all the same numbers, where it decides which gives an odd kilogram.
- Waste that slides takes its share of its heap's water along. The order of the bays only changes how that's rounded, by a few grams a slide.
- Each bay's rain is rounded up to a whole gram a minute, and a heap's height to a whole millimeter. A heap's weight, with its water, acts at the middle of its bay and halfway up.
- Seawater weighs 1,022 kg a cubic meter, as in a warm lagoon.
