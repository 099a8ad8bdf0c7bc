# Notes

## Rules that must always hold
1. No waste appears or vanishes. Shifting heaps and rain leave each kind exactly as it was, to the kilogram.
2. A load comes aboard or goes ashore whole, with each bay gaining or losing exactly its parcels, or else the barge stays exactly as it was.
3. No load is taken that would break the tilt or deck-height limit, or set waste running, as it lands or as it slumps. Nor does `collect` take one that would do so in the forecast's rain before the trip ends.
4. We're never told to cross unless the deepest corner clears the reef at the lowest tide of the whole crossing.
5. Every minute of a departure window is safe to leave at, and no safe minute is left out.
6. Every load at an island or on a route is either taken or listed as waiting. None is taken that would strand us, and none waits that could still be added.
7. Waste holds no more rain than it can absorb.
8. No crossing is judged on a tide guessed across more than an hour.
9. No number that the operator types stops the tool, and a call that fails changes nothing.
10. Following a route's plan with `advance_to`, `load` and `crossing`, in its forecast, gives just what it said: every load is taken, no limit is broken, and every crossing is clear.
11. Waste never goes ashore if that would leave the barge outside a limit, at once or as it slumps.
12. If a barge within its limits takes a load, and that load goes straight back ashore, the barge is exactly as it was, water included. Rule 11 outranks this one, so a load can't always go straight back.
13. A barge with under 150 mm of metacentric height, across or along, is never within its limits.
14. An empty bay whose walls no heap tops changes no answer, at any minute.

## Other rules
- The deck-height limit is two limits, each with its own number in `Limits`: the deck's height above the water, and a heap's height above the deck.
- Tilt is the deck's steepest slope, with heel and trim together. A value that's exactly at a limit is allowed, and so is a crossing with exactly the margin.
- A barge that's top-heavy, has its deck awash or lifts a bottom corner out of the water breaks its limits whatever they are, and has no depths to report. So a load that lifts a corner is refused, even at an allowed tilt.
- Waste would run, which breaks a limit, when the reported tilt is greater than the slope that some heap's mixture stands at. Empty bays don't count, and walls make no difference.
- If several limits are broken at once, the tilt is named first, then the deck's height, then a heap's, and then running waste. Of breaches at different minutes, the earliest is named.
- A heap's height is judged as it lands too, so a load is refused even if it would slump to an allowed height.
- On a barge that's outside its limits, `put_ashore` is refused unless that one call puts it right. So is a call that takes nothing out, as an empty load is.
- `collect` gives earlier loads the first chance, and offers refused ones again after it takes others. It doesn't try loads in pairs, look for the heaviest combination or move a load to another bay. Two loads that only balance together have to be offered as one.
- `collect` judges only the next channel, so a load that it takes can leave the barge too deep for a later one. `plan_route` judges them all.
- A load that would both break a limit in the rain and leave no window waits as `over_limit_when_wet`.
- The trip's end has the range of the barge's clock. So it may be in the past, but a negative one is `out_of_range`.
- On a route, the barge has to be within its limits just before each load lands, as well as after. So one that's outside them now is blocked, even if a load would put it right.
- At a stop that's reached too late to leave, the chosen loads still land. A refusal or a broken limit while loading is named ahead of the missing departure.
- An obstacle names a refused load by its position in its stop's list, and not in the order of landing.
- Of a route's numbers that are out of range, those in its stops are named first, then the forecast's, and then the trip's end. They all come before a route with no stops. Other mistakes are found stop by stop, and don't name their stop.
- A route's final arrival may be over 31 days ahead, or after minute 1,000,000,000, though the barge can't be advanced past that minute.
- `advance_to` goes at most 44,640 minutes in one call. Any other mistake in the call is named first.
- A visit's depths are those as the loads land. Its windows allow for the slumping and the rain that follow.
- Rain can take a barge past its limits. There's then no window for any crossing that ends at or after that minute, even if the barge would recover.
- A crossing includes both its minute of departure and its minute of arrival.
- Waste never dries out or slides overboard, and the deck's own tilt doesn't make it slide.
- A heap stays put if it has no kind with a kilogram for each bay that it would slide into.
- Waste that slides takes its share of its heap's water along. The order in which the bays are listed only changes how that's rounded, by a few grams a slide.
- In each minute the heaps slump first, and then the rain falls. Each bay's rain is rounded up to a whole gram a minute.
- Rain that isn't absorbed drains at once, even from a walled bay.
- Seawater weighs 1,022 kg a cubic meter, as in a warm lagoon.
