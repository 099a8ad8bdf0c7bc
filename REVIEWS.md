# Reviews

## 2027-01-08, at 7fabde6

Two bugs were seen, and neither gives an unsafe answer. Cases start with the tests' sample barge, empty at minute 0, at a steady tide of 0, unless they say otherwise. A downpour is 60,000 microns an hour.

### What was tried

Everything was called from C.
- 4,600 random hulls and decks, half of them with memory checks, each with 14 calls of `load`, `put_ashore` and `advance_to` in rain. Kilograms and shortages were right, and refusals changed nothing.
- Their depths, against an exact balance of a box. The deepest corner was never too shallow, and at most 1.6 mm too deep.
- `collect` or `plan_route` on each, against a minute-by-minute model that uses `load` and `advance_to`. Every answer matched.
- 20,000 barges with numbers at the ends of their ranges, in combination. No call aborted or hung.
- Mixtures a kilogram apart, staggered and hairline bays, up to 900 bays, and one forecast written in several ways.

### Bugs

**1. A load is refused as `waste_would_run`, though its mixture stands at six times the tilt.**
- Input: `load` 13,000 kg of sludge and 350 kg of plastic together, in the starboard bay.
- Right answer: it's taken. The tilt is 17, the mixture stands at 111, and README.md says that a heap is evenly mixed, so whatever slides off it stands too. With 349 kg of plastic it is taken.
- What it did: it refused the load, and `collect` left it waiting for the same reason.
- Likewise, 20,000 kg of sludge there is taken with 90 or 110 kg of plastic, and refused with any amount from 97 to 108.
- It also keeps later loads ashore. Put the first mixture in the middle bay, and 10,000 kg of rubble for starboard is then refused. With 349 kg of plastic, the rubble is taken at a tilt of 13. At minute 60, `heaps` shows 13 kg of pure sludge in each side bay.

**2. A forecast with many dry rows makes `collect` take minutes.**
- Input: the barge, tides, channel and 200 loads of `busy_island` in hosts/c/large.c, with the latest departure and the trip's end at 44,640. The forecast has a row for every 5 minutes of that month. They're all 0, but for 5,000 microns an hour from 720 until 780.
- Right answer: a second or two, as README.md says of a dry month. The same rain as one shower takes 1.5 s.
- What it did: it took 128 s to give the same visit.
- With no rain at all, no rows take 1 s, hourly rows 13 s, and quarter-hourly rows 44 s. A week of one-minute rows with that wet hour takes 31 s, against 0.6 s.
- `plan_route` does it too. `long_route`, with the trip's end at 44,640 and its six wet hours among five-minute rows, takes 33 s, against 0.3 s.

### For the owner to decide

README.md or NOTES.md names each of these gaps, so they aren't bugs. Each could hurt a user, and the worst come first.

1. **Putting dry waste back on the jetty can clear a channel that's too shallow.** Load 5,000 kg of paper in the middle bay, and advance to 180 in a downpour. A channel of depth 380, margin 100 and 20 minutes is too shallow by 11. Load 13,000 kg of dry paper there, and put it straight back ashore. 5.4 tonnes of water go with it, and the crossing is clear with 6 to spare. Should the water stay aboard, as far as what's left can hold it? This is the open question in NOTES.md.
2. **`put_ashore` can undo what `collect` checked, with no warning.** With a downpour from 100 until 280 and the trip's end at 600, `collect` takes one load of 20,000 kg of paper to starboard and 20,000 kg of rubble to port. Putting the rubble ashore succeeds. Asked again, as README.md advises, `windows` still gives 0 to 10 for a deep channel, and the barge is too tilted at 253. On such a barge `collect` with no loads gives no warning either, and only `plan_route` does. Should `put_ashore` or `windows` look to the trip's end?
3. **A little plastic turns off the check for running waste.** With walls of 1,000 mm and 30,000 kg of sludge in each bay, 20,000 kg of rubble to starboard is refused. With 100 kg of plastic in each bay too, it's taken at a tilt of 27, though sludge stands at 10. Should a heap that's 99.7% sludge by weight count as sludge?
4. **Waste stands sheer at any side with no touching bay.** On a deck with just the middle bay and no wall, 200,000 kg of sludge is taken, and stays 3,334 mm high. With the starboard bay too, 70,000 kg is refused as too tilted, but it's taken if that bay is 1 mm further away. Should a heap that tops such a side be refused?
5. **`collect`'s order can fail if loading takes time.** It takes 7,000 kg of plastic to port and then 34,000 kg of paper to starboard. Landed 10 minutes apart, the paper is refused by `load` as too tilted.
6. **Already settled by the owner, and still so:**
   - Walled bays drain. Three hours of downpour on walled bays add nothing to a barge with rubble, though 32 tonnes would pool if the drains were blocked.
   - Hourly tides can hide a low water. With readings of 16 at minutes 0 and 60, and a true low of 0 between them, a channel of depth 334, margin 100 and 20 minutes is clear at 20.
   - `collect` judges only the next channel, and doesn't try loads in pairs. Two loads of 40,000 kg of rubble, one for each side, both wait, though they're taken as one.

### What's called proved

In a scratch copy, every claim was still proved after each of these slips. The tests weren't run on them.
- Dropping every parcel after a load's third.
- Failing `crossing`, `windows` and `collect` for any departure after minute 5,000.
- Finding no departure at a stop whose loading ends exactly at its latest departure.
- Blocking every route as its trip ends.

## 2027-01-08, again, at 1c27269

One new bug was seen, and it can clear a channel that's too shallow. The code hasn't changed since the review above, so both of its bugs are still open. Cases start as they do there.

### What was tried

Everything was called through the C interface of a release build.
- 5,000 random voyages of 14 calls, each described again in other ways: mirrored, with the clock or the chart datum moved, with parcels, showers or advances split, and with the bays or the kinds in reverse order. Only the order of the kinds changed an answer, in 7 voyages.
- One deck with empty bays added beside it, or with one bay cut into several.
- 1,200 routes of ten stops of ten loads on 20 bays, some with sorted, runny or urgent loads. The slowest took 3 s, as README.md says. With 200 loads on 100 bays, the slowest route took 30 s, and the slowest `collect` over a wet day took 8 s.
- Four threads reading one barge on small stacks, a barge freed on another thread, running out of memory inside `barge_TRY`, and a barge with no bays or kinds. All were right, and valgrind found nothing.
- README.md's two examples and its demo, which print what it says.

### Bugs

**1. Empty bins that no waste enters change the barge's depth, and can clear a channel that's too shallow.**
- Input: add four walled bins along the starboard edge. Each is a bay 2,000 mm long and 500 wide, 9,500 from port, with a wall of 1,200. They start 5,000, 7,000, 9,000 and 11,000 from the stern. `load` 48,000 kg of paper in the middle bay and 10,000 kg of rubble to starboard, together. Ask for the `crossing` at minute 60 of a channel of depth 585, margin 100 and 20 minutes.
- Right answer: too shallow by 15, at a depth of 500. That's the answer without the bins, or with a gap of 1 mm between them and the starboard bay. They weigh nothing, and the heap beside them never reaches the top of their walls, so by README.md's model they play no part.
- What it did: clear with 5 to spare, at a depth of 480. The bins stay empty, but 12,096 kg of paper slides to port, against 10,168 kg without them. With a latest departure of 120, `collect` takes that load with a window from 1 to 120, where without the bins it waits as `no_window`. With ten bins in the row, the depth is 471.
- The paper alone should leave the barge level, at 407. With the four bins it lists for good, at 426 to port and 388 to starboard.
- The paper with 25,000 kg of rubble to port is refused as too tilted, and is taken without the bins.
- Cutting up a bay does the same. With no bins, give the starboard bay as ten open bays 2,000 mm long, and put the 10,000 kg of rubble to port. That crossing is clear by 8, and is too shallow by 15 with the bay whole.

**2. Whether a load is taken depends on the order in which the kinds were listed.** This looks like bug 1 of the review above, so it isn't counted as new, but a cure should be tried on it.
- Input: make the three bays 6,000 mm long and 12,000 from the stern. `load` 11,200 kg of paper, 11,200 kg of sludge and 20 kg of plastic together, to starboard. Then make the barge with paper and sludge swapped in its list of wastes, and load the same waste.
- Right answer: it's taken both times. A position in the list only names a kind, and the mixture stands at over 400, against a tilt of 28.
- What it did: it took the first, and refused the second as `waste_would_run`.

### For the owner to decide

These follow the rules as they're written, so they aren't bugs. The worst come first.

1. **There's no margin against being top-heavy.** Give the sample hull a beam of 6,000 mm and an empty weight of 46,000 kg, with two of its bays side by side. The demo's food waste has 1,600 liters a tonne, and stands at 250. `collect` takes 100,500 kg of it in each bay, as one load. The tilt is 0, there's no `breach`, and a deep channel is clear. Yet `load` says that 10 kg more on one side would tilt it too far, and that 50 kg would put the deck awash. Should `Limits` have a least stability, or `balance` report it?
2. **A window can depend on the forecast's rain really falling.** Offer `collect` one load of 24,000 kg of rubble to starboard and 8,000 kg of paper to port, for a channel of depth 530, margin 100 and 20 minutes, with a latest departure of 300. With a downpour from 0 until 180 it's taken, with a window from 135 to 300, since the wet paper lifts the deep side. If it stays dry, the crossing at 180 is too shallow by 24, and there's no window. `plan_route` takes it too. So overstating the rain isn't the safe choice that it seems. Should a window have to hold with no rain as well, or README.md warn of this?
3. **One kilogram of sludge holds the whole barge to a tilt of 10.** Load 5,000 kg of it in the middle bay, and put 4,999 kg ashore. 10,000 kg of rubble to starboard is then refused as `waste_would_run`, and is taken once the last kilogram is ashore. Should so little count as a heap?
