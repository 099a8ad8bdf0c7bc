// The words that an operator reads, and acts on.

import /barge { Refusal }
import /src/limits { Breach }
import /src/obstacle { Obstacle, RefusedLoad, TimedBreach }
import /src/problem { Problem, Shortage }

test "each breach has its own words" {
  expect Breach.upset(:unstable).message() == "the barge is top-heavy"
  expect Breach.upset(:awash).message() == "the deck is awash"
  expect Breach.upset(:corner_lifted).message() == "a corner lifts out of the water"
  expect Breach.too_tilted.message() == "the barge tilts too far"
  expect Breach.deck_too_low.message() == "the deck is too near the water"
  expect Breach.heap_too_high.message() == "a heap is too high"
  expect Breach.waste_would_run.message() == "waste would run across the deck"
}

test "a refusal names its breach, and says if the rain is to blame" {
  expect Refusal.over_limit(:deck_too_low).message() == "with it, the deck is too near the water"
  expect Refusal.over_limit_when_wet(:too_tilted).message()
    == "with it and the rain, the barge tilts too far"
  expect Refusal.no_window.message() == "with it, the channel is too shallow at every departure"
}

test "an obstacle says where or when it's met" {
  expect Obstacle.refused(RefusedLoad { stop: 1, load: 2, breach: :heap_too_high }).message()
    == "load 2 of stop 1 is refused because a heap is too high"
  expect Obstacle.over_limit(TimedBreach { breach: :too_tilted, minute: 253 }).message()
    == "at minute 253, the barge tilts too far"
  expect Obstacle.no_departure(1).message() == "stop 1 has no departure"
}

test "each problem says what to correct" {
  expect Problem.bay_off_deck(1).message() == "bay 1 doesn't fit on the deck"
  expect Problem.bay_overlaps(2).message() == "bay 2 overlaps an earlier one"
  expect Problem.unfit_when_empty(:too_tilted).message()
    == "even with no load, the barge tilts too far"
  expect Problem.unknown_bay(3).message() == "there's no bay 3"
  expect Problem.unknown_kind(4).message() == "there's no waste of kind 4"
  expect Problem.in_the_past.message() == "that minute has already passed"
  expect Problem.shower_backward(5).message() == "shower 5 ends before it starts"
  expect Problem.tide_out_of_order(6).message()
    == "tide reading 6 isn't later than the one before it"
  expect Problem.no_tide_for(7).message() == "the tide table doesn't cover minute 7"
  expect Problem.too_far_ahead(:departure).message()
    == "a departure can't be more than 44640 minutes ahead"
  expect Problem.too_far_ahead(:trip_end).message()
    == "the trip's end can't be more than 44640 minutes ahead"
  expect Problem.too_far_ahead(:advance).message()
    == "the barge can't be advanced more than 44640 minutes ahead"
  expect Problem.tide_gap(8).message()
    == "tide reading 8 is over 60 minutes after the one before it"
  expect Problem.no_stops.message() == "the route has no stops"
  expect Problem.not_enough_waste(Shortage { bay: 1, kind: 2 }).message()
    == "bay 1 doesn't hold that much waste of kind 2"
}
