// Mistakes in what the caller supplied.

import ./limits { Breach }
import ./units { max_tide_gap_minutes, max_wait_minutes }

// A call that fails with one of these has changed nothing.
pub type Problem =
  | bay_off_deck(Size)
  | bay_overlaps(Size)
  | unfit_when_empty(Breach)
  | unknown_bay(Size)
  | unknown_kind(Size)
  | in_the_past
  | shower_backward(Size)
  | tide_out_of_order(Size)
  | no_tide_for(Int)
  | too_far_ahead(Deadline)
  | tide_gap(Size)
  | out_of_range(BadNumber)
  | no_stops
  | not_enough_waste(Shortage)

pub type Deadline = departure | trip_end | advance

// A bay that was asked for more of a kind of waste than it holds.
pub data Shortage { bay: Size, kind: Size }

pub data BadNumber {
  field: Field,
  place: Place,
  value: Int,
  // The position of the route's stop that the number is within, if any.
  stop: Size? = none,
}

// The name of a field, or of a call's own argument. It isn't a Text, so that C never has to free a
// `Problem`.
pub type Field =
  | length_mm
  | beam_mm
  | side_mm
  | empty_kg
  | center_forward_mm
  | center_height_mm
  | max_tilt_mm_per_m
  | min_deck_height_mm
  | max_heap_height_mm
  | from_stern_mm
  | from_port_mm
  | width_mm
  | wall_mm
  | liters_per_tonne
  | repose_mm_per_m
  | absorbs_g_per_kg
  | bay
  | kind
  | kg
  | depth_mm
  | margin_mm
  | minutes
  | minute
  | height_mm
  | from
  | until
  | microns_per_hour
  | now
  | departure
  | latest
  | trip_end
  | minutes_per_load
  | minutes_at_sea

// What a number is part of, with its position if that's in a list. A parcel's second position is
// that of its load, if the call took a list of loads.
pub type Place =
  | argument
  | hull
  | limits
  | bay(Size)
  | waste(Size)
  | parcel(Size, Size?)
  | channel
  | tide(Size)
  | shower(Size)
  | stop

pub fn Place.bad(self, field: Field, value: Int) -> Problem {
  :out_of_range(BadNumber { field, place: self, value })
}

// Has a number that's out of range name the stop that it's within.
pub fn Problem.at_stop(self, stop: Size) -> Problem {
  :out_of_range(number) = self else return self
  :out_of_range(BadNumber { ..number, stop })
}

fn BadNumber.label(self) -> Text {
  field = @field.name
  label = match @place {
    :argument | :stop => field
    :hull => "{field} of the hull"
    :limits => "{field} of the limits"
    :bay(bay) => "{field} of bay {bay}"
    :waste(kind) => "{field} of waste {kind}"
    :parcel(parcel, none) => "{field} of parcel {parcel}"
    :parcel(parcel, some(load)) => "{field} of parcel {parcel} in load {load}"
    :channel => "{field} of the channel"
    :tide(reading) => "{field} of tide reading {reading}"
    :shower(shower) => "{field} of shower {shower}"
  }

  if @stop is some(stop) { "{label} at stop {stop}" } else { label }
}

pub Problem is Shown {
  fn text(self) -> Text {
    match self {
      :bay_off_deck(bay) => "bay {bay} doesn't fit on the deck"
      :bay_overlaps(bay) => "bay {bay} overlaps an earlier one"
      :unfit_when_empty(breach) => "even with no load, {breach}"
      :unknown_bay(bay) => "there's no bay {bay}"
      :unknown_kind(kind) => "there's no waste of kind {kind}"
      :in_the_past => "that minute has already passed"
      :shower_backward(shower) => "shower {shower} ends before it starts"
      :tide_out_of_order(reading) => "tide reading {reading} isn't later than the one before it"
      :no_tide_for(minute) => "the tide table doesn't cover minute {minute}"
      :too_far_ahead(:departure) =>
        "a departure can't be more than {max_wait_minutes} minutes ahead"
      :too_far_ahead(:trip_end) =>
        "the trip's end can't be more than {max_wait_minutes} minutes ahead"
      :too_far_ahead(:advance) =>
        "the barge can't be advanced more than {max_wait_minutes} minutes ahead"
      :tide_gap(reading) =>
        "tide reading {reading} is over {max_tide_gap_minutes} minutes after the one before it"
      :out_of_range(number) => "{number.label()} is out of range: {number.value}"
      :no_stops => "the route has no stops"
      :not_enough_waste(shortage) =>
        "bay {shortage.bay} doesn't hold that much waste of kind {shortage.kind}"
    }
  }
}

// The problem in words, for the operator.
export fn Problem.message(self) -> Text { @text() }
