// Mistakes in what the caller supplied.

import ./limits { Breach }
import ./units { max_tide_gap_minutes, max_wait_minutes }

// A call that fails with one of these has changed nothing.
pub type Problem =
  | bay_off_deck(Size)
  | bay_overlaps(Size)
  | unfit_when_empty(Breach)
  | unknown_bay(Size)
  | unknown_kind(Size)
  | in_the_past
  | shower_backward(Size)
  | tide_out_of_order(Size)
  | no_tide_for(Int)
  | too_far_ahead
  | tide_gap(Size)

pub Problem is Shown {
  fn text(self) -> Text {
    match self {
      :bay_off_deck(bay) => "bay {bay} doesn't fit on the deck"
      :bay_overlaps(bay) => "bay {bay} overlaps an earlier one"
      :unfit_when_empty(breach) => "even with no load, {breach}"
      :unknown_bay(bay) => "there's no bay {bay}"
      :unknown_kind(kind) => "there's no waste of kind {kind}"
      :in_the_past => "that minute has already passed"
      :shower_backward(shower) => "shower {shower} ends before it starts"
      :tide_out_of_order(reading) => "tide reading {reading} isn't later than the one before it"
      :no_tide_for(minute) => "the tide table doesn't cover minute {minute}"
      :too_far_ahead => "a departure can't be more than {max_wait_minutes} minutes ahead"
      :tide_gap(reading) =>
        "tide reading {reading} is over {max_tide_gap_minutes} minutes after the one before it"
    }
  }
}

// The problem in words, for the operator.
export fn Problem.message(self) -> Text { @text() }
