// Mistakes in what the caller supplied.

import ./limits { Breach }

// A call that fails with one of these has changed nothing.
pub type Problem =
  | bay_off_deck(Size)
  | bay_overlaps(Size)
  | unfit_when_empty(Breach)
  | unknown_bay(Size)
  | unknown_kind(Size)
  | in_the_past
  | shower_backward(Size)

pub Problem is Shown {
  fn text(self) -> Text {
    match self {
      :bay_off_deck(bay) => "bay {bay} doesn't fit on the deck"
      :bay_overlaps(bay) => "bay {bay} overlaps an earlier one"
      :unfit_when_empty(breach) => "even with no load, {breach}"
      :unknown_bay(bay) => "there's no bay {bay}"
      :unknown_kind(kind) => "there's no waste of kind {kind}"
      :in_the_past => "that minute has already passed"
      :shower_backward(shower) => "shower {shower} ends before it starts"
    }
  }
}

// The problem in words, for the operator.
export fn Problem.message(self) -> Text { @text() }
