// The date that a party can join a hearing with, and the reasons for refusing one.
import time { Date }

// Why a party can't have last been given the date that they joined with.
pub type WrongDate = after_hearing(listed: Date) | not_as_given(known_date: Date)

WrongDate is Shown {
  fn text(self) -> Text {
    match self {
      :after_hearing(listed) =>
        "a party can't have been given a date after {listed}, when the hearing is listed now"
      :not_as_given(known_date) => "the party has joined already, and was last given {known_date}"
    }
  }
}

// A Date, or NoDate. With a `Date?` in its place, every `join` could fail in the new ways, and a
// caller that gives no date and matches each case of Refusal would no longer compile.
pub trait LastGiven {
  type Failure
  date(self) -> Date?
  check(self, listed: Date, known_date: Date?) fails Self.Failure
}

pub Date is LastGiven {
  fn date(self) -> Date? { self }

  fn check(self, listed: Date, known_date: Date?) fails WrongDate {
    if self > listed { fail :after_hearing(listed) }
    if known_date is some(known) and known != self { fail :not_as_given(known) }
  }
}
