// Hearings, their dates and the gaps that they have to keep. Nothing here sends a notice.
import idmap { Id, IdMap, ManyToMany }
import time { Date, days_between }
import ./calendar { Days }

pub data Hearing { title: Text, date: Date }
pub type HearingId = Id<Hearing>

// Why a change wasn't made.
pub type Refusal =
  | unknown_hearing
  | follows_itself
  | gap_not_kept(days_apart: Int, gap: Days)
  | no_court_day(dependent: Hearing)

Refusal is Shown {
  fn text(self) -> Text {
    match self {
      :unknown_hearing => "the court has no such hearing"
      :follows_itself => "a hearing can't follow itself"
      :gap_not_kept(days_apart, gap) =>
        "the gap in days has to be at least {gap}, and the listed dates make it {days_apart}"
      :no_court_day(dependent) => "the calendar has no court day late enough for {dependent.title}"
    }
  }
}

pub type Schedule {
  pub readonly hearings: IdMap<Hearing> = IdMap.new(),

  // From each predecessor to each hearing that depends on it.
  pub readonly gaps: ManyToMany<Hearing, Hearing, Days> = ManyToMany.new(),
}
  claim @gaps.joins(@hearings, @hearings)

  // A hearing always follows each of its predecessors by at least the required gap.
  claim every predecessor: HearingId {
    every dependent: HearingId {
      if @gaps.get(predecessor, dependent) is some(gap) {
        days_between(@hearings.at(predecessor).date, @hearings.at(dependent).date) >= gap
      }
    }
  }

pub fn Schedule.new() -> Schedule { Schedule {} }

pub fn Schedule.add(edit self, take hearing: Hearing) -> HearingId { @hearings.add(hearing) }

// Two links between the same hearings both have to hold, so the longer gap is kept.
pub fn Schedule.link(edit self, predecessor: HearingId, dependent: HearingId, gap: Days) {
  claim if succeeds {
    @gaps.get(predecessor, dependent) is some(kept) and kept >= gap
  }

  claim if fails { identical(self, old self) }
  claim identical(@hearings, old @hearings)

  // No link is dropped or shortened.
  claim every first: HearingId {
    every second: HearingId {
      if (old @gaps).get(first, second) is some(earlier) {
        @gaps.get(first, second) is some(kept) and kept >= earlier
      }
    }
  }

  first = @hearings.get(predecessor) else fail Refusal.unknown_hearing
  second = @hearings.get(dependent) else fail Refusal.unknown_hearing
  if predecessor == dependent { fail Refusal.follows_itself }

  // This also refuses a circle of links that no dates could satisfy.
  days_apart = days_between(first.date, second.date)
  if days_apart < gap { fail Refusal.gap_not_kept(days_apart, gap) }

  if not @gaps.add(predecessor, dependent, gap) {
    edit kept = @gaps.at(predecessor, dependent)
    kept = max(kept, gap)
  }
}
