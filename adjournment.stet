// Adjourns a court hearing, moves the hearings that depend on it, and tells their parties in time.

pub module

import ./calendar
import ./cascade { Adjournment }
import ./schedule { NewDates, Schedule, date_of }

import time { Date, days_between }

pub type Calendar = calendar.Calendar
pub type Days = calendar.Days
pub type Weekday = calendar.Weekday
pub type Hearing = schedule.Hearing
pub type HearingId = schedule.HearingId
pub type Move = cascade.Move
pub type Refusal = schedule.Refusal

pub type Court {
  pub readonly calendar: Calendar,
  pub readonly notice_days: Days,
  schedule: Schedule = Schedule.new(),
}

// `notice_days` is the statutory minimum from the day that a notice is sent to its hearing.
pub fn Court.new(take calendar: Calendar, notice_days: Days) -> Court {
  Court { calendar, notice_days }
}

// Records a hearing as it's listed now. Its date doesn't have to be a court day.
pub fn Court.add_hearing(edit self, take title: Text, date: Date) -> HearingId {
  @schedule.add(Hearing { title, date })
}

pub fn Court.hearing(self, id: HearingId) -> read Hearing? { try @schedule.hearings.get(id) }

// Keeps `dependent` at least `gap` days after `predecessor`, which it has to be already.
pub fn Court.link(edit self, predecessor: HearingId, dependent: HearingId, gap: Days)
    fails Refusal {
  @schedule.link(predecessor, dependent, gap)
}

// Returns the moves that `adjourn` would make, in order of their new dates, and changes nothing.
pub fn Court.preview(self, hearing: HearingId, new_date: Date, today: Date) -> List<Move>
    fails Refusal {
  list_moves(@schedule, @adjournment(hearing, new_date).plan(today, @notice_days))
}

// Moves `hearing` to `new_date`, and the hearings that depend on it as far as they have to go.
pub fn Court.adjourn(edit self, hearing: HearingId, new_date: Date, today: Date) -> List<Move>
    fails Refusal {
  claim if fails { identical(@schedule, old @schedule) }
  claim if succeeds {
    @hearing(hearing) is some(adjourned) and adjourned.date == new_date
  }

  claim identical(@schedule.gaps, old @schedule.gaps)

  // No hearing is lost, and one that moves goes to a later court day that leaves time for notice.
  claim every id: HearingId {
    if (old self).hearing(id) is some(before) {
      @hearing(id) is some(after)
        and (after.date == before.date
          or (days_between(before.date, after.date) > 0
            and @calendar.is_court_day(after.date)
            and days_between(today, after.date) >= @notice_days))
    }
  }

  // If any dates would keep the rules, it succeeds, and puts no hearing later than they would.
  claim every other: NewDates {
    if (old self).adjournment(hearing, new_date).allows(other)
        and days_between(today, new_date) >= @notice_days {
      succeeds and every id: HearingId {
        if @hearing(id) is some(after) {
          days_between(after.date, date_of(old @schedule, other, id)) >= 0
        }
      }
    }
  }

  new_dates = @adjournment(hearing, new_date).plan(today, @notice_days)
  moves = list_moves(@schedule, new_dates)
  @schedule.move_all(new_dates)
  moves
}

fn Court.adjournment(self, hearing: HearingId, date: Date) -> Adjournment {
  Adjournment { schedule: @schedule, calendar: @calendar, hearing, date }
}

fn list_moves(schedule: Schedule, new_dates: NewDates) -> List<Move> {
  var moves = new_dates.map((hearing, new_date) => Move {
    hearing,
    old_date: schedule.hearings.at(hearing).date,
    new_date,
  })

  moves.sort_by(move => move.new_date)
  moves
}
