// Compares a Court with a slow model that's written from the spec, and counts days as Ints.
import ../dates { last_date, march }
import ../post { FakePost, Post, post_to }

import adjournment {
  Calendar, Court, Hearing, HearingId, Notice, Refusal, Unsent, Weekday, session,
}
import time { Date, days_between }

with Post = FakePost {}

// The ranges are small so that links, dates and parties often overlap.
type HearingNumber = Int where 0 <= it < 5
type PartyNumber = Int where 0 <= it < 3
type FewDays = Int where 0 <= it <= 9
type Day = Int where 1 <= it <= 40

data Link { predecessor: HearingNumber, dependent: HearingNumber, gap: FewDays }

// The last two are set in the final weeks of 9999, where a calendar soon runs out of court days.
table Era     | last_day: Int? | sits_weekly: Bool {
  this_year   | none           | true
  last_weeks  | 40             | true
  listed_only | 40             | false
}

data Setup {
  era: Era,
  closed_weekdays: List<FewDays>,
  sitting_days: List<Day>,
  holidays: List<Day>,
  notice_days: FewDays,
  days: [FewDays; 5],
  gaps: [[FewDays; 5]; 5],
  is_party: [[Bool; 3]; 5],
}

type Step = adjourn(HearingNumber, FewDays) | resend | wait(FewDays) | toggle_post(PartyNumber)

// A hearing, a party, the old day and the new day.
type Letter = (Int, Int, Int, Int)

type Model {
  setup: Setup,
  days: List<Int>,
  links: List<Link> = [],
  today: Int = 0,
  is_down: [Bool; 3] = [false; 3],
  owed: List<Letter> = [],
  sent: List<Letter> = [],
}

// Day 1 is a Monday in every era.
fn Setup.date(self, day: Int) -> Date {
  last_day = @era.last_day else return march(day)
  last_date.plus_days(day - last_day) else panic("the day is past the end of the calendar")
}

fn Setup.day_of(self, date: Date) -> Int { days_between(@date(0), date) }

fn Setup.is_past_the_end(self, day: Int) -> Bool { @era.last_day is some(last) and day > last }

fn Setup.at_most_last(self, day: Int) -> Int { min(day, @era.last_day else day) }

// Weekday 0 is Monday, when a court that sits weekly always does.
fn Setup.sits_on(self, weekday: Int) -> Bool {
  @era.sits_weekly and (weekday == 0 or not @closed_weekdays.any(closed => closed == weekday))
}

fn Setup.calendar(self) -> Calendar {
  Calendar.new(
    Weekday.all.filter(weekday => @sits_on(Int(weekday))),
    holidays: @holidays.map(day => @date(day)),
    sitting_dates: @sitting_days.map(day => @date(day)),
  )
}

fn Model.is_court_day(self, day: Int) -> Bool {
  (@setup.sits_on((day - 1).floor_mod(7)) or @setup.sitting_days.any(listed => listed == day))
    and not @setup.holidays.any(holiday => holiday == day)
}

fn Model.hearing(self, number: Int) -> Hearing {
  Hearing { title: "{number}", date: @setup.date(@days[number]) }
}

fn Model.date_refusal(self, hearing: Int, day: Int) -> Refusal? {
  if day <= @days[hearing] { return :not_later(@hearing(hearing).date) }
  if not @is_court_day(day) { return :not_a_court_day }
  if day - @today < @setup.notice_days { return :too_little_notice(@setup.notice_days) }
  none
}

fn Model.link(edit self, link: Link) -> Refusal? {
  if link.predecessor == link.dependent { return :follows_itself }
  days_apart = @days[link.dependent] - @days[link.predecessor]
  if days_apart < link.gap { return :gap_not_kept(days_apart, link.gap) }
  @links.push(link)
  none
}

// Moves one hearing by one court day at a time, until no link is broken. One that has no court day
// left ends up past the end of the calendar.
fn Model.days_after(self, hearing: Int, day: Int) -> List<Int> {
  var days = copy @days
  days[hearing] = day
  while @links.first_where(it => days[it.dependent] - days[it.predecessor] < it.gap) is some(link) {
    var next = days[link.dependent] + 1
    while not @is_court_day(next) and not @setup.is_past_the_end(next) { next += 1 }
    days[link.dependent] = next
  }

  days
}

// Returns the hearings that moved.
fn Model.move_to(edit self, take days: List<Int>) -> List<Int> {
  old_days = replace(edit @days, days)
  moved = [0, 1, 2, 3, 4].filter(number => @days[number] != old_days[number])
  for number in moved {
    for party in 0..3 {
      if not @setup.is_party[number][party] { continue }
      old_day = @owed.first_where(it => it.0 == number and it.1 == party).map(it => it.2)
        else old_days[number]
      @owed.retain(it => it.0 != number or it.1 != party)
      @owed.push((number, party, old_day, @days[number]))
    }
  }

  moved
}

// Sends what's owed for `hearings`, and returns what it couldn't.
fn Model.send(edit self, hearings: [Int]) -> List<Letter> {
  due = @owed.filter(it => hearings.has(it.0))
  posted = due.filter(it => not @is_down[it.1] and it.3 - @today >= @setup.notice_days)
  @sent.extend(posted)
  @owed.retain(it => not posted.has(it))
  due.filter(it => not posted.has(it)).sorted()
}

// Hearings and parties are named by their numbers.
fn Setup.letter_of(self, notice: Notice) -> Letter {
  hearing = notice.title.to_int() else panic("a title is a number")
  party = notice.party_name.to_int() else panic("a name is a number")
  (hearing, party, @day_of(notice.old_date), @day_of(notice.new_date))
}

fn Setup.letters_in(self, unsent: [Unsent]) -> List<Letter> {
  unsent.map(it => @letter_of(it.notice)).sorted()
}

fn refusal_of(call: fn() fails Refusal) -> Refusal? {
  call() catch refusal { return refusal }
  none
}

// Gives the court its hearings, parties and links, and gives the model the links that it accepts.
fn fill(edit court: Court, edit model: Model) -> List<HearingId> {
  ids = List.filled_by(5, number => court.add_hearing("{number}", model.hearing(number).date))
  for number in 0..3 {
    party = court.add_party("{number}", notice => post_to("{number}", notice))
    for hearing, id in ids {
      if model.setup.is_party[hearing][number] { court.join(party, id) }
    }
  }

  for predecessor in 0..5 {
    for dependent in 0..5 {
      gap = model.setup.gaps[predecessor][dependent]
      expect refusal_of(() => court.link(ids[predecessor], ids[dependent], gap))
        == model.link(Link { predecessor, dependent, gap })
    }
  }

  ids
}

fn adjourn_both(edit court: Court, edit model: Model, ids: [HearingId], hearing: Int, day: Int) {
  id = ids[hearing]
  date = model.setup.date(day)
  today = model.setup.date(model.today)
  preview_refusal = refusal_of(() => { _ = court.preview(id, date, today) })
  if model.date_refusal(hearing, day) is some(refusal) {
    expect preview_refusal == refusal
    expect refusal_of(() => { _ = court.adjourn(id, date, today) }) == refusal
    return
  }

  // If several hearings have no court day left, the refusal may name any of them.
  days = model.days_after(hearing, day)
  stranded = [0, 1, 2, 3, 4].filter(number => model.setup.is_past_the_end(days[number]))
  if not stranded.is_empty() {
    expect stranded.any(number => preview_refusal == Refusal.no_court_day(model.hearing(number)))
    expect refusal_of(() => { _ = court.adjourn(id, date, today) }) == preview_refusal
    return
  }

  old_days = copy model.days
  moved = model.move_to(days)
  expected_unsent = model.send(moved)
  previewed = court.preview(id, date, today)
  outcome = court.adjourn(id, date, today)
  expect (outcome is :all_sent(_)) == expected_unsent.is_empty()
  if outcome is :some_unsent(_, unsent) { expect model.setup.letters_in(unsent) == expected_unsent }

  moves = match outcome {
    :all_sent(moves) | :some_unsent(moves, _) => moves
  }

  expect previewed == moves
  expect moves.size == moved.size and moves.map(move => move.new_date).is_sorted()
  for number in moved {
    expect moves.has(adjournment.Move {
      hearing: ids[number],
      old_date: model.setup.date(old_days[number]),
      new_date: model.hearing(number).date,
    })
  }
}

test "a court agrees with the model" (setup: Setup, steps: List<Step>) {
  session(() => {
    var model = Model { setup, days: setup.days.map(day => Int(day)) }
    var court = Court.new(setup.calendar(), setup.notice_days)
    ids = fill(edit court, edit model)
    for step in steps {
      match step {
        :adjourn(hearing, delay) => {
          day = setup.at_most_last(model.days[hearing] + delay - 1)
          adjourn_both(edit court, edit model, ids, hearing, day)
        }
        :resend => expect setup.letters_in(court.resend(setup.date(model.today)))
          == model.send([0, 1, 2, 3, 4])
        :wait(days) => model.today = setup.at_most_last(model.today + days)
        :toggle_post(party) => {
          model.is_down[party] = not model.is_down[party]
          if not Post.down.swap_remove("{party}") { Post.down.add("{party}") }
        }
      }

      for number, id in ids { expect court.hearing(id) == model.hearing(number) }
      expect Post.sent.map(((_, notice)) => setup.letter_of(notice)).sorted() == model.sent.sorted()
    }

    expect Post.sent.all(((address, notice)) => address == notice.party_name)
    expect Post.sent.all(
      ((_, notice)) => days_between(notice.issued_on, notice.new_date) >= setup.notice_days
    )
  })
}
