// Takes a Court and the model through the same steps, and compares them after each.
import ../../post { FakePost, Post, post_to }
import ../listing { adjournment_refusal, refusal_of }
import ./model { Day, FewDays, Ids, Letter, Link, Model, PartyNumber, Setup, SmallLimit }

import adjournment {
  Calendar, Court, HearingId, Move, Notice, Obstacle, PartyId, Refusal, Unsent, Weekday, session,
}
import sim
import time { days_between }

with Post = FakePost {}

// A court starts with five hearings and three parties, and a number wraps around to name one that
// it has.
type HearingNumber = Int where 0 <= it < 8

pub type Step =
  | adjourn(HearingNumber, delay: FewDays)
  | resend
  | wait(FewDays)
  | toggle_post(PartyNumber)
  | toggle_panic(PartyNumber)
  | add_hearing(Day)
  | link(HearingNumber, HearingNumber, gap: FewDays)
  | add_party
  | join(PartyNumber, HearingNumber)
  | join_with_date(PartyNumber, HearingNumber, days_back: FewDays)
  | set_notifier(PartyNumber)
  | mark(PartyNumber, Day, length: FewDays)
  | clear(PartyNumber, Day, length: FewDays)
  | set_limit(SmallLimit?)
  | fix(HearingNumber)
  | release(HearingNumber)
  | next_date(HearingNumber, start: Day)
  | restart(is_reversed: Bool)

// A court and its model, which take each step together.
type Pair {
  court: Court,
  model: Model,
  hearings: List<HearingId> = [],
  parties: List<PartyId> = [],
}

fn Pair.new(setup: Setup) -> Pair {
  var pair = Pair {
    court: Court.new(calendar_of(setup), setup.notice_days),
    model: Model { setup },
  }

  for day in setup.days { pair.add_hearing(day) }
  for party in 0..3 {
    pair.add_party()
    for hearing in 0..5 {
      if setup.is_party[hearing][party] { pair.join(party, hearing) }
    }
  }

  for (party, day) in setup.marks { pair.mark(party % 3, day, day) }
  for predecessor in 0..5 {
    for dependent in 0..5 {
      pair.link(Link { predecessor, dependent, gap: setup.gaps[predecessor][dependent] })
    }
  }

  pair
}

fn calendar_of(setup: Setup) -> Calendar {
  Calendar.new(
    Weekday.all.filter(weekday => setup.sits_on(Int(weekday))),
    holidays: setup.holidays.map(day => setup.date(day)),
    sitting_dates: setup.sitting_days.map(day => setup.date(day)),
  )
}

fn Pair.add_hearing(edit self, day: Int) {
  @hearings.push(@court.add_hearing("{@hearings.size}", @model.setup.date(day)))
  @model.days.push(day)
}

fn Pair.link(edit self, link: Link) {
  (predecessor, dependent) = (@hearings[link.predecessor], @hearings[link.dependent])
  expect refusal_of(() => @court.link(predecessor, dependent, link.gap)) == @model.link(link)
}

fn Pair.add_party(edit self) {
  address = "{@parties.size} Court Square"
  @parties.push(@court.add_party("{@parties.size}", notice => post_to(address, notice)))
  @model.addresses.push(address)
}

// Nothing is owed to a newcomer, and what's owed to someone who joins again stays owed.
fn Pair.join(edit self, party: Int, hearing: Int) {
  @court.join(@parties[party], @hearings[hearing])
  @model.hearings_and_parties.add((hearing, party))
}

fn Pair.join_with_date(edit self, party: Int, hearing: Int, day: Int) {
  date = @model.setup.date(day)
  expect refusal_of(() => @court.join(@parties[party], @hearings[hearing], date))
    == @model.join_with_date(party, hearing, day)
}

fn Pair.mark(edit self, party: Int, first: Int, last: Int) {
  (start, end) = (@model.setup.date(first), @model.setup.date(last))
  if last < first {
    expect @court.mark_days(@parties[party], start, end) fails :ends_before_start
    return
  }

  for day in first..=last { @model.parties_and_marked_days.add((party, day)) }
  clashes = @court.mark_days(@parties[party], start, end)
    .map(id => @hearings.find(id) else panic("it's one of the hearings"))
  expect clashes.map(number => @model.days[number]).is_sorted()
  expect clashes.sorted() == @model.numbers().filter(number => {
    @model.hearings_and_parties.has((number, party)) and first <= @model.days[number] <= last
  })
}

fn Pair.clear(edit self, party: Int, first: Int, last: Int) {
  setup = @model.setup
  expect refusal_of(() => @court.clear_days(@parties[party], setup.date(first), setup.date(last)))
    == if last < first { Refusal.ends_before_start } else { none }
  for day in first..=last { @model.parties_and_marked_days.swap_remove((party, day)) }
}

fn Pair.set_limit(edit self, limit: SmallLimit?) {
  @court.set_daily_limit(limit)
  @model.limit = limit
}

fn Pair.fix(edit self, hearing: Int) {
  @court.fix(@hearings[hearing])
  @model.fixed.add(hearing)
}

fn Pair.release(edit self, hearing: Int) {
  @court.release(@hearings[hearing])
  @model.fixed.swap_remove(hearing)
}

fn Pair.set_notifier(edit self, party: Int) {
  address = "care of {@model.addresses[party]}"
  @court.set_notifier(@parties[party], notice => post_to(address, notice))
  @model.addresses[party] = address
}

fn Pair.toggle_post(edit self, party: Int) {
  address = @model.addresses[party]
  if not @model.down.swap_remove(address) { @model.down.add(address) }
  Post.down = @model.down
}

// A notifier panics while the replies from its address are garbled.
fn Pair.toggle_panic(edit self, party: Int) {
  address = @model.addresses[party]
  if not @model.garbled.swap_remove(address) { @model.garbled.add(address) }
  Post.garbled = @model.garbled
}

// Rebuilds the court, and leaves the model alone, since a restart must make no difference. In
// reverse order, the hearings and parties get other ids.
fn Pair.restart(edit self, is_reversed: Bool) {
  var court = Court.new(@court.calendar, @court.notice_days)
  court.set_daily_limit(@court.daily_limit)
  var hearings = copy @hearings, parties = copy @parties
  for number in numbers_below(hearings.size, is_reversed) {
    listed = @court.hearing(@hearings[number]) else panic("no hearing is lost")
    hearings[number] = court.add_hearing(listed.title, listed.date)
    if @court.is_fixed(@hearings[number]) { court.fix(hearings[number]) }
  }

  for number in numbers_below(@model.links.size, is_reversed) {
    link = @model.links[number]
    court.link(hearings[link.predecessor], hearings[link.dependent], link.gap)
  }

  for party in numbers_below(parties.size, is_reversed) {
    address = @model.addresses[party]
    parties[party] = court.add_party("{party}", notice => post_to(address, notice))
    for span in @court.marked_days(@parties[party]) {
      _ = court.mark_days(parties[party], span.first, span.last)
    }

    for hearing in 0..hearings.size {
      if @court.known_date(@hearings[hearing], @parties[party]) is some(known_date) {
        court.join(parties[party], hearings[hearing], known_date)
      }
    }
  }

  @court = court
  @hearings = hearings
  @parties = parties
}

fn numbers_below(count: Size, is_reversed: Bool) -> List<Int> {
  List.filled_by(count, at => if is_reversed { count - 1 - at } else { at })
}

fn Pair.adjourn(edit self, hearing: Int, day: Int) {
  verdict = @model.verdict(hearing, day, Ids { hearings: @hearings, parties: @parties })
  if @model.would_spare_the_fixed(hearing, day) is some(days) { expect verdict == :succeeds(days) }
  match verdict {
    :succeeds(days) => @expect_moves(hearing, day, days)
    :refused(reasons) => expect reasons.has(@refusal(hearing, day))
    :refused_as_with_no_limit(reasons) => {
      refusal = @refusal(hearing, day)
      expect reasons.has(refusal) and @refusal_with_no_limit(hearing, day) == refusal
    }
  }
}

// Returns why the court refuses an adjournment, which its preview has to say too.
fn Pair.refusal(edit self, hearing: Int, day: Int) -> Refusal {
  setup = @model.setup
  adjournment_refusal(edit @court, @hearings[hearing], setup.date(day), setup.date(@model.today))
}

// Lifts the court's limit for just long enough to ask.
fn Pair.refusal_with_no_limit(edit self, hearing: Int, day: Int) -> Refusal {
  @court.set_daily_limit(none)
  refusal = @refusal(hearing, day)
  @court.set_daily_limit(@model.limit)
  refusal
}

// Adjourns a hearing in both, which has to leave the hearings on `days`.
fn Pair.expect_moves(edit self, hearing: Int, day: Int, days: List<Int>) {
  id = @hearings[hearing]
  date = @model.setup.date(day)
  today = @model.setup.date(@model.today)
  @model.expect_rules_kept(hearing, days)
  old_days = copy @model.days
  moved = @model.move_to(days)
  expected_unsent = @model.send(moved)
  previewed = @court.preview(id, date, today)
  outcome = @court.adjourn(id, date, today)
  expect (outcome is :all_sent(_)) == expected_unsent.is_empty()
  if outcome is :some_unsent(_, unsent) { expect @letters_in(unsent) == expected_unsent }

  moves = match outcome {
    :all_sent(moves) | :some_unsent(moves, _) => moves
  }

  expect previewed == moves
  expect moves.size == moved.size and moves.map(move => move.new_date).is_sorted()
  for number in moved {
    expect moves.has(Move {
      hearing: @hearings[number],
      old_date: @model.setup.date(old_days[number]),
      new_date: @model.hearing(number).date,
    })
  }
}

fn Pair.next_date(self, hearing: Int, start: Int) {
  setup = @model.setup
  expect @court.next_date(@hearings[hearing], setup.date(start), setup.date(@model.today))
    == @model.next_day(hearing, start).map(day => setup.date(day))
}

fn Pair.resend(edit self) {
  unsent = @court.resend(@model.setup.date(@model.today))
  expect @letters_in(unsent) == @model.send(@model.numbers())
}

// Hearings and parties are named by their numbers.
fn Pair.letter_of(self, notice: Notice) -> Letter {
  hearing = notice.title.to_int() else panic("a title is a number")
  party = notice.party_name.to_int() else panic("a name is a number")
  (hearing, party, @model.setup.day_of(notice.old_date), @model.setup.day_of(notice.new_date))
}

fn Pair.letters_in(self, unsent: [Unsent]) -> List<(Letter, Obstacle)> {
  unsent.map(it => (@letter_of(it.notice), it.obstacle)).sorted_by(it => it.0)
}

fn Pair.take_step(edit self, step: Step) {
  (hearing_count, party_count) = (@hearings.size, @parties.size)
  match step {
    :adjourn(number, delay) => {
      hearing = number % hearing_count
      @adjourn(hearing, @model.setup.at_most_last(@model.days[hearing] + delay - 1))
    }
    :resend => @resend()
    :wait(days) => @model.today = @model.setup.at_most_last(@model.today + days)
    :toggle_post(party) => @toggle_post(party % party_count)
    :toggle_panic(party) => @toggle_panic(party % party_count)
    :add_hearing(day) => @add_hearing(day)
    :link(first, second, gap) =>
      @link(Link { predecessor: first % hearing_count, dependent: second % hearing_count, gap })
    :add_party => @add_party()
    :join(party, hearing) => @join(party % party_count, hearing % hearing_count)
    :join_with_date(party, number, days_back) => {
      hearing = number % hearing_count
      day = @model.setup.at_most_last(@model.days[hearing] + 1 - days_back)
      @join_with_date(party % party_count, hearing, day)
    }
    :set_notifier(party) => @set_notifier(party % party_count)
    :mark(party, first, length) =>
      @mark(party % party_count, first, @model.setup.at_most_last(first + length - 1))
    :clear(party, first, length) =>
      @clear(party % party_count, first, @model.setup.at_most_last(first + length - 1))
    :set_limit(limit) => @set_limit(limit)
    :fix(hearing) => @fix(hearing % hearing_count)
    :release(hearing) => @release(hearing % hearing_count)
    :next_date(hearing, start) => @next_date(hearing % hearing_count, start)
    :restart(is_reversed) => @restart(is_reversed)
  }
}

// The first `sent_before` notices were checked at earlier steps, and may have an earlier court's
// ids.
fn Pair.expect_agreement(self, sent_before: Size) {
  setup = @model.setup
  for number, id in @hearings {
    expect @court.hearing(id) == @model.hearing(number)
    expect @court.is_fixed(id) == @model.fixed.has(number)
    for party, party_id in @parties {
      expect @court.known_date(id, party_id)
        == @model.known_day(number, party).map(day => setup.date(day))
    }
  }

  expect @court.daily_limit == @model.limit
  var marked = List<(Int, Int)>()
  for party, party_id in @parties {
    for span in @court.marked_days(party_id) {
      for day in setup.day_of(span.first)..=setup.day_of(span.last) { marked.push((party, day)) }
    }
  }

  expect marked == @model.parties_and_marked_days.keys().sorted()

  sent = Post.sent.map(
    ((address, notice)) => (@letter_of(notice), address, setup.day_of(notice.issued_on))
  )

  expect sent.sorted() == @model.sent.sorted() and Post.send.calls.size == @model.attempts
  for (_, notice) in Post.sent[sent_before..] {
    (hearing, party, _, _) = @letter_of(notice)
    expect notice.hearing == @hearings[hearing] and notice.party == @parties[party]
    expect days_between(notice.issued_on, notice.new_date) >= setup.notice_days
  }
}

// The last resend brings to light any notice that's wrongly owed, or that has been lost.
pub fn compare(setup: Setup, steps: List<Step>) {
  session(() => {
    var pair = Pair.new(setup)
    for step in steps + [Step.resend] {
      // A step may call the notifier of each party to each hearing.
      if not pair.model.garbled.is_empty() {
        sim.allow_panics(pair.model.hearings_and_parties.size)
      }

      sent_before = Post.sent.size
      pair.take_step(step)
      pair.expect_agreement(sent_before)
      expect Post.sent[sent_before..].map(((_, notice)) => notice.new_date).is_sorted()
    }
  })
}

test "a court agrees with the model" (setup: Setup, steps: List<Step>) { compare(setup, steps) }
