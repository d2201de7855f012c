// Compares a Court with a slow model that's written from the spec, and counts days as Ints.
import ../dates { last_date, march }
import ../post { FakePost, Post, panic_reason, post_to }

import adjournment {
  Calendar, Court, Hearing, HearingId, Notice, Obstacle, PartyId, Refusal, Unsent, Weekday, session,
}
import random
import sim
import time { Date, days_between }

with Post = FakePost {}

// The ranges are small so that links, dates and parties often overlap. A court starts with five
// hearings and three parties, and a number wraps around to name one that it has.
type HearingNumber = Int where 0 <= it < 8
type PartyNumber = Int where 0 <= it < 5
type FewDays = Int where 0 <= it <= 9
type Day = Int where 1 <= it <= 40
type SmallLimit = Int where 1 <= it <= 3

data Link { predecessor: Int, dependent: Int, gap: FewDays }

// The last two are set in the final weeks of 9999, where a calendar soon runs out of court days.
table Era     | last_day: Int? | sits_weekly: Bool {
  this_year   | none           | true
  last_weeks  | 40             | true
  listed_only | 40             | false
}

data Setup {
  era: Era,
  closed_weekdays: List<FewDays>,
  sitting_days: List<Day>,
  holidays: List<Day>,
  notice_days: FewDays,
  days: [FewDays; 5],
  gaps: [[FewDays; 5]; 5],
  is_party: [[Bool; 3]; 5],
  marks: List<(PartyNumber, Day)>,
}

type Step =
  | adjourn(HearingNumber, delay: FewDays)
  | resend
  | wait(FewDays)
  | toggle_post(PartyNumber)
  | toggle_panic(PartyNumber)
  | add_hearing(Day)
  | link(HearingNumber, HearingNumber, gap: FewDays)
  | add_party
  | join(PartyNumber, HearingNumber)
  | join_with_date(PartyNumber, HearingNumber, days_back: FewDays)
  | set_notifier(PartyNumber)
  | mark(PartyNumber, Day, length: FewDays)
  | clear(PartyNumber, Day, length: FewDays)
  | set_limit(SmallLimit?)
  | fix(HearingNumber)
  | release(HearingNumber)
  | next_date(HearingNumber, start: Day)
  | restart(is_reversed: Bool)

// A hearing, a party, the old day and the new day.
type Letter = (Int, Int, Int, Int)

type Model {
  setup: Setup,
  days: List<Int> = [],
  links: List<Link> = [],
  addresses: List<Text> = [],
  hearings_and_parties: Set<(Int, Int)> = Set(),
  parties_and_marked_days: Set<(Int, Int)> = Set(),
  limit: SmallLimit? = none,
  fixed: Set<Int> = Set(),
  today: Int = 0,
  down: Set<Text> = Set(),
  garbled: Set<Text> = Set(),
  owed: List<Letter> = [],
  attempts: Int = 0,

  // Each letter, with its address and the day on which it was sent.
  sent: List<(Letter, Text, Int)> = [],
}

// Day 1 is a Monday in every era.
fn Setup.date(self, day: Int) -> Date {
  last_day = @era.last_day else return march(day)
  last_date.plus_days(day - last_day) else panic("the day is past the end of the calendar")
}

fn Setup.day_of(self, date: Date) -> Int { days_between(@date(0), date) }

fn Setup.is_past_the_end(self, day: Int) -> Bool { @era.last_day is some(last) and day > last }

fn Setup.at_most_last(self, day: Int) -> Int { min(day, @era.last_day else day) }

// Weekday 0 is Monday, when a court that sits weekly always does.
fn Setup.sits_on(self, weekday: Int) -> Bool {
  @era.sits_weekly and (weekday == 0 or not @closed_weekdays.any(closed => closed == weekday))
}

fn Setup.calendar(self) -> Calendar {
  Calendar.new(
    Weekday.all.filter(weekday => @sits_on(Int(weekday))),
    holidays: @holidays.map(day => @date(day)),
    sitting_dates: @sitting_days.map(day => @date(day)),
  )
}

fn Model.is_court_day(self, day: Int) -> Bool {
  (@setup.sits_on((day - 1).floor_mod(7)) or @setup.sitting_days.any(listed => listed == day))
    and not @setup.holidays.any(holiday => holiday == day)
}

fn Model.numbers(self) -> List<Int> { List.filled_by(@days.size, number => number) }

fn Model.hearing(self, number: Int) -> Hearing {
  Hearing { title: "{number}", date: @setup.date(@days[number]) }
}

fn Model.date_refusal(self, hearing: Int, day: Int) -> Refusal? {
  if day <= @days[hearing] { return :not_later(@hearing(hearing).date) }
  if not @is_court_day(day) { return :not_a_court_day }
  if day - @today < @setup.notice_days { return :too_little_notice(@setup.notice_days) }
  none
}

// The hearing, and all that follow it through any number of links.
fn Model.followers(self, hearing: Int) -> Set<Int> {
  var found = Set.of([hearing])
  while @links.first_where(it => found.has(it.predecessor) and not found.has(it.dependent))
      is some(link) {
    found.add(link.dependent)
  }

  found
}

fn Model.circle(self, hearing: Int) -> List<Int> {
  @followers(hearing).keys().filter(other => @followers(other).has(hearing))
}

// The hearing itself if it's fixed, or else the fixed hearings that would have to go with it.
fn Model.holding(self, hearing: Int) -> List<Int> {
  if @fixed.has(hearing) { [hearing] } else { @circle(hearing).filter(it => @fixed.has(it)) }
}

// A link can't push a fixed hearing. It can only be broken, which refuses the adjournment.
fn Model.without_links_to_fixed(self) -> Model {
  Model { ..self, links: @links.filter(link => not @fixed.has(link.dependent)) }
}

// The fixed hearings whose gaps `days` would break.
fn Model.in_the_way(self, days: [Int]) -> List<Int> {
  @links
    .filter(link => @fixed.has(link.dependent) and breaks(days, link))
    .map(link => link.dependent)
}

// The hearings that `days` leaves with no day.
fn Model.stranded(self, days: [Int]) -> List<Int> {
  @numbers().filter(number => days[number] == no_day or @setup.is_past_the_end(days[number]))
}

// The parties to `hearings` who can't attend on `day`.
fn Model.absent(self, hearings: [Int], day: Int) -> List<Int> {
  @hearings_and_parties.keys()
    .filter(
      ((hearing, party)) => hearings.has(hearing) and @parties_and_marked_days.has((party, day))
    )
    .map(it => it.1)
}

fn Model.is_usable(self, hearings: [Int], day: Int) -> Bool {
  @is_court_day(day) and @absent(hearings, day).is_empty()
}

fn Model.link(edit self, link: Link) -> Refusal? {
  if link.predecessor == link.dependent { return :follows_itself }
  days_apart = @days[link.dependent] - @days[link.predecessor]
  if days_apart < link.gap { return :gap_not_kept(days_apart, link.gap) }
  @links.push(link)
  none
}

fn Model.known_day(self, hearing: Int, party: Int) -> Int? {
  if not @hearings_and_parties.has((hearing, party)) { return none }
  @owed.first_where(it => it.0 == hearing and it.1 == party).map(it => it.2) else @days[hearing]
}

fn Model.join_with_date(edit self, party: Int, hearing: Int, day: Int) -> Refusal? {
  if day > @days[hearing] { return :after_hearing(@hearing(hearing).date) }
  if @known_day(hearing, party) is some(known_day) {
    return if day == known_day { none } else { :not_as_given(@setup.date(known_day)) }
  }

  @hearings_and_parties.add((hearing, party))
  if day < @days[hearing] { @owed.push((hearing, party, day, @days[hearing])) }
  none
}

// Moves one hearing by one usable day at a time, until no link is broken. One that has no such day
// left ends up past the end of the calendar.
fn Model.days_after(self, hearing: Int, day: Int) -> List<Int> {
  if @limit is some(limit) { return @days_within(limit, hearing, day) }
  var days = copy @days
  days[hearing] = day
  while @links.first_where(it => days[it.dependent] - days[it.predecessor] < it.gap) is some(link) {
    var next = days[link.dependent] + 1
    while not @is_usable([link.dependent], next) and not @setup.is_past_the_end(next) { next += 1 }
    days[link.dependent] = next
  }

  days
}

// The day of a hearing that has to move, and hasn't been given a place.
const no_day = 1_000_000

// Where the hearings stand once those in `places` have moved. The rest stay while their gaps hold.
fn Model.days_with(self, places: Map<Int, Int>) -> List<Int> {
  var days = @numbers().map(number => places.get(number) else @days[number])
  while @links.first_where(link => breaks(days, link) and not places.has(link.dependent))
      is some(link) {
    days[link.dependent] = no_day
  }

  days
}

fn breaks(days: [Int], link: Link) -> Bool {
  days[link.dependent] != no_day and days[link.dependent] - days[link.predecessor] < link.gap
}

// Returns `places` with the hearing's circle on `day`, or none if that would break any rule.
fn Model.place(
  self,
  take places: Map<Int, Int>,
  hearing: Int,
  day: Int,
  limit: Int,
) -> Map<Int, Int>? {
  circle = @circle(hearing)
  for number in circle { places[number] = day }
  days = @days_with(places)
  if not @is_usable(circle, day) or @links.any(link => breaks(days, link)) { return none }
  if days.count(it => it == day) > limit { none } else { places }
}

// Gives each day in turn to the first hearing that can take it, until none can. It stops when the
// calendar ends, or when all that are left are held up by a circle that's too large for any day.
fn Model.days_within(self, limit: Int, hearing: Int, clerks_day: Int) -> List<Int> {
  in_turn = @numbers().sorted_by(number => (@days[number], @hearing(number).title, number))
  var places = @place(Map(), hearing, clerks_day, limit) else panic("the clerk's date was checked")
  var day = clerks_day
  loop {
    days = @days_with(places)
    waiting = in_turn.filter(number => days[number] == no_day)
    too_large = waiting.filter(number => @circle(number).size > limit)
    if @setup.is_past_the_end(day)
        or waiting.all(number => too_large.any(it => @followers(it).has(number))) {
      return days
    }

    if waiting.filter_map(number => @place(places, number, day, limit)).first() is some(next) {
      places = next
    } else {
      day += 1
    }
  }
}

fn Model.accepts(self, hearing: Int, day: Int) -> Bool {
  @date_refusal(hearing, day) is none
    and @is_usable(@circle(hearing), day)
    and (@limit is not some(limit) or @place(Map(), hearing, day, limit) is not none)
}

fn Model.next_day(self, hearing: Int, start: Int) -> Int? {
  if not @holding(hearing).is_empty() { return none }
  if @limit is some(limit) and @circle(hearing).size > limit { return none }
  pushing = @without_links_to_fixed()
  var day = start
  while not @setup.is_past_the_end(day) {
    if pushing.accepts(hearing, day) { return day }
    day += 1
  }

  none
}

// The days that the adjournment would give with nothing fixed, if it would succeed and move none of
// the fixed hearings. Fixing them must then make no difference.
fn Model.would_spare_the_fixed(self, hearing: Int, day: Int) -> List<Int>? {
  if @fixed.is_empty() { return none }
  unfixed = Model { ..self, fixed: Set() }
  if not unfixed.accepts(hearing, day) { return none }
  days = unfixed.days_after(hearing, day)
  if days.any(it => it == no_day or @setup.is_past_the_end(it)) { return none }
  if @fixed.all(number => days[number] == @days[number]) { days } else { none }
}

// Checks the rules that must always hold against `days`, without regard to how they were chosen.
fn Model.expect_rules_kept(self, adjourned: Int, days: [Int]) {
  expect @links.all(link => days[link.dependent] - days[link.predecessor] >= link.gap)
  for number, day in days {
    if day == @days[number] { continue }
    expect not @fixed.has(number)
    expect day > @days[number] and @is_usable([number], day)
    if @limit is some(limit) { expect days.count(it => it == day) <= limit }
    if number == adjourned or @links.any(link => link.gap == 0) { continue }

    links = @links.filter(link => link.dependent == number)
    earliest =
      links.map(link => days[link.predecessor] + link.gap).max() else panic("it follows one")
    expect earliest > @days[number]
    for passed in earliest..day {
      expect not @is_usable([number], passed)
        or (@limit is some(limit) and days.count(it => it == passed) >= limit)
    }
  }
}

// Returns the hearings that moved.
fn Model.move_to(edit self, take days: List<Int>) -> List<Int> {
  old_days = replace(edit @days, days)
  moved = @numbers().filter(number => @days[number] != old_days[number])
  for number in moved {
    for party in 0..@addresses.size {
      if not @hearings_and_parties.has((number, party)) { continue }
      old_day = @owed.first_where(it => it.0 == number and it.1 == party).map(it => it.2)
        else old_days[number]
      @owed.retain(it => it.0 != number or it.1 != party)
      @owed.push((number, party, old_day, @days[number]))
    }
  }

  moved
}

fn Model.obstacle(self, letter: Letter) -> Obstacle? {
  (_, party, _, new_day) = letter
  if new_day - @today < @setup.notice_days { return :too_late }
  if @down.has(@addresses[party]) { return :undelivered("{@addresses[party]} is down") }
  if @garbled.has(@addresses[party]) { return :undelivered(panic_reason) }
  none
}

// Sends what's owed for `hearings`, and returns what it couldn't, and why.
fn Model.send(edit self, hearings: [Int]) -> List<(Letter, Obstacle)> {
  var unsent = List<(Letter, Obstacle)>()
  for letter in @owed.filter(it => hearings.has(it.0)).sorted() {
    obstacle = @obstacle(letter)
    if obstacle != Obstacle.too_late { @attempts += 1 }
    if obstacle is some(found) {
      unsent.push((letter, found))
    } else {
      @sent.push((letter, @addresses[letter.1], @today))
      @owed.retain(it => it != letter)
    }
  }

  unsent
}

// Hearings and parties are named by their numbers.
fn Setup.letter_of(self, notice: Notice) -> Letter {
  hearing = notice.title.to_int() else panic("a title is a number")
  party = notice.party_name.to_int() else panic("a name is a number")
  (hearing, party, @day_of(notice.old_date), @day_of(notice.new_date))
}

fn Setup.letters_in(self, unsent: [Unsent]) -> List<(Letter, Obstacle)> {
  unsent.map(it => (@letter_of(it.notice), it.obstacle)).sorted_by(it => it.0)
}

fn refusal_of(call: fn() fails Refusal) -> Refusal? {
  call() catch refusal { return refusal }
  none
}

// A court and its model, which take each step together.
type Pair {
  court: Court,
  model: Model,
  hearings: List<HearingId> = [],
  parties: List<PartyId> = [],
}

fn Pair.new(setup: Setup) -> Pair {
  var pair = Pair { court: Court.new(setup.calendar(), setup.notice_days), model: Model { setup } }
  for day in setup.days { pair.add_hearing(day) }
  for party in 0..3 {
    pair.add_party()
    for hearing in 0..5 {
      if setup.is_party[hearing][party] { pair.join(party, hearing) }
    }
  }

  for (party, day) in setup.marks { pair.mark(party % 3, day, day) }
  for predecessor in 0..5 {
    for dependent in 0..5 {
      pair.link(Link { predecessor, dependent, gap: setup.gaps[predecessor][dependent] })
    }
  }

  pair
}

fn Pair.add_hearing(edit self, day: Int) {
  @hearings.push(@court.add_hearing("{@hearings.size}", @model.setup.date(day)))
  @model.days.push(day)
}

fn Pair.link(edit self, link: Link) {
  (predecessor, dependent) = (@hearings[link.predecessor], @hearings[link.dependent])
  expect refusal_of(() => @court.link(predecessor, dependent, link.gap)) == @model.link(link)
}

fn Pair.add_party(edit self) {
  address = "{@parties.size} Court Square"
  @parties.push(@court.add_party("{@parties.size}", notice => post_to(address, notice)))
  @model.addresses.push(address)
}

// Nothing is owed to a newcomer, and what's owed to someone who joins again stays owed.
fn Pair.join(edit self, party: Int, hearing: Int) {
  @court.join(@parties[party], @hearings[hearing])
  @model.hearings_and_parties.add((hearing, party))
}

fn Pair.join_with_date(edit self, party: Int, hearing: Int, day: Int) {
  date = @model.setup.date(day)
  expect refusal_of(() => @court.join(@parties[party], @hearings[hearing], date))
    == @model.join_with_date(party, hearing, day)
}

fn Pair.mark(edit self, party: Int, first: Int, last: Int) {
  (start, end) = (@model.setup.date(first), @model.setup.date(last))
  if last < first {
    expect @court.mark_days(@parties[party], start, end) fails :ends_before_start
    return
  }

  for day in first..=last { @model.parties_and_marked_days.add((party, day)) }
  clashes = @court.mark_days(@parties[party], start, end)
    .map(id => @hearings.find(id) else panic("it's one of the hearings"))
  expect clashes.map(number => @model.days[number]).is_sorted()
  expect clashes.sorted() == @model.numbers().filter(number => {
    @model.hearings_and_parties.has((number, party)) and first <= @model.days[number] <= last
  })
}

fn Pair.clear(edit self, party: Int, first: Int, last: Int) {
  setup = @model.setup
  expect refusal_of(() => @court.clear_days(@parties[party], setup.date(first), setup.date(last)))
    == if last < first { Refusal.ends_before_start } else { none }
  for day in first..=last { @model.parties_and_marked_days.swap_remove((party, day)) }
}

fn Pair.set_limit(edit self, limit: SmallLimit?) {
  @court.set_daily_limit(limit)
  @model.limit = limit
}

fn Pair.fix(edit self, hearing: Int) {
  @court.fix(@hearings[hearing])
  @model.fixed.add(hearing)
}

fn Pair.release(edit self, hearing: Int) {
  @court.release(@hearings[hearing])
  @model.fixed.swap_remove(hearing)
}

fn Pair.set_notifier(edit self, party: Int) {
  address = "care of {@model.addresses[party]}"
  @court.set_notifier(@parties[party], notice => post_to(address, notice))
  @model.addresses[party] = address
}

fn Pair.toggle_post(edit self, party: Int) {
  address = @model.addresses[party]
  if not @model.down.swap_remove(address) { @model.down.add(address) }
  Post.down = @model.down
}

// A notifier panics while the replies from its address are garbled.
fn Pair.toggle_panic(edit self, party: Int) {
  address = @model.addresses[party]
  if not @model.garbled.swap_remove(address) { @model.garbled.add(address) }
  Post.garbled = @model.garbled
}

// Rebuilds the court, and leaves the model alone, since a restart must make no difference. In
// reverse order, the hearings and parties get other ids.
fn Pair.restart(edit self, is_reversed: Bool) {
  var court = Court.new(@court.calendar, @court.notice_days)
  court.set_daily_limit(@court.daily_limit)
  var hearings = copy @hearings, parties = copy @parties
  for number in numbers_below(hearings.size, is_reversed) {
    listed = @court.hearing(@hearings[number]) else panic("no hearing is lost")
    hearings[number] = court.add_hearing(listed.title, listed.date)
    if @court.is_fixed(@hearings[number]) { court.fix(hearings[number]) }
  }

  for number in numbers_below(@model.links.size, is_reversed) {
    link = @model.links[number]
    court.link(hearings[link.predecessor], hearings[link.dependent], link.gap)
  }

  for party in numbers_below(parties.size, is_reversed) {
    address = @model.addresses[party]
    parties[party] = court.add_party("{party}", notice => post_to(address, notice))
    for span in @court.marked_days(@parties[party]) {
      _ = court.mark_days(parties[party], span.first, span.last)
    }

    for hearing in 0..hearings.size {
      if @court.known_date(@hearings[hearing], @parties[party]) is some(known_date) {
        court.join(parties[party], hearings[hearing], known_date)
      }
    }
  }

  @court = court
  @hearings = hearings
  @parties = parties
}

fn numbers_below(count: Size, is_reversed: Bool) -> List<Int> {
  List.filled_by(count, at => if is_reversed { count - 1 - at } else { at })
}

// If several hearings have no court day left or are fixed, the refusal may name any of them.
fn Pair.obstacles(self, days: [Int]) -> List<Refusal> {
  @model.stranded(days).map(number => Refusal.no_court_day(@model.hearing(number)))
    + @model.in_the_way(days).map(number => Refusal.fixed(@hearings[number], "{number}"))
}

fn Pair.adjourn(edit self, hearing: Int, day: Int) {
  id = @hearings[hearing]
  date = @model.setup.date(day)
  today = @model.setup.date(@model.today)
  preview_refusal = refusal_of(() => { _ = @court.preview(id, date, today) })
  pushing = @model.without_links_to_fixed()
  if @model.would_spare_the_fixed(hearing, day) is some(days) {
    expect preview_refusal is none and pushing.days_after(hearing, day) == days
  }

  holding = @model.holding(hearing)
  if not holding.is_empty() {
    expect holding.any(number => preview_refusal == Refusal.fixed(@hearings[number], "{number}"))
    expect refusal_of(() => { _ = @court.adjourn(id, date, today) }) == preview_refusal
    return
  }

  if @model.date_refusal(hearing, day) is some(refusal) {
    expect preview_refusal == refusal
    expect refusal_of(() => { _ = @court.adjourn(id, date, today) }) == refusal
    return
  }

  // If several parties can't attend, the refusal may name any of them.
  absent = @model.absent(@model.circle(hearing), day)
  if not absent.is_empty() {
    expect absent.any(party => preview_refusal == Refusal.cannot_attend(@parties[party], "{party}"))
    expect refusal_of(() => { _ = @court.adjourn(id, date, today) }) == preview_refusal
    return
  }

  if @model.limit is some(limit) and pushing.place(Map(), hearing, day, limit) is none {
    expect preview_refusal == Refusal.no_room(limit)
    expect refusal_of(() => { _ = @court.adjourn(id, date, today) }) == preview_refusal
    return
  }

  days = pushing.days_after(hearing, day)
  obstacles = @obstacles(days)
  if not obstacles.is_empty() {
    stranded = @model.stranded(days)
    if @model.limit is some(limit) and not stranded.is_empty() {
      unlimited = Model { ..pushing, limit: none }
      obstacles_with_no_limit = @obstacles(unlimited.days_after(hearing, day))
      if obstacles_with_no_limit.is_empty() {
        expect stranded.any(
          number => preview_refusal == Refusal.no_day_within_limit(@model.hearing(number), limit)
        )
      } else {
        expect obstacles_with_no_limit.any(refusal => preview_refusal == refusal)
        @court.set_daily_limit(none)
        expect refusal_of(() => { _ = @court.preview(id, date, today) }) == preview_refusal
        @court.set_daily_limit(limit)
      }
    } else {
      expect obstacles.any(refusal => preview_refusal == refusal)
    }

    expect refusal_of(() => { _ = @court.adjourn(id, date, today) }) == preview_refusal
    return
  }

  @model.expect_rules_kept(hearing, days)
  old_days = copy @model.days
  moved = @model.move_to(days)
  expected_unsent = @model.send(moved)
  previewed = @court.preview(id, date, today)
  outcome = @court.adjourn(id, date, today)
  expect (outcome is :all_sent(_)) == expected_unsent.is_empty()
  if outcome is :some_unsent(_, unsent) {
    expect @model.setup.letters_in(unsent) == expected_unsent
  }

  moves = match outcome {
    :all_sent(moves) | :some_unsent(moves, _) => moves
  }

  expect previewed == moves
  expect moves.size == moved.size and moves.map(move => move.new_date).is_sorted()
  for number in moved {
    expect moves.has(adjournment.Move {
      hearing: @hearings[number],
      old_date: @model.setup.date(old_days[number]),
      new_date: @model.hearing(number).date,
    })
  }
}

fn Pair.next_date(self, hearing: Int, start: Int) {
  setup = @model.setup
  expect @court.next_date(@hearings[hearing], setup.date(start), setup.date(@model.today))
    == @model.next_day(hearing, start).map(day => setup.date(day))
}

fn Pair.resend(edit self) {
  unsent = @court.resend(@model.setup.date(@model.today))
  expect @model.setup.letters_in(unsent) == @model.send(@model.numbers())
}

fn Pair.take_step(edit self, step: Step) {
  (hearing_count, party_count) = (@hearings.size, @parties.size)
  match step {
    :adjourn(number, delay) => {
      hearing = number % hearing_count
      @adjourn(hearing, @model.setup.at_most_last(@model.days[hearing] + delay - 1))
    }
    :resend => @resend()
    :wait(days) => @model.today = @model.setup.at_most_last(@model.today + days)
    :toggle_post(party) => @toggle_post(party % party_count)
    :toggle_panic(party) => @toggle_panic(party % party_count)
    :add_hearing(day) => @add_hearing(day)
    :link(first, second, gap) =>
      @link(Link { predecessor: first % hearing_count, dependent: second % hearing_count, gap })
    :add_party => @add_party()
    :join(party, hearing) => @join(party % party_count, hearing % hearing_count)
    :join_with_date(party, number, days_back) => {
      hearing = number % hearing_count
      day = @model.setup.at_most_last(@model.days[hearing] + 1 - days_back)
      @join_with_date(party % party_count, hearing, day)
    }
    :set_notifier(party) => @set_notifier(party % party_count)
    :mark(party, first, length) =>
      @mark(party % party_count, first, @model.setup.at_most_last(first + length - 1))
    :clear(party, first, length) =>
      @clear(party % party_count, first, @model.setup.at_most_last(first + length - 1))
    :set_limit(limit) => @set_limit(limit)
    :fix(hearing) => @fix(hearing % hearing_count)
    :release(hearing) => @release(hearing % hearing_count)
    :next_date(hearing, start) => @next_date(hearing % hearing_count, start)
    :restart(is_reversed) => @restart(is_reversed)
  }
}

// The first `sent_before` notices were checked at earlier steps, and may have an earlier court's
// ids.
fn Pair.expect_agreement(self, sent_before: Size) {
  setup = @model.setup
  for number, id in @hearings {
    expect @court.hearing(id) == @model.hearing(number)
    expect @court.is_fixed(id) == @model.fixed.has(number)
    for party, party_id in @parties {
      expect @court.known_date(id, party_id)
        == @model.known_day(number, party).map(day => setup.date(day))
    }
  }

  expect @court.daily_limit == @model.limit
  var marked = List<(Int, Int)>()
  for party, party_id in @parties {
    for span in @court.marked_days(party_id) {
      for day in setup.day_of(span.first)..=setup.day_of(span.last) { marked.push((party, day)) }
    }
  }

  expect marked == @model.parties_and_marked_days.keys().sorted()

  sent = Post.sent.map(
    ((address, notice)) => (setup.letter_of(notice), address, setup.day_of(notice.issued_on))
  )

  expect sent.sorted() == @model.sent.sorted() and Post.send.calls.size == @model.attempts
  for (_, notice) in Post.sent[sent_before..] {
    (hearing, party, _, _) = setup.letter_of(notice)
    expect notice.hearing == @hearings[hearing] and notice.party == @parties[party]
    expect days_between(notice.issued_on, notice.new_date) >= setup.notice_days
  }
}

// The last resend brings to light any notice that's wrongly owed, or that has been lost.
fn compare(setup: Setup, steps: List<Step>) {
  session(() => {
    var pair = Pair.new(setup)
    for step in steps + [Step.resend] {
      // A step may call the notifier of each party to each hearing.
      if not pair.model.garbled.is_empty() {
        sim.allow_panics(pair.model.hearings_and_parties.size)
      }

      sent_before = Post.sent.size
      pair.take_step(step)
      pair.expect_agreement(sent_before)
      expect Post.sent[sent_before..].map(((_, notice)) => notice.new_date).is_sorted()
    }
  })
}

test "a court agrees with the model" (setup: Setup, steps: List<Step>) { compare(setup, steps) }

// Generated steps seldom make hearings compete for a day, so these put eight of them close
// together, with short gaps, and adjourn them by a few days at a time.
fn crowding_steps(seed: u64, has_gaps_of_0: Bool, has_fixtures: Bool) -> List<Step> {
  var rng = random.new(seed), steps = List<Step>()
  for _ in 0..3 { steps.push(:add_hearing(1 + rng.below(6))) }
  for _ in 0..rng.below(30) {
    (first, second) = (rng.below(8), rng.below(8))
    gap = if has_gaps_of_0 and rng.below(3) > 0 { 0 } else { 1 + rng.below(2) }
    steps.push(:link(first, second, gap))
    if gap == 0 and rng.below(2) == 0 { steps.push(:link(second, first, gap)) }
  }

  for _ in 0..4 {
    steps.push(:join(rng.below(3), rng.below(8)))
    steps.push(:mark(rng.below(3), 1 + rng.below(16), length: 1 + rng.below(2)))
    steps.push(:set_limit(SmallLimit.of(rng.below(4))))
    if has_fixtures {
      steps.push(:fix(rng.below(8)))
      steps.push(:release(rng.below(8)))
    }

    steps.push(:restart(is_reversed: rng.below(2) == 0))
    steps.push(:next_date(rng.below(8), start: 1 + rng.below(8)))
    for _ in 0..3 { steps.push(:adjourn(rng.below(8), delay: 2 + rng.below(5))) }
  }

  steps
}

fn crowded_setup(era: Era, days: [SmallLimit; 5]) -> Setup {
  Setup {
    era,
    closed_weekdays: [5, 6],
    sitting_days: [3, 4, 5, 8, 9, 10, 11, 12],
    holidays: [],
    notice_days: 0,
    days: [days[0], days[1], days[2], days[3], days[4]],
    gaps: [[9; 5]; 5],
    is_party: [[false; 3]; 5],
    marks: [],
  }
}

test "a crowded court agrees with the model" (
  era: Era,
  days: [SmallLimit; 5],
  seed: u64,
  has_gaps_of_0: Bool,
) {
  compare(crowded_setup(era, days), crowding_steps(seed, has_gaps_of_0, has_fixtures: false))
}

test "a crowded court with fixed hearings agrees with the model" (
  era: Era,
  days: [SmallLimit; 5],
  seed: u64,
  has_gaps_of_0: Bool,
) {
  compare(crowded_setup(era, days), crowding_steps(seed, has_gaps_of_0, has_fixtures: true))
}
