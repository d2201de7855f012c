// A slow model of a court, which is written from the spec and counts days as Ints. It takes only
// types from the package, and must never call it, or one slip could change both.
import ../../dates { last_date, march }
import ../../post { panic_reason }

import adjournment { Hearing, HearingId, Obstacle, PartyId, Refusal }
import time { Date, days_between }

// The ranges are small so that links, dates and parties often overlap.
pub type PartyNumber = Int where 0 <= it < 5
pub type FewDays = Int where 0 <= it <= 9
pub type Day = Int where 1 <= it <= 40
pub type SmallLimit = Int where 1 <= it <= 3

pub data Link { predecessor: Int, dependent: Int, gap: FewDays }

// The last two are set in the final weeks of 9999, where a calendar soon runs out of court days.
pub table Era | last_day: Int? | sits_weekly: Bool {
  this_year   | none           | true
  last_weeks  | 40             | true
  listed_only | 40             | false
}

pub data Setup {
  era: Era,
  closed_weekdays: List<FewDays>,
  sitting_days: List<Day>,
  holidays: List<Day>,
  notice_days: FewDays,
  days: [FewDays; 5],
  gaps: [[FewDays; 5]; 5],
  is_party: [[Bool; 3]; 5],
  marks: List<(PartyNumber, Day)>,
}

// A hearing, a party, the old day and the new day.
pub type Letter = (Int, Int, Int, Int)

// The Court's id for each number, which the model only needs in order to word a refusal.
pub data Ids { hearings: List<HearingId>, parties: List<PartyId> }

// What an adjournment should do. If several hearings or parties are in its way, the Court may name
// any of them, so a refusal lists each reason that would be right.
pub type Verdict =
  | succeeds(days: List<Int>)
  | refused(reasons: List<Refusal>)
  | refused_as_with_no_limit(reasons: List<Refusal>)

pub data Model {
  setup: Setup,
  days: List<Int> = [],
  links: List<Link> = [],
  addresses: List<Text> = [],
  hearings_and_parties: Set<(Int, Int)> = Set(),
  parties_and_marked_days: Set<(Int, Int)> = Set(),
  limit: SmallLimit? = none,
  fixed: Set<Int> = Set(),
  today: Int = 0,
  down: Set<Text> = Set(),
  garbled: Set<Text> = Set(),
  owed: List<Letter> = [],
  attempts: Int = 0,

  // Each letter, with its address and the day on which it was sent.
  sent: List<(Letter, Text, Int)> = [],
}

// Day 1 is a Monday in every era.
pub fn Setup.date(self, day: Int) -> Date {
  last_day = @era.last_day else return march(day)
  last_date.plus_days(day - last_day) else panic("the day is past the end of the calendar")
}

pub fn Setup.day_of(self, date: Date) -> Int { days_between(@date(0), date) }

fn Setup.is_past_the_end(self, day: Int) -> Bool { @era.last_day is some(last) and day > last }

pub fn Setup.at_most_last(self, day: Int) -> Int { min(day, @era.last_day else day) }

// Weekday 0 is Monday, when a court that sits weekly always does.
pub fn Setup.sits_on(self, weekday: Int) -> Bool {
  @era.sits_weekly and (weekday == 0 or not @closed_weekdays.any(closed => closed == weekday))
}

fn Model.is_court_day(self, day: Int) -> Bool {
  (@setup.sits_on((day - 1).floor_mod(7)) or @setup.sitting_days.any(listed => listed == day))
    and not @setup.holidays.any(holiday => holiday == day)
}

pub fn Model.numbers(self) -> List<Int> { List.filled_by(@days.size, number => number) }

pub fn Model.hearing(self, number: Int) -> Hearing {
  Hearing { title: "{number}", date: @setup.date(@days[number]) }
}

fn Model.date_refusal(self, hearing: Int, day: Int) -> Refusal? {
  if day <= @days[hearing] { return :not_later(@hearing(hearing).date) }
  if not @is_court_day(day) { return :not_a_court_day }
  if day - @today < @setup.notice_days { return :too_little_notice(@setup.notice_days) }
  none
}

// The hearing, and all that follow it through any number of links.
fn Model.followers(self, hearing: Int) -> Set<Int> {
  var found = Set.of([hearing])
  while @links.first_where(it => found.has(it.predecessor) and not found.has(it.dependent))
      is some(link) {
    found.add(link.dependent)
  }

  found
}

fn Model.circle(self, hearing: Int) -> List<Int> {
  @followers(hearing).keys().filter(other => @followers(other).has(hearing))
}

// The hearing itself if it's fixed, or else the fixed hearings that would have to go with it.
fn Model.holding(self, hearing: Int) -> List<Int> {
  if @fixed.has(hearing) { [hearing] } else { @circle(hearing).filter(it => @fixed.has(it)) }
}

// A link can't push a fixed hearing. It can only be broken, which refuses the adjournment.
fn Model.without_links_to_fixed(self) -> Model {
  Model { ..self, links: @links.filter(link => not @fixed.has(link.dependent)) }
}

// The fixed hearings whose gaps `days` would break.
fn Model.in_the_way(self, days: [Int]) -> List<Int> {
  @links
    .filter(link => @fixed.has(link.dependent) and breaks(days, link))
    .map(link => link.dependent)
}

// The hearings that `days` leaves with no day.
fn Model.stranded(self, days: [Int]) -> List<Int> {
  @numbers().filter(number => days[number] == no_day or @setup.is_past_the_end(days[number]))
}

// The parties to `hearings` who can't attend on `day`.
fn Model.absent(self, hearings: [Int], day: Int) -> List<Int> {
  @hearings_and_parties.keys()
    .filter(
      ((hearing, party)) => hearings.has(hearing) and @parties_and_marked_days.has((party, day))
    )
    .map(it => it.1)
}

fn Model.is_usable(self, hearings: [Int], day: Int) -> Bool {
  @is_court_day(day) and @absent(hearings, day).is_empty()
}

pub fn Model.link(edit self, link: Link) -> Refusal? {
  if link.predecessor == link.dependent { return :follows_itself }
  days_apart = @days[link.dependent] - @days[link.predecessor]
  if days_apart < link.gap { return :gap_not_kept(days_apart, link.gap) }
  @links.push(link)
  none
}

pub fn Model.known_day(self, hearing: Int, party: Int) -> Int? {
  if not @hearings_and_parties.has((hearing, party)) { return none }
  @owed.first_where(it => it.0 == hearing and it.1 == party).map(it => it.2) else @days[hearing]
}

pub fn Model.join_with_date(edit self, party: Int, hearing: Int, day: Int) -> Refusal? {
  if day > @days[hearing] { return :after_hearing(@hearing(hearing).date) }
  if @known_day(hearing, party) is some(known_day) {
    return if day == known_day { none } else { :not_as_given(@setup.date(known_day)) }
  }

  @hearings_and_parties.add((hearing, party))
  if day < @days[hearing] { @owed.push((hearing, party, day, @days[hearing])) }
  none
}

// Moves one hearing by one usable day at a time, until no link is broken. One that has no such day
// left ends up past the end of the calendar.
fn Model.days_after(self, hearing: Int, day: Int) -> List<Int> {
  if @limit is some(limit) { return @days_within(limit, hearing, day) }
  var days = copy @days
  days[hearing] = day
  while @links.first_where(it => days[it.dependent] - days[it.predecessor] < it.gap) is some(link) {
    var next = days[link.dependent] + 1
    while not @is_usable([link.dependent], next) and not @setup.is_past_the_end(next) { next += 1 }
    days[link.dependent] = next
  }

  days
}

// The day of a hearing that has to move, and hasn't been given a place.
const no_day = 1_000_000

// Where the hearings stand once those in `places` have moved. The rest stay while their gaps hold.
fn Model.days_with(self, places: Map<Int, Int>) -> List<Int> {
  var days = @numbers().map(number => places.get(number) else @days[number])
  while @links.first_where(link => breaks(days, link) and not places.has(link.dependent))
      is some(link) {
    days[link.dependent] = no_day
  }

  days
}

fn breaks(days: [Int], link: Link) -> Bool {
  days[link.dependent] != no_day and days[link.dependent] - days[link.predecessor] < link.gap
}

// Returns `places` with the hearing's circle on `day`, or none if that would break any rule.
fn Model.place(
  self,
  take places: Map<Int, Int>,
  hearing: Int,
  day: Int,
  limit: Int,
) -> Map<Int, Int>? {
  circle = @circle(hearing)
  for number in circle { places[number] = day }
  days = @days_with(places)
  if not @is_usable(circle, day) or @links.any(link => breaks(days, link)) { return none }
  if days.count(it => it == day) > limit { none } else { places }
}

// Gives each day in turn to the first hearing that can take it, until none can. It stops when the
// calendar ends, or when all that are left are held up by a circle that's too large for any day.
fn Model.days_within(self, limit: Int, hearing: Int, clerks_day: Int) -> List<Int> {
  in_turn = @numbers().sorted_by(number => (@days[number], @hearing(number).title, number))
  var places = @place(Map(), hearing, clerks_day, limit) else panic("the clerk's date was checked")
  var day = clerks_day
  loop {
    days = @days_with(places)
    waiting = in_turn.filter(number => days[number] == no_day)
    too_large = waiting.filter(number => @circle(number).size > limit)
    if @setup.is_past_the_end(day)
        or waiting.all(number => too_large.any(it => @followers(it).has(number))) {
      return days
    }

    if waiting.filter_map(number => @place(places, number, day, limit)).first() is some(next) {
      places = next
    } else {
      day += 1
    }
  }
}

// The refusals are in order, and the first that applies is given.
pub fn Model.verdict(self, hearing: Int, day: Int, ids: Ids) -> Verdict {
  holding = @holding(hearing)
  if not holding.is_empty() { return :refused(holding.map(number => ids.fixed(number))) }
  if @date_refusal(hearing, day) is some(refusal) { return :refused([refusal]) }

  absent = @absent(@circle(hearing), day)
  if not absent.is_empty() {
    return :refused(absent.map(party => ids.cannot_attend(party)))
  }

  pushing = @without_links_to_fixed()
  if @limit is some(limit) and pushing.place(Map(), hearing, day, limit) is none {
    return :refused([Refusal.no_room(limit)])
  }

  days = pushing.days_after(hearing, day)
  stranded = @stranded(days)
  if @limit is some(limit) and not stranded.is_empty() {
    if Model { ..self, limit: none }.verdict(hearing, day, ids) is :refused(reasons) {
      return :refused_as_with_no_limit(reasons)
    }

    return :refused(stranded.map(number => Refusal.no_day_within_limit(@hearing(number), limit)))
  }

  reasons = stranded.map(number => Refusal.no_court_day(@hearing(number)))
    + @in_the_way(days).map(number => ids.fixed(number))
  if reasons.is_empty() { :succeeds(days) } else { :refused(reasons) }
}

fn Ids.fixed(self, hearing: Int) -> Refusal { :fixed(@hearings[hearing], "{hearing}") }
fn Ids.cannot_attend(self, party: Int) -> Refusal { :cannot_attend(@parties[party], "{party}") }

fn Model.accepts(self, hearing: Int, day: Int) -> Bool {
  @date_refusal(hearing, day) is none
    and @is_usable(@circle(hearing), day)
    and (@limit is not some(limit) or @place(Map(), hearing, day, limit) is not none)
}

pub fn Model.next_day(self, hearing: Int, start: Int) -> Int? {
  if not @holding(hearing).is_empty() { return none }
  if @limit is some(limit) and @circle(hearing).size > limit { return none }
  pushing = @without_links_to_fixed()
  var day = start
  while not @setup.is_past_the_end(day) {
    if pushing.accepts(hearing, day) { return day }
    day += 1
  }

  none
}

// The days that the adjournment would give with nothing fixed, if it would succeed and move none of
// the fixed hearings. Fixing them must then make no difference.
pub fn Model.would_spare_the_fixed(self, hearing: Int, day: Int) -> List<Int>? {
  if @fixed.is_empty() { return none }
  unfixed = Model { ..self, fixed: Set() }
  if not unfixed.accepts(hearing, day) { return none }
  days = unfixed.days_after(hearing, day)
  if days.any(it => it == no_day or @setup.is_past_the_end(it)) { return none }
  if @fixed.all(number => days[number] == @days[number]) { days } else { none }
}

// Checks the rules that must always hold against `days`, without regard to how they were chosen.
pub fn Model.expect_rules_kept(self, adjourned: Int, days: [Int]) {
  expect @links.all(link => days[link.dependent] - days[link.predecessor] >= link.gap)
  for number, day in days {
    if day == @days[number] { continue }
    expect not @fixed.has(number)
    expect day > @days[number] and @is_usable([number], day)
    if @limit is some(limit) { expect days.count(it => it == day) <= limit }
    if number == adjourned or @links.any(link => link.gap == 0) { continue }

    links = @links.filter(link => link.dependent == number)
    earliest =
      links.map(link => days[link.predecessor] + link.gap).max() else panic("it follows one")
    expect earliest > @days[number]
    for passed in earliest..day {
      expect not @is_usable([number], passed)
        or (@limit is some(limit) and days.count(it => it == passed) >= limit)
    }
  }
}

// Returns the hearings that moved.
pub fn Model.move_to(edit self, take days: List<Int>) -> List<Int> {
  old_days = replace(edit @days, days)
  moved = @numbers().filter(number => @days[number] != old_days[number])
  for number in moved {
    for party in 0..@addresses.size {
      if not @hearings_and_parties.has((number, party)) { continue }
      old_day = @owed.first_where(it => it.0 == number and it.1 == party).map(it => it.2)
        else old_days[number]
      @owed.retain(it => it.0 != number or it.1 != party)
      @owed.push((number, party, old_day, @days[number]))
    }
  }

  moved
}

fn Model.obstacle(self, letter: Letter) -> Obstacle? {
  (_, party, _, new_day) = letter
  if new_day - @today < @setup.notice_days { return :too_late }
  if @down.has(@addresses[party]) { return :undelivered("{@addresses[party]} is down") }
  if @garbled.has(@addresses[party]) { return :undelivered(panic_reason) }
  none
}

// Sends what's owed for `hearings`, and returns what it couldn't, and why.
pub fn Model.send(edit self, hearings: [Int]) -> List<(Letter, Obstacle)> {
  var unsent = List<(Letter, Obstacle)>()
  for letter in @owed.filter(it => hearings.has(it.0)).sorted() {
    obstacle = @obstacle(letter)
    if obstacle != Obstacle.too_late { @attempts += 1 }
    if obstacle is some(found) {
      unsent.push((letter, found))
    } else {
      @sent.push((letter, @addresses[letter.1], @today))
      @owed.retain(it => it != letter)
    }
  }

  unsent
}
