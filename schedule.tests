import ./dates { march }
import ./recipient { Party }

fn Schedule.list(edit self, day: Int) -> HearingId {
  @add(Hearing { title: "day {day}", date: march(day) })
}

test "a link needs dates that already keep its gap" {
  var schedule = Schedule.new()
  verdict = schedule.list(1)
  sentencing = schedule.list(8)
  expect schedule.link(verdict, sentencing, 8) fails :gap_not_kept(7, 8)
  expect schedule.link(sentencing, verdict, 0) fails :gap_not_kept(-7, 0)
  schedule.link(verdict, sentencing, 7)
  expect schedule.gaps.get(verdict, sentencing) == 7
}

test "a link needs two different hearings of this schedule" {
  var schedule = Schedule.new()
  verdict = schedule.list(1)
  unknown = Id.from_number<Hearing>(99)
  expect schedule.link(verdict, verdict, 0) fails :follows_itself
  expect schedule.link(verdict, unknown, 0) fails :unknown_hearing
  expect schedule.link(unknown, verdict, 0) fails :unknown_hearing
}

test "the longest of several gaps is kept" {
  var schedule = Schedule.new()
  verdict = schedule.list(1)
  sentencing = schedule.list(8)
  for gap in [2, 5, 3] { schedule.link(verdict, sentencing, gap) }
  expect schedule.gaps.get(verdict, sentencing) == 5
}

test "each refusal tells the clerk why" {
  (refusal, message) = each(
    (Refusal.unknown_hearing, "the court has no such hearing"),
    (Refusal.unknown_party, "the court has no such party"),
    (Refusal.follows_itself, "a hearing can't follow itself"),
    (
      Refusal.gap_not_kept(days_apart: 7, gap: 8),
      "the gap in days has to be at least 8, and the listed dates make it 7",
    ),
    (
      Refusal.not_later(march(8)),
      "the new date has to be after 2027-03-08, when the hearing is listed now",
    ),
    (Refusal.not_a_court_day, "the court doesn't sit on that day"),
    (Refusal.too_little_notice(1), "the parties need 1 day of notice"),
    (
      Refusal.no_court_day(Hearing { title: "Costs", date: march(8) }),
      "the calendar has no court day late enough for Costs",
    ),
    (
      Refusal.after_hearing(march(22)),
      "a party can't have been given a date after 2027-03-22, when the hearing is listed now",
    ),
    (Refusal.not_as_given(march(8)), "the party has joined already, and was last given 2027-03-08"),
    (Refusal.ends_before_start, "a span of days can't end before it starts"),
    (
      Refusal.cannot_attend(Id.from_number<Party>(1), "Probation"),
      "Probation can't attend on that day",
    ),
    (Refusal.no_room(2), "that day has no room, with a limit of 2 hearings a day"),
    (
      Refusal.fixed(Id.from_number<Hearing>(1), "Trial"),
      "Trial is fixed to its date, and can't be moved",
    ),
    (
      Refusal.no_day_within_limit(Hearing { title: "Costs", date: march(8) }, daily_limit: 1),
      "the limit of 1 hearing a day leaves no day for Costs",
    ),
  )

  expect "{refusal}" == message
}
