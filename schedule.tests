import ./dates { march }

fn Schedule.list(edit self, day: Int) -> HearingId {
  @add(Hearing { title: "day {day}", date: march(day) })
}

test "a link needs dates that already keep its gap" {
  var schedule = Schedule.new()
  verdict = schedule.list(1)
  sentencing = schedule.list(8)
  expect schedule.link(verdict, sentencing, 8) fails :gap_not_kept(7, 8)
  expect schedule.link(sentencing, verdict, 0) fails :gap_not_kept(-7, 0)
  schedule.link(verdict, sentencing, 7)
  expect schedule.gaps.get(verdict, sentencing) == 7
}

test "a link needs two different hearings of this schedule" {
  var schedule = Schedule.new()
  verdict = schedule.list(1)
  unknown = Id.from_number<Hearing>(99)
  expect schedule.link(verdict, verdict, 0) fails :follows_itself
  expect schedule.link(verdict, unknown, 0) fails :unknown_hearing
  expect schedule.link(unknown, verdict, 0) fails :unknown_hearing
}

test "the longest of several gaps is kept" {
  var schedule = Schedule.new()
  verdict = schedule.list(1)
  sentencing = schedule.list(8)
  for gap in [2, 5, 3] { schedule.link(verdict, sentencing, gap) }
  expect schedule.gaps.get(verdict, sentencing) == 5
}
