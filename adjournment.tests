import idmap { Id }
import ./dates { last_date, march }

// A verdict on Monday the 8th, and sentencing a week later. The 29th is a holiday.
type Trial { court: Court, verdict: HearingId, sentencing: HearingId }

fn Trial.new() -> Trial {
  calendar =
    Calendar.new([:monday, :tuesday, :wednesday, :thursday, :friday], holidays: [march(29)])
  var court = Court.new(calendar, notice_days: 14)
  verdict = court.add_hearing("Verdict", march(8))
  sentencing = court.add_hearing("Sentencing", march(15))
  court.link(verdict, sentencing, gap: 7)
  Trial { court, verdict, sentencing }
}

fn Trial.has_dates(self, verdict: Date, sentencing: Date) -> Bool {
  @court.hearing(@verdict)?.date == verdict and @court.hearing(@sentencing)?.date == sentencing
}

test "an adjournment makes the moves that its preview showed" {
  var trial = Trial.new()
  moves = trial.court.preview(trial.verdict, march(22), today: march(8))
  expect moves == [
    Move { hearing: trial.verdict, old_date: march(8), new_date: march(22) },
    Move { hearing: trial.sentencing, old_date: march(15), new_date: march(30) },
  ]
  expect trial.has_dates(march(8), march(15))
  expect trial.court.adjourn(trial.verdict, march(22), today: march(8)) == moves
  expect trial.has_dates(march(22), march(30))
}

test "a date that breaks a rule is refused, and nothing moves" {
  (day, today, refusal) = each(
    (5, -20, Refusal.not_later(march(8))),
    (8, -20, Refusal.not_later(march(8))),
    (27, 8, Refusal.not_a_court_day),
    (29, 8, Refusal.not_a_court_day),
    (22, 9, Refusal.too_little_notice(14)),
    (22, 50, Refusal.too_little_notice(14)),
  )
  var trial = Trial.new()
  _ = trial.court.adjourn(trial.verdict, march(day), today: march(today)) catch e {
    expect e == refusal and trial.has_dates(march(8), march(15))
    return
  }

  expect false
}

test "nothing moves if a dependent hearing has nowhere to go" {
  var trial = Trial.new()
  expect trial.court.adjourn(trial.verdict, last_date, today: march(8)) fails :no_court_day(_)
  expect trial.has_dates(march(8), march(15))
}

test "an unknown hearing can't be adjourned" {
  var trial = Trial.new()
  unknown = Id.from_number<Hearing>(99)
  expect trial.court.hearing(unknown) is none
  expect trial.court.adjourn(unknown, march(22), today: march(8)) fails :unknown_hearing
}
