import ./dates { last_date, march }
import ./post { FakePost, Post, panic_reason, post_to }

import idmap { Id }
import sim
import tasks

with Post = FakePost {}

// A verdict on Monday the 8th, and sentencing a week later. The 29th is a holiday. The defence is a
// party to both hearings, and probation only to sentencing.
type Trial { court: Court, verdict: HearingId, sentencing: HearingId, defence: PartyId }

fn Trial.new() -> Trial {
  weekdays: List<Weekday> = [:monday, :tuesday, :wednesday, :thursday, :friday]
  var court = Court.new(Calendar.new(weekdays, holidays: [march(29)]), notice_days: 14)
  verdict = court.add_hearing("Verdict", march(8))
  sentencing = court.add_hearing("Sentencing", march(15))
  court.link(verdict, sentencing, gap: 7)

  defence = court.add_party("Defence", notice => post_to("chambers", notice))
  probation = court.add_party("Probation", notice => post_to("office", notice))
  court.join(defence, verdict)
  court.join(defence, sentencing)
  court.join(probation, sentencing)
  Trial { court, verdict, sentencing, defence }
}

fn Trial.has_dates(self, verdict: Date, sentencing: Date) -> Bool {
  @court.hearing(@verdict)?.date == verdict and @court.hearing(@sentencing)?.date == sentencing
}

fn letters() -> List<Text> { Post.sent.map(((address, notice)) => "{address}: {notice}") }

fn unsent_in(outcome: Outcome) -> List<Unsent> {
  :some_unsent(_, unsent) = outcome else panic("every notice was sent")
  unsent
}

test "an adjournment makes the moves that its preview showed" {
  session(() => {
    var trial = Trial.new()
    moves = trial.court.preview(trial.verdict, march(22), today: march(8))
    expect moves == [
      Move { hearing: trial.verdict, old_date: march(8), new_date: march(22) },
      Move { hearing: trial.sentencing, old_date: march(15), new_date: march(30) },
    ]

    expect trial.has_dates(march(8), march(15)) and letters().is_empty()
    expect trial.court.adjourn(trial.verdict, march(22), today: march(8)) == :all_sent(moves)
    expect trial.has_dates(march(22), march(30))
  })
}

test "a date that breaks a rule is refused, and nothing moves or is sent" {
  (day, today, refusal) = each(
    (5, -20, Refusal.not_later(march(8))),
    (8, -20, Refusal.not_later(march(8))),
    (27, 8, Refusal.not_a_court_day),
    (29, 8, Refusal.not_a_court_day),
    (22, 9, Refusal.too_little_notice(14)),
    (22, 50, Refusal.too_little_notice(14)),
  )

  session(() => {
    var trial = Trial.new()
    expect trial.court.preview(trial.verdict, march(day), today: march(today)) fails previewed
      and previewed == refusal
    _ = trial.court.adjourn(trial.verdict, march(day), today: march(today)) catch e {
      expect e == refusal and trial.has_dates(march(8), march(15)) and letters().is_empty()
      return
    }

    expect false
  })
}

test "nothing moves or is sent if a dependent hearing has nowhere to go" {
  session(() => {
    var trial = Trial.new()
    expect trial.court.preview(trial.verdict, last_date, today: march(8)) fails :no_court_day(_)
    expect trial.court.adjourn(trial.verdict, last_date, today: march(8)) fails :no_court_day(_)
    expect trial.has_dates(march(8), march(15)) and letters().is_empty()
  })
}

test "unknown ids are refused" {
  session(() => {
    var trial = Trial.new()
    unknown = Id.from_number<Hearing>(99)
    expect trial.court.hearing(unknown) is none
    expect trial.court.preview(unknown, march(22), today: march(8)) fails :unknown_hearing
    expect trial.court.adjourn(unknown, march(22), today: march(8)) fails :unknown_hearing
    expect trial.court.join(trial.defence, unknown) fails :unknown_hearing
    expect trial.court.join(Id.from_number<Party>(99), trial.verdict) fails :unknown_party
    expect trial.court.set_notifier(Id.from_number<Party>(99), _ => {}) fails :unknown_party
  })
}

test "each party gets one notice for each of their hearings that moved" {
  session(() => {
    var trial = Trial.new()
    trial.court.join(trial.defence, trial.verdict)
    _ = trial.court.adjourn(trial.verdict, march(22), today: march(8))
  })

  expect letters() == [
    "chambers: Verdict has moved from 2027-03-08 to 2027-03-22",
    "chambers: Sentencing has moved from 2027-03-15 to 2027-03-30",
    "office: Sentencing has moved from 2027-03-15 to 2027-03-30",
  ]
}

test "a notifier that fails is reported, and doesn't stop the others" {
  Post.down.add("chambers")
  session(() => {
    var trial = Trial.new()
    unsent = unsent_in(trial.court.adjourn(trial.verdict, march(22), today: march(8)))
    expect unsent.map(it => it.notice.title) == ["Verdict", "Sentencing"]
    expect unsent.all(it => it.obstacle == :undelivered("chambers is down"))
    expect trial.has_dates(march(22), march(30))
  })

  expect letters() == ["office: Sentencing has moved from 2027-03-15 to 2027-03-30"]
}

test "a notifier that panics is reported, and doesn't stop the others" {
  sim.allow_panics(2)
  session(() => {
    var trial = Trial.new()

    // It takes for granted that every party has a surname.
    trial.court.set_notifier(trial.defence, notice => {
      post_to(notice.party_name.words().list()[1], notice)
    })

    unsent = unsent_in(trial.court.adjourn(trial.verdict, march(22), today: march(8)))
    expect unsent.map(it => it.notice.title) == ["Verdict", "Sentencing"]
    expect unsent.all(it => it.obstacle == :undelivered(panic_reason))
    expect trial.has_dates(march(22), march(30))
  })

  expect letters() == ["office: Sentencing has moved from 2027-03-15 to 2027-03-30"]
}

test "no notice is lost or repeated if the caller is canceled while a notifier waits" {
  session(() => {
    var trial = Trial.new()
    trial.court.set_notifier(trial.defence, notice => {
      if tasks.sleep(10s) is not :woke { fail Undelivered { reason: "it was canceled" } }
      post_to("chambers", notice)
    })

    outcome = tasks.cancel_when(
      () => trial.court.adjourn(trial.verdict, march(22), today: march(8)),
      () => { _ = tasks.sleep(1s) },
    )

    expect unsent_in(outcome).map(it => it.notice.title) == ["Verdict", "Sentencing"]
    expect letters() == ["office: Sentencing has moved from 2027-03-15 to 2027-03-30"]
    expect trial.court.resend(today: march(8)).is_empty()
  })

  expect letters() == [
    "office: Sentencing has moved from 2027-03-15 to 2027-03-30",
    "chambers: Verdict has moved from 2027-03-08 to 2027-03-22",
    "chambers: Sentencing has moved from 2027-03-15 to 2027-03-30",
  ]
}

// Adjourns the verdict to the 22nd while the defence can't be reached, and then mends the post.
fn Trial.with_defence_untold() -> Trial {
  var trial = Trial.new()
  Post.down.add("chambers")
  _ = trial.court.adjourn(trial.verdict, march(22), today: march(8))
  Post.down.clear()
  Post.sent.clear()
  trial
}

test "a resend reaches only those who weren't told, and only once" {
  session(() => {
    var trial = Trial.with_defence_untold()
    trial.court.join(trial.defence, trial.verdict)
    for _ in 0..2 { expect trial.court.resend(today: march(8)).is_empty() }
  })

  expect letters() == [
    "chambers: Verdict has moved from 2027-03-08 to 2027-03-22",
    "chambers: Sentencing has moved from 2027-03-15 to 2027-03-30",
  ]
}

test "a resend begins with the soonest hearing, whichever was recorded first" {
  session(() => {
    var trial = Trial.with_defence_untold()
    bail = trial.court.add_hearing("Bail", march(2))
    trial.court.join(trial.defence, bail)
    Post.down.add("chambers")
    _ = trial.court.adjourn(bail, march(23), today: march(8))

    unsent = trial.court.resend(today: march(8))
    expect unsent.map(it => it.notice.title) == ["Verdict", "Bail", "Sentencing"]
    Post.down.clear()
    expect trial.court.resend(today: march(8)).is_empty()
  })

  expect Post.sent.map(((_, notice)) => notice.title) == ["Verdict", "Bail", "Sentencing"]
}

test "a notice that's too late is held back until the hearing is adjourned again" {
  session(() => {
    var trial = Trial.with_defence_untold()
    unsent = trial.court.resend(today: march(9))
    expect unsent.map(it => (it.notice.hearing, it.obstacle)) == [(trial.verdict, :too_late)]
    expect "{unsent[0]}"
      == "Defence hasn't been told that Verdict has moved from 2027-03-08 to 2027-03-22: "
        + "it's too late to give the statutory notice"
    expect trial.court.adjourn(trial.verdict, march(23), today: march(9)) is :all_sent(_)
    expect trial.court.resend(today: march(9)).is_empty()
  })

  // The defence never heard of the 22nd, so its notice doesn't mention that date.
  expect letters() == [
    "chambers: Sentencing has moved from 2027-03-15 to 2027-03-30",
    "chambers: Verdict has moved from 2027-03-08 to 2027-03-23",
  ]
}

test "owed notices go through a new notifier" {
  session(() => {
    var trial = Trial.with_defence_untold()
    trial.court.set_notifier(trial.defence, notice => post_to("by hand", notice))
    expect trial.court.resend(today: march(8)).is_empty()
  })

  expect Post.sent.map(((address, _)) => address) == ["by hand", "by hand"]
}

test "a party who joins after a move isn't told of it, even if others are still owed it" {
  session(() => {
    var trial = Trial.with_defence_untold()
    witness = trial.court.add_party("Witness", notice => post_to("home", notice))
    trial.court.join(witness, trial.verdict)
    expect trial.court.resend(today: march(8)).is_empty()
    expect Post.sent.map(((address, _)) => address) == ["chambers", "chambers"]

    Post.sent.clear()
    _ = trial.court.adjourn(trial.verdict, march(23), today: march(8))
  })

  expect letters() == [
    "chambers: Verdict has moved from 2027-03-22 to 2027-03-23",
    "home: Verdict has moved from 2027-03-22 to 2027-03-23",
  ]
}
