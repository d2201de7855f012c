// A small listing system. A verdict is adjourned over Easter while the mail server is down.
import adjournment { Calendar, Court, Notice, Undelivered }
import io
import time { Date }

fn day(text: Str) -> Date { Date.parse(text) else panic("the demo's dates are valid") }

fn send_letter(address: Str, notice: Notice) {
  io.write_stdout("Letter to {notice.party_name}, {address}: {notice}\n") catch problem {
    fail Undelivered { reason: "it couldn't be written: {problem}" }
  }
}

fn send_email(address: Str, _notice: Notice) {
  fail Undelivered { reason: "the mail server for {address} is down" }
}

fn run_listing_office() {
  calendar = Calendar.new([:monday, :tuesday, :wednesday, :thursday, :friday], holidays: [
    day("2027-03-26"),
    day("2027-03-29"),
  ])

  var court = Court.new(calendar, notice_days: 14)
  verdict = court.add_hearing("Verdict", day("2027-03-01"))
  sentencing = court.add_hearing("Sentencing", day("2027-03-08"))
  costs = court.add_hearing("Costs", day("2027-04-30"))
  court.link(verdict, sentencing, gap: 7)
  court.link(sentencing, costs, gap: 14)

  defendant = court.add_party("Ann Hale", notice => send_letter("4 Mill Lane", notice))
  probation = court.add_party("Probation", notice => send_email("probation.example", notice))
  for hearing in [verdict, sentencing, costs] { court.join(defendant, hearing) }
  court.join(probation, sentencing)

  today = day("2027-03-01")
  for new_date in [day("2027-03-12"), day("2027-03-19")] {
    Console.print("The clerk adjourns the verdict to {new_date}.")
    outcome = court.adjourn(verdict, new_date, today) catch refusal {
      Console.print("Refused: {refusal}")
      continue
    }

    match outcome {
      :all_sent(moves) => Console.print("{moves.size} hearings moved, and everyone was told.")
      :some_unsent(moves, unsent) => {
        Console.print("{moves.size} hearings moved, but not everyone was told.")
        for entry in unsent { Console.print("{entry}") }
      }
    }
  }

  Console.print("The next day, the clerk writes to Probation instead.")
  court.set_notifier(probation, notice => send_letter("1 Court Square", notice))
  unsent = court.resend(today: day("2027-03-02"))
  Console.print("{unsent.size} notices are still owed.")
}

fn main() { adjournment.session(run_listing_office) }
