import ../dates { march }
import ./output { FakeOutput }

import system { FakeLog, FakeStdout }

test "the demo refuses short notice, skips Easter and reaches everyone in the end" {
  var stdout = FakeStdout.new()
  code = with Stdout, Console = edit stdout, Log = FakeLog.new() { main() }
  expect code == 0
  expect stdout.out.utf8_lossy().lines() == [
    "The clerk adjourns the verdict to 2027-03-12.",
    "Refused: the parties need 14 days of notice",
    "The clerk adjourns the verdict to 2027-03-19.",
    "Letter to Ann Hale, 4 Mill Lane: Verdict has moved from 2027-03-01 to 2027-03-19",
    "Letter to Ann Hale, 4 Mill Lane: Sentencing has moved from 2027-03-08 to 2027-03-30",
    "2 hearings moved, but not everyone was told.",
    "Probation hasn't been told that Sentencing has moved from 2027-03-08 to 2027-03-30: "
      + "the mail server for probation.example is down",
    "The next day, the clerk writes to Probation instead.",
    "Letter to Probation, 1 Court Square: Sentencing has moved from 2027-03-08 to 2027-03-30",
    "0 notices are still owed.",
  ]
}

test "a letter only counts as sent if it could be written" with Stdout, Console = FakeOutput.new() {
  Console.room = each<Size?>(0, 20, none)
  adjournment.session(() => {
    var court = Court.new(Calendar.new([:friday], holidays: []), notice_days: 14)
    verdict = court.add_hearing("Verdict", march(1))
    court.join(court.add_party("Ann Hale", notice => send_letter("4 Mill Lane", notice)), verdict)
    outcome = court.adjourn(verdict, march(19), today: march(1))
    expect (outcome is :all_sent(_)) == (Console.lines().size == 1)
  })
}
