import system { FakeLog, FakeStdout }

test "the demo refuses short notice, skips Easter and reaches everyone in the end" {
  var stdout = FakeStdout.new()
  code = with Console = edit stdout, Log = FakeLog.new() { main() }
  expect code == 0
  expect stdout.out.utf8_lossy().lines() == [
    "The clerk adjourns the verdict to 2027-03-12.",
    "Refused: the parties need 14 days of notice",
    "The clerk adjourns the verdict to 2027-03-19.",
    "Letter to Ann Hale, 4 Mill Lane: Verdict has moved from 2027-03-01 to 2027-03-19",
    "Letter to Ann Hale, 4 Mill Lane: Sentencing has moved from 2027-03-08 to 2027-03-30",
    "2 hearings moved, but not everyone was told.",
    "Probation hasn't been told that Sentencing has moved from 2027-03-08 to 2027-03-30: "
      + "the mail server for probation.example is down",
    "The next day, the clerk writes to Probation instead.",
    "Letter to Probation, 1 Court Square: Sentencing has moved from 2027-03-08 to 2027-03-30",
    "0 notices are still owed.",
  ]
}
