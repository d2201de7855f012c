import ./absences { Absences, Span }
import ./dates { march, working_week }
import ./diary { Diary }
import ./notices { Parties }
import ./schedule { Hearing }

import idmap { Id }
import ./recipient { Party }

// The first hearing is adjourned from the 8th to the 22nd, with a limit of 1. The second, on the
// 15th, follows it by 2 days, and its party is away on the 25th. The others aren't linked, and are
// on the 26th, the 2nd and the 3rd. The last is fixed. A move is a hearing's position and its new
// day.
fn passes(moves: [(Int, Int)]) -> Bool {
  var schedule = Schedule.new(), parties = Parties.new(), absences = Absences.new()
  ids = [8, 15, 26, 2, 3].map(day => schedule.add(Hearing { title: "day {day}", date: march(day) }))
  schedule.link(ids[0], ids[1], gap: 2)
  schedule.set_fixed(ids[4], true)
  party = Id.from_number<Party>(1)
  parties.join(party, ids[1], march(15))
  absences.mark(party, Span { first: march(25), last: march(25) })

  calendar = working_week()
  diary = Diary { schedule, calendar, parties, absences, daily_limit: 1 }
  keeps_the_rules(
    Adjournment { diary, hearing: ids[0], date: march(22) },
    Map.of(moves, ((at, day)) => (ids[at], march(day))),
    limit: 1,
  )
}

test "dates pass only if they keep every rule" {
  expect passes([(0, 22), (1, 24)])
  expect not passes([(0, 23), (1, 29)])           // That isn't the clerk's date.
  expect not passes([(0, 22)])                    // A hearing is left behind.
  expect not passes([(0, 22), (1, 23)])           // The gap is too short.
  expect not passes([(0, 22), (1, 25)])           // Its party is away.
  expect not passes([(0, 22), (1, 26)])           // The day is full.
  expect not passes([(0, 22), (1, 27)])           // It's a Saturday.
  expect not passes([(0, 22), (1, 24), (2, 23)])  // A hearing is brought forward.
  expect not passes([(0, 22), (1, 24), (3, 3)])   // The notice might be short.
  expect passes([(0, 22), (1, 24), (3, 30)])
  expect not passes([(0, 22), (1, 24), (4, 30)])  // That one is fixed.
}
