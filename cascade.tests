import ./absences { Absences }
import ./calendar { Calendar }
import ./dates { day_in_march, march, working_week }
import ./notices { Parties }
import ./schedule { Hearing }

// Lists a hearing on each of `days` in March, adjourns the first to `day`, and returns the day that
// each ends up on. A link is the positions of a predecessor and its dependent, and then their gap.
fn days_after(days: [Int], links: [(Int, Int, Int)], day: Int, calendar: Calendar) -> List<Int> {
  var schedule = Schedule.new()
  ids = days.map(listed => schedule.add(Hearing { title: "day {listed}", date: march(listed) }))
  for (predecessor, dependent, gap) in links {
    schedule.link(ids[predecessor], ids[dependent], gap)
  }

  (parties, absences) = (Parties.new(), Absences.new())
  diary = Diary { schedule, calendar, parties, absences, daily_limit: none }
  new_dates = reflow(Adjournment { diary, hearing: ids[0], date: march(day) })
  ids.map(id => day_in_march(new_dates.get(id) else schedule.hearings.at(id).date))
}

test "a chain moves onto court days" {
  links = [(0, 1, 2), (1, 2, 7)]
  expect days_after([1, 3, 10], links, 18, working_week([march(29)])) == [18, 22, 30]
}

test "slack absorbs a delay, down to the exact gap" {
  links = [(0, 1, 7), (1, 2, 1)]
  expect days_after([1, 16, 17], links, 9, working_week()) == [9, 16, 17]
  expect days_after([1, 16, 17], links, 10, working_week()) == [10, 17, 18]
}

test "predecessors and unlinked hearings stay where they are" {
  expect days_after([8, 1, 9], [(1, 0, 7), (1, 2, 7)], 22, working_week()) == [22, 1, 9]
}

test "a hearing with two predecessors waits for the later one" {
  links = [(0, 3, 1), (0, 1, 1), (0, 2, 3), (1, 3, 1), (2, 3, 4), (3, 4, 1)]
  expect days_after([1, 2, 4, 8, 9], links, 15, working_week()) == [15, 16, 18, 22, 23]
}

test "hearings that are linked both ways with no gap stay together" {
  expect days_after([1, 1, 2], [(0, 1, 0), (1, 0, 0), (1, 2, 1)], 5, working_week()) == [5, 5, 8]
}

test "a dependent hearing can run out of court days" {
  calendar = Calendar.new([], holidays: [], sitting_dates: [march(15), march(16)])
  expect days_after([1, 3], [(0, 1, 2)], 15, calendar) fails :no_court_day(Hearing {
    title: "day 3",
    ..,
  })
}
