import ./output { FakeOutput }

import sim
import system { FakeDisk, FakeLog }
import tasks

with Stdout, Console = FakeOutput.new(), Log = FakeLog.new()
with Fs, Disk, FileInfo, FileControl = FakeDisk.new()

const readme: Str = embed "../README.md"
const source: Str = embed "restart.stet"

fn printed() -> List<Text> { Console.lines() }

const all_letters: List<Text> = [
  "To Crown: Trial has moved from 2027-03-08 to 2027-03-22",
  "To Defence: Trial has moved from 2027-03-08 to 2027-03-22",
  "To Probation: Sentencing has moved from 2027-03-15 to 2027-03-29",
]

fn letters() -> List<Text> { printed().filter(line => line.starts_with("To ")) }

test "the defence is told after the first restart, and not again after the second" {
  expect main() == 0
  expect printed() == [
    "To Crown: Trial has moved from 2027-03-08 to 2027-03-22",
    "To Probation: Sentencing has moved from 2027-03-15 to 2027-03-29",
    "Defence hasn't been told that Trial has moved from 2027-03-08 to 2027-03-22: their mail is down",
    "The system restarts on 2027-03-02.",
    "To Defence: Trial has moved from 2027-03-08 to 2027-03-22",
    "The system restarts on 2027-03-03.",
    "After one more restart, Trial is adjourned by a day.",
    "To Crown: Trial has moved from 2027-03-22 to 2027-03-23",
    "To Defence: Trial has moved from 2027-03-22 to 2027-03-23",
    "To Probation: Sentencing has moved from 2027-03-29 to 2027-04-01",
    "Sentencing is then fixed, and stays so after a restart.",
    "Trial can't be adjourned: Sentencing is fixed to its date, and can't be moved",
  ]
}

test "README.md shows this program and what it prints" {
  expect main() == 0
  expect readme.contains(source.replace("import adjournment", "import court/adjournment"))
  expect readme.contains(printed().map(line => "    {line}\n").join(""))
}

// The clerk enters the adjournment again after a crash, which is refused if it was saved.
fn start_and_adjourn() {
  adjournment.session(() => {
    var listing = Listing.start(today: march(1))
    listing.adjourn("Trial", march(22), today: march(1))
  }) catch _ {}
}

fn restart_on(day: Int) {
  adjournment.session(() => { _listing = Listing.start(today: march(day)) })
}

test "whatever fails in an adjournment, everyone is told of it if it was saved, and nobody if not" {
  save(first_records())
  simulate(() => sim.with_crashes(start_and_adjourn))
  Disk.restart(Sim.below(9))
  restart_on(2)

  is_saved = load().dates != first_records().dates
  expect Set.of(letters()) == if is_saved { Set.of(all_letters) } else { Set() }
}

test "a start tells nobody of a move that a power loss could still undo" {
  save(first_records())
  var moved = first_records()
  moved.dates = Map.of_pairs([("Trial", march(22)), ("Sentencing", march(29))])

  // A crash just before a save's last step leaves the new file in place, with its name not synced.
  io.save("draft.json", json.encode(moved))
  io.rename("draft.json", "listing.json", durable: false)

  // The disk is full, so no later save makes up for that.
  Disk.free_bytes = 0
  restart_on(2)
  Disk.restart(each(0..9))
  expect letters() == all_letters and load().dates == moved.dates
}

test "a crash repeats only the notice that was being sent" {
  save(first_records())
  simulate(only: [:crash], () => sim.with_crashes(() => {
    Console.print("Starting")
    start_and_adjourn()
  }))

  // Drop a letter if it's the last before a crash and the first after it.
  var firsts = List<Text>(), has_crashed = false
  for line in printed() {
    if line.starts_with("To ") {
      if not (has_crashed and firsts.last() == line) { firsts.push(line) }
      has_crashed = false
    } else if line == "Starting" {
      has_crashed = true
    }
  }

  expect firsts == all_letters
}

test "a notice that couldn't be written stays owed" {
  save(first_records())
  Console.room = 0
  start_and_adjourn()
  expect load().dates == Map.of_pairs([("Trial", march(22)), ("Sentencing", march(29))])
  expect load().known_dates == first_records().known_dates

  Console.room = none
  for day in [2, 3] {
    restart_on(day)
    expect printed() == all_letters
  }
}

// The letters that the records say have gone out.
fn recorded_letters() -> List<Text> {
  first_dates = first_records().known_dates
  load().known_dates.filter_map(((title, name), date) => {
    first = first_dates[(title, name)]
    if date == first { none } else { "To {name}: {title} has moved from {first} to {date}" }
  })
}

test "wherever the output fills up, just the parties whose letters went out are recorded as told" {
  is_at_a_restart = each(false, true)
  room = each(0..=all_letters.sum(letter => letter.size + 1))
  save(first_records())
  if is_at_a_restart {
    Console.room = 0
    start_and_adjourn()
  }

  Console.room = room
  if is_at_a_restart { restart_on(2) } else { start_and_adjourn() }
  expect recorded_letters() == letters()
}

test "records that name a hearing with no date are refused" {
  var records = first_records()
  _ = records.dates.swap_remove("Sentencing")
  save(records)
  expect adjournment.session(() => { _listing = Listing.start(today: march(1)) }) fails NotListed {
    title: "Sentencing",
  }
}

test "records that are cut short are refused and left alone, and open once they're whole" {
  save(first_records())
  whole = io.read("listing.json")
  io.save("listing.json", whole[..40])
  expect restart_on(1) fails json.Error(_)
  expect printed().is_empty() and io.read("listing.json") == whole[..40]

  io.save("listing.json", whole)
  start_and_adjourn()
  expect printed() == all_letters
}

test "marked days and the limit outlast a restart, even for a party with no hearing yet" {
  limit = each<DailyLimit?>(none, 2)
  expect main() == 0
  adjournment.session(() => {
    var listing = Listing.start(today: march(5))
    expect listing.court.daily_limit == 1
    listing.court.clear_days(listing.parties["Probation"], march(30), march(30))
    interpreter = listing.find_or_add_party("Interpreter")
    _ = listing.court.mark_days(interpreter, march(8), march(9))
    listing.court.set_daily_limit(limit)
    listing.save_marks_and_limit()
  })

  adjournment.session(() => {
    listing = Listing.start(today: march(5))
    expect listing.court.daily_limit == limit
    expect listing.court.marked_days(listing.parties["Probation"])
      == [Span { first: march(31), last: march(31) }]
    expect listing.court.marked_days(listing.parties["Interpreter"])
      == [Span { first: march(8), last: march(9) }]
  })
}

test "a release outlasts a restart too" {
  expect main() == 0
  adjournment.session(() => {
    var listing = Listing.start(today: march(5))
    expect listing.court.is_fixed(listing.id_of("Sentencing"))
    listing.court.release(listing.id_of("Sentencing"))
    listing.save_fixed()
  })

  adjournment.session(() => {
    listing = Listing.start(today: march(5))
    for _, id in listing.hearings { expect not listing.court.is_fixed(id) }
  })
}

test "records from before there were marked days, a limit or fixed hearings still open" {
  io.save(
    "listing.json",
    """
      \{"dates":\{"Trial":"2027-03-08","Sentencing":"2027-03-15"},"links":[["Trial","Sentencing",7]],
      "known_dates":[[["Trial","Crown"],"2027-03-08"],[["Trial","Defence"],"2027-03-08"],
      [["Sentencing","Probation"],"2027-03-15"]]}
      """,
  )
  expect load() == first_records()
}

const in_use = "the records are in use by another listing"
const april_5 = Date { year: 2027, month: 4, day: 5 }

// Starts a listing and ends it. Returns why it was refused, or none if it wasn't.
fn refusal_at_start(day: Int) -> Text? {
  restart_on(day) catch problem { return "{problem}" }
  none
}

test "a second listing is refused until the first has ended, and saves and sends nothing" {
  save(first_records())
  adjournment.session(() => {
    var first = Listing.start(today: march(1))
    expect refusal_at_start(1) == in_use

    first.adjourn("Trial", march(29), today: march(1))
    first.court.fix(first.id_of("Trial"))
    first.save_fixed()
    saved = load()
    expect saved.dates == Map.of_pairs([("Trial", march(29)), ("Sentencing", april_5)])
    expect refusal_at_start(1) == in_use
    expect load() == saved and printed().size == 3
  })

  adjournment.session(() => {
    var next = Listing.start(today: march(1))
    expect next.adjourn("Trial", march(30), today: march(1)) fails Refusal(:fixed(_, "Trial"))
  })

  expect printed().size == 3
}

test "a listing whose program was killed keeps nobody out" {
  save(first_records())
  adjournment.session(() => {
    var killed = Listing.start(today: march(1))
    killed.pretend_mail_is_down("Defence")
    killed.adjourn("Trial", march(22), today: march(1))
    Disk.kill_process()
    expect refusal_at_start(2) is none
  })

  expect letters().sorted() == all_letters
}

type Clerk = ann | bo | cy
type Weeks = Int where 0 <= it <= 3

type Step =
  | start(Clerk, can_reach_defence: Bool)
  | adjourn(Clerk, Weeks)
  | fix(Clerk)
  | end(Clerk)
  | run_main

test "whatever the clerks do, a start is refused just while another has the records" (
  steps: List<Step>,
) {
  save(first_records())
  adjournment.session(() => {
    var listings = Map<Clerk, Listing>()
    for step in steps {
      Console.refused_prefix = none
      (saved, sent, is_in_use) = (load(), letters(), not listings.is_empty())
      match step {
        :start(clerk, can_reach_defence) => {
          // Their mail has to be down during the start too, which sends what's owed.
          if not can_reach_defence { Console.refused_prefix = "To Defence: " }
          listings[clerk] = Listing.start(today: march(1)) catch problem {
            expect is_in_use and "{problem}" == in_use and load() == saved and letters() == sent
            continue
          }

          expect not is_in_use
          if not can_reach_defence { listings[clerk].pretend_mail_is_down("Defence") }
        }
        :adjourn(clerk, weeks) => if edit listings.get(clerk) is some(listing) {
          date = march(22).plus_days(7 * weeks) else panic("the date is in range")
          listing.adjourn("Trial", date, today: march(1)) catch Refusal(_) {}
        }
        :fix(clerk) => if edit listings.get(clerk) is some(listing) {
          listing.court.fix(listing.id_of("Trial"))
          listing.save_fixed()
        }
        :end(clerk) => _ = listings.swap_remove(clerk)
        :run_main => {
          expect (main() != 0) == is_in_use
          if is_in_use { expect load() == saved and letters() == sent }
        }
      }
    }
  })
}

test "of the clerks who start at once, those who get in don't undo each other's work" {
  save(first_records())
  days = [22, 29, 23]
  is_adjourned = simulate(only: [], () => tasks.map(days, day => {
    adjournment.session(() => {
      var listing = Listing.start(today: march(1))
      listing.adjourn("Trial", march(day), today: march(1))
      listing.court.fix(listing.id_of("Trial"))
      listing.save_fixed()
    }) catch problem {
      expect "{problem}" == in_use or problem is Refusal(:fixed(_, "Trial"))
      return false
    }

    true
  }))

  expect is_adjourned.count(it => it) == 1
  expect is_adjourned.find(true) is some(at) and load().dates["Trial"] == march(days[at])
  expect letters().size == 3 and recorded_letters().sorted() == letters().sorted()
}

// The first records, with another name for the Crown.
fn records_with_crown_as(name: Str) -> Records {
  var records = first_records()
  _ = records.known_dates.swap_remove(("Trial", "Crown"))
  records.known_dates[("Trial", name)] = march(8)
  records
}

test "a party whose name is empty is told like anyone else" {
  save(records_with_crown_as(""))
  start_and_adjourn()
  restart_on(2)
  expect printed().sorted() == all_letters.map(letter => letter.replace("Crown", ""))
}

test "whatever a party's name, they're told unless it's their mail that's down" (
  name: Text,
  is_down: Bool,
) {
  save(records_with_crown_as(name))
  adjournment.session(() => {
    var listing = Listing.start(today: march(1))
    if is_down { listing.pretend_mail_is_down(name) }
    listing.adjourn("Trial", march(22), today: march(1))
  })

  for (title, party), known_date in load().known_dates {
    expect (known_date == load().dates[title]) == not (is_down and party == name)
  }
}

test "whatever their name, a party who's added after the start is told" (name: Text) {
  save(first_records())
  adjournment.session(() => {
    var listing = Listing.start(today: march(1))
    party = listing.find_or_add_party(name)
    listing.court.join(party, listing.id_of("Trial"))
    listing.adjourn("Trial", march(22), today: march(1))
  })

  expect load().known_dates.get(("Trial", name)) == march(22)
}
