// Generated steps seldom make hearings compete for a day, so these put eight of them close
// together, with short gaps, and adjourn them by a few days at a time.
import ../../post { FakePost, Post }
import ./model { Era, Setup, SmallLimit }
import ./pair { Step, compare }

import random

with Post = FakePost {}

fn crowding_steps(seed: u64, has_gaps_of_0: Bool, has_fixtures: Bool) -> List<Step> {
  var rng = random.new(seed), steps = List<Step>()
  for _ in 0..3 { steps.push(:add_hearing(1 + rng.below(6))) }
  for _ in 0..rng.below(30) {
    (first, second) = (rng.below(8), rng.below(8))
    gap = if has_gaps_of_0 and rng.below(3) > 0 { 0 } else { 1 + rng.below(2) }
    steps.push(:link(first, second, gap))
    if gap == 0 and rng.below(2) == 0 { steps.push(:link(second, first, gap)) }
  }

  for _ in 0..4 {
    steps.push(:join(rng.below(3), rng.below(8)))
    steps.push(:mark(rng.below(3), 1 + rng.below(16), length: 1 + rng.below(2)))
    steps.push(:set_limit(SmallLimit.of(rng.below(4))))
    if has_fixtures {
      steps.push(:fix(rng.below(8)))
      steps.push(:release(rng.below(8)))
    }

    steps.push(:restart(is_reversed: rng.below(2) == 0))
    steps.push(:next_date(rng.below(8), start: 1 + rng.below(8)))
    for _ in 0..3 { steps.push(:adjourn(rng.below(8), delay: 2 + rng.below(5))) }
  }

  steps
}

fn crowded_setup(era: Era, days: [SmallLimit; 5]) -> Setup {
  Setup {
    era,
    closed_weekdays: [5, 6],
    sitting_days: [3, 4, 5, 8, 9, 10, 11, 12],
    holidays: [],
    notice_days: 0,
    days: [days[0], days[1], days[2], days[3], days[4]],
    gaps: [[9; 5]; 5],
    is_party: [[false; 3]; 5],
    marks: [],
  }
}

test "a crowded court agrees with the model" (
  era: Era,
  days: [SmallLimit; 5],
  seed: u64,
  has_gaps_of_0: Bool,
) {
  compare(crowded_setup(era, days), crowding_steps(seed, has_gaps_of_0, has_fixtures: false))
}

test "a crowded court with fixed hearings agrees with the model" (
  era: Era,
  days: [SmallLimit; 5],
  seed: u64,
  has_gaps_of_0: Bool,
) {
  compare(crowded_setup(era, days), crowding_steps(seed, has_gaps_of_0, has_fixtures: true))
}
