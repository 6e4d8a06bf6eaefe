import ./cost { Cost }
import ./samples { legs_of, one_bay }

// In one_bay, L1's legs are 0 and 1, which take 90 s and 60 s. L2's are 2 and 3, which take 60 s
// and 90 s.

test "a delay is passed on, and can be taken back" {
  var schedule = Schedule.new(legs_of(one_bay()))
  expect schedule.starts == [0, 90, 10, 70]
  mark = schedule.mark()
  expect schedule.decide(Decision { earlier: 1, later: 2, gap: 61 })
  expect schedule.starts == [0, 90, 151, 211]
  expect Cost.of(legs_of(one_bay()), schedule.starts) == Cost { last_arrival: 301, total: 451 }
  schedule.undo_to(mark)
  expect schedule == Schedule.new(legs_of(one_bay()))
}

test "a deadlock is refused, and changes nothing" {
  var schedule = Schedule.new(legs_of(one_bay()))
  expect schedule.decide(Decision { earlier: 1, later: 2, gap: 61 })
  before = schedule
  expect not schedule.decide(Decision { earlier: 3, later: 0, gap: 91 })
  expect schedule == before
}

// Applies every decision over and over. With four legs, only a deadlock keeps them moving for long.
fn plain_starts(decisions: [Decision]) -> List<Int>? {
  var starts: List<Int> = [0, 0, 10, 10]
  for _ in 0..5 {
    for one in decisions {
      starts[one.later] = max(starts[one.later], starts[one.earlier] + one.gap)
    }
  }

  if decisions.all(one => one.is_met(starts)) { starts } else { none }
}

type LegNumber = Int where 0 <= it < 4

test "it agrees with a plain version" (steps: List<(LegNumber, LegNumber, i8)>) {
  var schedule = Schedule.new(legs_of(one_bay()))
  var decisions: List<Decision> = [
    Decision { earlier: 0, later: 1, gap: 90 },
    Decision { earlier: 2, later: 3, gap: 60 },
  ]
  for (earlier, later, gap) in steps {
    decision = Decision { earlier, later, gap }
    is_possible = plain_starts(decisions + [decision]) is not none
    expect schedule.decide(decision) == is_possible
    if is_possible { decisions.push(decision) }
    expect plain_starts(decisions) == schedule.starts
  }
}
