// Works out who is at a spot when, and finds a second in which it's too crowded.
import ./mine { Spot }
import ./rules
import ./timetable { Move, Timetable }

// It includes both its first second and its last.
data Visit { first: Int, last: Int }

fn is_present(visits: [Visit], second: Int) -> Bool {
  visits.any(visit => visit.first <= second <= visit.last)
}

// Returns one loader's visits to the spot.
fn visits_to(spot: Spot, moves: [Move]) -> List<Visit> {
  claim every second: Int {
    is_present(result, second) == rules.is_at(moves, spot, second)
  }

  var visits = List<Visit>()
  for index, move in moves {
    match spot {
      :section(section) => if move.action == :drive(section) {
        visits.push(Visit { first: move.enters, last: move.leaves })
      }
      :mouth(place) => {
        // Driving past is one visit, and not two.
        leaving = Visit { first: move.enters, last: move.enters }
        if move.from == place and visits.last() != leaving { visits.push(leaving) }
        if move.to == place { visits.push(Visit { first: move.leaves, last: move.leaves }) }
      }
      :bay(place) => if index > 0 and move.from == place and moves[index - 1].leaves < move.enters {
        visits.push(Visit { first: moves[index - 1].leaves, last: move.enters })
      }
      :station(place) => if move.action.is_work() and move.from == place {
        visits.push(Visit { first: move.enters, last: move.leaves })
      }
    }
  }

  visits
}

// Returns a second in which more than `room` loaders are at the spot.
pub fn crowded_second(timetable: Timetable, spot: Spot, room: Size) -> Int? {
  claim if result is some(second) {
    rules.headcount(timetable, spot, second) > room
  } else {
    rules.never_over(timetable, spot, room)
  }

  by_loader = timetable.journeys.map(journey => visits_to(spot, journey.moves))
  first_crowd(by_loader, room)
}

// A crowd only grows when a visit begins, so those are the only seconds that have to be counted.
fn first_crowd(by_loader: [List<Visit>], room: Size) -> Int? {
  claim if result is some(second) {
    present_count(by_loader, second) > room
  } else {
    every second: Int { present_count(by_loader, second) <= room }
  }

  tally = Tally.of(by_loader)
  for visits in by_loader {
    for visit in visits {
      // In a long shift it would take too long to count the loaders at every visit.
      if tally.under_way(visit.first) <= room { continue }
      if present_count(by_loader, visit.first) > room { return visit.first }
    }
  }

  prove every second: Int { present_count(by_loader, second) <= room } by {
    starts_suffice(by_loader, room, second)
  }

  none
}

fn present_count(by_loader: [List<Visit>], second: Int) -> Int {
  by_loader.count(visits => is_present(visits, second))
}

// The first and last seconds of everyone's visits. It can only overcount loaders, when two visits
// of one loader overlap.
type Tally { firsts: List<Int>, lasts: List<Int> }
  claim @firsts.is_sorted() and @lasts.is_sorted()

spec fn visits_under_way(firsts: [Int], lasts: [Int], second: Int) -> Int {
  firsts.count(first => first <= second) - lasts.count(last => last < second)
}

fn Tally.of(by_loader: [List<Visit>]) -> Tally {
  claim every second: Int {
    present_count(by_loader, second) <= visits_under_way(result.firsts, result.lasts, second)
  }

  var firsts = List<Int>(), lasts = List<Int>()
  for loader, visits in by_loader {
    for index, visit in visits {
      invariant every second: Int {
        present_count(by_loader[..loader], second) + Int(is_present(visits[..index], second))
          <= visits_under_way(firsts, lasts, second)
      }

      if visit.first > visit.last { continue }
      firsts.push(visit.first)
      lasts.push(visit.last)
    }
  }

  firsts.sort()
  lasts.sort()
  Tally { firsts, lasts }
}

// Counts the visits that have begun by this second, and haven't ended before it.
fn Tally.under_way(self, second: Int) -> Int {
  claim result == visits_under_way(@firsts, @lasts, second)

  @firsts.partition_point(first => first <= second) - @lasts.partition_point(last => last < second)
}

// If no visit begins in this second, everyone who is present was there a second earlier.
proof fn starts_suffice(by_loader: [List<Visit>], room: Size, second: Int) {
  require Int.min_value() <= second <= Int.max_value()
  require every visits in by_loader {
    every visit in visits { present_count(by_loader, visit.first) <= room }
  }

  claim present_count(by_loader, second) <= room
  decreases second - Int.min_value()

  is_start = any visits in by_loader {
    any visit in visits { visit.first == second }
  }

  if not is_start and second > Int.min_value() { starts_suffice(by_loader, room, second - 1) }
}
