// Turns a safe plan back into decisions, so that a few loaders can be planned again around the
// rest. The rest keep their order everywhere, but not their times: they move up into any gap that's
// left, and can be pushed back.
import ./conflicts
import ./legs { Bay, Hold, Legs }
import ./schedule { Decision, Schedule }

// Returns a schedule in which every conflict involves one of the `freed` loaders. `starts` has to
// be a safe plan.
pub fn keep(legs: Legs, starts: [Int], freed: [Size]) -> Schedule {
  var is_kept = List.filled(legs.trips.size, true), decisions = List<Decision>()
  for loader in freed { is_kept[loader] = false }
  for holds in legs.holds_by_resource { decisions.append(queue_order(starts, is_kept, holds)) }
  for _, bay in legs.bays { decisions.append(bay_order(legs, starts, is_kept, bay)) }

  // In order of time, a decision has few later ones to pass its delay through.
  decisions.sort_by_int(decision => starts[decision.earlier])
  var schedule = Schedule.new(legs)
  for decision in decisions {
    if not schedule.decide(decision) { panic("a safe plan meets all of these decisions") }
  }

  schedule
}

// At a section, a mouth or a station, each loader follows the one that it followed before.
fn queue_order(starts: [Int], is_kept: [Bool], holds: [Hold]) -> List<Decision> {
  var queue = holds.filter(hold => is_kept[hold.loader]), decisions = List<Decision>()
  queue.sort_by_int(hold => starts[hold.leg] + hold.first)
  for i in 1..queue.size {
    if queue[i - 1].loader != queue[i].loader {
      decisions.push(conflicts.goes_first(queue[i - 1], queue[i]))
    }
  }

  decisions
}

// A loader that drove past the bay still does. One that waited there takes an unused berth, or else
// the one that was emptied first.
fn bay_order(legs: Legs, starts: [Int], is_kept: [Bool], bay: Bay) -> List<Decision> {
  var queue = bay.arriving_legs.filter(leg => is_kept[legs.all[leg].loader])
  queue.sort_by_int(leg => starts[leg] + legs.all[leg].seconds)

  var berths = List<Size>(), decisions = List<Decision>()
  for leg in queue {
    nonstop = conflicts.drives_past(legs, leg)
    if nonstop.is_met(starts) {
      decisions.push(nonstop)
    } else if berths.size < bay.room {
      berths.push(leg)
    } else {
      berth = berths.find_min_by(other => starts[other + 1]) else panic("a bay holds at least one")
      decisions.push(conflicts.makes_room(legs, berths[berth], leg))
      berths[berth] = leg
    }
  }

  decisions
}
