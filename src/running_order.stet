// Turns a safe plan back into decisions, so that a few loaders can be planned again around the
// rest. The rest keep their order everywhere, but not their times: they move up into any gap that's
// left, and can be pushed back.
import ./conflicts
import ./legs { Bay, Hold, Legs, Mover }
import ./schedule { Decision, Schedule }

type IsKept = SideTable<Mover, Bool>

// Returns a schedule in which every conflict involves one of the `freed` loaders. `starts` has to
// be a safe plan.
pub fn keep(legs: Legs, starts: [Int], freed: [Mover]) -> Schedule {
  var is_kept = IsKept.filled(legs.itineraries, true), decisions = List<Decision>()
  for mover in freed { is_kept[mover] = false }
  for holds in legs.holds_by_resource { decisions.append(queue_order(starts, is_kept, holds)) }
  for _, bay in legs.bays { decisions.append(bay_order(legs, starts, is_kept, bay)) }

  // In order of time, a decision has few later ones to pass its delay through.
  decisions.sort_by_int(decision => starts[decision.earlier])
  var schedule = Schedule.new(legs)
  for decision in decisions {
    if not schedule.decide(decision) { panic("a safe plan meets all of these decisions") }
  }

  schedule
}

// Returns the plan in which every leg starts as early as it can, while the order at each section,
// mouth and station stays as it is in `starts`. That has to be a safe plan.
pub fn close_up(legs: Legs, starts: [Int]) -> List<Int> {
  is_kept = IsKept.filled(legs.itineraries, true)
  var decisions = legs.holds_by_resource.flat_map(holds => queue_order(starts, is_kept, holds))
  for _, bay in legs.bays { decisions.append(when_full(legs, starts, bay)) }
  for itinerary in legs.itineraries {
    for later in itinerary.first_leg + 1..itinerary.end_leg {
      decisions.push(Decision { earlier: later - 1, later, gap: legs.all[later - 1].seconds })
    }
  }

  // A Schedule would pass each delay down the rest of a shift, and then the next one. In order of
  // time, a few sweeps do it all. They end because `starts` meets every decision.
  decisions.sort_by_int(decision => starts[decision.earlier])
  var earliest = Schedule.new(legs).starts
  while not decisions.all(decision => decision.is_met(earliest)) {
    for decision in decisions {
      start = earliest[decision.earlier] + decision.gap
      earliest[decision.later] = max(earliest[decision.later], start)
    }
  }

  earliest
}

// The order at a bay's mouth settles who is in the bay as each loader gets there. One that finds it
// full has to drive past, and any other may wait.
fn when_full(legs: Legs, starts: [Int], bay: Bay) -> List<Decision> {
  var present = List<Size>(), decisions = List<Decision>()
  for leg in bay.arriving_legs.sorted_by(leg => starts[leg] + legs.all[leg].seconds) {
    present.retain(other => starts[other + 1] > starts[leg] + legs.all[leg].seconds)
    if present.size == bay.room {
      decisions.push(conflicts.drives_past(legs, leg))
    } else {
      present.push(leg)
    }
  }

  decisions
}

// At a section, a mouth or a station, each loader follows the one that it followed before.
fn queue_order(starts: [Int], is_kept: IsKept, holds: [Hold]) -> List<Decision> {
  var queue = holds.filter(hold => is_kept[hold.mover]), decisions = List<Decision>()
  queue.sort_by_int(hold => starts[hold.leg] + hold.first)
  for i in 1..queue.size {
    if queue[i - 1].mover != queue[i].mover {
      decisions.push(conflicts.goes_first(queue[i - 1], queue[i]))
    }
  }

  decisions
}

// A loader that drove past the bay still does. One that waited there takes an unused berth, or else
// the one that was emptied first.
fn bay_order(legs: Legs, starts: [Int], is_kept: IsKept, bay: Bay) -> List<Decision> {
  var queue = bay.arriving_legs.filter(leg => is_kept[legs.all[leg].mover])
  queue.sort_by_int(leg => starts[leg] + legs.all[leg].seconds)

  var berths = List<Size>(), decisions = List<Decision>()
  for leg in queue {
    nonstop = conflicts.drives_past(legs, leg)
    if nonstop.is_met(starts) {
      decisions.push(nonstop)
    } else if berths.size < bay.room {
      berths.push(leg)
    } else {
      berth = berths.find_min_by(other => starts[other + 1]) else panic("a bay holds at least one")
      decisions.push(conflicts.makes_room(legs, berths[berth], leg))
      berths[berth] = leg
    }
  }

  decisions
}
