// Finds a conflict in a schedule, and the decisions that could settle it. Every safe plan meets at
// least one of a conflict's choices, so a search that tries them all misses no plan.
import ./legs { Bay, Hold, Legs, Mover }
import ./schedule { Decision }

pub data Conflict { choices: List<Decision> }

// Looks along each of these loaders' routes in turn, and returns none if they're all in the clear.
pub fn find(legs: Legs, starts: [Int], movers: [Mover]) -> Conflict? {
  for mover in movers {
    itinerary = legs.itineraries[mover]
    for leg in legs.all[itinerary.first_leg..itinerary.end_leg] {
      for hold in leg.holds {
        if clash(legs, starts, hold) is some(conflict) { return conflict }
      }

      bay = legs.bays.get(leg.steps[0].from) else continue
      if first_crowd(legs, starts, bay) is some(crowd) { return overflow(legs, crowd) }
    }
  }

  none
}

// Returns the conflict that comes first in time, or none if there's no conflict. In a shift,
// settling one moves all that come after it, so this is the one to settle next.
pub fn earliest(legs: Legs, starts: [Int]) -> Conflict? {
  var found = List<(Int, Conflict)>()
  for holds in legs.holds_by_resource {
    var queue = copy holds
    queue.sort_by_int(hold => starts[hold.leg] + hold.first)
    for i in 1..queue.size {
      (ahead, behind) = (queue[i - 1], queue[i])
      if ahead.mover == behind.mover or goes_first(ahead, behind).is_met(starts) { continue }
      found.push((starts[behind.leg] + behind.first, either_first(ahead, behind)))
      break
    }
  }

  for _, bay in legs.bays {
    crowd = first_crowd(legs, starts, bay) else continue
    found.push((crowd[crowd.size - 1].arrives, overflow(legs, crowd)))
  }

  found.min_by(((second, _)) => second)?.1
}

// The second hold begins only after the first has ended.
pub fn goes_first(first: Hold, second: Hold) -> Decision {
  Decision { earlier: first.leg, later: second.leg, gap: first.last + 1 - second.first }
}

// The loader doesn't stop at the end of this leg.
pub fn drives_past(legs: Legs, leg: Size) -> Decision {
  Decision { earlier: leg + 1, later: leg, gap: -legs.all[leg].seconds }
}

// Both legs end at one bay. The first one's loader has left it before the second one's arrives.
pub fn makes_room(legs: Legs, first: Size, second: Size) -> Decision {
  Decision { earlier: first + 1, later: second, gap: 1 - legs.all[second].seconds }
}

// If two loaders want a section, a mouth or a station at once, either may go first.
fn either_first(one: Hold, other: Hold) -> Conflict {
  Conflict { choices: [goes_first(one, other), goes_first(other, one)] }
}

fn clash(legs: Legs, starts: [Int], hold: Hold) -> Conflict? {
  first = starts[hold.leg] + hold.first
  last = starts[hold.leg] + hold.last
  for other in legs.holds_by_resource[hold.resource] {
    start = starts[other.leg]
    if start + other.first <= last and first <= start + other.last and other.mover != hold.mover {
      return either_first(other, hold)
    }
  }

  none
}

// A wait in a bay, between the end of `leg` and the start of the next.
data Wait { leg: Size, arrives: Int, leaves: Int }

// If a bay has one loader too many, either one of them drives past without stopping, or one leaves
// before another arrives.
fn overflow(legs: Legs, crowd: [Wait]) -> Conflict {
  var choices = List<Decision>()
  for wait in crowd {
    choices.push(drives_past(legs, wait.leg))
    for other in crowd {
      if other.leg != wait.leg { choices.push(makes_room(legs, other.leg, wait.leg)) }
    }
  }

  Conflict { choices }
}

// Returns the waits that are under way when the bay first overflows.
fn first_crowd(legs: Legs, starts: [Int], bay: Bay) -> List<Wait>? {
  var waits = List<Wait>()
  for leg in bay.arriving_legs {
    wait = Wait { leg, arrives: starts[leg] + legs.all[leg].seconds, leaves: starts[leg + 1] }
    if wait.arrives < wait.leaves { waits.push(wait) }
  }

  waits.sort_by(wait => wait.arrives)
  var present = List<Wait>()
  for wait in waits {
    present.retain(other => other.leaves >= wait.arrives)
    present.push(wait)
    if present.size > bay.room { return present }
  }

  none
}
