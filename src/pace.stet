// Tells early on whether a plan that's still growing could end by a deadline. A tunnel may stand
// idle only so long as all that's still to go through it would fit in the time that's left.
import ./legs { Hold, Legs }

pub type Pace {
  pub readonly overrun: Int,  // the most by which any hold has ended after it was due

  // By resource, the second by which its latest hold has to end, to leave time for those that are
  // still to be planned.
  due: List<Int>,
}

// Nothing has been planned yet.
pub fn Pace.new(legs: Legs, deadline: Int) -> Pace {
  seconds_left = legs.seconds_left()
  due = legs.holds_by_resource.map(holds => deadline - seconds_needed(holds, seconds_left))
  Pace { overrun: 0, due }
}

// Returns how long it takes, at the least, for a resource's holds to follow each other and for the
// loader that comes last to arrive.
fn seconds_needed(holds: [Hold], seconds_left: [Int]) -> Int {
  to_arrive = holds.map(hold => seconds_left[hold.leg] - hold.last).min()
  holds.sum(hold => hold.seconds()) + (to_arrive else panic("some leg holds each resource"))
}

// The hold has been planned, and its leg starts in this second.
pub fn Pace.add(edit self, hold: Hold, start: Int) {
  @due[hold.resource] += hold.seconds()
  @overrun = max(@overrun, start + hold.last - @due[hold.resource])
}
