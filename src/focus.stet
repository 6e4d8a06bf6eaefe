// Narrows the search to the loaders that it could affect, so that trips which meet nobody cost it
// little. Such a trip is left out for as long as no delayed loader is in the mine at the same time.
// Until then it can't be met or held up, so leaving it out changes no plan.
import ./conflicts
import ./legs { Legs, Mover }
import ./schedule { Schedule }

pub type Focus {
  // Their resources and bays list only `movers`, so no conflict is found with any other.
  pub readonly legs: Legs,
  pub readonly movers: List<Mover>,

  // Those that are held up in the plan that it was aimed at, or would meet another if nobody
  // waited. Planning any other again would gain little.
  pub readonly contenders: List<Mover>,

  arrivals: SideTable<Mover, Int>,        // if nobody waits
  meets_another: SideTable<Mover, Bool>,  // the same
  limits: List<Limit>,
}

// If the loader arrives after `latest`, it's delayed, and in the mine with one that's left out.
data Limit { mover: Mover, latest: Int }

// It has everyone, until it's aimed.
pub fn Focus.new(legs: Legs) -> Focus {
  unhindered = Schedule.new(legs).starts
  movers = legs.movers()
  Focus {
    legs,
    movers,
    contenders: movers,
    arrivals: SideTable.filled_by(
      legs.itineraries,
      itinerary => legs.arrival(unhindered, itinerary),
    ),
    meets_another: SideTable.filled_by(
      movers,
      mover => conflicts.find(legs, unhindered, [mover]) is not none,
    ),
    limits: [],
  }
}

// Narrows it to this plan's contenders, and those that it takes to plan around them.
pub fn Focus.aim(edit self, starts: [Int]) {
  contenders = @legs.movers()
    .filter(mover => @meets_another[mover] or @arrival(starts, mover) > @arrivals[mover])

  // With the same contenders, the search would only have to widen it all over again.
  if contenders != @contenders {
    @contenders = contenders
    @set(contenders)
  }

  _ = @widen(starts)
}

// Takes in whoever is in the mine with a loader that `starts` delays. Returns false if nobody is.
pub fn Focus.widen(edit self, starts: [Int]) -> Bool {
  passed = @limits.filter(limit => @arrival(starts, limit.mover) > limit.latest)
  if passed.is_empty() { return false }

  reached = @left_out().filter(other => passed.any(limit => {
    @ready(other) <= @arrival(starts, limit.mover) and @ready(limit.mover) <= @arrivals[other]
  }))

  @set((@movers + reached).sorted())
  true
}

// The loaders have to be in order, since that decides which conflict is found first.
fn Focus.set(edit self, movers: [Mover]) {
  @movers = movers
  @legs.list_only(movers)
  left_out = @left_out()
  @limits = movers.filter_map(mover => {
    still_to_arrive = left_out.filter(other => @arrivals[other] >= @ready(mover))
    next = try still_to_arrive.min_by(other => @ready(other))
    Limit { mover, latest: max(@arrivals[mover], @ready(next) - 1) }
  })
}

fn Focus.left_out(self) -> List<Mover> {
  taken = Set.of(@movers)
  @legs.movers().filter(mover => not taken.has(mover))
}

fn Focus.ready(self, mover: Mover) -> Int { @legs.itineraries[mover].ready }

fn Focus.arrival(self, starts: [Int], mover: Mover) -> Int {
  @legs.arrival(starts, @legs.itineraries[mover])
}
