// Narrows the search to the loaders that it could affect, so that trips which meet nobody cost it
// little. Such a trip is left out for as long as no delayed loader is in the mine at the same time.
// Until then it can't be met or held up, so leaving it out changes no plan.
import ./conflicts
import ./legs { Legs }
import ./schedule { Schedule }

pub type Focus {
  // Their resources and bays list only `loaders`, so no conflict is found with any other.
  pub readonly legs: Legs,
  pub readonly loaders: List<Size>,

  // Those that are held up in the plan that it was aimed at, or would meet another if nobody
  // waited. Planning any other again would gain little.
  pub readonly contenders: List<Size>,

  arrivals: List<Int>,        // by loader, if nobody waits
  meets_another: List<Bool>,  // the same
  limits: List<Limit>,
}

// If the loader arrives after `latest`, it's delayed, and in the mine with one that's left out.
data Limit { loader: Size, latest: Int }

// It has everyone, until it's aimed.
pub fn Focus.new(legs: Legs) -> Focus {
  unhindered = Schedule.new(legs).starts
  loaders = everyone(legs)
  Focus {
    legs,
    loaders,
    contenders: loaders,
    arrivals: legs.trips.map(trip => legs.arrival(unhindered, trip)),
    meets_another: loaders.map(loader => conflicts.find(legs, unhindered, [loader]) is not none),
    limits: [],
  }
}

fn everyone(legs: Legs) -> List<Size> { List.filled_by(legs.trips.size, loader => Size(loader)) }

// Narrows it to this plan's contenders, and those that it takes to plan around them.
pub fn Focus.aim(edit self, starts: [Int]) {
  contenders = everyone(@legs)
    .filter(loader => @meets_another[loader] or @arrival(starts, loader) > @arrivals[loader])

  // With the same contenders, the search would only have to widen it all over again.
  if contenders != @contenders {
    @contenders = contenders
    @set(contenders)
  }

  _ = @widen(starts)
}

// Takes in whoever is in the mine with a loader that `starts` delays. Returns false if nobody is.
pub fn Focus.widen(edit self, starts: [Int]) -> Bool {
  passed = @limits.filter(limit => @arrival(starts, limit.loader) > limit.latest)
  if passed.is_empty() { return false }

  reached = @left_out().filter(other => passed.any(limit => {
    @ready(other) <= @arrival(starts, limit.loader) and @ready(limit.loader) <= @arrivals[other]
  }))

  @set((@loaders + reached).sorted())
  true
}

// The loaders have to be in order, since that decides which conflict is found first.
fn Focus.set(edit self, loaders: [Size]) {
  @loaders = loaders
  @legs.list_only(loaders)
  left_out = @left_out()
  @limits = loaders.filter_map(loader => {
    still_to_arrive = left_out.filter(other => @arrivals[other] >= @ready(loader))
    next = try still_to_arrive.min_by(other => @ready(other))
    Limit { loader, latest: max(@arrivals[loader], @ready(next) - 1) }
  })
}

fn Focus.left_out(self) -> List<Size> {
  taken = Set.of(@loaders)
  everyone(@legs).filter(loader => not taken.has(loader))
}

fn Focus.ready(self, loader: Size) -> Int { @legs.trips[loader].ready }

fn Focus.arrival(self, starts: [Int], loader: Size) -> Int {
  @legs.arrival(starts, @legs.trips[loader])
}
