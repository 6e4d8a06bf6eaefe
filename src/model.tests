// A slow planner that's written from the rules alone. In every second, it tries every combination
// of loaders driving and standing still. Loading and tipping count as driving, since they too go on
// without a break and keep everyone else out, from their first second to their last.
import ./mine { Mine, Spot }
import ./old_dispatch { Route, Step }

// `driven` counts the seconds that a loader has spent driving.
data Progress { driven: Int, just_drove: Bool }

// One second's drive. `to` is set if it ends at a place.
data Tick { spot: Spot, to: Size? }

fn ticks_of(steps: [Step]) -> List<Tick> {
  steps.flat_map(step => List.filled_by(step.seconds, second => Tick {
    spot: if step.action is :drive(section) { :section(section) } else { :station(step.from) },
    to: if second == step.seconds - 1 { step.to } else { none },
  }))
}

// Returns what a loader occupies in this second, or none if it can't do as `drives` says.
fn spots_of(mine: Mine, ticks: [Tick], progress: Progress, drives: Bool) -> List<Spot>? {
  var spots = List<Spot>()
  if progress.just_drove { spots.push(ticks[progress.driven - 1].spot) }
  if drives { spots.push_unique((try ticks.get(progress.driven)).spot) }

  if progress.driven == 0 { return spots }

  place = ticks[progress.driven - 1].to else return if drives { spots } else { none }
  kind = mine.places[place].kind
  if kind is :junction and not drives { return none }
  if kind is not :station and (progress.just_drove or drives) { spots.push(:mouth(place)) }
  if kind is :bay(_) and not (progress.just_drove and drives) { spots.push(:bay(place)) }
  spots
}

fn has_room(mine: Mine, spots: [Spot]) -> Bool {
  spots.all(spot => {
    room = if spot is :bay(place) and mine.places[place].kind is :bay(holds) { holds } else { 1 }
    spots.count(other => other == spot) <= room
  })
}

// Returns the state a second later, if the loaders whose bits are set in `drivers` can drive.
fn advance(
  mine: Mine,
  ticks: [List<Tick>],
  state: [Progress],
  now: Int,
  drivers: Int,
) -> List<Progress>? {
  var spots = List<Spot>(), next = List<Progress>()
  for loader, progress in state {
    drives = (drivers >> loader) & 1 == 1
    if drives and now < mine.loaders[loader].ready { return none }
    spots.append(try spots_of(mine, ticks[loader], progress, drives))
    next.push(Progress { driven: progress.driven + Int(drives), just_drove: drives })
  }

  if has_room(mine, spots) { next } else { none }
}

// Returns the earliest last arrival, and the least total of arrivals that goes with it. A parked
// loader has nothing to drive, so it counts in neither.
pub fn best_arrivals(mine: Mine, routes: [Route]) -> (Int, Int) {
  ticks = routes.map(route => ticks_of(route.steps))
  start = List.filled(routes.size, Progress { driven: 0, just_drove: false })
  var totals = Map.of_pairs([(start, 0)]), now = 0
  loop {
    var next_totals = Map<List<Progress>, Int>(), finished = List<Int>()
    for state, total in totals {
      // Each loader adds one to the total for each second in which it hasn't arrived.
      under_way = List
        .filled_by(state.size, i => state[i].driven < ticks[i].size)
        .count(is_under_way => is_under_way)

      if under_way == 0 { finished.push(total) }
      for drivers in 0..(1 << state.size) {
        next = advance(mine, ticks, state, now, drivers) else continue
        edit least = next_totals.get_or_insert(next, total + under_way)
        least = min(least, total + under_way)
      }
    }

    if finished.min() is some(total) { return (now, total) }
    totals = next_totals
    now += 1
  }
}

// Of the plans that end by `deadline`, takes those that bring `first` in earliest. Returns that
// arrival, their earliest last arrival, and the least total of arrivals that goes with both.
pub fn best_with_first(mine: Mine, routes: [Route], first: Size, deadline: Int) -> (Int, Int, Int) {
  ticks = routes.map(route => ticks_of(route.steps))
  start = List.filled(routes.size, Progress { driven: 0, just_drove: false })
  var tallies = Map.of_pairs([(start, (0, 0))]), finished = List<(Int, Int, Int)>()
  for now in 0..=deadline {
    var next_tallies = Map<List<Progress>, (Int, Int)>()
    for state, (own, total) in tallies {
      is_under_way = List.filled_by(state.size, i => state[i].driven < ticks[i].size)
      if not is_under_way.has(true) { finished.push((own, now, total)) }
      tally = (own + Int(is_under_way[first]), total + is_under_way.count(is_so => is_so))
      for drivers in 0..(1 << state.size) {
        next = advance(mine, ticks, state, now, drivers) else continue
        edit least = next_tallies.get_or_insert(next, tally)
        if tally < least { least = tally }
      }
    }

    tallies = next_tallies
  }

  (own, last, total) = finished.min() else panic("no plan ends by the deadline")
  (if ticks[first].is_empty() { mine.loaders[first].ready } else { own }, last, total)
}
