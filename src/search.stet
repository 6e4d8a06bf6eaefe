// Looks for a better plan on the same routes. A shift has too many conflicts for the tree alone, so
// there it takes turns with a beam search.
import ./beam
import ./conflicts
import ./cost { RightOfWay }
import ./legs { Legs, Mover }
import ./mine { Mine }
import ./old_dispatch { Route }
import ./progress { Onlooker, Progress }
import ./running_order
import ./schedule { Schedule }
import ./timetable { Timetable }
import ./tree { Tree }
import ./trip_search

// `is_best` means that the search ran to its end, so no plan on these routes is better.
pub data Found { timetable: Timetable, is_best: Bool }

type Search {
  progress: Progress,
  has_clear_way: Bool = false,  // one branch was enough to let the first loader go with no waits
}

// Of the plans that a search has adopted, the last in which a loader's last leg starts earliest.
type Watch { last_leg: Size, starts: List<Int> }

Watch is Onlooker {
  fn see(edit self, starts: [Int]) {
    if starts[@last_leg] <= @starts[@last_leg] { @starts = starts }
  }
}

// A branch stands for about as much time in a long shift as in a short one. In the tree, a conflict
// can move every leg. In the beam, a draft looks at every loader for each leg that it plans.
const legs_per_branch = 100
const looks_per_branch = 50

// Returns `baseline`, which has to have passed a replay, unless it finds something better. A plan
// that brings the loader `first` in sooner is better, unless it ends later than `baseline`.
pub fn improve(
  mine: Mine,
  routes: [Route],
  baseline: Timetable,
  max_branches: Size,
  first: Size? = none,
) -> Found {
  legs = Legs.of(mine, routes)
  right_of_way = if first is some(loader) {
    RightOfWay.of(legs, loader, baseline.last_arrival(mine))
  } else {
    none
  }

  var search = Search.new(legs, baseline, max_branches, right_of_way)

  // Even with no branches, the tree would take a plan in which nobody meets.
  if first is not none and max_branches == 0 {
    return Found {
      timetable: baseline,
      is_best: search.progress.best_starts == Schedule.new(legs).starts,
    }
  }

  is_best = search.run(legs)

  // A search that favours nobody may happen to do more for that loader, unless nothing could.
  if right_of_way is some(right) and not is_best and not search.has_clear_way {
    unfavoured = best_unfavoured(legs, baseline, max_branches, right.mover)
    _ = search.progress.consider(unfavoured)
  }

  Found { timetable: legs.timetable(search.progress.best_starts), is_best }
}

// Runs the search in which nobody goes first, and returns the plan along its way that's best for
// this loader. Its last plan wouldn't do, since more branches can make any one loader later there.
fn best_unfavoured(legs: Legs, baseline: Timetable, max_branches: Size, mover: Mover) -> List<Int> {
  var search = Search.new(legs, baseline, max_branches)
  var watch = Watch {
    last_leg: legs.itineraries[mover].end_leg - 1,
    starts: search.progress.best_starts,
  }

  with Onlooker = edit watch { _ = search.run(legs) }
  watch.starts
}

fn Search.new(
  legs: Legs,
  baseline: Timetable,
  max_branches: Size,
  right_of_way: RightOfWay? = none,
) -> Search {
  Search { progress: Progress.new(legs, legs.starts_in(baseline), max_branches, right_of_way) }
}

// Returns true if it tried everything.
fn Search.run(edit self, legs: Legs) -> Bool {
  if legs.has_shift { return @replan_shift(legs) }

  // In a large mine, the groups might never get round to the loader that goes first.
  if @progress.right_of_way is not none {
    @has_clear_way =
      @progress.consider(beam.propose(legs, 1, @progress.right_of_way).starts).is_in_time()
  }

  trip_search.run(edit @progress)
}

fn full_tree(legs: Legs) -> Tree {
  Tree.new(Schedule.new(legs), conflict_price: legs.all.size.ceil_div(legs_per_branch))
}

// Gives the tree a turn. Returns true if it has now tried everything.
fn explore(edit progress: Progress, edit tree: Tree, max_branches: Int) -> Bool {
  legs = progress.legs
  tree.explore(
    edit progress,
    max_branches,
    next_conflict: starts => conflicts.earliest(legs, starts),
    finish: starts => running_order.close_up(legs, starts),
  )
}

// Doubles the beam's width for as long as that can help, and after each gives the tree as many
// branches. The turns don't depend on how many are left, so more branches only add to the end.
// Returns true if the tree tried everything.
fn Search.replan_shift(edit self, legs: Legs) -> Bool {
  // The old plan may leave later than its order needs, even if no plan arrives sooner.
  if @progress.branches_left > 0 {
    @progress.adopt(running_order.close_up(legs, @progress.best_starts))
  }

  var tree = full_tree(legs), width = 1, turn = 0
  while not explore(edit @progress, edit tree, turn) {
    // One branch is enough for the narrowest beam, so that even the largest mine gets its plan.
    turn = width * (legs.all.size * legs.itineraries.size).ceil_div(looks_per_branch)
    if @progress.branches_left < (if width == 1 { 1 } else { turn }) { return false }
    @progress.spend(turn)
    proposal = beam.propose(legs, width, @progress.right_of_way)
    is_in_time = @progress.consider(proposal.starts).is_in_time()
    if width == 1 { @has_clear_way = is_in_time }
    if not is_in_time and not @compromise(legs, width, turn) { return false }
    if not proposal.could_widen {
      return explore(edit @progress, edit tree, @progress.branches_left)
    }

    width *= 2
  }

  true
}

// Looks for the most that the beam can do for the loader with right of way and still end in time,
// by bisection. Each try costs `turn` branches. Returns false if they ran out.
fn Search.compromise(edit self, legs: Legs, width: Size, turn: Int) -> Bool {
  // With no favour it's likeliest to be in time, so the narrowest beam tries that for nothing.
  var favour = 0, enough = 0, too_much = beam.full_favour, price = if width == 1 { 0 } else { turn }
  while enough + 1 < too_much {
    if @progress.branches_left < price { return false }
    @progress.branches_left -= price
    is_in_time = @progress.consider(
      beam.propose(legs, width, @progress.right_of_way, favour).starts
    ).is_in_time()
    if is_in_time { enough = favour } else if favour > 0 { too_much = favour }
    favour = (enough + too_much) / 2
    price = turn
  }

  true
}
