// The search for a mine in which every loader makes a single trip. Beyond about ten loaders the
// full tree is too large, and most of it is deadlocks. So it first grows many small trees, each for
// a few loaders, while the others keep their order.
import random
import ./conflicts
import ./focus { Focus }
import ./legs { Mover }
import ./progress { Progress }
import ./running_order
import ./schedule { Schedule }
import ./tree { Outcome, Tree }

// These two were chosen by timing mines with 8 to 200 loaders.
const branches_per_obstacle = 4
const idle_rounds_per_loader = 2

type FocusWidened {}

// Returns true if it tried everything.
pub fn run(edit progress: Progress) -> Bool {
  var focus = Focus.new(progress.legs)
  replan_groups(edit progress, edit focus)
  replan_everyone(edit progress, edit focus)
}

// Plans a few loaders at a time around the rest, and takes larger groups as the gains dry up.
fn replan_groups(edit progress: Progress, edit focus: Focus) {
  var rng = random.new(1)  // The seed is fixed, so that one mine always gets the same plan.
  focus.aim(progress.best_starts)
  var movers = copy focus.contenders, largest_group = 1, idle_rounds = 0
  while largest_group < movers.size and progress.branches_left > 0 {
    progress.spend(1)  // The choice of a group is a branch too, so every round costs something.
    rng.shuffle(edit movers)
    group = movers[..rng.between(1, largest_group)]
    idle_rounds += 1
    if replan_group(edit progress, edit focus, group) is :better(starts) {
      progress.adopt(starts)
      focus.aim(starts)
      movers = copy focus.contenders
      idle_rounds = 0
    } else if idle_rounds == idle_rounds_per_loader * movers.size {
      idle_rounds = 0
      largest_group += 1
    }
  }
}

// Plans the group again around the rest. If the focus widens, the loaders that it takes in have to
// keep their order too, so this starts over, and gets back the branches that it had spent.
fn replan_group(edit progress: Progress, edit focus: Focus, group: [Mover]) -> Outcome {
  // A loader has to get past each of the others, and through each step of its route.
  obstacles = group.sum(mover => focus.legs.itineraries.size + focus.legs.step_count(mover))
  branches_left = progress.branches_left
  loop {
    var tree = Tree.new(running_order.keep(focus.legs, progress.best_starts, group))
    outcome = tree.descend(edit progress, branches_per_obstacle * obstacles, starts => {
      if focus.widen(starts) { fail FocusWidened {} }
      conflicts.find(focus.legs, starts, group)
    }) catch FocusWidened(_) {
      progress.branches_left = branches_left
      continue
    }

    return outcome
  }
}

// Returns true if it tried everything, so that the best plan so far is the best there is.
pub fn replan_everyone(edit progress: Progress, edit focus: Focus) -> Bool {
  var tree = Tree.new(Schedule.new(progress.legs))
  tree.explore(
    edit progress,
    progress.branches_left,
    next_conflict: starts => {
      while focus.widen(starts) {}
      conflicts.find(focus.legs, starts, focus.movers)
    },
    // Closing the plan up, as a shift's is, would change the reports that these mines get.
    finish: starts => starts,
  )
}
