// Branch and bound. Loaders start out driving as a schedule says. At each conflict the tree tries
// every choice of who goes first, cheapest first, and drops a choice that deadlocks or can't beat
// the best plan so far.
//
// The search that uses a tree gives it `next_conflict`, which picks the conflict to settle next.
import ./conflicts { Conflict }
import ./cost { Cost }
import ./progress { Progress }
import ./schedule { Decision, Schedule }

pub type Tree {
  schedule: Schedule,
  conflict_price: Int,  // in branches
  pending: List<Branch>,
}

// A choice that's still to be tried, from the schedule as it was at `mark`.
data Branch { mark: Size, decision: Decision, cost: Cost }

pub type Outcome = better(starts: List<Int>) | nothing_better | gave_up

pub fn Tree.new(take schedule: Schedule, conflict_price: Int = 1) -> Tree {
  Tree { schedule, conflict_price, pending: [] }
}

// Goes on from where the tree had got to, and adopts what `finish` makes of each better plan.
// Returns true if it has now tried everything.
pub fn Tree.explore(
  edit self,
  edit progress: Progress,
  max_branches: Int,
  next_conflict: fn([Int]) -> Conflict?,
  finish: fn([Int]) -> List<Int>,
) -> Bool {
  stop_at = max(progress.branches_left - max_branches, 0)
  loop {
    match @descend(edit progress, progress.branches_left - stop_at, next_conflict) {
      :better(starts) => progress.adopt(finish(starts))
      :nothing_better => return true
      :gave_up => return false
    }

    if not @advance(progress.best_cost) { return true }
  }
}

// Settles conflicts depth first, until it reaches a better plan.
pub fn Tree.descend<E>(
  edit self,
  edit progress: Progress,
  max_branches: Int,
  next_conflict: fn([Int]) -> Conflict? fails E,
) -> Outcome {
  stop_at = max(progress.branches_left - max_branches, 0)
  loop {
    if next_conflict(@schedule.starts) is some(conflict) {
      if progress.branches_left <= stop_at { return :gave_up }
      progress.spend(@conflict_price)
      @branch(progress, conflict)
    } else if progress.cost_of(@schedule.starts) < progress.best_cost {
      return :better(@schedule.starts)
    }

    if not @advance(progress.best_cost) { return :nothing_better }
  }
}

// Adds the choices that don't deadlock, with the cheapest last.
fn Tree.branch(edit self, progress: Progress, conflict: Conflict) {
  mark = @schedule.mark()
  var possible = List<Branch>()
  for decision in conflict.choices {
    if @schedule.decide(decision) {
      possible.push(Branch { mark, decision, cost: progress.cost_of(@schedule.starts) })
      @schedule.undo_to(mark)
    }
  }

  possible.sort_with((a, b) => a.cost > b.cost)
  @pending.append(possible)
}

// Moves to the latest choice that could still beat `best_cost`. Returns false if there's none.
fn Tree.advance(edit self, best_cost: Cost) -> Bool {
  while @pending.pop() is some(branch) {
    if branch.cost >= best_cost { continue }
    @schedule.undo_to(branch.mark)
    if not @schedule.decide(branch.decision) { panic("a branch was tried when it was made") }
    return true
  }

  false
}
