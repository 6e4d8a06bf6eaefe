// The search for a mine in which some loader works a shift. That has too many conflicts for the
// tree alone, so the tree takes turns with wider and wider beams. The turns don't depend on how
// many branches are left, so more branches only add to the end.
import ./beam
import ./conflicts
import ./legs { Legs }
import ./progress { OutOfBranches, Progress }
import ./running_order
import ./schedule { Schedule }
import ./tree { Tree }

// A branch stands for about as much time in a long shift as in a short one. In the tree, a conflict
// can move every leg. In the beam, a draft looks at every loader for each leg that it plans.
pub const legs_per_branch = 100
const looks_per_branch = 50

// Returns true if it tried everything.
pub fn run(edit progress: Progress) -> Bool {
  if begin(edit progress) { return true }
  if progress.branches_left == 0 { return false }
  could_widen = try_beam(edit progress, 1)
  take_turns(edit progress, could_widen, try_beam)
}

// Does what costs no branches. Returns true if nobody would meet, so that nothing is left to try.
pub fn begin(edit progress: Progress) -> Bool {
  // The old plan may leave later than its order needs, even if no plan arrives sooner.
  if progress.branches_left > 0 {
    progress.adopt(running_order.close_up(progress.legs, progress.best_starts))
  }

  var tree = full_tree(progress.legs)
  explore(edit progress, edit tree, 0)
}

// Returns true if a wider beam could do better.
fn try_beam(edit progress: Progress, width: Size) -> Bool {
  progress.spend(beam_price(progress.legs, width))
  proposal = beam.propose(progress.legs, width)
  _ = progress.consider(proposal.starts)
  proposal.could_widen
}

pub fn beam_price(legs: Legs, width: Size) -> Int {
  width * (legs.all.size * legs.itineraries.size).ceil_div(looks_per_branch)
}

// Goes on from the narrowest beam, which the caller tries whatever it costs, so that even the
// largest mine gets a plan. After each beam, the tree has as many branches, and then the width
// doubles for as long as that can help. Returns true if the tree tried everything.
pub fn take_turns(
  edit progress: Progress,
  narrowest_could_widen: Bool,
  try_wider: fn(edit Progress, Size) -> Bool fails OutOfBranches,
) -> Bool {
  legs = progress.legs
  var tree = full_tree(legs), width = 1, could_widen = narrowest_could_widen
  while could_widen {
    if explore(edit progress, edit tree, beam_price(legs, width)) { return true }
    width *= 2
    if progress.branches_left < beam_price(legs, width) { return false }
    could_widen = try_wider(edit progress, width) catch _ { return false }
  }

  explore(edit progress, edit tree, progress.branches_left)
}

pub fn full_tree(legs: Legs) -> Tree {
  Tree.new(Schedule.new(legs), conflict_price: legs.all.size.ceil_div(legs_per_branch))
}

// Gives the tree a turn. Returns true if it has now tried everything.
pub fn explore(edit progress: Progress, edit tree: Tree, max_branches: Int) -> Bool {
  legs = progress.legs
  tree.explore(
    edit progress,
    max_branches,
    next_conflict: starts => conflicts.earliest(legs, starts),
    finish: starts => running_order.close_up(legs, starts),
  )
}
