// Looks for a better plan on the same routes, by branch and bound. Loaders start out driving as if
// they were alone. At each conflict the search tries every choice of who goes first, and drops a
// choice that deadlocks or can't beat the best plan so far.
//
// Beyond about ten loaders that tree is too large, and most of it is deadlocks. So the same search
// first runs many times on a few loaders, while the others keep their order. A shift has too many
// conflicts even for that, so there the tree takes turns with a beam search.
import random
import ./beam
import ./conflicts { Conflict }
import ./focus { Focus }
import ./legs { Legs, RightOfWay }
import ./mine { Mine }
import ./old_dispatch { Route }
import ./progress { Onlooker, Progress }
import ./running_order
import ./schedule { Cost, Decision, Schedule }
import ./timetable { Timetable }

// `is_best` means that the search ran to its end, so no plan on these routes is better.
pub data Found { timetable: Timetable, is_best: Bool }

type Search {
  progress: Progress,
  focus: Focus?,                // none in a mine with shifts
  has_clear_way: Bool = false,  // one branch was enough to let the first loader go with no waits
}

// Of the plans that a search has adopted, the last in which a loader's last leg starts earliest.
type Watch { last_leg: Size, starts: List<Int> }

Watch is Onlooker {
  fn see(edit self, starts: [Int]) {
    if starts[@last_leg] <= @starts[@last_leg] { @starts = starts }
  }
}

// A choice that's still to be tried, from the schedule as it was at `mark`.
data Branch { mark: Size, decision: Decision, cost: Cost }

// Where a search of a group's conflicts, or else of everyone's, has got to.
type Tree { schedule: Schedule, group: List<Size>? = none, pending: List<Branch> = [] }

type Outcome = improved | nothing_better | gave_up | widened

// These two were chosen by timing mines with 8 to 200 loaders.
const branches_per_obstacle = 4
const idle_rounds_per_loader = 2

// A branch stands for about as much time in a long shift as in a short one. In the tree, a conflict
// can move every leg. In the beam, a draft looks at every loader for each leg that it plans.
const legs_per_branch = 100
const looks_per_branch = 50

// Returns `baseline`, which has to have passed a replay, unless it finds something better. A plan
// that brings the loader `first` in sooner is better, unless it ends later than `baseline`.
pub fn improve(
  mine: Mine,
  routes: [Route],
  baseline: Timetable,
  max_branches: Size,
  first: Size? = none,
) -> Found {
  deadline = baseline.last_arrival(mine)
  legs = Legs.of(mine, routes, first.map(loader => RightOfWay { loader, deadline }))
  var search = Search.new(legs, baseline, max_branches)

  // Even with no branches, the tree would take a plan in which nobody meets.
  if first is not none and max_branches == 0 {
    return Found {
      timetable: baseline,
      is_best: search.progress.best_starts == Schedule.new(legs).starts,
    }
  }

  is_best = search.run(legs)

  // A search that favours nobody may happen to do more for that loader, unless nothing could.
  if legs.right_of_way is some(right) and not is_best and not search.has_clear_way {
    unfavoured = best_unfavoured(Legs.of(mine, routes), baseline, max_branches, right.loader)
    _ = search.progress.consider(unfavoured)
  }

  Found { timetable: legs.timetable(search.progress.best_starts), is_best }
}

// Runs the search in which nobody goes first, and returns the plan along its way that's best for
// this loader. Its last plan wouldn't do, since more branches can make any one loader later there.
fn best_unfavoured(legs: Legs, baseline: Timetable, max_branches: Size, loader: Size) -> List<Int> {
  var search = Search.new(legs, baseline, max_branches)
  var watch = Watch {
    last_leg: legs.trips[loader].end_leg - 1,
    starts: search.progress.best_starts,
  }

  with Onlooker = edit watch { _ = search.run(legs) }
  watch.starts
}

fn Search.new(legs: Legs, baseline: Timetable, max_branches: Size) -> Search {
  Search {
    progress: Progress.new(legs, legs.starts_in(baseline), max_branches),
    focus: if legs.has_shift { none } else { Focus.new(legs) },
  }
}

// Returns true if it tried everything.
fn Search.run(edit self, legs: Legs) -> Bool {
  if legs.has_shift { return @replan_shift(legs) }

  // In a large mine, the groups might never get round to the loader that goes first.
  if legs.right_of_way is not none {
    @has_clear_way = @progress.consider(beam.propose(legs, 1).starts).is_in_time()
  }

  @replan_groups(legs)
  @replan_everyone(legs)
}

// Plans a few loaders at a time around the rest, and takes larger groups as the gains dry up.
fn Search.replan_groups(edit self, legs: Legs) {
  var rng = random.new(1)  // The seed is fixed, so that one mine always gets the same plan.
  var loaders = @refocus(), largest_group = 1, idle_rounds = 0
  while largest_group < loaders.size and @progress.branches_left > 0 {
    // The choice of a group is a branch too, so every round costs something.
    @progress.branches_left -= 1
    rng.shuffle(edit loaders)
    group = loaders[..rng.between(1, largest_group)]
    outcome = @replan_group(legs, group)
    idle_rounds += 1
    if outcome is :improved {
      idle_rounds = 0
      loaders = @refocus()
    } else if idle_rounds == idle_rounds_per_loader * loaders.size {
      idle_rounds = 0
      largest_group += 1
    }
  }
}

// Aims the focus at the best plan so far, and returns that plan's contenders.
fn Search.refocus(edit self) -> List<Size> {
  edit focus = @focus else panic("only single trips are planned in groups")
  focus.aim(@progress.best_starts)
  focus.contenders
}

// Plans the group again around the rest. If the focus widens, the loaders that it takes in have to
// keep their order too, so this starts over, and gets back the branches that it had spent.
fn Search.replan_group(edit self, legs: Legs, group: [Size]) -> Outcome {
  // A loader has to get past each of the others, and through each section of its route.
  obstacles = group.sum(loader => legs.trips.size + legs.section_count(loader))
  branches_left = @progress.branches_left
  loop {
    focus = @focus else panic("only single trips are planned in groups")
    var tree = Tree {
      schedule: running_order.keep(focus.legs, @progress.best_starts, group),
      group,
    }

    outcome = @descend(legs, edit tree, branches_per_obstacle * obstacles)
    if outcome is not :widened { return outcome }
    @progress.branches_left = branches_left
  }
}

// Returns true if it tried everything, so that the best plan so far is the best there is.
fn Search.replan_everyone(edit self, legs: Legs) -> Bool {
  var tree = Tree { schedule: Schedule.new(legs) }
  @explore(legs, edit tree, @progress.branches_left)
}

// Goes on from where the tree had got to. Returns true if it has now tried everything.
fn Search.explore(edit self, legs: Legs, edit tree: Tree, max_branches: Int) -> Bool {
  stop_at = max(@progress.branches_left - max_branches, 0)
  loop {
    match @descend(legs, edit tree, @progress.branches_left - stop_at) {
      :improved => if not tree.advance(@progress.best_cost) { return true }
      :nothing_better => return true
      :gave_up => return false
      :widened => {}
    }
  }
}

// Doubles the beam's width for as long as that can help, and after each gives the tree as many
// branches. The turns don't depend on how many are left, so more branches only add to the end.
// Returns true if the tree tried everything.
fn Search.replan_shift(edit self, legs: Legs) -> Bool {
  // The old plan may leave later than its order needs, even if no plan arrives sooner.
  if @progress.branches_left > 0 {
    @progress.adopt(running_order.close_up(legs, @progress.best_starts))
  }

  var tree = Tree { schedule: Schedule.new(legs) }, width = 1, turn = 0
  while not @explore(legs, edit tree, turn) {
    // One branch is enough for the narrowest beam, so that even the largest mine gets its plan.
    turn = width * (legs.all.size * legs.trips.size).ceil_div(looks_per_branch)
    if @progress.branches_left < (if width == 1 { 1 } else { turn }) { return false }
    @progress.spend(turn)
    proposal = beam.propose(legs, width)
    is_in_time = @progress.consider(proposal.starts).is_in_time()
    if width == 1 { @has_clear_way = is_in_time }
    if not is_in_time and not @compromise(legs, width, turn) { return false }
    if not proposal.could_widen { return @explore(legs, edit tree, @progress.branches_left) }
    width *= 2
  }

  true
}

// Looks for the most that the beam can do for the loader with right of way and still end in time,
// by bisection. Each try costs `turn` branches. Returns false if they ran out.
fn Search.compromise(edit self, legs: Legs, width: Size, turn: Int) -> Bool {
  // With no favour it's likeliest to be in time, so the narrowest beam tries that for nothing.
  var favour = 0, enough = 0, too_much = beam.full_favour, price = if width == 1 { 0 } else { turn }
  while enough + 1 < too_much {
    if @progress.branches_left < price { return false }
    @progress.branches_left -= price
    is_in_time = @progress.consider(beam.propose(legs, width, favour).starts).is_in_time()
    if is_in_time { enough = favour } else if favour > 0 { too_much = favour }
    favour = (enough + too_much) / 2
    price = turn
  }

  true
}

// Settles conflicts depth first, cheapest choice first, until it reaches a better plan.
fn Search.descend(edit self, legs: Legs, edit tree: Tree, max_branches: Int) -> Outcome {
  branches_per_conflict = if legs.has_shift { legs.all.size.ceil_div(legs_per_branch) } else { 1 }
  stop_at = max(@progress.branches_left - max_branches, 0)
  loop {
    if edit @focus is some(focus) and focus.widen(tree.schedule.starts) { return :widened }
    if @next_conflict(legs, tree) is some(conflict) {
      if @progress.branches_left <= stop_at { return :gave_up }
      @progress.spend(branches_per_conflict)
      tree.pending.append(branches(legs, edit tree.schedule, conflict.choices))
    } else if Cost.of(legs, tree.schedule.starts) < @progress.best_cost {
      // Closing up could change the report on a mine without shifts, which has to stay as it was.
      starts = tree.schedule.starts
      @progress.adopt(if legs.has_shift { running_order.close_up(legs, starts) } else { starts })
      return :improved
    }

    if not tree.advance(@progress.best_cost) { return :nothing_better }
  }
}

// Returns the choices that don't deadlock, with the cheapest last.
fn branches(legs: Legs, edit schedule: Schedule, choices: [Decision]) -> List<Branch> {
  mark = schedule.mark()
  var possible = List<Branch>()
  for decision in choices {
    if schedule.decide(decision) {
      possible.push(Branch { mark, decision, cost: Cost.of(legs, schedule.starts) })
      schedule.undo_to(mark)
    }
  }

  possible.sort_with((a, b) => a.cost > b.cost)
  possible
}

fn Search.next_conflict(self, legs: Legs, tree: Tree) -> Conflict? {
  focus = @focus else return conflicts.earliest(legs, tree.schedule.starts)
  conflicts.find(focus.legs, tree.schedule.starts, tree.group else focus.loaders)
}

// Moves to the latest choice that could still beat `best_cost`. Returns false if there's none.
fn Tree.advance(edit self, best_cost: Cost) -> Bool {
  while @pending.pop() is some(branch) {
    if branch.cost >= best_cost { continue }
    @schedule.undo_to(branch.mark)
    if not @schedule.decide(branch.decision) { panic("a branch was tried when it was made") }
    return true
  }

  false
}
