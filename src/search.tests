import random
import ./focus { Focus }
import ./mine { Loader, Place, Section, Shift }
import ./model
import ./old_dispatch { OldDispatch }
import ./replay { replay }
import ./samples { crossroads, legs_of, old_plan, one_bay, one_bay_shift, random_mine, with_shifts }

// The lower rank is the better plan. `own` is the arrival of the loader that goes first, if any.
// The other two count only the loaders that move.
data Rank { own: Int = 0, last: Int, total: Int }

Rank is Ordered

fn rank(mine: Mine, timetable: Timetable, first: Size? = none) -> Rank {
  arrivals = timetable.journeys.filter_map(journey => journey.moves.last()?.leaves)
  own = first.map(loader => timetable.journeys[loader].arrival(mine.loaders[loader])) else 0
  Rank { own, last: arrivals.max() else 0, total: arrivals.sum() }
}

// Asks the slow planner.
fn best_rank(mine: Mine, first: Size? = none) -> Rank {
  routes = OldDispatch.find_routes(mine)
  if first is some(loader) {
    deadline = old_plan(mine).last_arrival(mine)
    (own, last, total) = model.best_with_first(mine, routes, loader, deadline)
    Rank { own, last, total }
  } else {
    (last, total) = model.best_arrivals(mine, routes)
    Rank { last, total }
  }
}

const plenty = 1_000_000

// Improves the old plan, and expects the result to be safe and no worse.
fn plan(mine: Mine, max_branches: Size = plenty, first: Size? = none) -> Found {
  routes = OldDispatch.find_routes(mine)
  baseline = old_plan(mine)
  found = improve(mine, routes, baseline, max_branches, first)
  replay(mine, routes, found.timetable)
  expect found.timetable.last_arrival(mine) <= baseline.last_arrival(mine)
  expect rank(mine, found.timetable, first) <= rank(mine, baseline, first)
  found
}

// Runs the full tree, with no groups or beams to help it.
fn tree_alone(mine: Mine, max_branches: Size = plenty, first: Size? = none) -> Found {
  (legs, baseline) = (legs_of(mine), old_plan(mine))
  var progress = Progress.new(legs, legs.starts_in(baseline), max_branches)
  deadline = baseline.last_arrival(mine)
  if first is some(loader) and RightOfWay.of(legs, loader, deadline) is some(right) {
    progress.rank_by(right)
  }

  is_best = if legs.has_shift {
    var tree = shift_search.full_tree(legs)
    shift_search.explore(edit progress, edit tree, max_branches)
  } else {
    var focus = Focus.new(legs)
    trip_search.replan_everyone(edit progress, edit focus)
  }

  Found { timetable: legs.timetable(progress.best_starts), is_best }
}

// The full tree has to get there alone too, since `is_best` relies on that.
fn expect_best(mine: Mine, first: Size? = none) {
  best = best_rank(mine, first)
  for found in [plan(mine, plenty, first), tree_alone(mine, plenty, first)] {
    expect found.is_best and rank(mine, found.timetable, first) == best
  }
}

// Adds one branch at a time, and expects none to make the plan worse. It stops at `up_to`, or
// without that, once the plan is called best. Returns the last plan's rank.
fn branch_by_branch(mine: Mine, first: Size? = none, up_to: Size? = none) -> Rank {
  var found = plan(mine, 0, first), max_branches = 0
  while max_branches != up_to and not (up_to is none and found.is_best) {
    before = rank(mine, found.timetable, first)
    max_branches += 1
    found = plan(mine, max_branches, first)
    expect rank(mine, found.timetable, first) <= before
  }

  rank(mine, found.timetable, first)
}

fn entries(found: Found) -> List<List<Int>> {
  found.timetable.journeys.map(journey => journey.moves.map(move => move.enters))
}

type FewLoaders = Int where 0 <= it <= 4

// It's small enough for the slow planner.
fn tiny_mine(seed: u64, loaders: FewLoaders) -> Mine {
  var mine = random_mine(seed, 3, loaders)
  for edit section in mine.sections { section.metres = section.metres / 2 + 1 }
  mine
}

// It has one loader with up to three loads, two with up to two each, or three with one each.
fn tiny_shift(seed: u64, loaders: FewLoaders) -> Mine {
  with_shifts(tiny_mine(seed, loaders), seed, 4 - loaders)
}

// Adds a loader that has a tunnel to itself, and arrives in this second.
fn with_late_trip(take mine: Mine, arrival: u32) -> Mine {
  shop = mine.places.size
  mine.places.push(Place { name: "shop", kind: :station })
  mine.sections.push(Section { from: 0, to: shop, metres: 10 })
  mine.loaders.push(Loader { name: "L3", from: 0, to: shop, kmh: 36, ready: arrival - 1 })
  mine
}

// Two loaders haul through a tunnel with no bay. Neither can drive it while the other loads or
// tips, so if one never waited, the other could hardly begin until it had finished.
fn shared_tunnel(loads: u32) -> Mine {
  var mine = one_bay()
  mine.places[2].kind = :junction
  shift = Shift { start: 0, loads, load_seconds: 60, tip_seconds: 30, empty_kmh: 12 }
  mine.loaders = List.filled(2, Loader { ..mine.loaders[0], shift })
  mine
}

// Loaders with up to 20 loads each share a tunnel. That's too many for the search to try
// everything, and the old plan leaves little to spare.
fn crowded_shift(seed: u64) -> Mine {
  var rng = random.new(seed), mine = shared_tunnel(1)
  mine.sections = [Section { from: 0, to: 1, metres: u32(rng.between(200, 400)) }]
  mine.loaders = List.filled(rng.between(2, 3), mine.loaders[0])
  (load_seconds, tip_seconds) = (u32(rng.between(30, 120)), u32(rng.between(10, 60)))
  for edit loader in mine.loaders {
    loads = u32(rng.between(5, 20))
    loader.shift = Shift { start: 0, loads, load_seconds, tip_seconds, empty_kmh: 18 }
  }

  mine
}

test "the loader that reaches the bay first waits in it" {
  expect entries(plan(one_bay())) == [[0, 90], [10, 91]]
}

test "with no bay, one loader waits for the other at its station" {
  var mine = one_bay()
  mine.places[2].kind = :junction
  expect entries(plan(mine)) == [[0, 90], [151, 211]]
}

test "loaders cross a junction a second apart" {
  expect plan(crossroads(:junction)).timetable.last_arrival(crossroads(:junction)) == 21
}

// Two quick loaders could both reach the bay while a slow one is still on its way there.
fn with_bay_for(holds: u32) -> Int {
  var mine = one_bay()
  mine.places[2].kind = :bay(holds)
  mine.loaders[0].kmh = 2
  mine.loaders.push(Loader { ..mine.loaders[1], name: "L3" })
  plan(mine).timetable.last_arrival(mine)
}

test "a larger bay lets more loaders wait" {
  expect with_bay_for(2) == 900
  expect with_bay_for(1) > 900
}

test "with no branches to spend, the old plan stands" {
  found = plan(one_bay(), 0)
  expect entries(found) == [[0, 90], [151, 211]] and not found.is_best
}

test "it finds the best plan that there is" (seed: u64, loaders: FewLoaders) {
  expect_best(tiny_mine(seed, loaders))
}

test "it finds the best plan for a shift too" (seed: u64) {
  expect_best(tiny_shift(seed, each(1, 2, 3)))
}

test "wherever it's stopped, its plan is safe and no later" (seed: u64, max_branches: u8) {
  _ = plan(random_mine(seed, 8, 7), max_branches)
}

// Tries each run of one loader's legs a second sooner, which can't change the order anywhere.
test "wherever it's stopped, no step of a shift could begin sooner" (seed: u64, extra: u8) {
  mine = with_shifts(random_mine(seed, 6, each(2, 5)), seed, 2)
  routes = OldDispatch.find_routes(mine)
  legs = legs_of(mine)
  if not legs.has_shift { return }
  max_branches = each(1, Int(extra) + 1)
  found = plan(mine, max_branches, first: each<Size?>(none, 1))
  starts = legs.starts_in(found.timetable)
  for itinerary in legs.itineraries {
    for first in itinerary.first_leg..itinerary.end_leg {
      var sooner = copy starts
      for leg in first..itinerary.end_leg {
        sooner[leg] -= 1
        expect replay(mine, routes, legs.timetable(sooner)) fails
        if leg + 1 < itinerary.end_leg and starts[leg + 1] > starts[leg] + legs.all[leg].seconds {
          break
        }
      }
    }
  }
}

// L2 is right behind L1, and has to wait for the tip whenever it leaves the face.
test "a shift's old plan is closed up even if that gains nothing, unless there are no branches" {
  var mine = one_bay_shift()
  if edit mine.loaders[0].shift is some(shift) {
    shift.loads = 1
    shift.tip_seconds = 500
  }

  mine.loaders[1] = mine.loaders[0]
  expect entries(plan(mine, 0)) == [[0, 40, 130, 190], [41, 191, 281, 691]]
  expect entries(plan(mine, each(1, 1000))) == [[0, 40, 130, 190], [41, 131, 221, 691]]
}

test "more branches never give a worse plan" (seed: u64, fewer: u8, extra: u8) {
  mine = each(random_mine(seed, 8, 7), with_shifts(random_mine(seed, 8, 4), seed, 3))
  worse = rank(mine, plan(mine, fewer).timetable)
  expect rank(mine, plan(mine, Int(fewer) + extra).timetable) <= worse
}

// This crosses the point where the groups end and the full tree begins, a branch at a time.
test "no single branch makes it worse, and it's never called best too soon" {
  seed = u64(each(0..12))
  mine = each(tiny_mine(seed, 3), tiny_shift(seed, 2), tiny_shift(seed, 3))
  expect branch_by_branch(mine) == best_rank(mine)
}

// The groups usually find the best plan first, which would hide a tree that boasts too soon.
test "the full tree alone isn't called best too soon either" (seed: u64) {
  mine = each(tiny_mine(seed, 3), tiny_shift(seed, 2))
  var max_branches = 0
  while not tree_alone(mine, max_branches).is_best { max_branches += 1 }
  expect rank(mine, tree_alone(mine, max_branches).timetable) == best_rank(mine)
}

test "the total of arrivals settles a tie in the last arrival" {
  mine = with_late_trip(one_bay(), 1000)
  expect rank(mine, plan(mine, 0).timetable) == Rank { last: 1000, total: 150 + 301 + 1000 }
  expect rank(mine, plan(mine).timetable) == Rank { last: 1000, total: 150 + 181 + 1000 }
}

test "a quiet shift with one meeting is settled in a few branches" {
  var mine = one_bay()
  for trip in 1..=50 {
    mine.loaders.push(Loader { ..mine.loaders[0], name: "T{trip}", ready: u32(trip * 600) })
  }

  found = plan(mine, 100)
  expect found.is_best and entries(found)[..2] == [[0, 90], [10, 91]]
}

// Each bystander has the whole mine to itself, and has arrived before the three others are ready.
test "loaders that meet nobody don't use up the branches" (seed: u64, bystanders: u8) {
  var mine = tiny_mine(seed, 3)
  for edit loader in mine.loaders { loader.ready += 100_000 }
  without = plan(mine, 500)
  for index in 0..bystanders {
    mine.loaders.push(Loader { ..mine.loaders[index % 3], ready: u32(Int(index) * 100) })
  }

  var found = plan(mine, 500)
  expect found.is_best
  mine.loaders.truncate(3)
  found.timetable.journeys.truncate(3)
  expect rank(mine, found.timetable) == rank(mine, without.timetable)
}

test "a busy mine gains, though its tree is far too large to finish" {
  mine = random_mine(each(1, 2, 3), 20, 20)
  found = plan(mine, 10_000)
  expect not found.is_best
  expect found.timetable.last_arrival(mine) * 2 < plan(mine, 0).timetable.last_arrival(mine)
}

// Here a conflict counts as several branches, and the beam and the tree have a few turns each.
test "no single branch makes a long shift worse" {
  mine = with_shifts(random_mine(each(1, 2, 3), 12, 4), 1, 12)
  expect legs_of(mine).all.size > shift_search.legs_per_branch
  _ = branch_by_branch(mine, up_to: 299)
}

test "a shift that meets nobody is known to be best, however long it is" {
  var mine = one_bay_shift()
  if edit mine.loaders[0].shift is some(shift) { shift.loads = 500 }
  mine.loaders.truncate(1)
  found = plan(mine, each(0, 1))
  expect found.is_best and found.timetable.last_arrival(mine) == 500 * 305 - 100
}

// These arrivals add up to more than 2^63. From a mine file, that takes thousands of loaders.
test "the total of arrivals can't overflow" {
  var mine = one_bay()
  mine.loaders = List.filled(5, mine.loaders[0])
  var routes = OldDispatch.find_routes(mine)
  for edit route in routes { route.steps[0].seconds = 1 << 60 }
  OldDispatch.find_routes.answer_next(routes)
  found = improve(mine, routes, old_plan(mine), plenty)
  expect found.is_best and found.timetable.last_arrival(mine) == 5 * (1 << 60) + 64
}

// If L2 is to drive straight through, L1 can't leave until 161, and arrives at 311. The old plan
// ends at 301, unless a third loader arrives later than that.
test "a loader has right of way only if the plan still ends no later than the old one" {
  expect entries(plan(with_late_trip(one_bay(), 311), first: 1))[..2] == [[161, 251], [10, 70]]

  found = plan(with_late_trip(one_bay(), each(1, 310)), first: 1)
  expect found.is_best and entries(found)[..2] == [[0, 90], [10, 91]]
}

test "it finds the best plan that there is with one loader first" (seed: u64, pick: u8) {
  set_time_limit(120s)  // The slow planner has to go on until the old plan ends.
  mine = each(
    tiny_mine(seed, 2),
    tiny_mine(seed, 3),
    tiny_mine(seed, 4),
    tiny_shift(seed, 2),
    tiny_shift(seed, 3),
  )
  expect_best(mine, pick % mine.loaders.size)
}

test "with one loader first, no single branch makes it worse, and it's never called best too soon" {
  seed = u64(each(0..12))
  mine = each(tiny_mine(seed, 3), tiny_shift(seed, 2), tiny_shift(seed, 3))
  first = Int(seed) % mine.loaders.size
  expect branch_by_branch(mine, first) == best_rank(mine, first)
}

test "with one loader first, more branches never give a worse plan" (
  seed: u64,
  fewer: u8,
  extra: u8,
) {
  mine = each(random_mine(seed, 8, 7), with_shifts(random_mine(seed, 8, 4), seed, 3))
  worse = rank(mine, plan(mine, fewer, first: 2).timetable, 2)
  expect rank(mine, plan(mine, Int(fewer) + extra, first: 2).timetable, 2) <= worse
}

// L2 is far enough behind L1 that they'd never meet, but the old plan holds it back.
test "with one loader first and no branches, the old plan stands even if nobody would meet" {
  var mine = one_bay()
  mine.loaders[1] = Loader { ..mine.loaders[0], name: "L2", ready: 100 }
  expect plan(mine, 0, first: 1) == Found { timetable: old_plan(mine), is_best: false }
  expect entries(plan(mine, 1, first: 1)) == [[0, 90], [100, 190]]

  mine.loaders[1].ready = 151
  expect plan(mine, 0, first: 1) == Found { timetable: old_plan(mine), is_best: true }
}

test "in a long shift that can't spare it a clear way, the first loader gets what can be spared" {
  mine = shared_tunnel(100)
  no_waits = 100 * 390 - 150
  without = plan(mine, 2000).timetable.arrival(mine, 1)
  own = plan(mine, 2000, first: 1).timetable.arrival(mine, 1)
  expect no_waits < own < without - 3600

  // One branch is enough to do as well as with nobody first.
  expect rank(mine, plan(mine, 1, first: 1).timetable, 1) <= rank(mine, plan(mine, 1).timetable, 1)
}

test "no single branch makes such a compromise worse" {
  _ = branch_by_branch(shared_tunnel(12), first: 1, up_to: 199)
}

test "in a busy mine, one branch is enough to clear the way for any loader" {
  mine = random_mine(each(1, 2, 3), 20, 20)
  first = each(0..20)
  seconds = OldDispatch.find_routes(mine)[first].steps.sum(step => step.seconds)
  expect plan(mine, 1, first).timetable.arrival(mine, first) == mine.loaders[first].ready + seconds
}

test "naming a loader never brings it in later, wherever the search is stopped" (
  seed: u64,
  pick: u8,
  extra: u8,
) {
  mine = each(
    crowded_shift(seed),
    random_mine(seed, 2, 9),
    with_shifts(random_mine(seed, 2, 4), seed, 6),
  )
  (first, max_branches) = (pick % mine.loaders.size, each(1, 8) * (Int(extra) + 1))
  expect plan(mine, max_branches, first).timetable.arrival(mine, first)
    <= plan(mine, max_branches).timetable.arrival(mine, first)
}

// Without the option, one more branch can make any one loader later. With it, that mustn't show.
test "in a crowded shift, no single branch makes the plan with one loader first worse" {
  _ = branch_by_branch(crowded_shift(u64(each(0..8))), first: each(0, 1), up_to: 119)
}

// Three such loaders can keep the tunnel busy. So with six or more, the named one and two others
// could haul all of their loads before the rest begin, and the shift would end no later.
test "among many equal loaders, the named one is in as soon as if it had only two rivals" (
  seed: u64,
) {
  var rng = random.new(seed), mine = shared_tunnel(1)
  mine.sections = [Section { from: 0, to: 1, metres: u32(rng.between(300, 500)) }]
  shift = Shift {
    start: 0,
    loads: u32(rng.between(5, 15)),
    load_seconds: u32(rng.between(10, 90)),
    tip_seconds: u32(rng.between(10, 60)),
    empty_kmh: u32(rng.between(12, 18)),
  }

  mine.loaders = List.filled(3, Loader { ..mine.loaders[0], shift })
  with_two_rivals = old_plan(mine).last_arrival(mine)
  mine.loaders = List.filled(rng.between(6, 10), mine.loaders[0])
  first = rng.below(mine.loaders.size)
  expect plan(mine, 5000, first).timetable.arrival(mine, first) <= with_two_rivals
}
