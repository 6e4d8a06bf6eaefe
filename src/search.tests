import random
import ./focus { Focus }
import ./mine { Loader, Place, Section, Shift }
import ./model
import ./old_dispatch { OldDispatch }
import ./replay { replay }
import ./samples { crossroads, legs_of, old_plan, one_bay, one_bay_shift, random_mine, with_shifts }

// Improves the old plan, and replays the result.
fn plan(mine: Mine, max_branches: Size = 1_000_000) -> Found {
  routes = OldDispatch.find_routes(mine)
  baseline = old_plan(mine)
  found = improve(mine, routes, baseline, max_branches)
  replay(mine, routes, found.timetable)
  expect rank(mine, found.timetable) <= rank(mine, baseline)
  found
}

// Returns the last arrival and the total of arrivals, of the loaders that move. The lower pair is
// the better plan.
fn rank(mine: Mine, timetable: Timetable) -> (Int, Int) {
  arrivals = timetable.journeys.filter_map(journey => journey.moves.last()?.leaves)
  (arrivals.max() else 0, arrivals.sum())
}

// Runs the full tree, with no groups or beams to help it.
fn tree_alone(
  legs: Legs,
  baseline: Timetable,
  max_branches: Size = 1_000_000,
  right: RightOfWay? = none,
) -> Found {
  var progress = Progress.new(legs, legs.starts_in(baseline), max_branches)
  if right is some(given) { progress.rank_by(given) }
  is_best = if legs.has_shift {
    var tree = shift_search.full_tree(legs)
    shift_search.explore(edit progress, edit tree, max_branches)
  } else {
    var focus = Focus.new(legs)
    trip_search.replan_everyone(edit progress, edit focus)
  }

  Found { timetable: legs.timetable(progress.best_starts), is_best }
}

fn entries(found: Found) -> List<List<Int>> {
  found.timetable.journeys.map(journey => journey.moves.map(move => move.enters))
}

test "the loader that reaches the bay first waits in it" {
  expect entries(plan(one_bay())) == [[0, 90], [10, 91]]
}

test "with no bay, one loader waits for the other at its station" {
  var mine = one_bay()
  mine.places[2].kind = :junction
  expect entries(plan(mine)) == [[0, 90], [151, 211]]
}

test "loaders cross a junction a second apart" {
  expect plan(crossroads(:junction)).timetable.last_arrival(crossroads(:junction)) == 21
}

// Two quick loaders could both reach the bay while a slow one is still on its way there.
fn with_bay_for(holds: u32) -> Int {
  var mine = one_bay()
  mine.places[2].kind = :bay(holds)
  mine.loaders[0].kmh = 2
  mine.loaders.push(Loader { ..mine.loaders[1], name: "L3" })
  plan(mine).timetable.last_arrival(mine)
}

test "a larger bay lets more loaders wait" {
  expect with_bay_for(2) == 900
  expect with_bay_for(1) > 900
}

test "with no branches to spend, the old plan stands" {
  found = plan(one_bay(), 0)
  expect entries(found) == [[0, 90], [151, 211]] and not found.is_best
}

type FewLoaders = Int where 0 <= it <= 4

// It's small enough for the slow planner.
fn tiny_mine(seed: u64, loaders: FewLoaders) -> Mine {
  var mine = random_mine(seed, 3, loaders)
  for edit section in mine.sections { section.metres = section.metres / 2 + 1 }
  mine
}

test "it finds the best plan that there is" (seed: u64, loaders: FewLoaders) {
  expect_best(tiny_mine(seed, loaders))
}

// It has one loader with up to three loads, two with up to two each, or three with one each.
fn tiny_shift(seed: u64, loaders: FewLoaders) -> Mine {
  with_shifts(tiny_mine(seed, loaders), seed, 4 - loaders)
}

test "it finds the best plan for a shift too" (seed: u64) {
  expect_best(tiny_shift(seed, each(1, 2, 3)))
}

fn expect_best(mine: Mine) {
  found = plan(mine)
  routes = OldDispatch.find_routes(mine)
  best = model.best_arrivals(mine, routes)
  expect found.is_best and rank(mine, found.timetable) == best

  // The full tree has to get there alone too, since `is_best` relies on that.
  legs = legs_of(mine)
  baseline = old_plan(mine)
  alone = tree_alone(legs, baseline)
  expect alone.is_best and rank(mine, alone.timetable) == best
}

test "wherever it's stopped, its plan is safe and no later" (seed: u64, max_branches: u8) {
  _ = plan(random_mine(seed, 8, 7), max_branches)
}

// Tries each run of one loader's legs a second sooner, which can't change the order anywhere.
test "wherever it's stopped, no step of a shift could begin sooner" (seed: u64, extra: u8) {
  mine = with_shifts(random_mine(seed, 6, each(2, 5)), seed, 2)
  routes = OldDispatch.find_routes(mine)
  legs = legs_of(mine)
  if not legs.has_shift { return }
  max_branches = each(1, Int(extra) + 1)
  found = each(plan(mine, max_branches), plan_with_first(mine, 1, max_branches))
  starts = legs.starts_in(found.timetable)
  for itinerary in legs.itineraries {
    for first in itinerary.first_leg..itinerary.end_leg {
      var sooner = copy starts
      for leg in first..itinerary.end_leg {
        sooner[leg] -= 1
        expect replay(mine, routes, legs.timetable(sooner)) fails
        if leg + 1 < itinerary.end_leg and starts[leg + 1] > starts[leg] + legs.all[leg].seconds {
          break
        }
      }
    }
  }
}

// L2 is right behind L1, and has to wait for the tip whenever it leaves the face.
test "a shift's old plan is closed up even if that gains nothing, unless there are no branches" {
  var mine = one_bay_shift()
  if edit mine.loaders[0].shift is some(shift) {
    shift.loads = 1
    shift.tip_seconds = 500
  }

  mine.loaders[1] = mine.loaders[0]
  expect entries(plan(mine, 0)) == [[0, 40, 130, 190], [41, 191, 281, 691]]
  expect entries(plan(mine, each(1, 1000))) == [[0, 40, 130, 190], [41, 131, 221, 691]]
}

test "more branches never give a worse plan" (seed: u64, fewer: u8, extra: u8) {
  mine = each(random_mine(seed, 8, 7), with_shifts(random_mine(seed, 8, 4), seed, 3))
  worse = rank(mine, plan(mine, fewer).timetable)
  expect rank(mine, plan(mine, Int(fewer) + extra).timetable) <= worse
}

// This crosses the point where the groups end and the full tree begins, a branch at a time.
test "no single branch makes it worse, and it's never called best too soon" {
  seed = u64(each(0..12))
  mine = each(tiny_mine(seed, 3), tiny_shift(seed, 2), tiny_shift(seed, 3))
  best = model.best_arrivals(mine, OldDispatch.find_routes(mine))
  var found = plan(mine, 0), max_branches = 0
  while not found.is_best {
    before = rank(mine, found.timetable)
    max_branches += 1
    found = plan(mine, max_branches)
    expect rank(mine, found.timetable) <= before
  }

  expect rank(mine, found.timetable) == best
}

// The groups usually find the best plan first, which would hide a tree that boasts too soon.
test "the full tree alone isn't called best too soon either" (seed: u64) {
  mine = each(tiny_mine(seed, 3), tiny_shift(seed, 2))
  routes = OldDispatch.find_routes(mine)
  legs = legs_of(mine)
  baseline = old_plan(mine)
  var found = tree_alone(legs, baseline, 0), max_branches = 0
  while not found.is_best {
    max_branches += 1
    found = tree_alone(legs, baseline, max_branches)
  }

  expect rank(mine, found.timetable) == model.best_arrivals(mine, routes)
}

// Adds a loader that has a tunnel to itself, and arrives in this second.
fn with_late_trip(take mine: Mine, arrival: u32) -> Mine {
  shop = mine.places.size
  mine.places.push(Place { name: "shop", kind: :station })
  mine.sections.push(Section { from: 0, to: shop, metres: 10 })
  mine.loaders.push(Loader { name: "L3", from: 0, to: shop, kmh: 36, ready: arrival - 1 })
  mine
}

test "the total of arrivals settles a tie in the last arrival" {
  mine = with_late_trip(one_bay(), 1000)
  expect rank(mine, plan(mine, 0).timetable) == (1000, 150 + 301 + 1000)
  expect rank(mine, plan(mine).timetable) == (1000, 150 + 181 + 1000)
}

test "a quiet shift with one meeting is settled in a few branches" {
  var mine = one_bay()
  for trip in 1..=50 {
    mine.loaders.push(Loader { ..mine.loaders[0], name: "T{trip}", ready: u32(trip * 600) })
  }

  found = plan(mine, 100)
  expect found.is_best and entries(found)[..2] == [[0, 90], [10, 91]]
}

// Each bystander has the whole mine to itself, and has arrived before the three others are ready.
test "loaders that meet nobody don't use up the branches" (seed: u64, bystanders: u8) {
  var mine = tiny_mine(seed, 3)
  for edit loader in mine.loaders { loader.ready += 100_000 }
  without = plan(mine, 500)
  for index in 0..bystanders {
    mine.loaders.push(Loader { ..mine.loaders[index % 3], ready: u32(Int(index) * 100) })
  }

  var found = plan(mine, 500)
  expect found.is_best
  mine.loaders.truncate(3)
  found.timetable.journeys.truncate(3)
  expect rank(mine, found.timetable) == rank(mine, without.timetable)
}

test "a busy mine gains, though its tree is far too large to finish" {
  mine = random_mine(each(1, 2, 3), 20, 20)
  found = plan(mine, 10_000)
  expect not found.is_best
  expect found.timetable.last_arrival(mine) * 2 < plan(mine, 0).timetable.last_arrival(mine)
}

// Here a conflict counts as several branches, and the beam and the tree have a few turns each.
test "no single branch makes a long shift worse" {
  var mine = with_shifts(random_mine(each(1, 2, 3), 12, 4), 1, 12)
  var before = rank(mine, plan(mine, 0).timetable)
  expect legs_of(mine).all.size > shift_search.legs_per_branch
  for max_branches in 1..300 {
    after = rank(mine, plan(mine, max_branches).timetable)
    expect after <= before
    before = after
  }
}

test "a shift that meets nobody is known to be best, however long it is" {
  var mine = one_bay_shift()
  if edit mine.loaders[0].shift is some(shift) { shift.loads = 500 }
  mine.loaders.truncate(1)
  found = plan(mine, each(0, 1))
  expect found.is_best and found.timetable.last_arrival(mine) == 500 * 305 - 100
}

// These arrivals add up to more than 2^63. From a mine file, that takes thousands of loaders.
test "the total of arrivals can't overflow" {
  var mine = one_bay()
  mine.loaders = List.filled(5, mine.loaders[0])
  var routes = OldDispatch.find_routes(mine)
  for edit route in routes { route.steps[0].seconds = 1 << 60 }
  OldDispatch.find_routes.answer_next(routes)
  found = improve(mine, routes, old_plan(mine), 1_000_000)
  expect found.is_best and found.timetable.last_arrival(mine) == 5 * (1 << 60) + 64
}

// Improves the old plan with one loader first, and replays the result.
fn plan_with_first(mine: Mine, first: Size, max_branches: Size = 1_000_000) -> Found {
  routes = OldDispatch.find_routes(mine)
  baseline = old_plan(mine)
  found = improve(mine, routes, baseline, max_branches, first)
  replay(mine, routes, found.timetable)
  expect found.timetable.last_arrival(mine) <= baseline.last_arrival(mine)
  expect rank_with_first(mine, first, found.timetable) <= rank_with_first(mine, first, baseline)
  found
}

// Returns that loader's arrival, the last arrival and the total of arrivals.
fn rank_with_first(mine: Mine, first: Size, timetable: Timetable) -> (Int, Int, Int) {
  (last, total) = rank(mine, timetable)
  (timetable.journeys[first].arrival(mine.loaders[first]), last, total)
}

fn model_with_first(mine: Mine, first: Size) -> (Int, Int, Int) {
  deadline = old_plan(mine).last_arrival(mine)
  model.best_with_first(mine, OldDispatch.find_routes(mine), first, deadline)
}

// If L2 is to drive straight through, L1 can't leave until 161, and arrives at 311. The old plan
// ends at 301, unless a third loader arrives later than that.
test "a loader has right of way only if the plan still ends no later than the old one" {
  expect entries(plan_with_first(with_late_trip(one_bay(), 311), 1))[..2] == [[161, 251], [10, 70]]

  found = plan_with_first(with_late_trip(one_bay(), each(1, 310)), 1)
  expect found.is_best and entries(found)[..2] == [[0, 90], [10, 91]]
}

test "it finds the best plan that there is with one loader first" (seed: u64, pick: u8) {
  set_time_limit(120s)  // The slow planner has to go on until the old plan ends.
  mine = each(
    tiny_mine(seed, 2),
    tiny_mine(seed, 3),
    tiny_mine(seed, 4),
    tiny_shift(seed, 2),
    tiny_shift(seed, 3),
  )
  first = pick % mine.loaders.size
  best = model_with_first(mine, first)
  found = plan_with_first(mine, first)
  expect found.is_best and rank_with_first(mine, first, found.timetable) == best

  // The full tree has to get there alone too, since `is_best` relies on that.
  legs = legs_of(mine)
  right = RightOfWay.of(legs, first, old_plan(mine).last_arrival(mine))
  alone = tree_alone(legs, old_plan(mine), right: right)
  expect alone.is_best and rank_with_first(mine, first, alone.timetable) == best
}

test "with one loader first, no single branch makes it worse, and it's never called best too soon" {
  seed = u64(each(0..12))
  mine = each(tiny_mine(seed, 3), tiny_shift(seed, 2), tiny_shift(seed, 3))
  first = Int(seed) % mine.loaders.size
  var found = plan_with_first(mine, first, 0), max_branches = 0
  while not found.is_best {
    before = rank_with_first(mine, first, found.timetable)
    max_branches += 1
    found = plan_with_first(mine, first, max_branches)
    expect rank_with_first(mine, first, found.timetable) <= before
  }

  expect rank_with_first(mine, first, found.timetable) == model_with_first(mine, first)
}

test "with one loader first, more branches never give a worse plan" (
  seed: u64,
  fewer: u8,
  extra: u8,
) {
  mine = each(random_mine(seed, 8, 7), with_shifts(random_mine(seed, 8, 4), seed, 3))
  worse = rank_with_first(mine, 2, plan_with_first(mine, 2, fewer).timetable)
  expect rank_with_first(mine, 2, plan_with_first(mine, 2, Int(fewer) + extra).timetable) <= worse
}

// L2 is far enough behind L1 that they'd never meet, but the old plan holds it back.
test "with one loader first and no branches, the old plan stands even if nobody would meet" {
  var mine = one_bay()
  mine.loaders[1] = Loader { ..mine.loaders[0], name: "L2", ready: 100 }
  expect plan_with_first(mine, 1, 0) == Found { timetable: old_plan(mine), is_best: false }
  expect entries(plan_with_first(mine, 1, 1)) == [[0, 90], [100, 190]]

  mine.loaders[1].ready = 151
  expect plan_with_first(mine, 1, 0) == Found { timetable: old_plan(mine), is_best: true }
}

// Two loaders haul through a tunnel with no bay. Neither can drive it while the other loads or
// tips, so if one never waited, the other could hardly begin until it had finished.
fn shared_tunnel(loads: u32) -> Mine {
  var mine = one_bay()
  mine.places[2].kind = :junction
  shift = Shift { start: 0, loads, load_seconds: 60, tip_seconds: 30, empty_kmh: 12 }
  mine.loaders = List.filled(2, Loader { ..mine.loaders[0], shift })
  mine
}

test "in a long shift that can't spare it a clear way, the first loader gets what can be spared" {
  mine = shared_tunnel(100)
  no_waits = 100 * 390 - 150
  (without, _, _) = rank_with_first(mine, 1, plan(mine, 2000).timetable)
  (own, _, _) = rank_with_first(mine, 1, plan_with_first(mine, 1, 2000).timetable)
  expect no_waits < own < without - 3600

  // One branch is enough to do as well as with nobody first.
  expect rank_with_first(mine, 1, plan_with_first(mine, 1, 1).timetable)
    <= rank_with_first(mine, 1, plan(mine, 1).timetable)
}

test "no single branch makes such a compromise worse" {
  mine = shared_tunnel(12)
  var before = rank_with_first(mine, 1, old_plan(mine))
  for max_branches in 1..200 {
    after = rank_with_first(mine, 1, plan_with_first(mine, 1, max_branches).timetable)
    expect after <= before
    before = after
  }
}

test "in a busy mine, one branch is enough to clear the way for any loader" {
  mine = random_mine(each(1, 2, 3), 20, 20)
  first = each(0..20)
  seconds = OldDispatch.find_routes(mine)[first].steps.sum(step => step.seconds)
  expect plan_with_first(mine, first, 1).timetable.arrival(mine, first)
    == mine.loaders[first].ready + seconds
}

// Loaders with up to 20 loads each share a tunnel. That's too many for the search to try
// everything, and the old plan leaves little to spare.
fn crowded_shift(seed: u64) -> Mine {
  var rng = random.new(seed), mine = shared_tunnel(1)
  mine.sections = [Section { from: 0, to: 1, metres: u32(rng.between(200, 400)) }]
  mine.loaders = List.filled(rng.between(2, 3), mine.loaders[0])
  (load_seconds, tip_seconds) = (u32(rng.between(30, 120)), u32(rng.between(10, 60)))
  for edit loader in mine.loaders {
    loads = u32(rng.between(5, 20))
    loader.shift = Shift { start: 0, loads, load_seconds, tip_seconds, empty_kmh: 18 }
  }

  mine
}

test "naming a loader never brings it in later, wherever the search is stopped" (
  seed: u64,
  pick: u8,
  extra: u8,
) {
  mine = each(
    crowded_shift(seed),
    random_mine(seed, 2, 9),
    with_shifts(random_mine(seed, 2, 4), seed, 6),
  )
  (first, max_branches) = (pick % mine.loaders.size, each(1, 8) * (Int(extra) + 1))
  expect plan_with_first(mine, first, max_branches).timetable.arrival(mine, first)
    <= plan(mine, max_branches).timetable.arrival(mine, first)
}

// Without the option, one more branch can make any one loader later. With it, that mustn't show.
test "in a crowded shift, no single branch makes the plan with one loader first worse" {
  mine = crowded_shift(u64(each(0..8)))
  first = each(0, 1)
  var before = rank_with_first(mine, first, old_plan(mine))
  for max_branches in 1..120 {
    after = rank_with_first(mine, first, plan_with_first(mine, first, max_branches).timetable)
    expect after <= before
    before = after
  }
}

// Three such loaders can keep the tunnel busy. So with six or more, the named one and two others
// could haul all of their loads before the rest begin, and the shift would end no later.
test "among many equal loaders, the named one is in as soon as if it had only two rivals" (
  seed: u64,
) {
  var rng = random.new(seed), mine = shared_tunnel(1)
  mine.sections = [Section { from: 0, to: 1, metres: u32(rng.between(300, 500)) }]
  shift = Shift {
    start: 0,
    loads: u32(rng.between(5, 15)),
    load_seconds: u32(rng.between(10, 90)),
    tip_seconds: u32(rng.between(10, 60)),
    empty_kmh: u32(rng.between(12, 18)),
  }

  mine.loaders = List.filled(3, Loader { ..mine.loaders[0], shift })
  with_two_rivals = old_plan(mine).last_arrival(mine)
  mine.loaders = List.filled(rng.between(6, 10), mine.loaders[0])
  first = rng.below(mine.loaders.size)
  expect plan_with_first(mine, first, 5000).timetable.arrival(mine, first) <= with_two_rivals
}
