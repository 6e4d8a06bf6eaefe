import random
import ./beam
import ./mine { Loader }
import ./running_order
import ./samples { legs_of, one_bay, random_mine }

// L2 waits in the bay for L1, and arrives at 181. With no waits, it would arrive at 160.
test "a trip is left out until a delayed loader is in the mine with it" {
  var mine = one_bay()
  for ready in [182, 400] {
    mine.loaders.push(Loader { ..mine.loaders[0], ready: u32(ready) })
  }

  var focus = Focus.new(legs_of(mine))
  movers = focus.legs.movers()
  focus.aim([0, 90, 10, 91, 182, 272, 400, 490])
  expect focus.movers == movers[..2] and focus.contenders == movers[..2]

  expect focus.widen([0, 90, 10, 92, 182, 272, 400, 490])
  expect focus.movers == movers[..3] and focus.contenders == movers[..2]
  expect not focus.widen([0, 90, 10, 92, 182, 272, 400, 490])
}

test "until it has to widen, it has the same times and conflicts as the whole mine" (seed: u64) {
  var mine = random_mine(seed, 6, 16), rng = random.new(seed)
  for edit loader in mine.loaders[3..] { loader.ready = u32(rng.below(300)) }
  legs = legs_of(mine)
  plan = beam.propose(legs, 1).starts
  var focus = Focus.new(legs)
  focus.aim(plan)

  // It frees two contenders, and settles their conflicts at random.
  group = copy focus.contenders.first_items(2)
  var narrow = running_order.keep(focus.legs, plan, group)
  var whole = running_order.keep(legs, plan, group)
  while not focus.widen(narrow.starts) {
    expect narrow.starts == whole.starts
    found = conflicts.find(focus.legs, narrow.starts, focus.movers)
    expect found == conflicts.find(legs, whole.starts, legs.movers())
    conflict = found else return
    decision = conflict.choices[rng.below(conflict.choices.size)]
    is_possible = whole.decide(decision)
    if not narrow.decide(decision) {
      expect not is_possible
      return
    }
  }
}
