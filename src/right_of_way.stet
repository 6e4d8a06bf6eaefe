// The search for --first. It's the usual one for the kind of mine, but plans are ranked by the
// named loader's arrival, and the beams favour that loader.
import ./cost { RightOfWay }
import ./favour { Favour }
import ./progress { Onlooker, Progress }
import ./search
import ./shift_search
import ./trip_search

// `has_clear_way` means that the narrowest beam let the named loader go with no waits, and still
// ended in time.
data Attempt { is_best: Bool, has_clear_way: Bool }

// There has to be a branch to spend. Returns true if it tried everything.
pub fn run(edit progress: Progress, right: RightOfWay) -> Bool {
  var unfavoured = copy progress
  progress.rank_by(right)
  attempt = if progress.legs.has_shift {
    plan_shift(edit progress, right)
  } else {
    plan_trips(edit progress, right)
  }

  // A search that favours nobody may happen to do more for that loader, unless nothing could.
  if not attempt.is_best and not attempt.has_clear_way {
    _ = progress.consider(best_along_the_way(edit unfavoured, right))
  }

  attempt.is_best
}

fn plan_trips(edit progress: Progress, right: RightOfWay) -> Attempt {
  // In a large mine, the groups might never get round to the named loader.
  has_clear_way = try_favour(edit progress, right, 1, favour.clear_way).is_in_time
  Attempt { is_best: trip_search.run(edit progress), has_clear_way }
}

fn plan_shift(edit progress: Progress, right: RightOfWay) -> Attempt {
  if shift_search.begin(edit progress) { return Attempt { is_best: true, has_clear_way: true } }

  // The fallback is the likeliest to be in time, so one branch has to be enough for it too.
  narrowest = try_width(edit progress, right, 1, fallback_price: 0) catch _ {
    return Attempt { is_best: false, has_clear_way: false }
  }

  is_best = shift_search.take_turns(edit progress, narrowest.could_widen, (edit so_far, width) => {
    try_width(edit so_far, right, width, shift_search.beam_price(so_far.legs, width)).could_widen
  })

  Attempt { is_best, has_clear_way: narrowest.is_in_time }
}

// How one beam did.
data Tried { is_in_time: Bool, could_widen: Bool }

// Tries to give the named loader a clear way, and returns how that did. If it ends too late, this
// falls back to no favour, and then looks for a compromise.
fn try_width(
  edit progress: Progress,
  right: RightOfWay,
  width: Size,
  fallback_price: Int,
) -> Tried {
  progress.spend(shift_search.beam_price(progress.legs, width))
  clear_way = try_favour(edit progress, right, width, favour.clear_way)
  if not clear_way.is_in_time {
    progress.pay(fallback_price)
    _ = try_favour(edit progress, right, width, :nothing)
    compromise(edit progress, right, width)
  }

  clear_way
}

// Looks for the most that the beam can do for the named loader and still end in time, by bisection.
fn compromise(edit progress: Progress, right: RightOfWay, width: Size) {
  var enough = 0, too_much = favour.degrees.size - 1
  while enough + 1 < too_much {
    progress.pay(shift_search.beam_price(progress.legs, width))
    middle = (enough + too_much) / 2
    tried = try_favour(edit progress, right, width, favour.degrees[middle])
    if tried.is_in_time { enough = middle } else { too_much = middle }
  }
}

fn try_favour(edit progress: Progress, right: RightOfWay, width: Size, degree: Favour) -> Tried {
  proposal = degree.propose(progress.legs, right, width)
  cost = progress.consider(proposal.starts)
  Tried { is_in_time: cost.overrun == 0, could_widen: proposal.could_widen }
}

// Runs the search that favours nobody, and returns the plan along its way that's best for the named
// loader. Its last plan wouldn't do, since more branches can make any one loader later there.
fn best_along_the_way(edit unfavoured: Progress, right: RightOfWay) -> List<Int> {
  last_leg = unfavoured.legs.itineraries[right.mover].end_leg - 1
  var watch = Watch { last_leg, starts: unfavoured.best_starts }
  with Onlooker = edit watch { _ = search.favour_nobody(edit unfavoured) }
  watch.starts
}

// Of the plans that it has seen, it keeps the last in which `last_leg` starts earliest.
type Watch { last_leg: Size, starts: List<Int> }

Watch is Onlooker {
  fn see(edit self, starts: [Int]) {
    if starts[@last_leg] <= @starts[@last_leg] { @starts = starts }
  }
}
