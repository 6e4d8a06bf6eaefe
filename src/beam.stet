// Plans a whole shift from its first second to its last, by beam search. A draft grows by letting
// one loader go next, after everyone who has gone so far. Of the drafts that have planned equally
// many legs, only the most promising are kept.
//
// A draft can't deadlock, since a loader that finds a bay full drives on to the next stop with
// room.
import ./bookings { Bookings }
import ./cost { Cost }
import ./legs { Legs, Mover }
import ./pace { Pace }

// Every leg starts as early as the plan's order allows. If `could_widen` is false, no draft was
// dropped for lack of room.
pub data Proposal { starts: List<Int>, could_widen: Bool }

// What a caller can add to the plain beam.
pub data Bias {
  lean: Lean? = none,
  pace: Pace? = none,          // Drafts that keep to it come first.
  bookings: Bookings? = none,  // These legs are planned before any others.
}

// The beam treats this loader as if it had so many seconds more to do.
pub data Lean { mover: Mover, seconds: Int }

// A loader's next legs, up to but not including `end_leg`, which it would take without a pause.
// There are none if it has arrived.
data Run { first_leg: Size, end_leg: Size, begins: Int, ends: Int }

fn Run.leg_count(self) -> Int { @end_leg - @first_leg }

// `holder` was the last to hold the resource. At a bay's mouth, `waiting` counts those in the bay.
data Use { holder: Mover?, free_from: Int, waiting: Size }

const unused = Use { holder: none, free_from: 0, waiting: 0 }

// Lower is more promising.
type Outlook = (F64, i128)

// Drafts share their past, as a chain of these in Beam.choices.
data Choice { run: Run, previous: Size? }

data Draft {
  stopped_at: SideTable<Mover, Int>,
  runs: SideTable<Mover, Run>,
  uses: List<Use>,  // by resource
  choice: Choice?,
  outlook: Outlook,
  pace: Pace?,
}

type Beam {
  legs: read Legs,
  rooms: List<Size?>,       // by leg, if it ends at a bay
  seconds_left: List<Int>,  // by leg, until its loader arrives if it never waits
  first_ready: Int,
  leans: SideTable<Mover, Int>,  // in seconds
  bookings: Bookings?,
  choices: List<Choice>,
}

// With hundreds of loaders queuing for one tunnel, trying each of them would be too slow.
const max_rivals = 6

// Keeps up to `width` drafts at a time.
pub fn propose(legs: Legs, width: Size) -> Proposal {
  propose_with(legs, width, Bias {}, plan => Cost.of(legs, plan))
}

// `cost_of` chooses among the drafts that get to the end.
pub fn propose_with(
  legs: Legs,
  width: Size,
  take bias: Bias,
  cost_of: fn([Int]) -> Cost,
) -> Proposal {
  Bias { lean, pace, bookings } = take bias
  var beam = Beam.new(legs, lean, bookings), could_widen = false
  first_draft = beam.first_draft(pace)
  booked = first_draft.choice?.run.leg_count() else 0
  var by_legs_planned = List.filled(legs.all.size + 1, List<Draft>())
  by_legs_planned[booked].push(first_draft)
  for planned in 0..legs.all.size {
    // One more than there's room for shows whether a wider beam would differ.
    drafts = most_promising(replace(edit by_legs_planned[planned], []), width + 1)
    if drafts.size > width { could_widen = true }
    for draft in drafts.first_items(width) {
      previous = beam.remember(draft.choice)
      for mover in beam.rivals(draft) {
        child = beam.let_go(draft, mover, previous)
        by_legs_planned[planned + draft.runs[mover].leg_count()].push(child)
      }
    }
  }

  plans = by_legs_planned[legs.all.size].map(draft => beam.starts_of(draft))
  starts = plans.min_by(plan => cost_of(plan)) else panic("a draft can always grow")
  Proposal { starts, could_widen }
}

// Returns up to `limit` of them, best first. Where every loader has got equally far in two, it
// keeps one.
fn most_promising(take drafts: List<Draft>, limit: Size) -> List<Draft> {
  var seen = Set<List<Size>>(), kept = List<Draft>()
  drafts.sort_by(draft => (draft.pace?.overrun else 0, draft.outlook))
  for draft in take drafts {
    if seen.add(draft.runs.items.map(run => run.first_leg)) { kept.push(draft) }
    if kept.size == limit { break }
  }

  kept
}

fn Beam.new(legs: Legs, lean: Lean?, take bookings: Bookings?) -> Beam {
  var leans = SideTable<Mover, Int>.filled(legs.itineraries, 0)
  if lean is some(given) { leans[given.mover] = given.seconds }
  Beam {
    legs,
    rooms: legs.all.map(leg => legs.room_after(leg)),
    seconds_left: legs.seconds_left(),
    first_ready: legs.first_ready(),
    leans,
    bookings,
    choices: [],
  }
}

// Nobody has gone yet, apart from the legs that are booked.
fn Beam.first_draft(edit self, take pace: Pace?) -> Draft {
  uses = List.filled(@legs.resources.size, unused)
  stopped_at = SideTable<Mover, Int>.filled_by(@legs.itineraries, itinerary => itinerary.ready)
  runs = SideTable<Mover, Run>.filled_by(@legs.movers(), mover => {
    @next_run(uses, mover, @legs.itineraries[mover].first_leg, stopped_at[mover])
  })

  outlook = @outlook(runs)
  var draft = Draft { stopped_at, runs, uses, choice: none, outlook, pace }
  if @bookings is some(booked) {
    mover = booked.mover
    first_leg = @legs.itineraries[mover].first_leg
    run = Run {
      first_leg,
      end_leg: booked.end_leg,
      begins: draft.stopped_at[mover],
      ends: booked.ends,
    }

    @move_on(edit draft, mover, Choice { run, previous: none })
  }

  draft
}

// Returns the loader that could go soonest, and the others that it would hold up by going.
fn Beam.rivals(self, draft: Draft) -> List<Mover> {
  var movers = @legs.movers()
  movers.retain(mover => draft.runs[mover].first_leg < draft.runs[mover].end_leg)
  soonest = draft.runs[movers.min_by(mover => @turn(draft, mover)) else return []]
  is_held = @held_by(soonest)
  movers.retain(
    mover => draft.runs[mover].begins <= soonest.ends and @needs_any(draft.runs[mover], is_held)
  )
  movers.sort_by(mover => @turn(draft, mover))
  movers.truncate(max_rivals)
  movers
}

// Of two that could go at once, the one with more left to do is tried first. A lean counts as more
// to do, or in a long queue the loader that has it would never be among the rivals.
fn Beam.turn(self, draft: Draft, mover: Mover) -> (Int, Int) {
  run = draft.runs[mover]
  (run.begins, -@seconds_left[run.first_leg] - @leans[mover])
}

// Says, by resource, whether the run holds it.
fn Beam.held_by(self, run: Run) -> List<Bool> {
  var is_held = List.filled(@legs.resources.size, false)
  for leg in @legs.all[run.first_leg..run.end_leg] {
    for hold in leg.holds { is_held[hold.resource] = true }
  }

  is_held
}

fn Beam.needs_any(self, run: Run, is_held: [Bool]) -> Bool {
  @legs.all[run.first_leg..run.end_leg].any(leg => leg.holds.any(hold => is_held[hold.resource]))
}

// Returns the draft in which this loader makes its run next.
fn Beam.let_go(edit self, take draft: Draft, mover: Mover, previous: Size?) -> Draft {
  run = draft.runs[mover]
  var now = run.begins
  for leg in @legs.all[run.first_leg..run.end_leg] {
    for hold in leg.holds {
      draft.uses[hold.resource].holder = mover
      draft.uses[hold.resource].free_from = now + hold.last + 1
      if edit draft.pace is some(pace) { pace.add(hold, now) }
    }

    now += leg.seconds
  }

  if run.first_leg > 0 and @rooms[run.first_leg - 1] is not none {
    draft.uses[@mouth_after(run.first_leg - 1)].waiting -= 1
  }

  if @rooms[run.end_leg - 1] is not none { draft.uses[@mouth_after(run.end_leg - 1)].waiting += 1 }
  @move_on(edit draft, mover, Choice { run, previous })
  draft
}

// Puts this loader at the end of the run that was chosen, and works out everyone's next run.
fn Beam.move_on(edit self, edit draft: Draft, moved: Mover, choice: Choice) {
  draft.choice = choice
  draft.stopped_at[moved] = choice.run.ends
  for mover: Mover, _ in @legs.itineraries {
    next_leg = if mover == moved { choice.run.end_leg } else { draft.runs[mover].first_leg }
    draft.runs[mover] = @next_run(draft.uses, mover, next_leg, draft.stopped_at[mover])
  }

  if edit @bookings is some(bookings) {
    for edit run in draft.runs.items {
      delay = bookings.first_gap(run.first_leg, run.end_leg, run.begins) - run.begins
      run.begins += delay
      run.ends += delay
    }
  }

  draft.outlook = @outlook(draft.runs)
}

// The leg has to end at a bay.
fn Beam.mouth_after(self, leg: Size) -> Size {
  holds = @legs.all[leg].holds
  holds[holds.size - 1].resource
}

// Judges a draft by when the loaders would arrive if they didn't wait once their next runs began.
// The last arrival alone would see no harm in holding up the others, and the total would let the
// longest shift fall behind. A sum of eighth powers did best on mines with 4 to 30 loaders.
fn Beam.outlook(self, runs: SideTable<Mover, Run>) -> Outlook {
  var powers = 0.0, total: i128 = 0
  for mover: Mover, _ in @legs.itineraries {
    run = runs[mover]
    left = if run.first_leg < run.end_leg { @seconds_left[run.first_leg] } else { 0 }
    arrival = run.begins + left - @first_ready
    powers += F64(arrival + @leans[mover]).powi(8)
    total += arrival
  }

  (powers, total)
}

// It takes no account of bookings.
fn Beam.next_run(self, uses: [Use], mover: Mover, first_leg: Size, earliest: Int) -> Run {
  var end_leg = first_leg, begins = earliest, seconds = 0
  for leg in first_leg..@legs.itineraries[mover].end_leg {
    for hold in @legs.all[leg].holds {
      use = uses[hold.resource]
      if use.holder != mover { begins = max(begins, use.free_from - hold.first - seconds) }
    }

    seconds += @legs.all[leg].seconds
    end_leg = leg + 1
    room = @rooms[leg] else break
    if uses[@mouth_after(leg)].waiting < room { break }
  }

  Run { first_leg, end_leg, begins, ends: begins + seconds }
}

// Returns the choice's position in `choices`.
fn Beam.remember(edit self, choice: Choice?) -> Size? {
  @choices.push(try choice)
  @choices.size - 1
}

// The draft has to be complete.
fn Beam.starts_of(self, draft: Draft) -> List<Int> {
  var starts = List.filled(@legs.all.size, 0), latest = draft.choice
  while latest is some(choice) {
    var now = choice.run.begins
    for leg in choice.run.first_leg..choice.run.end_leg {
      starts[leg] = now
      now += @legs.all[leg].seconds
    }

    latest = choice.previous.map(at => @choices[at])
  }

  starts
}
