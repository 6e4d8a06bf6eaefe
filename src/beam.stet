// Plans a whole shift from its first second to its last, by beam search. A draft grows by letting
// one loader go next, after everyone who has gone so far. Of the drafts that have planned equally
// many legs, only the most promising are kept.
//
// A draft can't deadlock, since a loader that finds a bay full drives on to the next stop with
// room.
//
// A loader with right of way books its legs before anyone else goes, with no waits. The others fit
// their runs into the gaps that it leaves, and it doesn't need the bays where they wait for one.
// If that would end the plan too late, it can be given less. A tunnel then stands idle for it only
// so long as all that's still to go through would fit before the deadline.
import ./cost { Cost, RightOfWay }
import ./legs { Hold, Legs, Mover }
import ./schedule { Schedule }

// Every leg starts as early as the plan's order allows. If `could_widen` is false, no draft was
// dropped for lack of room.
pub data Proposal { starts: List<Int>, could_widen: Bool }

// How much the beam does for a loader with right of way, since doing all that it can may end the
// plan too late. At 0 it does nothing. Up to `half_favour`, that loader's waits count for more and
// more, but less than the deadline. Beyond that, it books more and more of its legs, whatever the
// deadline.
pub type Favour = Int where 0 <= it <= full_favour

pub const full_favour = 256
const half_favour = full_favour / 2

// A loader's next legs, up to but not including `end_leg`, which it would take without a pause.
// There are none if it has arrived.
data Run { first_leg: Size, end_leg: Size, begins: Int, ends: Int }

// `mover` was the last to hold the resource. At a bay's mouth, `waiting` counts those in the bay.
data Use { mover: Mover, free_from: Int, waiting: Size }

// Drafts share their past, as a chain of these in Beam.choices.
data Choice { run: Run, previous: Size? }

// Some seconds, including both ends.
data Span { first: Int, last: Int }

data Draft {
  stopped_at: SideTable<Mover, Int>,
  runs: SideTable<Mover, Run>,
  uses: List<Use>,  // by resource
  choice: Choice?,
  outlook: (F64, i128),

  // By resource, the second by which its latest hold has to end, to leave time for those that are
  // still to be planned. It's empty unless drafts are judged by the deadline.
  due: List<Int> = [],
  overrun: Int = 0,  // the most by which any hold has missed that
}

type Beam {
  legs: read Legs,
  rooms: List<Size?>,       // by leg, if it ends at a bay
  seconds_left: List<Int>,  // by leg, until its loader arrives if it never waits
  first_ready: Int,
  leans: SideTable<Mover, Int>,  // seconds that are added to each arrival to judge a draft
  choices: List<Choice>,
  bookings: List<List<Span>> = [],  // by resource and in order of time, if anyone has booked
  no_gaps: Map<(Size, Size), Span> = Map(),  // when a run of legs is known to meet a booking
}

// With hundreds of loaders queuing for one tunnel, trying each of them would be too slow.
const max_rivals = 6

// Keeps up to `width` drafts at a time.
pub fn propose(
  legs: Legs,
  width: Size,
  right_of_way: RightOfWay? = none,
  favour: Favour = full_favour,
) -> Proposal {
  var beam = Beam.new(legs), could_widen = false
  var first_draft = beam.first_draft(), booked = 0
  if right_of_way is some(right) { booked = beam.give_way(edit first_draft, right, favour) }
  var by_legs_planned = List.filled(legs.all.size + 1, List<Draft>())
  by_legs_planned[booked].push(first_draft)
  for planned in 0..legs.all.size {
    drafts = distinct(replace(edit by_legs_planned[planned], []))
    if drafts.size > width { could_widen = true }
    for draft in drafts.first_items(width) {
      previous = beam.remember(draft.choice)
      for mover in beam.rivals(draft) {
        run = draft.runs[mover]
        child = beam.let_go(draft, mover, previous)
        by_legs_planned[planned + run.end_leg - run.first_leg].push(child)
      }
    }
  }

  plans = by_legs_planned[legs.all.size].map(draft => beam.starts_of(draft))
  starts =
    plans.min_by(plan => Cost.of(legs, plan, right_of_way)) else panic("a draft can always grow")
  Proposal { starts, could_widen }
}

// Puts the most promising first. Where every loader has got equally far in two, it keeps one.
fn distinct(take drafts: List<Draft>) -> List<Draft> {
  var seen = Set<List<Size>>(), kept = List<Draft>()
  drafts.sort_by(draft => (draft.overrun, draft.outlook))
  for draft in take drafts {
    progress = draft.runs.items.map(run => run.first_leg)
    if seen.has(progress) { continue }
    seen.add(progress)
    kept.push(draft)
  }

  kept
}

fn Beam.new(legs: Legs) -> Beam {
  var seconds_left = legs.all.map(leg => leg.seconds)
  for itinerary in legs.itineraries {
    for leg in reverse itinerary.first_leg + 1..itinerary.end_leg {
      seconds_left[leg - 1] += seconds_left[leg]
    }
  }

  Beam {
    legs,
    rooms: legs.all.map(leg => legs.bays.get(leg.steps[leg.steps.size - 1].to)?.room),
    seconds_left,
    first_ready: legs.itineraries.map(itinerary => itinerary.ready).min() else 0,
    leans: SideTable.filled(legs.itineraries, 0),
    choices: [],
  }
}

fn Beam.first_draft(edit self) -> Draft {
  var draft = Draft {
    stopped_at: SideTable.filled_by(@legs.itineraries, itinerary => itinerary.ready),
    runs: SideTable.filled_by(@legs.itineraries, itinerary => Run {
      first_leg: itinerary.first_leg,
      end_leg: 0,
      begins: 0,
      ends: 0,
    }),
    uses: List.filled(@legs.resources.size, Use { mover: Mover(0), free_from: 0, waiting: 0 }),
    choice: none,
    outlook: (0.0, 0),
  }

  @look_ahead(edit draft)
  draft
}

// Nobody has gone yet in the draft. Returns how many legs were booked.
fn Beam.give_way(edit self, edit draft: Draft, right: RightOfWay, favour: Favour) -> Int {
  span = i128(right.deadline - @first_ready)
  @leans[right.mover] = Int(span * min(favour, half_favour) / half_favour)
  if 0 < favour <= half_favour {
    draft.due = @legs.holds_by_resource.map(holds => right.deadline - @seconds_needed(holds))
  }

  // What's booked ends at a station, where waiting takes nobody's room.
  itinerary = @legs.itineraries[right.mover]
  var count = (itinerary.end_leg - itinerary.first_leg) * max(favour - half_favour, 0) / half_favour
  while count > 0 and @rooms[itinerary.first_leg + count - 1] is not none { count -= 1 }
  if count > 0 { @book(edit draft, right.mover, itinerary.first_leg + count) }

  count
}

// Returns how long it takes, at the least, for a resource's holds to follow each other and for the
// loader that comes last to arrive.
fn Beam.seconds_needed(self, holds: [Hold]) -> Int {
  to_arrive = holds.map(hold => @seconds_left[hold.leg] - hold.last).min()
  holds.sum(hold => hold.seconds()) + (to_arrive else panic("some leg holds each resource"))
}

// Plans the loader's first legs, up to `end_leg`, without a pause.
fn Beam.book(edit self, edit draft: Draft, mover: Mover, end_leg: Size) {
  itinerary = @legs.itineraries[mover]
  starts = Schedule.new(@legs).starts
  @bookings = List.filled(@legs.resources.size, List<Span>())
  for leg in itinerary.first_leg..end_leg {
    for hold in @legs.all[leg].holds {
      booking = Span { first: starts[leg] + hold.first, last: starts[leg] + hold.last }
      @bookings[hold.resource].push(booking)
    }
  }

  ends = starts[end_leg - 1] + @legs.all[end_leg - 1].seconds
  run = Run { first_leg: itinerary.first_leg, end_leg, begins: itinerary.ready, ends }
  draft.stopped_at[mover] = ends
  draft.runs[mover].first_leg = end_leg
  draft.choice = Choice { run, previous: none }
  @look_ahead(edit draft)
}

// Returns the loader that could go soonest, and the others that it would hold up by going.
fn Beam.rivals(self, draft: Draft) -> List<Mover> {
  var movers = @legs.movers()
  movers.retain(mover => draft.runs[mover].first_leg < draft.runs[mover].end_leg)
  soonest = draft.runs[movers.min_by(mover => @turn(draft, mover)) else return []]
  movers.retain(
    mover => draft.runs[mover].begins <= soonest.ends and @overlap(soonest, draft.runs[mover])
  )
  movers.sort_by(mover => @turn(draft, mover))
  movers.truncate(max_rivals)
  movers
}

// Of two that could go at once, the one with more left to do is tried first. A lean counts as more
// to do, or in a long queue the loader with right of way would never be among the rivals.
fn Beam.turn(self, draft: Draft, mover: Mover) -> (Int, Int) {
  run = draft.runs[mover]
  (run.begins, -@seconds_left[run.first_leg] - @leans[mover])
}

fn Beam.overlap(self, one: Run, other: Run) -> Bool {
  for leg in @legs.all[one.first_leg..one.end_leg] {
    for other_leg in @legs.all[other.first_leg..other.end_leg] {
      if leg.holds.any(a => other_leg.holds.any(b => a.resource == b.resource)) { return true }
    }
  }

  false
}

// Returns the draft in which this loader makes its run next.
fn Beam.let_go(edit self, take draft: Draft, mover: Mover, previous: Size?) -> Draft {
  run = draft.runs[mover]
  var now = run.begins
  for leg in @legs.all[run.first_leg..run.end_leg] {
    for hold in leg.holds {
      draft.uses[hold.resource].mover = mover
      draft.uses[hold.resource].free_from = now + hold.last + 1
      if edit draft.due.get(hold.resource) is some(due) {
        due += hold.seconds()
        draft.overrun = max(draft.overrun, now + hold.last - due)
      }
    }

    now += leg.seconds
  }

  if run.first_leg > 0 and @rooms[run.first_leg - 1] is not none {
    draft.uses[@mouth_after(run.first_leg - 1)].waiting -= 1
  }

  if @rooms[run.end_leg - 1] is not none { draft.uses[@mouth_after(run.end_leg - 1)].waiting += 1 }
  draft.stopped_at[mover] = run.ends
  draft.runs[mover].first_leg = run.end_leg
  draft.choice = Choice { run, previous }
  @look_ahead(edit draft)
  draft
}

// The leg has to end at a bay.
fn Beam.mouth_after(self, leg: Size) -> Size {
  holds = @legs.all[leg].holds
  holds[holds.size - 1].resource
}

// Works out each loader's next run, and judges the draft by when they would arrive with no more
// waits. The last arrival alone would see no harm in holding up the others, and the total would let
// the longest shift fall behind. A sum of eighth powers did best on mines with 4 to 30 loaders.
fn Beam.look_ahead(edit self, edit draft: Draft) {
  var powers = 0.0, total: i128 = 0
  for mover: Mover, _ in @legs.itineraries {
    run = @next_run(draft, mover)
    left = if run.first_leg < run.end_leg { @seconds_left[run.first_leg] } else { 0 }
    arrival = run.begins + left - @first_ready
    powers += F64(arrival + @leans[mover]).powi(8)
    total += arrival
    draft.runs[mover] = run
  }

  draft.outlook = (powers, total)
}

fn Beam.next_run(edit self, draft: Draft, mover: Mover) -> Run {
  first_leg = draft.runs[mover].first_leg
  var end_leg = first_leg, begins = draft.stopped_at[mover], seconds = 0
  for leg in first_leg..@legs.itineraries[mover].end_leg {
    for hold in @legs.all[leg].holds {
      use = draft.uses[hold.resource]
      if use.mover != mover { begins = max(begins, use.free_from - hold.first - seconds) }
    }

    seconds += @legs.all[leg].seconds
    end_leg = leg + 1
    room = @rooms[leg] else break
    if draft.uses[@mouth_after(leg)].waiting < room { break }
  }

  if not @bookings.is_empty() { begins = @first_gap(first_leg, end_leg, begins) }
  Run { first_leg, end_leg, begins, ends: begins + seconds }
}

// Returns the first second from `earliest` on in which a run of these legs meets no booking. That
// may be a whole shift away, and each draft asks again, so the last answer is remembered.
fn Beam.first_gap(edit self, first_leg: Size, end_leg: Size, earliest: Int) -> Int {
  var begins = earliest
  while @delay_by_booking(first_leg, end_leg, begins) is some(delay) {
    begins += delay
    if @no_gaps.get((first_leg, end_leg)) is some(span) and span.first <= begins <= span.last {
      begins = span.last + 1
    }
  }

  if begins > earliest {
    @no_gaps[(first_leg, end_leg)] = Span { first: earliest, last: begins - 1 }
  }

  begins
}

// If a run of these legs would meet a booking, returns how much later it has to begin to follow it.
fn Beam.delay_by_booking(self, first_leg: Size, end_leg: Size, begins: Int) -> Int? {
  var now = begins
  for leg in @legs.all[first_leg..end_leg] {
    for hold in leg.holds {
      bookings = @bookings[hold.resource]
      next = bookings.partition_point(booking => booking.last < now + hold.first)
      if bookings.get(next) is some(booking) and booking.first <= now + hold.last {
        return booking.last + 1 - (now + hold.first)
      }
    }

    now += leg.seconds
  }

  none
}

// Returns the choice's position in `choices`.
fn Beam.remember(edit self, choice: Choice?) -> Size? {
  @choices.push(try choice)
  @choices.size - 1
}

// The draft has to be complete.
fn Beam.starts_of(self, draft: Draft) -> List<Int> {
  var starts = List.filled(@legs.all.size, 0), latest = draft.choice
  while latest is some(choice) {
    var now = choice.run.begins
    for leg in choice.run.first_leg..choice.run.end_leg {
      starts[leg] = now
      now += @legs.all[leg].seconds
    }

    latest = choice.previous.map(at => @choices[at])
  }

  starts
}
