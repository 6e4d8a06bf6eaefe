// Cuts routes into legs. A leg runs from one place where a loader may wait to the next, so the
// second in which it starts fixes all of its moves. A loading or a tipping is a leg of its own. A
// plan is then just a start for each leg.
import ./mine { Mine, Spot }
import ./old_dispatch { Route, Step }
import ./timetable { Journey, Move, Timetable }

// A mover is a loader that isn't parked. The search knows only these, so that a parked loader can't
// sway it, and numbers them apart from the mine's loaders.
pub type Mover = index of Legs.itineraries

// A leg's use of a section, a mouth or a station, in seconds from the leg's start, including both
// ends. `resource` is a position in Legs.holds_by_resource.
pub data Hold { resource: Size, mover: Mover, leg: Size, first: Int, last: Int }

pub fn Hold.seconds(self) -> Int { @last + 1 - @first }

pub data Leg { mover: Mover, steps: List<Step>, seconds: Int, holds: List<Hold> }

// A mover's legs, for one trip or a whole shift, are those from `first_leg` up to, but not
// including, `end_leg`. `loader` is its position in the mine.
pub data Itinerary { loader: Size, ready: Int, first_leg: Size, end_leg: Size }

// Each of `arriving_legs` ends here, and the leg after it starts here.
pub data Bay { room: Size, arriving_legs: List<Size> }

pub data Legs {
  has_shift: Bool,
  loader_count: Size,  // including those that are parked
  all: List<Leg>,
  itineraries: List<Itinerary>,
  resources: Map<Spot, Size>,  // numbers the spots that some leg holds
  holds_by_resource: List<List<Hold>>,
  bays: Map<Size, Bay>,  // those that some leg ends at, by place
}

// The routes have to have passed a replay.
pub fn Legs.of(mine: Mine, routes: [Route]) -> Legs {
  var legs = Legs {
    has_shift: mine.loaders.any(loader => loader.shift is not none),
    loader_count: mine.loaders.size,
    all: [],
    itineraries: [],
    resources: Map(),
    holds_by_resource: [],
    bays: Map(),
  }

  for loader, route in routes {
    if mine.loaders[loader].is_parked() { continue }
    mover = Mover(legs.itineraries.size)
    first_leg = legs.all.size
    var first_step = 0
    for index, step in route.steps {
      if mine.places[step.to].kind is :junction { continue }
      legs.add(mine, mover, route.steps[first_step..index + 1])
      first_step = index + 1
    }

    ready = mine.loaders[loader].ready
    legs.itineraries.push(Itinerary { loader, ready, first_leg, end_leg: legs.all.size })
  }

  legs
}

fn Legs.add(edit self, mine: Mine, mover: Mover, steps: [Step]) {
  leg = @all.size
  var holds = List<Hold>(), seconds = 0
  if @mouth(mine, steps[0].from) is some(resource) {
    holds.push(Hold { resource, mover, leg, first: 0, last: 0 })
  }

  for step in steps {
    end = seconds + step.seconds
    spot: Spot = if step.action is :drive(section) { :section(section) } else { :station(step.to) }
    holds.push(Hold { resource: @resource(spot), mover, leg, first: seconds, last: end })
    if @mouth(mine, step.to) is some(resource) {
      holds.push(Hold { resource, mover, leg, first: end, last: end })
    }

    seconds = end
  }

  for hold in holds { @holds_by_resource[hold.resource].push(hold) }
  stop = steps[steps.size - 1].to
  if mine.places[stop].kind is :bay(room) {
    @bays.get_or_insert(stop, Bay { room, arriving_legs: [] }).arriving_legs.push(leg)
  }

  @all.push(Leg { mover, steps, seconds, holds })
}

// Anyone may drive through a station, so there's nothing to hold there.
fn Legs.mouth(edit self, mine: Mine, place: Size) -> Size? {
  if mine.places[place].kind is :station { none } else { @resource(:mouth(place)) }
}

fn Legs.resource(edit self, spot: Spot) -> Size {
  if @resources.get(spot) is some(resource) { return resource }
  @resources[spot] = @holds_by_resource.size
  @holds_by_resource.push([])
  @holds_by_resource.size - 1
}

pub fn Legs.movers(self) -> List<Mover> { List.filled_by(@itineraries.size, index => Mover(index)) }

// Returns none if the loader at this position in the mine is parked.
pub fn Legs.mover_of(self, loader: Size) -> Mover? {
  Mover(try @itineraries.find_where(itinerary => itinerary.loader == loader))
}

// Lists just these movers' legs at each resource and bay, though the others' stay in `all`.
pub fn Legs.list_only(edit self, movers: [Mover]) {
  for edit holds in @holds_by_resource { holds.clear() }
  for _, edit bay in @bays { bay.arriving_legs.clear() }
  for mover in movers {
    for index in @itineraries[mover].first_leg..@itineraries[mover].end_leg {
      leg = @all[index]
      for hold in leg.holds { @holds_by_resource[hold.resource].push(hold) }
      if edit @bays.get(leg.steps[leg.steps.size - 1].to) is some(bay) {
        bay.arriving_legs.push(index)
      }
    }
  }
}

// A step is a drive through one section, a loading or a tipping.
pub fn Legs.step_count(self, mover: Mover) -> Int {
  itinerary = @itineraries[mover]
  @all[itinerary.first_leg..itinerary.end_leg].sum(leg => leg.steps.size)
}

// If the leg ends at a bay, returns how many that holds.
pub fn Legs.room_after(self, leg: Leg) -> Size? {
  @bays.get(leg.steps[leg.steps.size - 1].to)?.room
}

// Returns, by leg, the seconds from its start until its loader arrives if it never waits.
pub fn Legs.seconds_left(self) -> List<Int> {
  var seconds = @all.map(leg => leg.seconds)
  for itinerary in @itineraries {
    for leg in reverse itinerary.first_leg + 1..itinerary.end_leg {
      seconds[leg - 1] += seconds[leg]
    }
  }

  seconds
}

pub fn Legs.first_ready(self) -> Int { @itineraries.map(itinerary => itinerary.ready).min() else 0 }

pub fn Legs.arrival(self, starts: [Int], itinerary: Itinerary) -> Int {
  last = itinerary.end_leg - 1
  starts[last] + @all[last].seconds
}

pub fn Legs.timetable(self, starts: [Int]) -> Timetable {
  var journeys = List.filled(@loader_count, Journey { moves: [] })
  for index, leg in @all {
    var now = starts[index]
    for step in leg.steps {
      journeys[@itineraries[leg.mover].loader].moves.push(Move.through(step, now))
      now += step.seconds
    }
  }

  Timetable { journeys }
}

// Returns the second in which each leg starts, in a timetable for the same routes.
pub fn Legs.starts_in(self, timetable: Timetable) -> List<Int> {
  var starts = List<Int>()
  for itinerary in @itineraries {
    journey = timetable.journeys[itinerary.loader]
    var move = 0
    while move < journey.moves.size {
      step_count = @all[starts.size].steps.size
      starts.push(journey.moves[move].enters)
      move += step_count
    }
  }

  starts
}
