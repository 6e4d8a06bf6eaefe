// Cuts routes into legs. A leg runs from one place where a loader may wait to the next, so the
// second in which it starts fixes all of its moves. A loading or a tipping is a leg of its own. A
// plan is then just a start for each leg.
//
// Parked loaders are left out, so that they can't sway the search. Here and in the search, a loader
// is known by its position in Legs.trips.
import ./mine { Mine, Spot }
import ./old_dispatch { Route, Step }
import ./timetable { Journey, Move, Timetable }

// A leg's use of a section, a mouth or a station, in seconds from the leg's start, including both
// ends. `resource` is a position in Legs.holds_by_resource.
pub data Hold { resource: Size, loader: Size, leg: Size, first: Int, last: Int }

pub fn Hold.seconds(self) -> Int { @last + 1 - @first }

pub data Leg { loader: Size, steps: List<Step>, seconds: Int, holds: List<Hold> }

// A loader's legs, for one trip or a whole shift, are those from `first_leg` up to, but not
// including, `end_leg`.
pub data Trip { ready: Int, first_leg: Size, end_leg: Size }

// Each of `arriving_legs` ends here, and the leg after it starts here.
pub data Bay { room: Size, arriving_legs: List<Size> }

// The others give way to `loader`, so long as everyone still arrives by `deadline`.
pub data RightOfWay { loader: Size, deadline: Int }

pub data Legs {
  has_shift: Bool,
  right_of_way: RightOfWay?,
  all: List<Leg>,
  trips: List<Trip>,
  is_parked: List<Bool>,       // by position in the mine
  resources: Map<Spot, Size>,  // numbers the spots that some leg holds
  holds_by_resource: List<List<Hold>>,
  bays: Map<Size, Bay>,  // those that some leg ends at, by place
}

// The routes have to have passed a replay. `right_of_way` has the loader's position in the mine.
pub fn Legs.of(mine: Mine, routes: [Route], right_of_way: RightOfWay? = none) -> Legs {
  var legs = Legs {
    has_shift: mine.loaders.any(loader => loader.shift is not none),
    right_of_way: none,
    all: [],
    trips: [],
    is_parked: routes.map(route => route.steps.is_empty()),
    resources: Map(),
    holds_by_resource: [],
    bays: Map(),
  }

  for position, route in routes {
    if legs.is_parked[position] { continue }
    loader = legs.trips.size
    if right_of_way is some(right) and right.loader == position {
      legs.right_of_way = RightOfWay { ..right, loader }
    }

    first_leg = legs.all.size
    var first_step = 0
    for index, step in route.steps {
      if mine.places[step.to].kind is :junction { continue }
      legs.add(mine, loader, route.steps[first_step..index + 1])
      first_step = index + 1
    }

    legs.trips.push(Trip { ready: mine.loaders[position].ready, first_leg, end_leg: legs.all.size })
  }

  legs
}

fn Legs.add(edit self, mine: Mine, loader: Size, steps: [Step]) {
  leg = @all.size
  var holds = List<Hold>(), seconds = 0
  if @mouth(mine, steps[0].from) is some(resource) {
    holds.push(Hold { resource, loader, leg, first: 0, last: 0 })
  }

  for step in steps {
    end = seconds + step.seconds
    spot: Spot = if step.action is :drive(section) { :section(section) } else { :station(step.to) }
    holds.push(Hold { resource: @resource(spot), loader, leg, first: seconds, last: end })
    if @mouth(mine, step.to) is some(resource) {
      holds.push(Hold { resource, loader, leg, first: end, last: end })
    }

    seconds = end
  }

  for hold in holds { @holds_by_resource[hold.resource].push(hold) }
  stop = steps[steps.size - 1].to
  if mine.places[stop].kind is :bay(room) {
    @bays.get_or_insert(stop, Bay { room, arriving_legs: [] }).arriving_legs.push(leg)
  }

  @all.push(Leg { loader, steps, seconds, holds })
}

// Anyone may drive through a station, so there's nothing to hold there.
fn Legs.mouth(edit self, mine: Mine, place: Size) -> Size? {
  if mine.places[place].kind is :station { none } else { @resource(:mouth(place)) }
}

fn Legs.resource(edit self, spot: Spot) -> Size {
  if @resources.get(spot) is some(resource) { return resource }
  @resources[spot] = @holds_by_resource.size
  @holds_by_resource.push([])
  @holds_by_resource.size - 1
}

// Lists just these loaders' legs at each resource and bay, though the others' stay in `all`.
pub fn Legs.list_only(edit self, loaders: [Size]) {
  for edit holds in @holds_by_resource { holds.clear() }
  for _, edit bay in @bays { bay.arriving_legs.clear() }
  for loader in loaders {
    for index in @trips[loader].first_leg..@trips[loader].end_leg {
      leg = @all[index]
      for hold in leg.holds { @holds_by_resource[hold.resource].push(hold) }
      if edit @bays.get(leg.steps[leg.steps.size - 1].to) is some(bay) {
        bay.arriving_legs.push(index)
      }
    }
  }
}

pub fn Legs.section_count(self, loader: Size) -> Int {
  trip = @trips[loader]
  @all[trip.first_leg..trip.end_leg].sum(leg => leg.steps.size)
}

pub fn Legs.arrival(self, starts: [Int], trip: Trip) -> Int {
  last = trip.end_leg - 1
  starts[last] + @all[last].seconds
}

pub fn Legs.timetable(self, starts: [Int]) -> Timetable {
  var journeys = List.filled(@trips.size, Journey { moves: [] })
  for index, leg in @all {
    var now = starts[index]
    for step in leg.steps {
      journeys[leg.loader].moves.push(Move.through(step, now))
      now += step.seconds
    }
  }

  for position, is_parked in @is_parked {
    if is_parked { journeys.insert(position, Journey { moves: [] }) }
  }

  Timetable { journeys }
}

// Returns the second in which each leg starts, in a timetable for the same routes.
pub fn Legs.starts_in(self, timetable: Timetable) -> List<Int> {
  var starts = List<Int>()
  for journey in timetable.journeys {
    var move = 0
    while move < journey.moves.size {
      step_count = @all[starts.size].steps.size
      starts.push(journey.moves[move].enters)
      move += step_count
    }
  }

  starts
}
