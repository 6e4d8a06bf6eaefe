// What must never happen to a loader, stated without the rules' own terms. Each is proved of every
// plan that keeps the rules, so a slip in rules.stet that allowed one would fail here.
import ./mine { Mine }
import ./old_dispatch { Route }
import ./rules { headcount, is_safe, keeps_mouths_single, keeps_sections_single }
import ./timetable { Move, Timetable }

// If two loaders use one section, one of them is out of it before the other goes in.
pub proof fn loaders_never_meet(
  mine: Mine,
  routes: [Route],
  timetable: Timetable,
  one: Size,
  other: Size,
  a: Move,
  b: Move,
  section: Size,
) {
  require is_safe(mine, routes, timetable), one < other < mine.loaders.size
  require timetable.journeys[one].moves.has(a), timetable.journeys[other].moves.has(b)
  require a.action == :drive(section), b.action == :drive(section)
  claim a.leaves < b.enters or b.leaves < a.enters

  // If they did meet, both would be in the section when the later one entered it.
  second = max(a.enters, b.enters)
  section_is_single(mine, timetable, section, second)
}

proof fn section_is_single(mine: Mine, timetable: Timetable, section: Size, second: Int) {
  require keeps_sections_single(mine, timetable), section < mine.sections.size
  claim headcount(timetable, :section(section), second) <= 1
}

// If two loaders drive into one junction or bay, they don't get there in the same second.
pub proof fn loaders_never_cross(
  mine: Mine,
  routes: [Route],
  timetable: Timetable,
  one: Size,
  other: Size,
  a: Move,
  b: Move,
) {
  require is_safe(mine, routes, timetable), one < other < mine.loaders.size
  require timetable.journeys[one].moves.has(a), timetable.journeys[other].moves.has(b)
  require a.to == b.to, a.to < mine.places.size, mine.places[a.to].kind is not :station
  claim a.leaves != b.leaves

  mouth_is_single(mine, timetable, a.to, a.leaves)
}

proof fn mouth_is_single(mine: Mine, timetable: Timetable, place: Size, second: Int) {
  require keeps_mouths_single(mine, timetable), place < mine.places.size
  require mine.places[place].kind is not :station
  claim headcount(timetable, :mouth(place), second) <= 1
}

// The loader got to the place by one move, and hasn't yet begun the next.
spec fn stands_at(moves: [Move], place: Size, second: Int) -> Bool {
  any i in 1..moves.size {
    moves[i - 1].to == place and moves[i - 1].leaves <= second < moves[i].enters
  }
}

// Nobody stands in a junction, and no more stand in a bay than it holds.
pub proof fn loaders_only_stand_where_they_fit(
  mine: Mine,
  routes: [Route],
  timetable: Timetable,
  place: Size,
  second: Int,
) {
  require is_safe(mine, routes, timetable), place < mine.places.size

  spec standing = timetable.journeys.count(journey => stands_at(journey.moves, place, second))
  claim match mine.places[place].kind {
    :junction => standing == 0
    :bay(holds) => standing <= holds
    :station => true
  }

  // Everyone who stands there is among those that the bay's rule counts.
  prove standing <= headcount(timetable, :bay(place), second)
}

// No loader arrives sooner than it could by driving all of its metres at full speed.
pub proof fn nobody_arrives_impossibly_soon(
  mine: Mine,
  routes: [Route],
  timetable: Timetable,
  index: Size,
) {
  require is_safe(mine, routes, timetable), index < mine.loaders.size

  spec loader = mine.loaders[index]
  spec moves = timetable.journeys[index].moves
  spec top_speed = max(loader.kmh, loader.shift?.empty_kmh else loader.kmh)
  claim if moves.last() is some(last) {
    (last.leaves - loader.ready) * top_speed * 1000 >= distance(mine, moves) * 3600
  }
}

spec fn distance(mine: Mine, moves: [Move]) -> Int {
  moves.sum(move => if move.action is :drive(section) and section < mine.sections.size {
    mine.sections[section].metres
  } else {
    0
  })
}
