// What must never happen to a loader, stated without the rules' own terms. Each is proved of every
// plan that keeps the rules, so a slip in rules.stet that allowed one would fail here.
import ./mine { Loader, Mine }
import ./old_dispatch { Route }
import ./rules {
  does_its_work, work_in, headcount, is_safe, keeps_mouths_single, keeps_sections_single,
  keeps_stations_single,
}
import ./timetable { Move, Timetable }

// If two loaders use one section, one of them is out of it before the other goes in.
pub proof fn loaders_never_meet(
  mine: Mine,
  routes: [Route],
  timetable: Timetable,
  one: Size,
  other: Size,
  a: Move,
  b: Move,
  section: Size,
) {
  require is_safe(mine, routes, timetable), one < other < mine.loaders.size
  require timetable.journeys[one].moves.has(a), timetable.journeys[other].moves.has(b)
  require a.action == :drive(section), b.action == :drive(section)
  claim a.leaves < b.enters or b.leaves < a.enters

  // If they did meet, both would be in the section when the later one entered it.
  second = max(a.enters, b.enters)
  section_is_single(mine, timetable, section, second)
}

proof fn section_is_single(mine: Mine, timetable: Timetable, section: Size, second: Int) {
  require keeps_sections_single(mine, timetable), section < mine.sections.size
  claim headcount(timetable, :section(section), second) <= 1
}

// If two loaders drive into one junction or bay, they don't get there in the same second.
pub proof fn loaders_never_cross(
  mine: Mine,
  routes: [Route],
  timetable: Timetable,
  one: Size,
  other: Size,
  a: Move,
  b: Move,
) {
  require is_safe(mine, routes, timetable), one < other < mine.loaders.size
  require timetable.journeys[one].moves.has(a), timetable.journeys[other].moves.has(b)
  require a.to == b.to, a.to < mine.places.size, mine.places[a.to].kind is not :station
  claim a.leaves != b.leaves

  mouth_is_single(mine, timetable, a.to, a.leaves)
}

proof fn mouth_is_single(mine: Mine, timetable: Timetable, place: Size, second: Int) {
  require keeps_mouths_single(mine, timetable), place < mine.places.size
  require mine.places[place].kind is not :station
  claim headcount(timetable, :mouth(place), second) <= 1
}

// If two loaders load or tip at one station, one of them has finished before the other begins.
pub proof fn loaders_never_work_together(
  mine: Mine,
  routes: [Route],
  timetable: Timetable,
  one: Size,
  other: Size,
  a: Move,
  b: Move,
) {
  require is_safe(mine, routes, timetable), one < other < mine.loaders.size
  require timetable.journeys[one].moves.has(a), timetable.journeys[other].moves.has(b)
  require a.action is not :drive(_), b.action is not :drive(_), a.to == b.to
  claim a.leaves < b.enters or b.leaves < a.enters

  station_is_single(mine, timetable, a.to, max(a.enters, b.enters))
}

proof fn station_is_single(mine: Mine, timetable: Timetable, place: Size, second: Int) {
  require keeps_stations_single(mine, timetable), place < mine.places.size
  require mine.places[place].kind is :station
  claim headcount(timetable, :station(place), second) <= 1
}

spec fn loaded(moves: [Move]) -> Int { moves.count(move => move.action is :load) }
spec fn tipped(moves: [Move]) -> Int { moves.count(move => move.action is :tip) }

// Nobody tips an empty bucket or loads a full one, and in the end no load is missing or extra.
pub proof fn no_load_is_lost_or_invented(
  mine: Mine,
  routes: [Route],
  timetable: Timetable,
  index: Size,
  so_far: Size,
) {
  require is_safe(mine, routes, timetable), index < mine.loaders.size
  require so_far <= timetable.journeys[index].moves.size

  spec moves = timetable.journeys[index].moves
  spec loads = mine.loaders[index].shift?.loads else 0
  claim 0 <= loaded(moves[..so_far]) - tipped(moves[..so_far]) <= 1
  claim loaded(moves) == loads and tipped(moves) == loads

  takes_turns(mine.loaders[index], moves, so_far)
  takes_turns(mine.loaders[index], moves, moves.size)
}

proof fn takes_turns(loader: Loader, moves: [Move], so_far: Int) {
  require does_its_work(loader, moves), 0 <= so_far <= moves.size
  claim loaded(moves[..so_far]) + tipped(moves[..so_far]) == work_in(moves[..so_far])
  claim 0 <= loaded(moves[..so_far]) - tipped(moves[..so_far]) <= 1
  decreases so_far

  if so_far > 0 { takes_turns(loader, moves, so_far - 1) }
}

// With a load in its bucket, a loader is never asked for more than its loaded speed.
pub proof fn nobody_hauls_too_fast(
  mine: Mine,
  routes: [Route],
  timetable: Timetable,
  index: Size,
  at: Size,
) {
  require is_safe(mine, routes, timetable), index < mine.loaders.size
  require at < timetable.journeys[index].moves.size

  spec moves = timetable.journeys[index].moves
  claim if loaded(moves[..at]) > tipped(moves[..at]) {
    (moves[at].leaves - moves[at].enters) * mine.loaders[index].kmh * 1000
      >= distance(mine, [moves[at]]) * 3600
  }

  takes_turns(mine.loaders[index], moves, at)
}

// The loader got to the place by one move, and hasn't yet begun the next.
spec fn stands_at(moves: [Move], place: Size, second: Int) -> Bool {
  any i in 1..moves.size {
    moves[i - 1].to == place and moves[i - 1].leaves <= second < moves[i].enters
  }
}

// Nobody stands in a junction, and no more stand in a bay than it holds.
pub proof fn loaders_only_stand_where_they_fit(
  mine: Mine,
  routes: [Route],
  timetable: Timetable,
  place: Size,
  second: Int,
) {
  require is_safe(mine, routes, timetable), place < mine.places.size

  spec standing = timetable.journeys.count(journey => stands_at(journey.moves, place, second))
  claim match mine.places[place].kind {
    :junction => standing == 0
    :bay(holds) => standing <= holds
    :station => true
  }

  // Everyone who stands there is among those that the bay's rule counts.
  prove standing <= headcount(timetable, :bay(place), second)
}

// No loader arrives sooner than it could by driving all of its metres at full speed.
pub proof fn nobody_arrives_impossibly_soon(
  mine: Mine,
  routes: [Route],
  timetable: Timetable,
  index: Size,
) {
  require is_safe(mine, routes, timetable), index < mine.loaders.size

  spec loader = mine.loaders[index]
  spec moves = timetable.journeys[index].moves
  spec top_speed = max(loader.kmh, loader.shift?.empty_kmh else loader.kmh)
  claim if moves.last() is some(last) {
    (last.leaves - loader.ready) * top_speed * 1000 >= distance(mine, moves) * 3600
  }

  prove every i in 0..moves.size {
    (moves[i].leaves - moves[i].enters) * top_speed * 1000 >= distance(mine, [moves[i]]) * 3600
  }

  if moves.size > 0 { adds_up(mine, moves, top_speed, moves.size) }
}

proof fn adds_up(mine: Mine, moves: [Move], kmh: Int, so_far: Int) {
  require 1 <= so_far <= moves.size, kmh >= 1
  require every i in 1..moves.size { moves[i - 1].leaves <= moves[i].enters }
  require every i in 0..moves.size {
    (moves[i].leaves - moves[i].enters) * kmh * 1000 >= distance(mine, [moves[i]]) * 3600
  }

  claim (moves[so_far - 1].leaves - moves[0].enters) * kmh * 1000
    >= distance(mine, moves[..so_far]) * 3600
  decreases so_far

  if so_far > 1 { adds_up(mine, moves, kmh, so_far - 1) }
}

spec fn distance(mine: Mine, moves: [Move]) -> Int {
  moves.sum(move => if move.action is :drive(section) and section < mine.sections.size {
    mine.sections[section].metres
  } else {
    0
  })
}
