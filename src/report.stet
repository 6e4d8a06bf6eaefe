// Writes plans for people to read.
import unicode
import ./comparison { Comparison, Rejected }
import ./mine { Loader, Mine }
import ./old_dispatch { NoRoute }
import ./replay { Violation }
import ./timetable { Timetable }

pub fn write(comparison: Comparison) -> Text {
  sections: List<Text> = [
    "Old plan: each loader waits until its entire route is clear\n",
    movements(comparison.mine, comparison.old_plan),
    "New plan: loaders may wait in bays\n",
    movements(comparison.mine, comparison.new_plan),
    "Arrivals, with both plans replayed and found safe\n",
    arrivals(comparison),
    verdict(comparison),
  ]

  sections.join("\n")
}

fn arrivals(comparison: Comparison) -> Text {
  var rows: List<List<Text>> = [["Loader", "Old plan", "New plan"]]
  for index, loader in comparison.mine.loaders {
    before = comparison.old_plan.journeys[index].arrival(loader)
    after = comparison.new_plan.journeys[index].arrival(loader)
    rows.push([loader.name, clock(before), clock(after)])
  }

  unicode.format_table(rows, [:left, :right, :right])
}

fn verdict(comparison: Comparison) -> Text {
  (mine, old_plan, new_plan) = (comparison.mine, comparison.old_plan, comparison.new_plan)
  var text = "", outlook: Text = "No plan on these routes finishes sooner."
  if comparison.first is some(first) {
    name = mine.loaders[first].name
    text = gain(name, old_plan.arrival(mine, first), new_plan.arrival(mine, first))
    outlook = "No plan on these routes does better with {name} first."
  }

  if not comparison.is_best {
    outlook = "The search stopped at its limit. A higher --branches may find a better plan."
  }

  text.add(gain("The last load", old_plan.last_arrival(mine), new_plan.last_arrival(mine)))
  "{text}{outlook}\n"
}

fn gain(who: Str, before: Int, after: Int) -> Text {
  change: Text = if after == before {
    "the same as in the old plan"
  } else {
    "{clock(before - after)} sooner than the old plan's {clock(before)}"
  }

  "{who} arrives at {clock(after)}, {change}.\n"
}

// Writes seconds as H:MM:SS. The hours go on past 24.
fn clock(seconds: Int) -> Text {
  "{seconds / 3600}:{(seconds / 60 % 60).zero_pad(2)}:{(seconds % 60).zero_pad(2)}"
}

data Activity { from: Int, until: Int, words: Text }

fn movements(mine: Mine, timetable: Timetable) -> Text {
  var rows: List<List<Text>> = [["Loader", "From", "Until", "Movement"]]
  for index, loader in mine.loaders {
    for row, activity in activities(mine, timetable, index) {
      name: Text = if row == 0 { loader.name } else { "" }
      rows.push([name, clock(activity.from), clock(activity.until), activity.words])
    }
  }

  unicode.format_table(rows, [:left, :right, :right])
}

// Lists what a loader does from when it's ready until it arrives.
fn activities(mine: Mine, timetable: Timetable, index: Size) -> List<Activity> {
  loader = mine.loaders[index]
  moves = timetable.journeys[index].moves
  var since = Int(loader.ready)
  if moves.is_empty() {
    words = "is already at {mine.places[loader.to].name}"
    return [Activity { from: since, until: since, words }]
  }

  var list = List<Activity>(), load = 1
  for move in moves {
    if since < move.enters {
      words = describe_wait(mine, timetable, move.from, since, move.enters)
      list.push(Activity { from: since, until: move.enters, words })
    }

    here = mine.places[move.from].name
    words = match move.action {
      :drive(_) => "drives {here} -> {mine.places[move.to].name}"
      :load => "loads at {here} {which_load(loader, load)}"
      :tip => "tips at {here} {which_load(loader, load)}"
    }

    list.push(Activity { from: move.enters, until: move.leaves, words })
    since = move.leaves
    if move.action is :tip { load += 1 }
  }

  list
}

fn which_load(loader: Loader, load: Int) -> Text {
  shift = loader.shift else panic("the replay only lets a loader with a shift load or tip")
  "({load} of {shift.loads})"
}

fn describe_wait(mine: Mine, timetable: Timetable, place: Size, from: Int, until: Int) -> Text {
  name = mine.places[place].name
  if mine.places[place].kind is :station { return "waits at {name}" }

  var passers = List<Text>()
  for index, journey in timetable.journeys {
    first = journey.moves.partition_point(move => move.enters <= from)
    end = journey.moves.partition_point(move => move.enters < until)
    if journey.moves[first..end].any(move => move.from == place) {
      passers.push(mine.loaders[index].name)
    }
  }

  if passers.is_empty() { return "waits in {name}" }
  "waits in {name}, passed by {passers.join(", ")}"
}

pub fn no_route(mine: Mine, missing: NoRoute) -> Text {
  loader = mine.loaders[missing.loader]
  (from, to) = match missing.trip {
    :from_start => (loader.start(), loader.from)
    :outward => (loader.from, loader.to)
    :back => (loader.to, loader.from)
  }

  "{loader.name} has no route from {mine.places[from].name} to {mine.places[to].name}"
}

pub fn rejection(mine: Mine, rejected: Rejected) -> Text {
  match rejected {
    :old_plan(broken) => "the old plan failed its replay: {violation(mine, broken)}"
    :times_too_large => "the old plan failed its replay: its times are too large to work with"
    :new_plan(broken) => "the new plan failed its replay: {violation(mine, broken)}"
    :later_than_old => "the new plan finishes later than the old one"
    :first_is_later(loader) =>
      "the new plan brings {mine.loaders[loader].name} in later than the old one"
  }
}

fn violation(mine: Mine, broken: Violation) -> Text {
  match broken {
    :wrong_loader_count => "it doesn't have one trip for each loader"
    :broken_journey(loader) => "{mine.loaders[loader].name} can't make its trip as planned"
    :too_fast(loader, section) =>
      "{mine.loaders[loader].name} has too little time to drive {between_ends(mine, section)}"
    :crowded(:section(section), second) =>
      "two loaders are {between_ends(mine, section)} at {clock(second)}"
    :crowded(:mouth(place), second) =>
      "two loaders pass {mine.places[place].name} at {clock(second)}"
    :crowded(:bay(place), second) => "{mine.places[place].name} is overfull at {clock(second)}"
    :crowded(:station(place), second) =>
      "two loaders load or tip at {mine.places[place].name} at {clock(second)}"
  }
}

fn between_ends(mine: Mine, index: Size) -> Text {
  section = mine.sections[index]
  "between {mine.places[section.from].name} and {mine.places[section.to].name}"
}
