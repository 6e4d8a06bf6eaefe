// Reads a mine from its JSON file, in which places are known by name.
import json { Json }
import unicode
import ./mine { Kind, Loader, Loads, Mine, Place, Positive, Section, Shift }

// Names are printed in timetables, so they can't hold anything that would disturb a terminal.
type Printable = Text where is_printable(it), "must not be blank or have control characters"

// Nor can any part of one be hidden there, or two different names would print alike.
type Name = Printable
  where shows_in_full(it), "must not begin or end with white space, or have an invisible character"

fn is_printable(text: Str) -> Bool {
  not text.is_blank() and not text.char_list().any(char => char.is_unsafe_to_print())
}

fn shows_in_full(text: Str) -> Bool {
  unicode.trim(text) == text and not text.char_list().any(char => is_invisible(char))
}

// The soft hyphen, the zero-width space, the word joiner and the byte order mark.
fn is_invisible(char: Char) -> Bool { char is '\u{ad}' | '\u{200b}' | '\u{2060}' | '\u{feff}' }

data BayEntry { name: Name, holds: Positive }
data SectionEntry { from: Name, to: Name, metres: Positive }

data LoaderEntry {
  name: Name,
  from: Name,
  to: Name,
  kmh: Positive,
  ready: u32 = 0,
  loads: Loads?,
  load_seconds: Positive?,
  tip_seconds: Positive?,
  empty_kmh: Positive?,
  start: Name?,
}

LoaderEntry is Json { null_is_none = false }

data MineFile is Json {
  stations: List<Name>,
  junctions: List<Name> = [],
  bays: List<BayEntry> = [],
  sections: List<SectionEntry>,
  loaders: List<LoaderEntry>,
}

pub type Mistake =
  | repeated_place(Text)
  | repeated_loader(Text)
  | unknown_place(Text)
  | section_to_itself(Text)
  | repeated_section(from: Text, to: Text)
  | dead_end_bay(Text)
  | not_a_station(loader: Text, place: Text)
  | missing_field(loader: Text, has: Text, lacks: Text)
  | nowhere_to_haul(loader: Text)
  | bad_start(loader: Text, place: Text)

pub fn Mistake.message(self) -> Text {
  match self {
    :repeated_place(name) => "two places are named {name}"
    :repeated_loader(name) => "two loaders are named {name}"
    :unknown_place(name) => "no station, junction or bay is named {name}"
    :section_to_itself(name) => "a section joins {name} to itself"
    :repeated_section(from, to) => "the section between {from} and {to} is listed twice"
    :dead_end_bay(name) =>
      "{name} is a dead end: put the bay on the tunnel itself, between two sections"
    :not_a_station(loader, place) => "{loader} begins or ends at {place}, which isn't a station"
    :missing_field(loader, has, lacks) => "{loader} has \"{has}\" but no \"{lacks}\""
    :nowhere_to_haul(loader) => "{loader} has \"loads\", so its \"from\" and \"to\" must differ"
    :bad_start(loader, place) => "{loader} has {place} as its \"start\", which isn't a station"
  }
}

// The stations come first, then the junctions, and then the bays.
spec fn has_places(file: MineFile, places: [Place]) -> Bool {
  first_junction = file.stations.size
  first_bay = first_junction + file.junctions.size
  places.size == first_bay + file.bays.size
    and (every i, name in file.stations { places[i].name == name and places[i].kind is :station })
    and (every i, name in file.junctions {
      places[first_junction + i].name == name and places[first_junction + i].kind is :junction
    })
    and every i, bay in file.bays {
      places[first_bay + i].name == bay.name and places[first_bay + i].kind == :bay(bay.holds)
    }
}

spec fn has_unique_names(places: [Place]) -> Bool {
  every i in 0..places.size {
    every j in 0..i { places[i].name != places[j].name }
  }
}

spec fn is_named(places: [Place], position: Size, name: Str) -> Bool {
  position < places.size and places[position].name == name
}

spec fn is_section(entry: SectionEntry, section: Section, places: [Place]) -> Bool {
  is_named(places, section.from, entry.from)
    and is_named(places, section.to, entry.to)
    and section.from != section.to
    and section.metres == entry.metres
}

spec fn is_loader(entry: LoaderEntry, loader: Loader, places: [Place]) -> Bool {
  is_named(places, loader.from, entry.from)
    and is_named(places, loader.to, entry.to)
    and loader.name == entry.name
    and loader.kmh == entry.kmh
    and loader.ready == entry.ready
    and is_shift(entry, loader.shift, places)
}

spec fn is_shift(entry: LoaderEntry, found: Shift?, places: [Place]) -> Bool {
  if found is some(shift) {
    entry.loads == shift.loads
      and entry.load_seconds == shift.load_seconds
      and entry.tip_seconds == shift.tip_seconds
      and shift.empty_kmh == (entry.empty_kmh else entry.kmh)
      and is_named(places, shift.start, entry.start else entry.from)
      and entry.from != entry.to
  } else {
    entry.loads is none
      and entry.load_seconds is none
      and entry.tip_seconds is none
      and entry.empty_kmh is none
      and entry.start is none
  }
}

// The replay judges a plan by the Mine, so that has to have just what the file says.
spec fn describes(file: MineFile, mine: Mine) -> Bool {
  has_places(file, mine.places)
    and has_unique_names(mine.places)
    and mine.sections.size == file.sections.size
    and (every i, entry in file.sections { is_section(entry, mine.sections[i], mine.places) })
    and mine.loaders.size == file.loaders.size
    and every i, entry in file.loaders { is_loader(entry, mine.loaders[i], mine.places) }
}

spec fn joins(places: [Place], section: Section, one: Str, other: Str) -> Bool {
  (is_named(places, section.from, one) and is_named(places, section.to, other))
    or (is_named(places, section.from, other) and is_named(places, section.to, one))
}

// A timetable only says "drives face -> bay", so that has to mean one section.
spec fn names_identify_sections(mine: Mine) -> Bool {
  every one: Text, other: Text {
    mine.sections.count(section => joins(mine.places, section, one, other)) <= 1
  }
}

spec fn sections_at(sections: [Section], place: Int) -> Int {
  sections.count(section => section.from == place or section.to == place)
}

// Loaders never leave their routes, so a bay is no use without a way in and another way out.
spec fn has_no_dead_end_bay(mine: Mine) -> Bool {
  every position, place in mine.places {
    if place.kind is :bay(_) { sections_at(mine.sections, position) >= 2 }
  }
}

pub fn parse(source: [u8]) -> Mine {
  claim if succeeds { names_identify_sections(result) }
  claim if succeeds { has_no_dead_end_bay(result) }
  claim if succeeds {
    any json.decode_strict<MineFile>(decoded) returned file {
      decoded == source and describes(file, result)
    }
  }

  file = json.decode_strict<MineFile>(source) catch error { fail with_own_limits(error, source) }
  mine = resolve_names(file)
  refuse_repeated_sections(mine)
  refuse_dead_end_bays(mine)
  mine
}

// The decoder refuses a number that isn't a u32 before it looks at the field's own rule, so it
// offers 0. Only "ready" may be that. A wider type wouldn't do, since a number can be of any size.
fn with_own_limits(take error: json.Error, source: [u8]) -> json.Error {
  if "{error.reason}" != "must be 0 to 4294967295" or error.path.ends_with(".ready") {
    return error
  }

  error.reason = if error.path.ends_with(".loads") {
    "must be 1 to 500"
  } else if error.offset is some(at) and source[at] == '-' {
    "must be at least 1"
  } else {
    "must be 1 to 4294967295"
  }

  error
}

fn resolve_names(file: MineFile) -> Mine {
  claim if succeeds { describes(file, result) }

  places = file.stations.map(name => Place { name, kind: :station })
    + file.junctions.map(name => Place { name, kind: :junction })
    + file.bays.map(bay => Place { name: bay.name, kind: :bay(bay.holds) })

  positions = positions_by_name(places)

  var sections = List<Section>()
  for index, entry in file.sections {
    invariant sections.size == index
      and every i in 0..index { is_section(file.sections[i], sections[i], places) }

    from = find_place(positions, entry.from)
    to = find_place(positions, entry.to)
    if from == to { fail Mistake.section_to_itself(entry.from) }
    sections.push(Section { from, to, metres: entry.metres })
  }

  var loaders = List<Loader>(), loader_names = Set<Text>()
  for index, entry in file.loaders {
    invariant loaders.size == index
      and every i in 0..index { is_loader(file.loaders[i], loaders[i], places) }

    if loader_names.has(entry.name) { fail Mistake.repeated_loader(entry.name) }
    loader_names.add(entry.name)
    from = find_place(positions, entry.from)
    to = find_place(positions, entry.to)
    for end in [from, to] {
      if places[end].kind != :station { fail Mistake.not_a_station(entry.name, places[end].name) }
    }

    shift = read_shift(entry, places, positions)
    loaders.push(Loader { name: entry.name, from, to, kmh: entry.kmh, ready: entry.ready, shift })
  }

  Mine { places, sections, loaders }
}

fn read_shift(entry: LoaderEntry, places: [Place], positions: Map<Text, Size>) -> Shift? {
  proved require every name, position in positions { is_named(places, position, name) }
  claim if succeeds { is_shift(entry, result, places) }

  loads = entry.loads else {
    if entry.shift_field() is some(field) { fail Mistake.missing_field(entry.name, field, "loads") }
    return none
  }

  load_seconds =
    entry.load_seconds else fail Mistake.missing_field(entry.name, "loads", "load_seconds")
  tip_seconds =
    entry.tip_seconds else fail Mistake.missing_field(entry.name, "loads", "tip_seconds")
  if entry.from == entry.to { fail Mistake.nowhere_to_haul(entry.name) }

  start_name = entry.start else entry.from
  start = positions.get(start_name) else fail Mistake.bad_start(entry.name, start_name)
  if places[start].kind != :station { fail Mistake.bad_start(entry.name, start_name) }
  Shift { start, loads, load_seconds, tip_seconds, empty_kmh: entry.empty_kmh else entry.kmh }
}

// Names a field that the entry has, and that only makes sense with "loads".
fn LoaderEntry.shift_field(self) -> Text? {
  if @load_seconds is not none { return "load_seconds" }
  if @tip_seconds is not none { return "tip_seconds" }
  if @empty_kmh is not none { return "empty_kmh" }
  if @start is not none { return "start" }
  none
}

fn positions_by_name(places: [Place]) -> Map<Text, Size> {
  claim succeeds == has_unique_names(places)
  claim if succeeds {
    every name, position in result { is_named(places, position, name) }
  }

  var positions = Map<Text, Size>()
  for position, place in places {
    invariant every name, at in positions { at < position and is_named(places, at, name) }

    if positions.has(place.name) { fail Mistake.repeated_place(place.name) }
    positions[place.name] = position
  }

  positions
}

fn find_place(positions: Map<Text, Size>, name: Str) -> Size {
  positions.get(name) else fail Mistake.unknown_place(name)
}

// This is the same whichever way round the section was entered.
fn ends(section: Section) -> (Size, Size) {
  (min(section.from, section.to), max(section.from, section.to))
}

fn refuse_repeated_sections(mine: Mine) {
  claim succeeds == every i in 0..mine.sections.size {
    every j in 0..i { ends(mine.sections[i]) != ends(mine.sections[j]) }
  }

  var joined = Set<(Size, Size)>()
  for index, section in mine.sections {
    invariant every pair in joined {
      any i in 0..index { ends(mine.sections[i]) == pair }
    }

    if joined.has(ends(section)) {
      fail Mistake.repeated_section(mine.places[section.from].name, mine.places[section.to].name)
    }

    joined.add(ends(section))
  }
}

fn refuse_dead_end_bays(mine: Mine) {
  proved require every section in mine.sections { section.from != section.to }
  claim succeeds == has_no_dead_end_bay(mine)

  var section_counts = List.filled(mine.places.size, 0)
  for index, section in mine.sections {
    invariant section_counts.size == mine.places.size and every position, count in section_counts {
      count == sections_at(mine.sections[..index], position)
    }

    section_counts[section.from] += 1
    section_counts[section.to] += 1
  }

  for position, place in mine.places {
    if place.kind is :bay(_) and section_counts[position] < 2 {
      fail Mistake.dead_end_bay(place.name)
    }
  }
}
