// Reads a mine from its JSON file, in which places are known by name.
import json { Json }
import ./mine { Kind, Loader, Mine, Place, Positive, Section }

// Names are printed in timetables, so they can't hold anything that would disturb a terminal.
type Name = Text where is_name(it), "must not be blank or have control characters"

fn is_name(text: Str) -> Bool {
  not text.is_blank() and not text.char_list().any(char => char.is_unsafe_to_print())
}

data BayEntry { name: Name, holds: Positive }
data SectionEntry { from: Name, to: Name, metres: Positive }
data LoaderEntry { name: Name, from: Name, to: Name, kmh: Positive, ready: u32 = 0 }

data MineFile is Json {
  stations: List<Name>,
  junctions: List<Name> = [],
  bays: List<BayEntry> = [],
  sections: List<SectionEntry>,
  loaders: List<LoaderEntry>,
}

pub type Mistake =
  | repeated_place(Text)
  | repeated_loader(Text)
  | unknown_place(Text)
  | section_to_itself(Text)
  | not_a_station(loader: Text, place: Text)

pub fn Mistake.message(self) -> Text {
  match self {
    :repeated_place(name) => "two places are named {name}"
    :repeated_loader(name) => "two loaders are named {name}"
    :unknown_place(name) => "no station, junction or bay is named {name}"
    :section_to_itself(name) => "a section joins {name} to itself"
    :not_a_station(loader, place) => "{loader} begins or ends at {place}, which isn't a station"
  }
}

pub fn parse(source: [u8]) -> Mine {
  file = json.decode_strict<MineFile>(source)
  places = file.stations.map(name => Place { name, kind: :station })
    + file.junctions.map(name => Place { name, kind: :junction })
    + file.bays.map(bay => Place { name: bay.name, kind: :bay(bay.holds) })

  var positions = Map<Text, Size>()
  for position, place in places {
    if positions.has(place.name) { fail Mistake.repeated_place(place.name) }
    positions[place.name] = position
  }

  var sections = List<Section>()
  for entry in file.sections {
    from = find_place(positions, entry.from)
    to = find_place(positions, entry.to)
    if from == to { fail Mistake.section_to_itself(entry.from) }
    sections.push(Section { from, to, metres: entry.metres })
  }

  var loaders = List<Loader>(), loader_names = Set<Text>()
  for entry in file.loaders {
    if loader_names.has(entry.name) { fail Mistake.repeated_loader(entry.name) }
    loader_names.add(entry.name)
    from = find_place(positions, entry.from)
    to = find_place(positions, entry.to)
    for end in [from, to] {
      if places[end].kind != :station { fail Mistake.not_a_station(entry.name, places[end].name) }
    }

    loaders.push(Loader { name: entry.name, from, to, kmh: entry.kmh, ready: entry.ready })
  }

  Mine { places, sections, loaders }
}

fn find_place(positions: Map<Text, Size>, name: Str) -> Size {
  positions.get(name) else fail Mistake.unknown_place(name)
}
