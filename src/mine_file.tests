const one_bay: [u8] = embed "../examples/one-bay.json"

test "names become positions, and a loader is ready at once unless it says otherwise" {
  expect parse(one_bay) == Mine {
    places: [
      Place { name: "face", kind: :station },
      Place { name: "tip", kind: :station },
      Place { name: "bay", kind: :bay(1) },
    ],
    sections: [Section { from: 0, to: 2, metres: 300 }, Section { from: 2, to: 1, metres: 200 }],
    loaders: [
      Loader { name: "L1", from: 0, to: 1, kmh: 12, ready: 0 },
      Loader { name: "L2", from: 1, to: 0, kmh: 12, ready: 10 },
    ],
  }
}

test "junctions come between the stations and the bays, and each bay keeps its size" {
  more = `"junctions": ["fork"], "bays": [{"name": "large", "holds": 7}, `
  bypass = `"sections": [{"from": "face", "to": "large", "metres": 1}, `
    + `{"from": "large", "to": "tip", "metres": 1}, `
  file = one_bay.replace(`"bays": [`, more).replace(`"sections": [`, bypass)
  expect parse(file).places[2..] == [
    Place { name: "fork", kind: :junction },
    Place { name: "large", kind: :bay(7) },
    Place { name: "bay", kind: :bay(1) },
  ]
}

fn parse_changed(before: Str, after: Str) -> Mine { parse(one_bay.replace(before, after)) }

test "names have to make sense together" {
  expect parse_changed(`"name": "bay"`, `"name": "tip"`) fails Mistake.repeated_place("tip")
  expect parse_changed("L2", "L1") fails Mistake.repeated_loader("L1")
  expect parse_changed(`"to": "bay"`, `"to": "by"`) fails Mistake.unknown_place("by")
  expect parse_changed(`"from": "tip"`, `"from": "top"`) fails Mistake.unknown_place("top")
  expect parse_changed(`"to": "bay"`, `"to": "face"`) fails Mistake.section_to_itself("face")
  expect parse_changed(`"from": "tip"`, `"from": "bay"`) fails Mistake.not_a_station("L2", "bay")
  expect parse_changed(`"to": "face"`, `"to": "bay"`) fails Mistake.not_a_station("L2", "bay")
}

test "a bad value is refused with its path" {
  expect parse_changed("300", each("0", "-1", "1.5", "4294967296")) fails json.Error {
    path: "sections[0].metres",
    ..,
  }
}

test "so are an empty bay, a standing loader, a bad time, a bad name and a misspelled field" {
  expect parse_changed(`"holds": 1`, `"holds": 0`) fails json.Error { path: "bays[0].holds", .. }
  expect parse_changed("12", "0") fails json.Error { path: "loaders[0].kmh", .. }
  expect parse_changed("10", "-1") fails json.Error { path: "loaders[1].ready", .. }
  expect parse_changed("L1", " ") fails json.Error { path: "loaders[0].name", .. }
  expect parse_changed("L1", `L\n1`) fails json.Error { path: "loaders[0].name", .. }
  expect parse_changed("ready", "redy") fails json.Error { .. }
}

fn shift_of(fields: Str) -> Shift? { parse_changed(`"ready": 10`, fields).loaders[1].shift }

test "a shift starts at its face, and drives empty at its kmh, unless it says otherwise" {
  fields = `"loads": 500, "load_seconds": 1, "tip_seconds": 2`
  shift = Shift { start: 1, loads: 500, load_seconds: 1, tip_seconds: 2, empty_kmh: 12 }
  expect shift_of(fields) == shift
  expect shift_of(fields + `, "start": "face", "empty_kmh": 1`)
    == Shift { ..shift, start: 0, empty_kmh: 1 }
}

test "none of a shift's fields can be null" {
  field = each("loads", "load_seconds", "tip_seconds", "empty_kmh", "start")
  expect shift_of("\"{field}\": null") fails json.Error(error)
    and error.path == "loaders[1].{field}"
}

// Each number that a file can have, and its limits in README.md.
table Field    | entry: Str    | least: Int | most: Int {
  holds        | "bays[0]"     | 1          | 4294967295
  metres       | "sections[0]" | 1          | 4294967295
  kmh          | "loaders[0]"  | 1          | 4294967295
  ready        | "loaders[0]"  | 0          | 4294967295
  loads        | "loaders[0]"  | 1          | 500
  load_seconds | "loaders[0]"  | 1          | 4294967295
  tip_seconds  | "loaders[0]"  | 1          | 4294967295
  empty_kmh    | "loaders[0]"  | 1          | 4294967295
}

const every_number = `{"stations": ["S", "T"], "bays": [{"name": "B", "holds": 7}], `
  + `"sections": [{"from": "S", "to": "B", "metres": 7}, {"from": "B", "to": "T", "metres": 1}], `
  + `"loaders": [{"name": "L", "from": "S", "to": "T", "kmh": 7, "ready": 7, "loads": 7, `
  + `"load_seconds": 7, "tip_seconds": 7, "empty_kmh": 7}]}`

// Returns why the field can't have this value, or none if it can.
fn refusal(field: Field, value: Str) -> Text? {
  file = every_number.replace("\"{field.name}\": 7", "\"{field.name}\": {value}")
  _ = parse(file) catch json.Error(error) {
    expect error.path == "{field.entry}.{field.name}"
    return "{error.reason}"
  }

  none
}

test "any whole number is accepted in its field's range, and else told that range" (
  drawn: Int,
  zeros: u8,
) {
  field = each(Field.all)
  number = each(drawn, field.least - 1, field.least, field.most, field.most + 1)
  digits: Text = if number == 0 { "0" } else { "{number}{"0".repeat(each(0, Int(zeros)))}" }
  expected: Text? = if digits.to_int() is some(value) and field.least <= value <= field.most {
    none
  } else if number <= 0 and field is not :loads | :ready {
    "must be at least 1"
  } else {
    "must be {field.least} to {field.most}"
  }

  expect refusal(field, digits) == expected
}

test "a value that isn't written as a whole number is told so" {
  (value, reason) = each(
    ("1.5", "must be a whole number"),
    (`"-1"`, "must be a whole number"),
    ("1e2", "can't have an exponent"),
  )
  expect refusal(each(Field.all), value) == reason
}

const one_of_each = `{"stations": ["S"], "junctions": ["J"], "bays": [{"name": "B", "holds": 1}], `
  + `"sections": [{"from": "S", "to": "B", "metres": 1}, {"from": "B", "to": "J", "metres": 1}], `
  + `"loaders": [{"name": "L", "from": "S", "to": "S", "kmh": 1}]}`

// Each name in one_of_each, and the entry that gives it.
const name_paths: List<(Text, Text)> = [
  (`"S"`, "stations[0]"),
  (`"J"`, "junctions[0]"),
  (`"B"`, "bays[0].name"),
  (`"L"`, "loaders[0].name"),
]

test "every kind of name is refused if it's blank or has control characters" {
  expect parse(one_of_each).places.size == 3

  (name, path) = each(name_paths)
  bad = each(`""`, `"\u00a0"`, `"\u200b"`, `"a\u001b[2J"`, `"a\u202e"`)
  expect parse(one_of_each.replace(name, bad)) fails json.Error(error) and error.path == path
}

// What names are made of. Ink can be seen, a gap only shows between other things, and the rest
// never shows.
table Piece   | text: Str  | is_ink: Bool | is_gap: Bool {
  latin       | "a"        | true         | false
  accented    | "ö"        | true         | false
  cyrillic    | "\u{430}"  | true         | false
  chinese     | "坑"       | true         | false
  space       | " "        | false        | true
  no_break    | "\u{a0}"   | false        | true
  wide_space  | "\u{3000}" | false        | true
  soft_hyphen | "\u{ad}"   | false        | false
  zero_width  | "\u{200b}" | false        | false
  word_joiner | "\u{2060}" | false        | false
  order_mark  | "\u{feff}" | false        | false
}

// The part of a name that a reader of the timetable can make out.
fn what_shows(pieces: [Piece]) -> List<Piece> {
  first = pieces.find_where(piece => piece.is_ink) else return []
  last = pieces.find_last_where(piece => piece.is_ink) else return []
  pieces[first..last + 1].filter(piece => piece.is_ink or piece.is_gap)
}

test "a name is accepted exactly when it has something to show, and all of it shows" (
  pieces: List<Piece>,
) {
  (name, path) = each(name_paths)
  file = one_of_each.replace(name, json.quote(pieces.map(piece => Text(piece.text)).join("")))
  if not pieces.is_empty() and what_shows(pieces) == pieces {
    expect parse(file).places.size == 3
  } else {
    expect parse(file) fails json.Error(error) and error.path == path
  }
}

// Lists the characters, other than control characters, that can't stand between the two texts.
fn refused_between(before: Str, after: Str) -> List<Int> {
  var refused = List<Int>()
  for code in 0..=0x10ffff {
    char = Char.of(u32(code)) else continue
    if not char.is_unsafe_to_print() and Name.of("{before}{char}{after}") is none {
      refused.push(code)
    }
  }

  refused
}

test "of all characters, a name can't have four invisible ones, or white space at an end" {
  invisible: List<Int> = [0xad, 0x200b, 0x2060, 0xfeff]
  spaces = [0x20, 0xa0, 0x1680, 0x202f, 0x205f, 0x3000] + List.filled_by(11, i => 0x2000 + i)
  expect refused_between("a", "b") == invisible
  expect refused_between("", "b") == (invisible + spaces).sorted()
  expect refused_between("a", "") == (invisible + spaces).sorted()
}

// With so few places, drawn sections often share their ends.
type Site = face | tip | fork | north | south
data Tunnel { from: Site, to: Site, metres: Positive } where from != to
type Layout = List<Tunnel> where it.size <= 6

// The face and the tip are stations, and the other sites are junctions unless they're in `bays`.
fn file_with(layout: Layout, bays: [Site]) -> Text {
  between: List<Site> = [:fork, :north, :south]
  json.encode(MineFile {
    stations: ["face", "tip"],
    junctions: between.filter(site => not bays.has(site)).map(site => Name(site.name)),
    bays: bays.map(site => BayEntry { name: site.name, holds: 1 }),
    sections: layout.map(tunnel => SectionEntry {
      from: tunnel.from.name,
      to: tunnel.to.name,
      metres: tunnel.metres,
    }),
    loaders: [],
  })
}

// Where a loader can drive to from the site, once for each section.
fn exits(layout: Layout, site: Site) -> List<Site> {
  layout.filter(tunnel => tunnel.from == site).map(tunnel => tunnel.to)
    + layout.filter(tunnel => tunnel.to == site).map(tunnel => tunnel.from)
}

test "a layout is accepted exactly when its ends name each section, and every bay leads on" (
  layout: Layout,
) {
  bays = each<List<Site>>([], [:north], [:north, :south], [:fork, :north, :south])
  is_clear = Site.all.all(site => Set.of(exits(layout, site)).size == exits(layout, site).size)
  if is_clear and bays.all(bay => exits(layout, bay).size >= 2) {
    expect parse(file_with(layout, bays)).sections.size == layout.size
  } else {
    expect parse(file_with(layout, bays)) fails Mistake(_)
  }
}
