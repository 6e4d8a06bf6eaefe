// Mine files that get no plan, since they have a mistake or a loader has no route.
import ../main { complains, run_on }
import ./files { bay_layout, file_of, head_on, one_bay, with_entry }

with main

const dead_end = "is a dead end: put the bay on the tunnel itself, between two sections"

const hidden_part = "must not begin or end with white space, or have an invisible character"

const two_loads = `"loads": 2, "load_seconds": 40, "tip_seconds": 15`

// Gives L2, which drives from the tip to the face, more fields.
fn with_fields(fields: Str) -> List<u8> { one_bay.replace(`"ready": 10`, fields) }

test "a bad number exits with 2" {
  expect run_on(one_bay.replace("300", "0")) == 2
  expect complains(`mine.json: "sections[0].metres": must be at least 1`)
}

test "a number that doesn't fit in 32 bits is refused with its field's own limits" {
  (file, message) = each<(List<u8>, Text)>(
    (with_fields(two_loads.replace("2", "-1")), `"loaders[1].loads": must be 1 to 500`),
    (with_fields(two_loads.replace("2", "4294967296")), `"loaders[1].loads": must be 1 to 500`),
    (one_bay.replace(`"holds": 1`, `"holds": -1`), `"bays[0].holds": must be at least 1`),
  )
  expect run_on(file) == 2 and complains("mine.json: {message}")
}

test "a speed that's too large is told the highest that it can be" {
  loader = `{"name": "L1", "from": "face", "to": "tip", "kmh": 4294967296}`
  expect run_on(file_of(bay_layout(), loader)) == 2
  expect complains(`mine.json: "loaders[0].kmh": must be 1 to 4294967295`)
}

test "a misspelled field exits with 2, and is repeated" {
  loader = `{"name": "L1", "from": "face", "to": "tip", "kmh": 12, "redy": 10}`
  expect run_on(file_of(bay_layout(), loader)) == 2
  expect Stdout.out == "" and Log.lines.size == 1 and Log.lines[0].contains("redy")
}

test "a mistake in the names exits with 2" {
  (before, after, message) = each(
    ("L2", "L1", "two loaders are named L1"),
    (`"name": "bay"`, `"name": "tip"`, "two places are named tip"),
    (`"to": "bay"`, `"to": "by"`, "no station, junction or bay is named by"),
    (`"to": "bay"`, `"to": "face"`, "a section joins face to itself"),
    (`"to": "face"`, `"to": "bay"`, "L2 begins or ends at bay, which isn't a station"),
  )
  expect run_on(one_bay.replace(before, after)) == 2
  expect complains("mine.json: {message}")
}

test "a loader's name that prints like another, or as nothing, exits with 2" {
  expect run_on(one_bay.replace("L2", each("L1 ", `\u00ad`))) == 2
  expect complains(`mine.json: "loaders[1].name": ` + hidden_part)
}

test "a place's name that prints like another exits with 2" {
  expect run_on(one_bay.replace(`"tip"]`, `"tip", "ti\u200bp"]`)) == 2
  expect complains(`mine.json: "stations[2]": ` + hidden_part)
}

test "a section that's listed twice exits with 2, in either direction and at any length" {
  again = each(
    `{"from": "bay", "to": "face", "metres": 30}`,
    `{"from": "face", "to": "bay", "metres": 300}`,
  )
  expect run_on(with_entry(one_bay, "sections", again)) == 2
  expect complains("mine.json: the section between face and bay is listed twice")
}

test "a section that's listed twice exits with 2 even if no route uses it" {
  spur = `{"from": "tip", "to": "shop", "metres": 80}`
  with_shop = with_entry(one_bay, "stations", `"shop"`)
  expect run_on(with_entry(with_shop, "sections", "{spur}, {spur}")) == 2
  expect complains("mine.json: the section between tip and shop is listed twice")
}

test "a bay that's entered as a stub off a junction exits with 2" {
  layout = `
    "stations": ["face", "tip"],
    "junctions": ["J"],
    "bays": [{"name": "bay", "holds": 1}],
    "sections": [
      {"from": "face", "to": "J", "metres": 300},
      {"from": "J", "to": "tip", "metres": 200},
      {"from": "J", "to": "bay", "metres": 15}
    ]
    `
  expect run_on(file_of(layout, head_on)) == 2 and complains("mine.json: bay {dead_end}")
}

test "a bay with no sections exits with 2" {
  expect run_on(with_entry(one_bay, "bays", `{"name": "remuck", "holds": 2}`)) == 2
  expect complains("mine.json: remuck {dead_end}")
}

test "a mistake in a shift exits with 2, and says which loader and field" {
  (fields, message) = each<(Text, Text)>(
    (`"load_seconds": 40`, `L2 has "load_seconds" but no "loads"`),
    (`"tip_seconds": 15`, `L2 has "tip_seconds" but no "loads"`),
    (`"empty_kmh": 12`, `L2 has "empty_kmh" but no "loads"`),
    (`"start": "tip"`, `L2 has "start" but no "loads"`),
    (`"loads": 2, "tip_seconds": 15`, `L2 has "loads" but no "load_seconds"`),
    (`"loads": 2, "load_seconds": 40`, `L2 has "loads" but no "tip_seconds"`),
    (two_loads.replace("2", "0"), `"loaders[1].loads": must be 1 to 500`),
    (two_loads.replace("2", "501"), `"loaders[1].loads": must be 1 to 500`),
    (two_loads.replace("40", "0"), `"loaders[1].load_seconds": must be at least 1`),
    (two_loads.replace("15", "0"), `"loaders[1].tip_seconds": must be at least 1`),
    (two_loads + `, "empty_kmh": 0`, `"loaders[1].empty_kmh": must be at least 1`),
    (two_loads + `, "start": "bay"`, `L2 has bay as its "start", which isn't a station`),
    (two_loads + `, "start": "shop"`, `L2 has shop as its "start", which isn't a station`),
  )
  expect run_on(with_fields(fields)) == 2
  expect complains("mine.json: {message}")
}

test "a shift that would tip where it loads exits with 2" {
  expect run_on(with_fields(two_loads).replace(`"to": "face"`, `"to": "tip"`)) == 2
  expect complains(`mine.json: L2 has "loads", so its "from" and "to" must differ`)
}

test "a loader with no route exits with 1" {
  with_shop = with_entry(one_bay, "stations", `"shop"`)
  expect run_on(with_shop.replace(`"to": "tip", "metres"`, `"to": "shop", "metres"`)) == 1
  expect complains("L1 has no route from face to tip")
}

test "a loader with no route from its start exits with 1" {
  file = with_fields(two_loads + `, "start": "shop"`)
  expect run_on(with_entry(file, "stations", `"shop"`)) == 1
  expect complains("L2 has no route from shop to tip")
}
