// Mine files for the tests of the whole command. A layout is all of a file but its loaders.
pub const one_bay: [u8] = embed "../../examples/one-bay.json"
pub const real_shift: [u8] = embed "../../examples/level-940-shift.json"

pub fn file_of(layout: Str, loaders: Str) -> List<u8> {
  concat([`{`, layout, `, "loaders": [`, loaders, `]}`])
}

// The face and the tip, with a bay between them. By default it's the layout of `one_bay`.
pub fn bay_layout(from_face: Int = 300, to_tip: Int = 200, holds: Int = 1) -> Text {
  layout = `
    "stations": ["face", "tip"],
    "bays": [{"name": "bay", "holds": HOLDS}],
    "sections": [
      {"from": "face", "to": "bay", "metres": FROM_FACE},
      {"from": "bay", "to": "tip", "metres": TO_TIP}
    ]
    `
  layout
    .replace("HOLDS", "{holds}")
    .replace("FROM_FACE", "{from_face}")
    .replace("TO_TIP", "{to_tip}")
}

// The loaders of `one_bay`, which set off towards each other ten seconds apart.
pub const head_on = `
  {"name": "L1", "from": "face", "to": "tip", "kmh": 12},
  {"name": "L2", "from": "tip", "to": "face", "kmh": 12, "ready": 10}
  `

// Puts an entry at the start of one of the file's lists.
pub fn with_entry(file: [u8], list: Str, entry: Str) -> List<u8> {
  file.replace("\"{list}\": [", "\"{list}\": [{entry}, ")
}
