const valid = `
  {
    "title": "Derby",
    "bands": [{ "from_mhz": 470, "to_mhz": 608.5 }],
    "occupied": [{ "name": "TV 20", "from_mhz": 506, "to_mhz": 512 }],
    "spacing_khz": {
      "transmitter": 350, "occupied": 250, "third_order": 100, "fifth_order": 0, "three_way": 50
    },
    "areas": ["Booth", "Pitch", "Tunnel", "Truck"],
    "in_range": [["Tunnel", "Booth", "Pitch"], ["Truck", "Tunnel"]],
    "devices": [
      { "name": "Lead", "kind": "microphone", "area": "Booth", "commentator": true,
        "tuning": { "from_mhz": 470.125, "to_mhz": 534, "step_khz": 25 } },
      { "name": "Zoë", "kind": "earpiece", "area": "Tunnel", "locked_mhz": 540.005,
        "tuning": { "from_mhz": 530, "to_mhz": 560, "step_khz": 5 } }
    ]
  }
  `

fn complaint(before: Str, after: Str, source: Str = valid) -> Text {
  _ = parse(source.replace(before, after)) catch e { return e.message }
  "accepted"
}

test "every field is read, with megahertz turned into exact kilohertz" {
  expect parse(valid) == Show {
    title: "Derby",
    bands: [Band { low: 470_000, high: 608_500 }],
    occupied: [OccupiedChannel { name: "TV 20", band: Band { low: 506_000, high: 512_000 } }],
    spacing: Spacing {
      transmitter: 350,
      occupied: 250,
      third_order: 100,
      fifth_order: 0,
      three_way: 50,
      band_edge: 0,
    },
    areas: ["Booth", "Pitch", "Tunnel", "Truck"],
    neighbors: Set.of([(0, 1), (0, 2), (1, 2), (2, 3)]),
    devices: [
      Device {
        name: "Lead",
        kind: :microphone,
        area: 0,
        tuning: Band { low: 470_125, high: 534_000 },
        step: 25,
        is_commentator: true,
      },
      Device {
        name: "Zoë",
        kind: :earpiece,
        area: 2,
        tuning: Band { low: 530_000, high: 560_000 },
        step: 5,
        lock: 540_005,
      },
    ],
  }
}

test "a mistake is refused, with where it is" {
  expect complaint("540.005", "540.0055")
    == `line 13: "devices[1].locked_mhz": must have at most 3 digits after the point`
  expect complaint("540.005", "0") == `line 13: "devices[1].locked_mhz": must be 0.001 to 3000000`
  expect complaint("608.5", "400") == `line 3: "bands[0]": has from_mhz above to_mhz`
  expect complaint(`"step_khz": 5`, `"step_khz": 0`)
    == `line 14: "devices[1].tuning.step_khz": must be 1 to 3000000000`
  expect complaint("350", "0") == `line 6: "spacing_khz.transmitter": must be 1 to 3000000000`
  expect complaint("locked_mhz", "lock_mhz")
    == `line 13: "devices[1]": lock_mhz isn't allowed here. Did you mean locked_mhz?`
  expect complaint(`"in_range": [["Tunnel", "Booth", "Pitch"], ["Truck", "Tunnel"]],`, "")
    == `line 1: "in_range": is needed`
  expect complaint("Zoë", each(" ", `a\nb`, `a\tb`, `\u001b[2J`))
    == `line 13: "devices[1].name": must be printable text that isn't blank`
  expect complaint("Zoë", "LEAD") == `two devices are named "LEAD"`
  expect complaint(`"Truck"]`, `"Pitch"]`) == `two areas are named "Pitch"`
  expect complaint(`["Truck"`, `["Van"`) == `in_range: "Van" isn't one of the areas`
  expect complaint(`"area": "Booth"`, `"area": "Box"`) == `Lead: "Box" isn't one of the areas`
}

test "band_edge accepts and refuses the same values as the occupied spacing" {
  value = each(
    "0",
    "100",
    "3000000000",
    "3000000001",
    "-1",
    "-0",
    "0.5",
    "100.0",
    "1e2",
    "null",
    "true",
    `"100"`,
    "[]",
  )
  with_edge = "250, \"band_edge\": {value}"
  verdict = complaint("250", value)
  expect complaint("250", with_edge) == verdict.replace("occupied", "band_edge")

  if verdict == "accepted" {
    expect parse(valid.replace("250", with_edge)).spacing.band_edge
      == parse(valid.replace("250", value)).spacing.occupied
  }
}

test "an area is found however its name is capitalized, and keeps its own spelling" {
  (before, after) = each(
    (`"area": "Tunnel"`, `"area": "tunnel"`),
    (`"area": "Tunnel"`, `"area": " TUNNEL "`),
    (`["Truck", "Tunnel"]`, `["TRUCK", "tunnel"]`),
  )
  expect valid.contains(before)
  expect parse(valid.replace(before, after)) == parse(valid)
}

test "a name finds an area just when the two would clash as names" {
  (other, is_same) = each(
    ("Café", true),
    ("CAFÉ", true),
    (" café ", true),
    (`Cafe\u0301`, true),
    ("Cafe", false),
    ("Ca fé", false),
    ("Café 2", false),
  )
  source = valid.replace("Pitch", "Café").replace("Lead", "Café")

  expect complaint(`"area": "Booth"`, "\"area\": \"{other}\"", source)
    == if is_same { "accepted" } else { "Café: \"{other}\" isn't one of the areas" }
  expect complaint("Truck", other, source)
    .starts_with(if is_same { "two areas are named" } else { "accepted" })
  expect complaint("Zoë", other, source)
    .starts_with(if is_same { "two devices are named" } else { "accepted" })
}

test "a control character in the file never reaches a message" {
  before = each(`"area": "Booth`, `["Truck`, `"locked_mhz`, `"earpiece`)
  message = complaint(before, before + `\u001b[31m`)
  expect message.starts_with("line ") and not message.has(27)
}

test "a damaged file is read or refused, without a panic" (position: u16, new_byte: u8?) {
  var source = copy valid.bytes
  index = Int(position) % source.size
  if new_byte is some(byte) { source[index] = byte } else { source.truncate(index) }

  show = parse(source) catch InvalidFile(_) { return }
  expect show.devices.all(device => device.area < show.areas.size)
}
