import ./input { InvalidFile }
import ./samples { microphone, stadium }
import ./show { Device, Frequency }

const valid = `{"devices": [{"name": "Lead", "mhz": 500.025}, {"name": "Zoë", "mhz": 531}]}`

fn complaint(before: Str, after: Str) -> Text {
  _ = parse(valid.replace(before, after)) catch e { return e.message }
  "accepted"
}

test "what's written reads back, in the show's order" (
  first: Frequency,
  last: Frequency,
  spares: List<Frequency>,
) {
  names: List<Text> = [`"Lead" \ 1`, "Off", " Zoë 🎤"]
  show = stadium(names.map(name => Device { ..microphone(), name }))
  on_air = [show.carrier(2, last), show.carrier(0, first)]
  expect parse(render(show, on_air, spares.map(spare => show.carrier(2, spare)))) == [
    SavedDevice { name: names[0], frequency: first },
    SavedDevice { name: names[2], frequency: last, spares },
  ]
}

test "a plan with nobody on the air reads back" {
  expect parse(render(stadium([microphone()]), [], [])).is_empty()
}

test "names and frequencies are read as in a show, and a mistake is refused" {
  expect complaint("531", each("0.001", "3000000")) == "accepted"
  expect complaint("531", "0") == `line 1: "devices[1].mhz": must be 0.001 to 3000000`
  expect complaint("531", "531.0005")
    == `line 1: "devices[1].mhz": must have at most 3 digits after the point`
  expect complaint(`, "mhz": 531`, "") == `line 1: "devices[1].mhz": is needed`
  expect complaint("531", `531, "area": "Booth"`)
    == `line 1: "devices[1]": the name at column 76 isn't allowed here`
  expect complaint("Zoë", " ")
    == `line 1: "devices[1].name": must be printable text that isn't blank`
  expect complaint("Zoë", "lead ") == `two devices are named "lead "`
  expect complaint(valid, "\{}") == `line 1: "devices": is needed`
  expect complaint(valid, each("", "[]", `{"devices": null}`)) != "accepted"
}

test "spares are a list of frequencies, read as in a show" {
  expect spares_complaint(each("[]", "[0.001, 3000000]", "[531, 531]", `["510"]`)) == "accepted"
  expect spares_complaint("[510, 0]") == `line 1: "devices[1].spares[1]": must be 0.001 to 3000000`
  expect spares_complaint("[510.0005]")
    == `line 1: "devices[1].spares[0]": must have at most 3 digits after the point`
  expect spares_complaint(each("510", "null", `{}`, `"510"`, `["high"]`, "[null]", "[[510]]"))
    .starts_with(`line 1: "devices[1].spares`)
}

fn spares_complaint(spares: Str) -> Text { complaint("531", "531, \"spares\": {spares}") }

test "a damaged file is read or refused, without a panic" (position: u16, new_byte: u8?) {
  var source = copy valid.bytes
  index = Int(position) % source.size
  if new_byte is some(byte) { source[index] = byte } else { source.truncate(index) }

  saved = parse(source) catch InvalidFile(_) { return }
  expect saved.size == 2
}

test "saved devices are matched by name, and the rest keep their order and spelling" {
  show = stadium(["ZOË", "Lead"].map(name => Device { ..microphone(), name }))
  source = valid
    .replace("[", `[{"name": "runner ", "mhz": 2}, {"name": "Coach", "mhz": 1}, `)
    .replace("500.025", `500.025, "spares": [520, 510.5]`)
  expect parse_for(show, source) == SavedPlan {
    carriers: [show.carrier(0, 531_000), show.carrier(1, 500_025)],
    spares: [show.carrier(1, 520_000), show.carrier(1, 510_500)],
    departed: [
      SavedDevice { name: "runner ", frequency: 2000 },
      SavedDevice { name: "Coach", frequency: 1000 },
    ],
  }
}
