// These tests read the printed page back, as an engineer would, and compare it with the plan.
import random
import ./model
import ./samples { crowded_show_with_locks, microphone, stadium }

fn expected_row(plan: Plan, id: Int) -> Text {
  device = plan.show.devices[id]
  var words: List<Text> = [device.name]
  if device.is_commentator { words.push("commentary") }
  words.push(if device.kind is :earpiece { "earpiece" } else { "microphone" })

  frequencies = (plan.carriers + plan.spares).filter(carrier => carrier.device == id)
  words.append(frequencies.map(carrier => model.printed(carrier.frequency)))
  if frequencies.is_empty() { words.push("KEEP OFF") }
  if frequencies.size == 1 {
    words.push(if device.lock is none { "none" } else { "locked" })
  }

  words.join(" ")
}

fn expected_sheet(plan: Plan, area: Int) -> List<Text> {
  devices = plan.show.devices
  ids = List.filled_by(devices.size, id => id).filter(id => devices[id].area == area)
  if ids.is_empty() { return [] }

  var lines: List<Text> = ["", "== {plan.show.areas[area]} ==", "Device Kind Tune to Spares"]
  for id in ids.sorted_by(id => not devices[id].is_commentator) {
    lines.push(expected_row(plan, id))
  }

  if plan.spares.any(spare => ids.has(spare.device)) {
    lines.push("Only one device in the whole venue may be on a spare at a time.")
  }

  lines
}

fn without_padding(text: Str) -> List<Text> {
  text.lines().map(line => line.words().list().join(" "))
}

test "every device is on its area's sheet as planned, and each one left out is explained" (
  seed: u32,
) {
  var rng = random.new(seed)
  show = crowded_show_with_locks(edit rng)
  plan = Plan(show, 20, rng.below(3))

  devices = show.devices.size.with_noun("device", "devices")
  var expected: List<Text> = [
    "Final",
    "{plan.carriers.size} of {devices} placed. Frequencies are in MHz.",
  ]
  for area in 0..show.areas.size { expected.append(expected_sheet(plan, area)) }
  for index, entry in plan.left_out {
    expected.push("")
    if index == 0 { expected.push("== Left out ==") }
    expected.append(without_padding(left_out.explain(plan, entry, :all_conflicts)))
  }

  expect without_padding(render(plan, :all_conflicts)) == expected
}

test "an area with no devices gets no sheet" {
  page = render(Plan(stadium([microphone(area: 2)])), :widest_conflicts)
  expect page.lines().filter(line => line.starts_with("==")) == ["== Tunnel =="]
}
