// Lays a plan out for printing.
import unicode
import ./left_out { Detail }
import ./plan { Plan }
import ./show { AreaId, Device, DeviceId, carrier_for }
import ./wording { megahertz }

// `changes` is the section that a replan puts before the first sheet.
pub fn render(plan: Plan, detail: Detail, changes: Str? = none) -> Text {
  var sections: List<Text> = [heading(plan)]
  if changes is some(section) { sections.push(section) }

  for area in 0..plan.show.areas.size {
    if plan.show.devices.any(device => device.area == area) {
      sections.push(tuning_sheet(plan, area))
    }
  }

  explanations = plan.left_out.map(entry => left_out.explain(plan, entry, detail))
  if not explanations.is_empty() { sections.push("== Left out ==\n" + explanations.join("\n")) }

  sections.join("\n")
}

fn heading(plan: Plan) -> Text {
  devices = plan.show.devices.size.with_noun("device", "devices")
  "{plan.show.title}\n{plan.carriers.size.with_commas()} of {devices} placed. Frequencies are in MHz.\n"
}

fn tuning_sheet(plan: Plan, area: AreaId) -> Text {
  var rows: List<List<Text>> = [["Device", "Kind", "Tune to", "Spares"]]
  for commentators in [true, false] {
    for id, device in plan.show.devices {
      if device.area == area and device.is_commentator == commentators {
        rows.push(sheet_row(plan, id))
      }
    }
  }

  var sheet = "== {plan.show.areas[area]} ==\n{unicode.format_table(rows, [:left, :left, :right])}"

  // Each area's sheet may go to a different person, so each carries the warning.
  if plan.spares.any(spare => spare.area == area) {
    sheet.add("Only one device in the whole venue may be on a spare at a time.\n")
  }

  sheet
}

fn sheet_row(plan: Plan, id: DeviceId) -> List<Text> {
  device = plan.show.devices[id]
  carrier = carrier_for(plan.carriers, id) else return [device.name, kind_text(device), "KEEP OFF"]

  [device.name, kind_text(device), megahertz(carrier.frequency), spares_text(plan, id)]
}

fn spares_text(plan: Plan, id: DeviceId) -> Text {
  if plan.show.devices[id].lock is not none { return "locked" }

  spares = plan.spares.filter(spare => spare.device == id)
  if spares.is_empty() {
    "none"
  } else {
    spares.map(spare => megahertz(spare.frequency)).join("  ")
  }
}

fn kind_text(device: Device) -> Text {
  if device.is_commentator { "commentary {device.kind.name}" } else { device.kind.name }
}
