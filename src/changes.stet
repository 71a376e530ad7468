// Tells the crew what to retune, and which spares to erase, after a replan.
import ./replan { Replan }
import ./show { Carrier, DeviceId, all_but, carrier_for }
import ./wording { fault_text, megahertz }

pub fn section(replan: Replan) -> Text {
  var lines = List<Text>()
  for id in 0..replan.plan.show.devices.size {
    if change(replan, id) is some(line) { lines.push(line) }
  }

  for device in replan.saved.departed {
    lines.push(
      "{device.name}: switch off. Was {megahertz(device.frequency)}: no longer in the show"
    )
  }

  if not lines.is_empty() { lines.push("Switch all of these off before tuning any.") }

  for id in 0..replan.plan.show.devices.size {
    if erasure(replan, id) is some(line) { lines.push(line) }
  }

  if lines.is_empty() { lines.push("None.") }
  "== Changes ==\n{lines.join("\n")}\n"
}

fn change(replan: Replan, id: DeviceId) -> Text? {
  before = carrier_for(replan.saved.carriers, id)
  after = carrier_for(replan.plan.carriers, id)
  if before == after { return none }

  show = replan.plan.show
  device = show.devices[id]
  action = if after is some(now) { "tune to {megahertz(now.frequency)}" } else { "switch off" }
  history = if before is some(was) {
    "{megahertz(was.frequency)}: {reason_text(replan, was)}"
  } else {
    "off"
  }

  "{device.name} ({show.areas[device.area]}): {action}. Was {history}"
}

fn erasure(replan: Replan, id: DeviceId) -> Text? {
  spares = replan.spares_to_erase(id).map(spare => megahertz(spare.frequency))
  if spares.is_empty() { return none }

  show = replan.plan.show
  device = show.devices[id]
  now = carrier_for(replan.plan.carriers, id)
    else panic("only a device that stays has spares to erase")
  "{device.name} ({show.areas[device.area]}): stays on {megahertz(now.frequency)}. "
    + "Erase from its spares: {spares.join(" ")}"
}

fn reason_text(replan: Replan, was: Carrier) -> Text {
  show = replan.plan.show
  if show.devices[was.device].lock is not none { return "locked to another frequency" }

  reason = replan.reasons.first_where(each => each.was == was)
    else panic("a Replan has a reason for each change")
  fault_text(show, all_but(replan.plan.carriers, was.device), was.device, reason.fault)
}
