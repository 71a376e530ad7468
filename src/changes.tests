import random
import ./model
import ./plan { Plan }
import ./reading { read_conflict }
import ./samples { Margin, crowded_show_with_locks, stale_plan }

test "as printed, each device that changes is listed in order, with a reason that's real" (
  seed: u32,
  band_edge: Margin,
) {
  var rng = random.new(seed)
  show = crowded_show_with_locks(edit rng, band_edge)
  saved = stale_plan(show, edit rng)
  replan = Replan(show, saved, tries: 20)

  text = section(replan, [])
  lines = text.lines()
  var next = 1
  for id, device in show.devices {
    before = saved.filter(carrier => carrier.device == id)
    after = replan.plan.carriers.filter(carrier => carrier.device == id)
    if before == after { continue }

    action = if after is [now] { "tune to {model.printed(now.frequency)}" } else { "switch off" }
    start = "{device.name} ({show.areas[device.area]}): {action}. Was "
    if before is [was] {
      reason = lines[next].strip_prefix("{start}{model.printed(was.frequency)}: ")
        else panic("expected this device's change")
      check_reason(replan.plan, was, reason)
    } else {
      expect lines[next] == "{start}off"
    }

    next += 1
  }

  ending = if next == 1 { "None." } else { "Switch all of these off before tuning any." }
  expect lines[0] == "== Changes ==" and lines[next..] == [ending]
}

fn check_reason(plan: Plan, was: Carrier, reason: Str) {
  show = plan.show
  device = show.devices[was.device]
  if device.lock is not none {
    expect reason == "locked to another frequency"
  } else if not model.dial(show, was.device).has(was.frequency) {
    expect reason.starts_with("it only tunes {model.printed(device.tuning.low)}")
  } else {
    others = plan.carriers.filter(other => other.device != was.device)
    to_blame = if device.is_commentator { model.with_priority(show, others) } else { others }
    expect model.is_real(show, to_blame, was, read_conflict(plan, to_blame, was.device, reason))
  }
}
