import random
import ./model
import ./plan { Plan }
import ./reading { read_conflict }
import ./replan { ReplanOptions }
import ./samples { Margin, crowded_show_with_locks, stale_plan, stale_spares }
import ./saved_plan { SavedPlan }

test "as printed, each device that changes is listed in order, with a reason that's real" (
  seed: u32,
  band_edge: Margin,
) {
  var rng = random.new(seed)
  show = crowded_show_with_locks(edit rng, band_edge)
  saved = stale_plan(show, edit rng)
  replan = Replan(show, SavedPlan { carriers: saved }, ReplanOptions { tries: 20 })

  text = section(replan)
  lines = text.lines()
  var next = 1
  for id, device in show.devices {
    before = saved.filter(carrier => carrier.device == id)
    after = replan.plan.carriers.filter(carrier => carrier.device == id)
    if before == after { continue }

    action = if after is [now] { "tune to {model.printed(now.frequency)}" } else { "switch off" }
    start = "{device.name} ({show.areas[device.area]}): {action}. Was "
    if before is [was] {
      reason = lines[next].strip_prefix("{start}{model.printed(was.frequency)}: ")
        else panic("expected this device's change")
      check_reason(replan.plan, was, reason)
    } else {
      expect lines[next] == "{start}off"
    }

    next += 1
  }

  ending = if next == 1 { "None." } else { "Switch all of these off before tuning any." }
  expect lines[0] == "== Changes ==" and lines[next..] == [ending]
}

test "a device that stays is told to erase just the saved spares that aren't on its sheet" (
  seed: u32,
  band_edge: Margin,
) {
  var rng = random.new(seed)
  show = crowded_show_with_locks(edit rng, band_edge)
  var saved = stale_plan(show, edit rng)
  for edit was in saved {
    if show.devices[was.device].lock is some(lock) and rng.chance(0.5) { was.frequency = lock }
  }

  saved_spares = stale_spares(show, saved, edit rng)
  options = ReplanOptions { moves: rng.below(2), tries: 20, spares_each: rng.below(4) }
  replan = Replan(show, SavedPlan { carriers: saved, spares: saved_spares }, options)

  var erasures = List<Text>()
  for was in saved.filter(carrier => replan.plan.carriers.has(carrier)) {
    own = saved_spares.filter(spare => spare.device == was.device)
    gone = Set.of(own).difference(Set.of(replan.plan.spares + [was])).keys()
    if gone.is_empty() { continue }

    device = show.devices[was.device]
    erasures.push(
      "{device.name} ({show.areas[device.area]}): stays on {model.printed(was.frequency)}. "
        + "Erase from its spares: {gone.map(spare => model.printed(spare.frequency)).join(" ")}"
    )
  }

  // The other lines are as they would be with no saved spares.
  plain = section(Replan(show, SavedPlan { carriers: saved }, options))
  expected =
    plain.lines().map(line => "{line}").filter(line => line != "None." or erasures.is_empty())
  expect section(replan) == "{(expected + erasures).join("\n")}\n"
}

fn check_reason(plan: Plan, was: Carrier, reason: Str) {
  show = plan.show
  device = show.devices[was.device]
  if device.lock is not none {
    expect reason == "locked to another frequency"
  } else if not model.dial(show, was.device).has(was.frequency) {
    expect reason.starts_with("it only tunes {model.printed(device.tuning.low)}")
  } else {
    others = plan.carriers.filter(other => other.device != was.device)
    to_blame = if device.is_commentator { model.with_priority(show, others) } else { others }
    expect model.is_real(show, to_blame, was, read_conflict(plan, to_blame, was.device, reason))
  }
}
