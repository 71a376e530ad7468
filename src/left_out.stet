// Explains why a device has no frequency.
import unicode
import ./plan { Plan }
import ./show { Carrier, Device, DeviceId, Show }
import ./survey { Blocked, Conflict, Survey }
import ./wording { band_text, conflict_text, tuning_text }

// A full band can hold hundreds of conflicts for one device.
const summary_size = 10

pub type Detail = widest_conflicts | all_conflicts

pub fn explain(plan: Plan, id: DeviceId, detail: Detail) -> Text {
  show = plan.show
  device = show.devices[id]

  // Other equipment would have given way to a commentator, so blaming it would mislead.
  on_air = plan.carriers.filter(other => {
    not device.is_commentator or show.devices[other.device].has_priority()
  })

  survey = Survey(show, on_air, id)
  if not survey.clear.is_empty() { panic("the search left out a device that has room") }

  var listed = survey.blocked.sorted_by(blocked => -device.step_count(blocked.run))
  unlisted = listed.split_off(match detail {
    :widest_conflicts => min(summary_size, listed.size)
    :all_conflicts => listed.size
  })

  rows = listed.sorted_by(blocked => blocked.run.low).map(blocked => row(show, on_air, blocked))

  "{device.name} ({show.areas[device.area]}) tunes {tuning_text(device)}.\n"
    + "Every frequency is blocked: {tally(device, survey.blocked)}.\n"
    + unicode.format_table(rows, [])
    + unlisted_note(device, unlisted)
}

fn row(show: Show, on_air: [Carrier], blocked: Blocked) -> List<Text> {
  ["  {band_text(blocked.run)}", conflict_text(show, on_air, blocked.conflict)]
}

fn tally(device: Device, all_blocked: [Blocked]) -> Text {
  var counts = Map<Text, Int>()
  for blocked in all_blocked {
    counts.get_or_insert(cause(blocked.conflict), 0) += device.step_count(blocked.run)
  }

  counts.map((words, count) => "{count.with_commas()} {words}").join(", ")
}

table cause(conflict: Conflict) -> Str {
  :outside_bands => "out of band"
  :occupied(_)   => "by occupied channels"
  :too_close(_)  => "by transmitters"
  :mixing(_, _)  => "by mixing"
}

fn unlisted_note(device: Device, unlisted: [Blocked]) -> Text {
  if unlisted.is_empty() { return "" }
  rest =
    unlisted.sum(blocked => device.step_count(blocked.run)).with_noun("frequency", "frequencies")
  "  Run with --all-conflicts to see the other {rest}.\n"
}
