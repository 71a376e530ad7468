// Explains why a device has no frequency.
import unicode
import ./plan { LeftOut, Plan }
import ./show { Device }
import ./survey { Blocked, Conflict }
import ./wording { band_text, conflict_text, tuning_text }

// A full band can hold hundreds of conflicts for one device.
const listed_per_cause = 4

pub type Detail = widest_conflicts | all_conflicts

pub fn explain(plan: Plan, entry: LeftOut, detail: Detail) -> Text {
  show = plan.show
  device = show.devices[entry.device]

  by_cause = entry.conflicts.group_by(blocked => cause(blocked.conflict))
  var listed = List<Blocked>(), unlisted = List<Blocked>()
  for _, alike in by_cause {
    for rank, blocked in alike.sorted_by(each => -device.step_count(each.run)) {
      if detail is :all_conflicts or rank < listed_per_cause {
        listed.push(blocked)
      } else {
        unlisted.push(blocked)
      }
    }
  }

  rows = listed.sorted_by(blocked => blocked.run.low).map(blocked => row(plan, blocked))

  "{device.name} ({show.areas[device.area]}) tunes {tuning_text(device)}.\n"
    + "Every frequency is blocked: {tally(device, by_cause)}.\n"
    + unicode.format_table(rows, [])
    + unlisted_note(device, unlisted)
}

fn row(plan: Plan, blocked: Blocked) -> List<Text> {
  ["  {band_text(blocked.run)}", conflict_text(plan.show, plan.carriers, blocked.conflict)]
}

fn tally(device: Device, by_cause: Map<Text, List<Blocked>>) -> Text {
  by_cause
    .map((words, alike) => "{frequency_count(device, alike).with_commas()} {words}")
    .join(", ")
}

fn frequency_count(device: Device, runs: [Blocked]) -> Int {
  runs.sum(blocked => device.step_count(blocked.run))
}

table cause(conflict: Conflict) -> Text {
  :outside_bands => "out of band"
  :occupied(_)   => "by occupied channels"
  :too_close(_)  => "by transmitters"
  :mixing(_, _)  => "by mixing"
}

fn unlisted_note(device: Device, unlisted: [Blocked]) -> Text {
  if unlisted.is_empty() { return "" }
  rest = frequency_count(device, unlisted).with_noun("frequency", "frequencies")
  "  Run with --all-conflicts to see the other {rest}.\n"
}
