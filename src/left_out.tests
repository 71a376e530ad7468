import random
import ./model
import ./reading { number, read_conflict }
import ./samples { Margin, commentator, crowded_show_with_locks, locked, microphone, stadium }
import ./show { Band, Device, OccupiedChannel }

// Explains the last of the devices, which are named A, B, C and so on.
fn explain_last(take devices: List<Device>, detail: Detail = :widest_conflicts) -> Text {
  for id in 0..devices.size { devices[id].name = "{Char(u8(65 + id))}" }
  plan = Plan(stadium(devices))
  entry =
    plan.left_out.first_where(each => each.device == devices.size - 1) else panic("it was placed")
  explain(plan, entry, detail)
}

test "each kind of product is spelled out, with its victim" {
  (frequency, conflict) = each(
    (502_000, "502.000  2 x B (501.000) - A (500.000) hits this device"),
    (503_000, "503.000  3 x B (501.000) - 2 x A (500.000) hits this device"),
    (511_000, "511.000  C (510.000) + B (501.000) - A (500.000) hits this device"),
    (505_000, "505.000  2 x this device - A (500.000) hits C (510.000)"),
  )
  text = explain_last([
    locked(500_000),
    locked(501_000),
    locked(510_000),
    microphone(frequency, frequency),
  ])
  expect text.ends_with("Every frequency is blocked: 1 by mixing.\n  {conflict}\n")
}

test "a commentator's conflicts don't blame equipment that would have given way" {
  text = explain_last([
    locked(500_000),
    locked(501_000),
    microphone(502_200, 502_200),
    commentator(502_000, 502_000),
  ])
  expect text.ends_with("502.000  2 x B (501.000) - A (500.000) hits this device\n")
}

test "a long list is cut to its widest conflicts, unless all are asked for" {
  var show = stadium([microphone(500_000, 511_500)])
  for index in 0..12 {
    low = 500_000 + 1000 * index
    show.occupied.push(OccupiedChannel { name: "TV {index}", band: Band { low, high: low + 750 } })
  }

  plan = Plan(show)
  brief = explain(plan, plan.left_out[0], :widest_conflicts)
  expect brief.lines().size == 7 and brief.contains("461 by occupied channels")
  expect brief.ends_with("Run with --all-conflicts to see the other 301 frequencies.\n")

  full = explain(plan, plan.left_out[0], :all_conflicts)
  expect full.lines().size == 14
  expect full.ends_with("511.000-511.500  in or beside TV 11 (511.000-511.750)\n")
}

test "as printed, each frequency of a left-out device has one conflict, which is real" (
  seed: u32,
  band_edge: Margin,
) {
  var rng = random.new(seed)
  show = crowded_show_with_locks(edit rng, band_edge)
  plan = Plan(show, 20)

  for entry in plan.left_out {
    device = show.devices[entry.device]
    dial = model.dial(show, entry.device)
    to_blame = if device.is_commentator {
      model.with_priority(show, plan.carriers)
    } else {
      copy plan.carriers
    }

    var explained = List<Int>()
    text = explain(plan, entry, :all_conflicts)
    for line in text.lines()[2..] {
      (run, some(reason)) = line.trim().cut(' ') else panic("expected a run and its conflict")
      (low, high) = run.cut('-')
      conflict = read_conflict(plan, to_blame, entry.device, reason.trim())
      for frequency in number(low)..=number(high else low) by device.step {
        expect model.is_real(show, to_blame, model.at(show, entry.device, frequency), conflict)
        explained.push(frequency)
      }
    }

    expect explained == dial
  }
}
