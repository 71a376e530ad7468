// Chooses spare frequencies. These are only proposals, which Plan checks.
import ./show { Carrier, Device, Frequency, Show }
import ./survey { Run, Survey }

pub const default_count = 2

// Finds up to `count` spares for each unlocked device. Commentators choose first.
pub fn propose(show: Show, on_air: [Carrier], count: Size) -> List<Carrier> {
  var spares = List<Carrier>()
  for carrier in on_air.sorted_by(placed => not show.devices[placed.device].is_commentator) {
    if show.devices[carrier.device].lock is not none { continue }

    listed_nearby = spares.filter(spare => show.in_range(spare.area, carrier.area))
    spares.append(spares_for(show, on_air, carrier, listed_nearby, count))
  }

  spares
}

fn spares_for(
  show: Show,
  on_air: [Carrier],
  carrier: Carrier,
  listed_nearby: [Carrier],
  count: Size,
) -> List<Carrier> {
  var usable = Survey(show, on_air.filter(other => other.device != carrier.device), carrier.device)
  usable.keep_away_from(show, carrier)

  // Neighbors only share a spare when there's nothing else.
  var unshared = copy usable
  for spare in listed_nearby { unshared.keep_away_from(show, spare) }

  var chosen: List<Carrier> = [carrier]
  for _ in 0..count {
    choices = if unshared.clear.is_empty() { usable.clear } else { unshared.clear }
    frequency = farthest(show.devices[carrier.device], choices, chosen) else break

    spare = show.carrier(carrier.device, frequency)
    usable.keep_away_from(show, spare)
    unshared.keep_away_from(show, spare)
    chosen.push(spare)
  }

  chosen.split_off(1)
}

// Whatever spoils one of a device's frequencies may well spoil those beside it, so spread them out.
fn farthest(device: Device, clear: [Run], chosen: [Carrier]) -> Frequency? {
  var candidates = List<Frequency>()
  for run in clear {
    candidates.extend([run.low, device.step_at_or_below((run.low + run.high) / 2), run.high])
  }

  candidates.max_by(frequency => {
    distances = chosen.map(other => (other.frequency - frequency).abs())
    distances.min() else panic("the device's own frequency is always among those chosen")
  })
}
