// Chooses spare frequencies. These are only proposals, which Plan checks.
import ./rules {
  begins_with, has_a_place, is_off_air, is_replacement, is_sound, keeps_locks, kept_from,
  spares_of_those_staying, switching_off_is_safe,
}
import ./saved_plan { SavedPlan }
import ./show { Carrier, Device, Frequency, Show, all_but, max_khz }
import ./soundness { can_join }
import ./survey { Run, Survey }

pub const default_count = 2

// Finds up to `count` spares for each unlocked device. All the saved spares that can be kept come
// first, so that new spares avoid them. Then commentators choose before the rest.
pub fn propose(
  show: Show,
  on_air: [Carrier],
  count: Size,
  saved: SavedPlan = SavedPlan {},
) -> List<Carrier> {
  proved require is_sound(show, on_air), keeps_locks(show, on_air)
  claim begins_with(result, kept_from(show, on_air, spares_of_those_staying(saved, on_air), count))

  var spares = keep(show, on_air, saved.spares_of_devices_that_stay(on_air), count)
  for carrier in on_air.sorted_by(placed => not show.devices[placed.device].is_commentator) {
    if show.devices[carrier.device].lock is not none { continue }

    kept = spares.filter(spare => spare.device == carrier.device)
    if kept.size == count { continue }

    listed_nearby = spares.filter(spare => show.in_range(spare.area, carrier.area))
    spares.append(spares_for(show, on_air, carrier, kept, listed_nearby, count - kept.size))
  }

  spares
}

// Takes each saved spare in turn, and keeps it if its device is short of spares and can still use
// it.
fn keep(show: Show, on_air: [Carrier], saved_spares: [Carrier], count: Size) -> List<Carrier> {
  proved require is_sound(show, on_air), keeps_locks(show, on_air)
  proved require every spare in saved_spares { not is_off_air(on_air, spare.device) }
  claim result == kept_from(show, on_air, saved_spares, count)

  var kept = List<Carrier>()
  for spare in saved_spares {
    if can_keep(show, on_air, kept, spare, count) { kept.push(spare) }
  }

  kept
}

fn can_keep(show: Show, on_air: [Carrier], kept: [Carrier], spare: Carrier, count: Size) -> Bool {
  proved require is_sound(show, on_air), keeps_locks(show, on_air)
  proved require not is_off_air(on_air, spare.device)
  claim result
    == (is_replacement(show, on_air, spare) and has_a_place(show, on_air, kept, spare, count))

  others = all_but(on_air, spare.device)
  proof switching_off_is_safe(show, on_air, others)

  show.devices[spare.device].lock is none
    and kept.count(other => other.device == spare.device) < count
    and (on_air + kept).all(own => {
      own.device != spare.device
        or (own.frequency - spare.frequency).abs() >= show.spacing.transmitter
    })
    and can_join(show, others, spare)
}

// Chooses up to `count` more spares for a device, beside those that it has kept.
fn spares_for(
  show: Show,
  on_air: [Carrier],
  carrier: Carrier,
  kept: [Carrier],
  listed_nearby: [Carrier],
  count: Size,
) -> List<Carrier> {
  var usable = Survey(show, all_but(on_air, carrier.device), carrier.device)
  own: List<Carrier> = [carrier] + kept
  for each in own { usable.keep_away_from(show, each) }

  // Neighbors only share a spare when the device would otherwise get fewer.
  var unshared = copy usable
  for spare in listed_nearby { unshared.keep_away_from(show, spare) }

  spread = spread_out(show, usable, unshared, own, count)
  shared_count = spread.count(spare => not unshared.clear.any(run => run.has(spare.frequency)))
  if shared_count == 0 { return spread }

  // Spreading them out may have used up room that they need to stay unshared.
  gap = show.spacing.transmitter.round_up(show.devices[carrier.device].step)
  packing = least_shared(usable.clear, unshared.clear, gap, spread.size)
  if packing.shared.size == shared_count { return spread }
  (packing.unshared + packing.shared).map(frequency => show.carrier(carrier.device, frequency))
}

// Chooses as many as there's room for, up to `count`, each far from the device's `own` frequencies.
fn spread_out(
  show: Show,
  take usable: Survey,
  take unshared: Survey,
  own: [Carrier],
  count: Size,
) -> List<Carrier> {
  id = own[0].device
  device = show.devices[id]
  gap = show.spacing.transmitter.round_up(device.step)

  var chosen = copy own
  for listed in 0..count {
    windows = windows_that_leave_room(usable.clear, gap, count - listed)
    frequency = farthest(device, overlaps(unshared.clear, windows), chosen)
      else farthest(device, overlaps(usable.clear, windows), chosen)
      else break

    spare = show.carrier(id, frequency)
    usable.keep_away_from(show, spare)
    unshared.keep_away_from(show, spare)
    chosen.push(spare)
  }

  chosen.split_off(own.size)
}

// Spares that are packed up from the bottom of the dial. Another could go no lower than `next`.
data Packing { unshared: List<Frequency> = [], shared: List<Frequency> = [], next: Int = 0 }

// Packs `count` spares with as few as possible outside `unshared`. `usable` has room for them all.
fn least_shared(usable: [Run], unshared: [Run], gap: Int, count: Size) -> Packing {
  var packings: List<Packing> = [Packing {}]
  for _ in 0..count {
    var longer = List<Packing>()
    for packing in packings {
      apart = lowest_from(unshared, packing.next)
      if apart is some(low) {
        longer.push(Packing { ..packing, unshared: packing.unshared + [low], next: low + gap })
      }

      if lowest_from(usable, packing.next) is some(low) and low != apart {
        longer.push(Packing { ..packing, shared: packing.shared + [low], next: low + gap })
      }
    }

    // Of those that share equally many, only the one that leaves the most room matters.
    packings = longer.sorted_by(packing => (packing.shared.size, packing.next))
    packings.dedup_by(packing => packing.shared.size)
  }

  packings[0]
}

fn lowest_from(runs: [Run], next: Int) -> Frequency? {
  run = try runs.first_where(each => each.high >= next)
  max(run.low, next)
}

// Where one of `count` spares can go without crowding out another. Each can be no lower than when
// they're all packed at the bottom of the dial, and no higher than when they're packed at the top.
// `gap` is a whole number of steps.
fn windows_that_leave_room(clear: [Run], gap: Int, count: Int) -> List<Run> {
  lowest = packed_upward(clear, gap, count)
  highest = packed_downward(clear, gap, count).reversed()

  var windows = List<Run>()
  for index, low in lowest {
    if edit windows.last() is some(previous) and low <= previous.high {
      previous.high = highest[index]
    } else {
      windows.push(Run { low, high: highest[index] })
    }
  }

  windows
}

fn packed_upward(clear: [Run], gap: Int, count: Int) -> List<Frequency> {
  var packed = List<Frequency>(), next = 0
  for run in clear {
    next = max(next, run.low)
    while next <= run.high and packed.size < count {
      packed.push(next)
      next += gap
    }
  }

  packed
}

fn packed_downward(clear: [Run], gap: Int, count: Int) -> List<Frequency> {
  var packed = List<Frequency>(), next: Int = max_khz
  for run in reverse clear {
    next = min(next, run.high)
    while next >= run.low and packed.size < count {
      packed.push(next)
      next -= gap
    }
  }

  packed
}

fn overlaps(runs: [Run], windows: [Run]) -> List<Run> {
  var parts = List<Run>()
  for run in runs {
    for window in windows {
      (low, high) = (max(run.low, window.low), min(run.high, window.high))
      if low <= high { parts.push(Run { low, high }) }
    }
  }

  parts
}

// Whatever spoils one of a device's frequencies may well spoil those beside it, so spread them out.
fn farthest(device: Device, clear: [Run], chosen: [Carrier]) -> Frequency? {
  var candidates = List<Frequency>()
  for run in clear {
    candidates.extend([run.low, device.step_at_or_below((run.low + run.high) / 2), run.high])
  }

  candidates.max_by(frequency => {
    distances = chosen.map(other => (other.frequency - frequency).abs())
    distances.min() else panic("the device's own frequency is always among those chosen")
  })
}
