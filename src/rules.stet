// The rules in NOTES.md, as definitions for claims. None of this is ever run.
//
// These read the show's fields and call none of the program's functions. Keep it that way, or a
// slip in a shared function would change a rule along with the code that's proved to keep it.
import ./faults { Fault }
import ./saved_plan { SavedPlan }
import ./show { AreaId, Band, Carrier, Device, DeviceId, Frequency, Show }
import ./survey { Blocked, Conflict, Product }

part rule_proofs

// Rules 1 and 2, for a set of carriers that are on the air together.
pub spec fn is_sound(show: Show, carriers: [Carrier]) -> Bool {
  (every a in carriers { is_allowed(show, a) })
    and (every a in carriers {
      every b in carriers { a.device != b.device or a == b }
    })
    and pairs_are_clear(show, carriers)
    and trios_are_clear(show, carriers)
    and quartets_are_clear(show, carriers)
}

pub spec fn is_allowed(show: Show, carrier: Carrier) -> Bool {
  device = show.devices.get(carrier.device) else return false

  carrier.area == device.area
    and is_tunable(device, carrier.frequency)
    and is_permitted(show, carrier.frequency)
    and every channel in show.occupied { not touches(show, channel.band, carrier.frequency) }
}

pub spec fn is_tunable(device: Device, frequency: Int) -> Bool {
  device.tuning.low <= frequency <= device.tuning.high
    and (frequency - device.tuning.low) % device.step == 0
}

// One band has to give both margins, even where bands touch or overlap.
pub spec fn is_permitted(show: Show, frequency: Int) -> Bool {
  margin = show.spacing.band_edge
  any band in show.bands {
    frequency - band.low >= margin and band.high - frequency >= margin
  }
}

// Whether the frequency is in an occupied channel, or too near its edge.
pub spec fn touches(show: Show, channel: Band, frequency: Int) -> Bool {
  margin = max(show.spacing.occupied, 1)
  channel.low - margin < frequency < channel.high + margin
}

pub spec fn pairs_are_clear(show: Show, carriers: [Carrier]) -> Bool {
  every a in carriers {
    every victim in carriers { not one_disturbs(show, a, victim) }
  }
}

pub spec fn trios_are_clear(show: Show, carriers: [Carrier]) -> Bool {
  every a in carriers {
    every b in carriers {
      every victim in carriers { not two_disturb(show, a, b, victim) }
    }
  }
}

pub spec fn quartets_are_clear(show: Show, carriers: [Carrier]) -> Bool {
  every a in carriers {
    every b in carriers {
      every c in carriers {
        every victim in carriers { not three_disturb(show, a, b, c, victim) }
      }
    }
  }
}

pub spec fn one_disturbs(show: Show, a: Carrier, victim: Carrier) -> Bool {
  is_near(a.frequency, victim, show.spacing.transmitter)
    and a.device != victim.device
    and are_in_range(show, a.area, victim.area)
}

pub spec fn two_disturb(show: Show, a: Carrier, b: Carrier, victim: Carrier) -> Bool {
  opaque
  third_order_disturbs(show, a, b, victim) or fifth_order_disturbs(show, a, b, victim)
}

pub spec fn third_order_disturbs(show: Show, a: Carrier, b: Carrier, victim: Carrier) -> Bool {
  is_near(2 * a.frequency - b.frequency, victim, show.spacing.third_order)
    and can_interfere(show, [a, b, victim])
}

pub spec fn fifth_order_disturbs(show: Show, a: Carrier, b: Carrier, victim: Carrier) -> Bool {
  is_near(3 * a.frequency - 2 * b.frequency, victim, show.spacing.fifth_order)
    and can_interfere(show, [a, b, victim])
}

pub spec fn three_disturb(show: Show, a: Carrier, b: Carrier, c: Carrier, victim: Carrier) -> Bool {
  opaque
  is_near(a.frequency + b.frequency - c.frequency, victim, show.spacing.three_way)
    and can_interfere(show, [a, b, c, victim])
}

// A signal that works out below zero counts at its size.
pub spec fn is_near(signal: Int, victim: Carrier, limit: Int) -> Bool {
  victim.frequency - limit < signal < victim.frequency + limit
    or victim.frequency - limit < -signal < victim.frequency + limit
}

// They're all different devices, and one of them is in range of all the rest.
pub spec fn can_interfere(show: Show, involved: [Carrier]) -> Bool {
  has_no_repeats(involved) and any mixer in involved {
    every other in involved { are_in_range(show, mixer.area, other.area) }
  }
}

pub spec fn are_in_range(show: Show, a: AreaId, b: AreaId) -> Bool {
  a == b or show.neighbors.has((a, b)) or show.neighbors.has((b, a))
}

// Rule 3.
pub spec fn keeps_locks(show: Show, carriers: [Carrier]) -> Bool {
  every id, device in show.devices {
    if device.lock is some(lock) {
      any carrier in carriers { carrier.device == id and carrier.frequency == lock }
    }
  }
}

pub spec fn locks_can_be_kept(show: Show) -> Bool {
  opaque
  any carriers: List<Carrier> { is_sound(show, carriers) and keeps_locks(show, carriers) }
}

// Rule 4. The spare is a new frequency for a placed device, and the plan still holds after the
// move.
pub spec fn is_replacement(show: Show, carriers: [Carrier], spare: Carrier) -> Bool {
  after_move = carriers.filter(carrier => carrier.device != spare.device) + [spare]

  (any carrier in carriers {
    carrier.device == spare.device and carrier.frequency != spare.frequency
  })
    and is_sound(show, after_move)
    and keeps_locks(show, after_move)
}

// Rule 5. A commentator who is left out wouldn't fit even if all other unlocked equipment went off.
pub spec fn puts_commentators_first(show: Show, carriers: [Carrier]) -> Bool {
  every id, device in show.devices {
    if device.is_commentator and is_off_air(carriers, id) {
      not has_room(show, locks_and_commentators(show, carriers), id)
    }
  }
}

pub spec fn locks_and_commentators(show: Show, carriers: [Carrier]) -> [Carrier] {
  carriers.filter(carrier => {
    show.devices.get(carrier.device) is some(device)
      and (device.is_commentator or device.lock is not none)
  })
}

// Rule 5. The same commentators' devices are on the air in both, on whatever frequencies.
pub spec fn have_same_commentators(show: Show, a: [Carrier], b: [Carrier]) -> Bool {
  every id, device in show.devices {
    if device.is_commentator { is_off_air(a, id) == is_off_air(b, id) }
  }
}

// Rule 6. A device that's left out has no clear frequency.
pub spec fn places_everyone_who_fits(show: Show, carriers: [Carrier]) -> Bool {
  every id in 0..show.devices.size {
    if is_off_air(carriers, id) { not has_room(show, carriers, id) }
  }
}

pub spec fn has_room(show: Show, others: [Carrier], id: DeviceId) -> Bool {
  opaque
  any newcomer: Carrier {
    newcomer.device == id and is_sound(show, others + [newcomer])
  }
}

// Rule 6. Every frequency that the device can tune to is given a conflict, and each one is real.
pub spec fn explains(show: Show, others: [Carrier], id: DeviceId, conflicts: [Blocked]) -> Bool {
  opaque
  show.devices.get(id) is some(device)
    and covers_dial(device, [], conflicts)
    and every blocked in conflicts { really_blocks(show, others, id, blocked) }
}

// No frequency on the device's dial is missing from both lists.
pub spec fn covers_dial(device: Device, clear: [Band], blocked: [Blocked]) -> Bool {
  every frequency: Frequency {
    if is_tunable(device, frequency) { is_listed(clear, blocked, frequency) }
  }
}

pub spec fn is_listed(clear: [Band], blocked: [Blocked], frequency: Int) -> Bool {
  (any run in clear { run.low <= frequency <= run.high })
    or any entry in blocked { entry.run.low <= frequency <= entry.run.high }
}

// Whether the conflict arises on every frequency of the run, if the device joins the others there.
pub spec fn really_blocks(show: Show, others: [Carrier], id: DeviceId, blocked: Blocked) -> Bool {
  opaque
  device = show.devices.get(id) else return false

  every frequency in blocked.run.low..=blocked.run.high {
    is_real(show, others, Carrier { device: id, area: device.area, frequency }, blocked.conflict)
  }
}

// Whether the conflict names a rule that's broken, and that the newcomer has a part in breaking.
pub spec fn is_real(show: Show, others: [Carrier], newcomer: Carrier, conflict: Conflict) -> Bool {
  match conflict {
    :outside_bands => not is_permitted(show, newcomer.frequency)
    :occupied(index) => {
      show.occupied.get(index) is some(channel) and touches(show, channel.band, newcomer.frequency)
    }
    :too_close(id) => named(others, newcomer, id) is some(a) and one_disturbs(show, a, newcomer)
    :mixing(product, id) => {
      named(others, newcomer, id) is some(victim)
        and really_hits(show, others, newcomer, product, victim)
    }
  }
}

pub spec fn really_hits(
  show: Show,
  others: [Carrier],
  newcomer: Carrier,
  product: Product,
  victim: Carrier,
) -> Bool {
  match product {
    :third_order(a_id, b_id) => {
      named(others, newcomer, a_id) is some(a)
        and named(others, newcomer, b_id) is some(b)
        and (newcomer == a or newcomer == b or newcomer == victim)
        and third_order_disturbs(show, a, b, victim)
    }
    :fifth_order(a_id, b_id) => {
      named(others, newcomer, a_id) is some(a)
        and named(others, newcomer, b_id) is some(b)
        and (newcomer == a or newcomer == b or newcomer == victim)
        and fifth_order_disturbs(show, a, b, victim)
    }
    :three_way(a_id, b_id, c_id) => {
      named(others, newcomer, a_id) is some(a)
        and named(others, newcomer, b_id) is some(b)
        and named(others, newcomer, c_id) is some(c)
        and (newcomer == a or newcomer == b or newcomer == c or newcomer == victim)
        and three_disturb(show, a, b, c, victim)
    }
  }
}

// This is none if a conflict names a device that's off the air.
pub spec fn named(others: [Carrier], newcomer: Carrier, id: DeviceId) -> Carrier? {
  if id == newcomer.device { newcomer } else { carrier_of(others, id) }
}

pub spec fn carrier_of(carriers: [Carrier], id: DeviceId) -> Carrier? {
  opaque

  claim if result is some(found) {
    found.device == id and carriers.has(found)
  } else {
    is_off_air(carriers, id)
  }

  carriers.first_where(carrier => carrier.device == id)
}

// Rule 7. An unlocked device that leaves its saved frequency couldn't be on it beside the others.
pub spec fn changes_nothing_needlessly(
  show: Show,
  saved_carriers: [Carrier],
  carriers: [Carrier],
) -> Bool {
  every was in saved_carriers {
    if leaves_unlocked(show, carriers, was) {
      not is_sound(show, without(carriers, was.device) + [was])
    }
  }
}

pub spec fn leaves_unlocked(show: Show, carriers: [Carrier], was: Carrier) -> Bool {
  show.devices.get(was.device) is some(device) and device.lock is none and not carriers.has(was)
}

pub spec fn without(carriers: [Carrier], id: DeviceId) -> [Carrier] {
  carriers.filter(carrier => carrier.device != id)
}

pub spec fn is_real_fault(show: Show, others: [Carrier], carrier: Carrier, fault: Fault) -> Bool {
  match fault {
    :not_tunable =>
      show.devices.get(carrier.device) is some(device) and not is_tunable(device, carrier.frequency)
    :conflict(conflict) => is_real(show, others, carrier, conflict)
  }
}

// Rule 8.
pub spec fn keeps_settled_commentators(
  show: Show,
  locked_and_settled: [Carrier],
  carriers: [Carrier],
) -> Bool {
  every was in locked_and_settled {
    if is_commentators(show, was) { carriers.has(was) }
  }
}

// Rule 8. Counts the settled devices that change although they'd fit beside the locks, the
// commentators and the settled devices that stay.
pub spec fn changes_for_no_commentator(
  show: Show,
  locked_and_settled: [Carrier],
  carriers: [Carrier],
) -> Int {
  staying =
    carriers.filter(carrier => is_commentators(show, carrier) or locked_and_settled.has(carrier))
  locked_and_settled.count(was => not carriers.has(was) and is_sound(show, staying + [was]))
}

// Rule 13. Counts the unlocked devices that were on the air, and no longer are.
pub spec fn switched_off_by(homes: [Carrier], carriers: [Carrier]) -> Int {
  homes.count(was => is_off_air(carriers, was.device))
}

// For rules 7 and 8. `saved_carriers` are in the show's order.
pub spec fn locked_and_settled_in(
  show: Show,
  locks: [Carrier],
  saved_carriers: [Carrier],
) -> [Carrier] {
  commentators = saved_carriers.filter(carrier => is_commentators(show, carrier))
  others = saved_carriers.filter(carrier => not is_commentators(show, carrier))
  joined(show, [], locks + commentators + others)
}

// Takes each candidate in turn, and keeps it if it breaks no rule beside those kept before it.
pub spec fn joined(show: Show, first: [Carrier], candidates: [Carrier]) -> [Carrier] {
  last = candidates.last() else return first
  before = joined(show, first, candidates[..candidates.size - 1])
  if not before.has(last) and is_sound(show, before + [last]) { before + [last] } else { before }
}

// The saved spares of the devices that stay on their saved frequencies.
pub spec fn spares_of_those_staying(saved: SavedPlan, carriers: [Carrier]) -> [Carrier] {
  saved.spares.filter(spare => any was in saved.carriers {
    was.device == spare.device and carriers.has(was)
  })
}

// Takes each saved spare in turn, and keeps it if it meets rule 4 and its device has a place for
// it.
pub spec fn kept_from(
  show: Show,
  carriers: [Carrier],
  saved_spares: [Carrier],
  count: Int,
) -> [Carrier] {
  last = saved_spares.last() else return []
  before = kept_from(show, carriers, saved_spares[..saved_spares.size - 1], count)
  if is_replacement(show, carriers, last) and has_a_place(show, carriers, before, last, count) {
    before + [last]
  } else {
    before
  }
}

// The device is short of spares, and this one is well apart from its frequency and its others.
pub spec fn has_a_place(
  show: Show,
  carriers: [Carrier],
  kept: [Carrier],
  spare: Carrier,
  count: Int,
) -> Bool {
  kept.count(other => other.device == spare.device) < count and every own in carriers + kept {
    if own.device == spare.device {
      (own.frequency - spare.frequency).abs() >= show.spacing.transmitter
    }
  }
}

pub spec fn begins_with(spares: [Carrier], first: [Carrier]) -> Bool {
  first.size <= spares.size and spares[..first.size] == first
}

pub spec fn is_commentators(show: Show, carrier: Carrier) -> Bool {
  show.devices.get(carrier.device) is some(device) and device.is_commentator
}

pub spec fn has_no_repeats(carriers: [Carrier]) -> Bool {
  every j in 0..carriers.size {
    every i in 0..j { carriers[i].device != carriers[j].device }
  }
}

pub spec fn is_off_air(carriers: [Carrier], id: DeviceId) -> Bool {
  every carrier in carriers { carrier.device != id }
}
