// What follows from the rules, whatever the program does.
part of rules

// These two hold however low the engineer sets the limits.
pub proof fn nobody_shares_a_frequency(show: Show, carriers: [Carrier], a: Carrier, b: Carrier) {
  require is_sound(show, carriers), carriers.has(a), carriers.has(b), a.device != b.device
  require a.area == b.area or show.neighbors.has((a.area, b.area))
  claim a.frequency != b.frequency
}

pub proof fn nobody_transmits_over_television(show: Show, carriers: [Carrier]) {
  require is_sound(show, carriers)
  claim every carrier in carriers {
    every channel in show.occupied {
      carrier.frequency < channel.band.low or carrier.frequency > channel.band.high
    }
  }
}

// The license covers all of a signal that reaches no further than `band_edge` from its frequency.
pub proof fn no_signal_spills_out_of_the_bands(
  show: Show,
  carriers: [Carrier],
  carrier: Carrier,
  offset: Int,
) {
  require is_sound(show, carriers), carriers.has(carrier)
  require -show.spacing.band_edge <= offset <= show.spacing.band_edge
  claim any band in show.bands { band.low <= carrier.frequency + offset <= band.high }
}

// Not everyone is on the air all the time, and that can't spoil the plan for the rest.
pub proof fn switching_off_is_safe(show: Show, carriers: [Carrier], still_on: [Carrier]) {
  require is_sound(show, carriers), every carrier in still_on { carriers.has(carrier) }
  claim is_sound(show, still_on)
}

// The spec's own example, for three devices in one area.
pub proof fn no_false_signal_lands_on_anyone(
  show: Show,
  carriers: [Carrier],
  a: Carrier,
  b: Carrier,
  victim: Carrier,
) {
  require is_sound(show, carriers), carriers.has(a), carriers.has(b), carriers.has(victim)
  require a.device != b.device,
    a.area == b.area,
    b.area == victim.area,
    show.spacing.third_order > 0
  claim 2 * a.frequency - b.frequency != victim.frequency
}

pub proof fn an_explained_device_has_no_room(
  show: Show,
  others: [Carrier],
  id: DeviceId,
  conflicts: [Blocked],
) {
  require explains(show, others, id, conflicts)
  claim not has_room(show, others, id)

  prove every newcomer: Carrier {
    if newcomer.device == id and is_allowed(show, newcomer) {
      not is_sound(show, others + [newcomer])
    }
  } by {
    if conflicts.first_where(blocked => blocked.run.low <= newcomer.frequency <= blocked.run.high)
        is some(found) {
      a_real_conflict_is_unsound(show, others, newcomer, found.conflict)
    }
  }
}

pub proof fn a_real_conflict_is_unsound(
  show: Show,
  others: [Carrier],
  newcomer: Carrier,
  conflict: Conflict,
) {
  require is_real(show, others, newcomer, conflict)
  claim not is_sound(show, others + [newcomer])

  prove (others + [newcomer]).has(newcomer)
  prove every other in others { (others + [newcomer]).has(other) }
}

// Putting more devices on the air takes no conflict away.
pub proof fn an_explanation_still_holds(
  show: Show,
  few: [Carrier],
  more: [Carrier],
  id: DeviceId,
  conflicts: [Blocked],
) {
  require explains(show, few, id, conflicts), has_no_repeats(more)
  require every carrier in few { more.has(carrier) }
  claim explains(show, more, id, conflicts)

  prove every other: DeviceId {
    if carrier_of(few, other) is not none { carrier_of(more, other) == carrier_of(few, other) }
  }
}

pub proof fn a_fault_still_holds(
  show: Show,
  few: [Carrier],
  more: [Carrier],
  carrier: Carrier,
  fault: Fault,
) {
  require is_real_fault(show, few, carrier, fault), has_no_repeats(more)
  require every other in few { more.has(other) }
  claim is_real_fault(show, more, carrier, fault) and not is_sound(show, more + [carrier])

  prove every other: DeviceId {
    if carrier_of(few, other) is not none { carrier_of(more, other) == carrier_of(few, other) }
  }

  if fault is :conflict(conflict) { a_real_conflict_is_unsound(show, more, carrier, conflict) }
}

// The last sentence of rule 7. If `saved` meets the claims on Plan for this very show, any replan
// from it that meets rule 8 with no moves is the same plan.
pub proof fn an_unchanged_show_changes_nothing(
  show: Show,
  locks: [Carrier],
  saved: [Carrier],
  carriers: [Carrier],
) {
  require is_sound(show, saved), keeps_locks(show, saved), every lock in locks { saved.has(lock) }
  require puts_commentators_first(show, saved), places_everyone_who_fits(show, saved)
  require is_sound(show, carriers), keeps_locks(show, carriers)
  require keeps_settled_commentators(show, locked_and_settled_in(show, locks, saved), carriers)
  require changes_for_no_commentator(show, locked_and_settled_in(show, locks, saved), carriers) <= 0
  claim every was in saved { carriers.has(was) }
  claim every now in carriers { saved.has(now) }

  spec locked_and_settled = locked_and_settled_in(show, locks, saved)
  all_of_a_sound_plan_is_settled(show, locks, saved)

  // No commentator can have come on, so nothing stands in a saved device's way.
  spec priority = locks_and_commentators(show, saved)
  prove every was in priority { carriers.has(was) }
  prove every now in carriers {
    if is_commentators(show, now) { saved.has(now) }
  } by {
    a_newcomer_had_room(show, priority, carriers, now)
  }

  spec staying =
    carriers.filter(carrier => is_commentators(show, carrier) or locked_and_settled.has(carrier))
  prove every was in saved { carriers.has(was) } by {
    switching_off_is_safe(show, saved, staying + [was])
  }

  prove every now in carriers { saved.has(now) } by {
    a_newcomer_had_room(show, saved, carriers, now)
  }
}

proof fn a_newcomer_had_room(show: Show, few: [Carrier], more: [Carrier], newcomer: Carrier) {
  require is_sound(show, more), more.has(newcomer), every carrier in few { more.has(carrier) }
  claim has_room(show, few, newcomer.device)

  switching_off_is_safe(show, more, few + [newcomer])
}

proof fn all_of_a_sound_plan_is_settled(show: Show, locks: [Carrier], saved: [Carrier]) {
  require is_sound(show, saved), every lock in locks { saved.has(lock) }
  claim every was in saved { locked_and_settled_in(show, locks, saved).has(was) }
  claim every was in locked_and_settled_in(show, locks, saved) { saved.has(was) }

  spec commentators = saved.filter(carrier => is_commentators(show, carrier))
  spec others = saved.filter(carrier => not is_commentators(show, carrier))
  all_of_a_sound_plan_joins(show, saved, locks + commentators + others)
}

proof fn all_of_a_sound_plan_joins(show: Show, plan: [Carrier], candidates: [Carrier]) {
  require is_sound(show, plan), every candidate in candidates { plan.has(candidate) }
  claim every carrier in candidates { joined(show, [], candidates).has(carrier) }
  claim every carrier in joined(show, [], candidates) { plan.has(carrier) }

  if candidates.last() is some(last) {
    spec earlier = candidates[..candidates.size - 1]
    all_of_a_sound_plan_joins(show, plan, earlier)
    switching_off_is_safe(show, plan, joined(show, [], earlier) + [last])
  }
}
