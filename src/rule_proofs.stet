// What follows from the rules, whatever the program does.
part of rules

// These two hold however low the engineer sets the limits.
pub proof fn nobody_shares_a_frequency(show: Show, carriers: [Carrier], a: Carrier, b: Carrier) {
  require is_sound(show, carriers), carriers.has(a), carriers.has(b), a.device != b.device
  require a.area == b.area or show.neighbors.has((a.area, b.area))
  claim a.frequency != b.frequency
}

pub proof fn nobody_transmits_over_television(show: Show, carriers: [Carrier]) {
  require is_sound(show, carriers)
  claim every carrier in carriers {
    every channel in show.occupied {
      carrier.frequency < channel.band.low or carrier.frequency > channel.band.high
    }
  }
}

// The license covers all of a signal that reaches no further than `band_edge` from its frequency.
pub proof fn no_signal_spills_out_of_the_bands(
  show: Show,
  carriers: [Carrier],
  carrier: Carrier,
  offset: Int,
) {
  require is_sound(show, carriers), carriers.has(carrier)
  require -show.spacing.band_edge <= offset <= show.spacing.band_edge
  claim any band in show.bands { band.low <= carrier.frequency + offset <= band.high }
}

// Not everyone is on the air all the time, and that can't spoil the plan for the rest.
pub proof fn switching_off_is_safe(show: Show, carriers: [Carrier], still_on: [Carrier]) {
  require is_sound(show, carriers), every carrier in still_on { carriers.has(carrier) }
  claim is_sound(show, still_on)
}

// The spec's own example, for three devices in one area.
pub proof fn no_false_signal_lands_on_anyone(
  show: Show,
  carriers: [Carrier],
  a: Carrier,
  b: Carrier,
  victim: Carrier,
) {
  require is_sound(show, carriers), carriers.has(a), carriers.has(b), carriers.has(victim)
  require a.device != b.device,
    a.area == b.area,
    b.area == victim.area,
    show.spacing.third_order > 0
  claim 2 * a.frequency - b.frequency != victim.frequency
}

pub proof fn an_explained_device_has_no_room(
  show: Show,
  others: [Carrier],
  id: DeviceId,
  conflicts: [Blocked],
) {
  require explains(show, others, id, conflicts)
  claim not has_room(show, others, id)

  prove every newcomer: Carrier {
    if newcomer.device == id and is_allowed(show, newcomer) {
      not is_sound(show, others + [newcomer])
    }
  } by {
    if conflicts.first_where(blocked => blocked.run.low <= newcomer.frequency <= blocked.run.high)
        is some(found) {
      a_real_conflict_is_unsound(show, others, newcomer, found.conflict)
    }
  }
}

pub proof fn a_real_conflict_is_unsound(
  show: Show,
  others: [Carrier],
  newcomer: Carrier,
  conflict: Conflict,
) {
  require is_real(show, others, newcomer, conflict)
  claim not is_sound(show, others + [newcomer])

  prove (others + [newcomer]).has(newcomer)
  prove every other in others { (others + [newcomer]).has(other) }
}

// Putting more devices on the air takes no conflict away.
pub proof fn an_explanation_still_holds(
  show: Show,
  few: [Carrier],
  more: [Carrier],
  id: DeviceId,
  conflicts: [Blocked],
) {
  require explains(show, few, id, conflicts), has_no_repeats(more)
  require every carrier in few { more.has(carrier) }
  claim explains(show, more, id, conflicts)

  prove every other: DeviceId {
    if carrier_of(few, other) is not none { carrier_of(more, other) == carrier_of(few, other) }
  }
}
