// Locked devices go on the air before anything else is planned.
import ./rules {
  a_real_conflict_is_unsound, has_no_repeats, is_off_air, is_real, is_sound, is_tunable,
  locks_can_be_kept,
}
import ./show { Carrier, Show }
import ./survey { Conflict, Survey }

pub type Fault = not_tunable | conflict(Conflict)
pub data BadLock { carrier: Carrier, fault: Fault }

// No plan can both keep these locks and be clear.
pub data BadLocks { locks: List<BadLock>, accepted: List<Carrier> }

// Where locks conflict, the last of them in the show's list is the one that's reported.
pub fn locked_carriers(show: Show) -> List<Carrier> {
  claim if fails { not locks_can_be_kept(show) }

  var carriers = List<Carrier>(), bad = List<BadLock>()
  for id, device in show.devices {
    invariant every earlier in carriers { earlier.device < id and is_lock(show, earlier) }
    invariant bad.is_empty() or not locks_can_be_kept(show)  // One bad lock is enough.

    carrier = show.carrier(id, device.lock else continue)
    match find_fault(show, carriers, carrier) {
      some(fault) => {
        proof clashing_locks_rule_out_any_plan(show, carriers + [carrier])
        bad.push(BadLock { carrier, fault })
      }
      none => carriers.push(carrier)
    }
  }

  if not bad.is_empty() { fail BadLocks { locks: bad, accepted: carriers } }
  carriers
}

fn find_fault(show: Show, others: [Carrier], carrier: Carrier) -> Fault? {
  proved require has_no_repeats(others), is_off_air(others, carrier.device), is_lock(show, carrier)
  claim if result is some(:not_tunable) {
    not is_tunable(show.devices[carrier.device], carrier.frequency)
  }

  claim if result is some(:conflict(found)) { is_real(show, others, carrier, found) }
  claim if result is not none { not is_sound(show, others + [carrier]) }

  if not show.devices[carrier.device].can_tune(carrier.frequency) { return :not_tunable }
  conflict = try Survey(show, others, carrier.device).conflict_at(carrier.frequency)
  proof a_real_conflict_is_unsound(show, others, carrier, conflict)
  :conflict(conflict)
}

spec fn is_lock(show: Show, carrier: Carrier) -> Bool {
  show.devices.get(carrier.device) is some(device)
    and device.area == carrier.area
    and device.lock == carrier.frequency
}

proof fn clashing_locks_rule_out_any_plan(show: Show, locks: [Carrier]) {
  require not is_sound(show, locks), every lock in locks { is_lock(show, lock) }
  claim not locks_can_be_kept(show)
}
