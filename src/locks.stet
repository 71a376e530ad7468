// Locked devices go on the air before anything else is planned.
import ./faults { Fault, find_fault }
import ./rules { is_sound, keeps_locks, locks_can_be_kept }
import ./show { Carrier, Show }

pub data BadLock { carrier: Carrier, fault: Fault }

// No plan can both keep these locks and be clear.
pub data BadLocks { locks: List<BadLock>, accepted: List<Carrier> }

// Where locks conflict, the last of them in the show's list is the one that's reported.
pub fn locked_carriers(show: Show) -> List<Carrier> {
  claim if fails { not locks_can_be_kept(show) }
  claim if succeeds {
    keeps_locks(show, result) and every carrier in result { is_lock(show, carrier) }
  }

  var carriers = List<Carrier>(), bad = List<BadLock>()
  for id, device in show.devices {
    invariant every earlier in carriers { earlier.device < id and is_lock(show, earlier) }
    invariant bad.is_empty() or not locks_can_be_kept(show)  // One bad lock is enough.

    carrier = show.carrier(id, device.lock else continue)
    match find_fault(show, carriers, carrier) {
      some(fault) => {
        proof clashing_locks_rule_out_any_plan(show, carriers + [carrier])
        bad.push(BadLock { carrier, fault })
      }
      none => carriers.push(carrier)
    }
  }

  if not bad.is_empty() { fail BadLocks { locks: bad, accepted: carriers } }
  carriers
}

spec fn is_lock(show: Show, carrier: Carrier) -> Bool {
  show.devices.get(carrier.device) is some(device)
    and device.area == carrier.area
    and device.lock == carrier.frequency
}

proof fn clashing_locks_rule_out_any_plan(show: Show, locks: [Carrier]) {
  require not is_sound(show, locks), every lock in locks { is_lock(show, lock) }
  claim not locks_can_be_kept(show)
}
