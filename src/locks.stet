// Locked devices go on the air before anything else is planned.
import ./show { Carrier, Show }
import ./survey { Conflict, Survey }

pub type Fault = not_tunable | conflict(Conflict)
pub data BadLock { carrier: Carrier, fault: Fault }

// No plan can both keep these locks and be clear.
pub data BadLocks { locks: List<BadLock>, accepted: List<Carrier> }

// Where locks conflict, the last of them in the show's list is the one that's reported.
pub fn locked_carriers(show: Show) -> List<Carrier> {
  var carriers = List<Carrier>(), bad = List<BadLock>()
  for id, device in show.devices {
    carrier = show.carrier(id, device.lock else continue)
    match find_fault(show, carriers, carrier) {
      some(fault) => bad.push(BadLock { carrier, fault })
      none => carriers.push(carrier)
    }
  }

  if not bad.is_empty() { fail BadLocks { locks: bad, accepted: carriers } }
  carriers
}

fn find_fault(show: Show, others: [Carrier], carrier: Carrier) -> Fault? {
  if not show.devices[carrier.device].can_tune(carrier.frequency) { return :not_tunable }
  :conflict(try Survey(show, others, carrier.device).conflict_at(carrier.frequency))
}
