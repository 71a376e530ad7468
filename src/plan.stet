// A finished plan. Its claims hold whatever the search does.
import ./locks
import ./search
import ./show { Carrier, Show }
import ./soundness { can_join, is_sound }

pub type Plan { pub readonly show: Show, pub readonly carriers: List<Carrier> }
  claim is_sound(@show, @carriers)
  claim keeps_locks(@show, @carriers)

pub spec fn keeps_locks(show: Show, carriers: [Carrier]) -> Bool {
  every id, device in show.devices {
    if device.lock is some(lock) {
      any carrier in carriers { carrier.device == id and carrier.frequency == lock }
    }
  }
}

pub fn Plan.new(take show: Show, tries: Size = search.default_tries) -> Plan {
  claim if succeeds { identical(result.show, old show) }

  proposed = search.propose(show, locks.locked_carriers(show), tries)
  checked(show, proposed) else panic("the search proposed a plan that breaks a rule")
}

fn checked(take show: Show, proposed: [Carrier]) -> Plan? {
  claim if result is some(plan) { identical(plan.show, old show) and plan.carriers == proposed }

  var carriers = List<Carrier>()
  for at, carrier in proposed {
    invariant is_sound(show, carriers) and carriers == proposed[..at]

    if not can_join(show, carriers, carrier) { return none }
    carriers.push(carrier)
  }

  for id, device in show.devices {
    if device.lock is some(lock) and not carriers.has(show.carrier(id, lock)) { return none }
  }

  Plan { show, carriers }
}
