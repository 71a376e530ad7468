// A finished plan. Its claims hold whatever the search does.
import ./locks
import ./rules { is_replacement, is_sound, keeps_locks, switching_off_is_safe }
import ./search
import ./show { Carrier, Show }
import ./soundness { can_join }
import ./spares

pub type Plan {
  pub readonly show: Show,
  pub readonly carriers: List<Carrier>,
  pub readonly spares: List<Carrier> = [],
}
  claim is_sound(@show, @carriers)
  claim keeps_locks(@show, @carriers)
  claim every spare in @spares { is_replacement(@show, @carriers, spare) }

pub fn Plan.new(
  take show: Show,
  tries: Size = search.default_tries,
  spares_each: Size = spares.default_count,
) -> Plan {
  claim if succeeds { identical(result.show, old show) }

  proposed = search.propose(show, locks.locked_carriers(show), tries)
  var plan = checked(show, proposed) else panic("the search proposed a plan that breaks a rule")
  for spare in spares.propose(plan.show, plan.carriers, spares_each) {
    if not plan.add_spare(spare) { panic("a proposed spare breaks a rule") }
  }

  plan
}

fn checked(take show: Show, proposed: [Carrier]) -> Plan? {
  claim if result is some(plan) { identical(plan.show, old show) and plan.carriers == proposed }

  var carriers = List<Carrier>()
  for carrier in proposed {
    if not can_join(show, carriers, carrier) { return none }
    carriers.push(carrier)
  }

  for id, device in show.devices {
    if device.lock is some(lock) and not carriers.has(show.carrier(id, lock)) { return none }
  }

  Plan { show, carriers }
}

fn Plan.add_spare(edit self, spare: Carrier) -> Bool {
  current = @carriers.first_where(carrier => carrier.device == spare.device) else return false
  if current.frequency == spare.frequency or @show.devices[spare.device].lock is not none {
    return false
  }

  others = @carriers.filter(carrier => carrier.device != spare.device)
  proof switching_off_is_safe(@show, @carriers, others)
  if not can_join(@show, others, spare) { return false }

  @spares.push(spare)
  true
}
