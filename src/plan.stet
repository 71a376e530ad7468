// A finished plan. Its claims hold whatever the search does.
import ./locks
import ./search
import ./show { Carrier, Show }
import ./soundness { can_join, is_sound, switching_off_is_safe }
import ./spares

pub type Plan {
  pub readonly show: Show,
  pub readonly carriers: List<Carrier>,
  pub readonly spares: List<Carrier> = [],
}
  claim is_sound(@show, @carriers)
  claim keeps_locks(@show, @carriers)
  claim every spare in @spares { is_replacement(@show, @carriers, spare) }

pub spec fn keeps_locks(show: Show, carriers: [Carrier]) -> Bool {
  every id, device in show.devices {
    if device.lock is some(lock) {
      any carrier in carriers { carrier.device == id and carrier.frequency == lock }
    }
  }
}

// The spare is a new frequency for a placed device, and the whole plan still holds after the move.
pub spec fn is_replacement(show: Show, carriers: [Carrier], spare: Carrier) -> Bool {
  after_move = carriers.filter(carrier => carrier.device != spare.device) + [spare]

  (any carrier in carriers {
    carrier.device == spare.device and carrier.frequency != spare.frequency
  })
    and is_sound(show, after_move)
    and keeps_locks(show, after_move)
}

pub fn Plan.new(
  take show: Show,
  tries: Size = search.default_tries,
  spares_each: Size = spares.default_count,
) -> Plan {
  claim if succeeds { identical(result.show, old show) }

  proposed = search.propose(show, locks.locked_carriers(show), tries)
  var plan = checked(show, proposed) else panic("the search proposed a plan that breaks a rule")
  for spare in spares.propose(plan.show, plan.carriers, spares_each) {
    if not plan.add_spare(spare) { panic("a proposed spare breaks a rule") }
  }

  plan
}

fn checked(take show: Show, proposed: [Carrier]) -> Plan? {
  claim if result is some(plan) { identical(plan.show, old show) and plan.carriers == proposed }

  var carriers = List<Carrier>()
  for carrier in proposed {
    if not can_join(show, carriers, carrier) { return none }
    carriers.push(carrier)
  }

  for id, device in show.devices {
    if device.lock is some(lock) and not carriers.has(show.carrier(id, lock)) { return none }
  }

  Plan { show, carriers }
}

fn Plan.add_spare(edit self, spare: Carrier) -> Bool {
  current = @carriers.first_where(carrier => carrier.device == spare.device) else return false
  if current.frequency == spare.frequency or @show.devices[spare.device].lock is not none {
    return false
  }

  others = @carriers.filter(carrier => carrier.device != spare.device)
  proof switching_off_is_safe(@show, @carriers, others)
  if not can_join(@show, others, spare) { return false }

  @spares.push(spare)
  true
}
