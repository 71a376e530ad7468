// A finished plan. The claims on its type are rules 1 to 6 in NOTES.md, and they hold whatever the
// search does.
import ./baseline { Baseline }
import ./locks
import ./rules {
  an_explained_device_has_no_room, an_explanation_still_holds, begins_with, kept_from, explains,
  has_no_repeats, has_room, have_same_commentators, is_off_air, is_replacement, is_sound,
  keeps_locks, locks_and_commentators, locks_can_be_kept, places_everyone_who_fits,
  puts_commentators_first, spares_of_those_staying, switching_off_is_safe,
}
import ./saved_plan { SavedPlan }
import ./search
import ./show { Carrier, DeviceId, Show, all_but, carrier_for }
import ./soundness { can_join }
import ./spares
import ./survey { Blocked, Survey }

pub data LeftOut { device: DeviceId, conflicts: List<Blocked> }

pub type Plan {
  pub readonly show: Show,
  pub readonly carriers: List<Carrier>,
  pub readonly left_out: List<LeftOut>,
  pub readonly spares: List<Carrier> = [],
}
  claim is_sound(@show, @carriers) and has_no_repeats(@carriers)
  claim keeps_locks(@show, @carriers)
  claim every spare in @spares { is_replacement(@show, @carriers, spare) }
  claim puts_commentators_first(@show, @carriers)
  claim places_everyone_who_fits(@show, @carriers)
  claim every id in 0..@show.devices.size {
    is_off_air(@carriers, id) == any entry in @left_out { entry.device == id }
  }
  claim every entry in @left_out { explains(@show, @carriers, entry.device, entry.conflicts) }

pub fn Plan.new(
  take show: Show,
  tries: Size = search.default_tries,
  spares_each: Size = spares.default_count,
) -> Plan uses nothing {
  claim if succeeds { identical(result.show, old show) } else { not locks_can_be_kept(old show) }

  // Rule 5 again. Which commentators are on is settled before other equipment is looked at.
  claim if succeeds {
    have_same_commentators(
      old show,
      result.carriers,
      search.placed_first(
        old show,
        Baseline { locked_and_settled: locks.locked_carriers(old show) },
        tries,
      ),
    )
  }

  proposed = search.propose(show, locks.locked_carriers(show), tries)
  Plan.from_proposal(show, proposed, spares_each)
}

// Checks what a search has proposed, and adds the spares. A device that stays where `saved` has it
// keeps its saved spares if it can.
pub fn Plan.from_proposal(
  take show: Show,
  proposed: [Carrier],
  spares_each: Size,
  saved: SavedPlan = SavedPlan {},
) -> Plan {
  claim identical(result.show, old show) and result.carriers == proposed
  claim begins_with(
    result.spares,
    kept_from(old show, proposed, spares_of_those_staying(saved, proposed), spares_each),
  )

  var plan = checked(show, proposed) else panic("the search proposed a plan that breaks a rule")
  chosen = spares.propose(plan.show, plan.carriers, spares_each, saved)
  for index, spare in chosen {
    invariant plan.spares == chosen[..index]

    if not plan.add_spare(spare) { panic("a proposed spare breaks a rule") }
  }

  plan
}

fn checked(take show: Show, proposed: [Carrier]) -> Plan? {
  claim if result is some(plan) { identical(plan.show, old show) and plan.carriers == proposed }
  claim if result is some(plan) { plan.spares.is_empty() }

  var carriers = List<Carrier>()
  for carrier in proposed {
    if not can_join(show, carriers, carrier) { return none }
    carriers.push(carrier)
  }

  for id, device in show.devices {
    if device.lock is some(lock) and not carriers.has(show.carrier(id, lock)) { return none }
  }

  off_air = show.off_air(carriers)
  var left_out = List<LeftOut>()
  for index, id in off_air {
    invariant left_out.size == index
    invariant every at in 0..index {
      left_out[at].device == off_air[at] and is_justified(show, carriers, left_out[at])
    }

    left_out.push(try justify(show, carriers, id))
  }

  prove every id in 0..show.devices.size {
    is_off_air(carriers, id) == any entry in left_out { entry.device == id }
  }

  Plan { show, carriers, left_out }
}

// The conflicts that keep a device off the air, or none if it should have been placed.
fn justify(show: Show, carriers: [Carrier], id: DeviceId) -> LeftOut? {
  proved require has_no_repeats(carriers), is_off_air(carriers, id)
  claim if result is some(entry) { entry.device == id and is_justified(show, carriers, entry) }

  in_the_way = show.in_the_way_of(id, carriers)
  survey = Survey(show, in_the_way, id)
  if not survey.clear.is_empty() { return none }

  proof an_explained_device_has_no_room(show, in_the_way, id, survey.blocked)
  proof an_explanation_still_holds(show, in_the_way, carriers, id, survey.blocked)
  LeftOut { device: id, conflicts: survey.blocked }
}

spec fn is_justified(show: Show, carriers: [Carrier], entry: LeftOut) -> Bool {
  device = show.devices.get(entry.device) else return false

  explains(show, carriers, entry.device, entry.conflicts)
    and not has_room(show, carriers, entry.device)
    and if device.is_commentator {
      not has_room(show, locks_and_commentators(show, carriers), entry.device)
    }
}

fn Plan.add_spare(edit self, spare: Carrier) -> Bool {
  current = carrier_for(@carriers, spare.device) else return false
  if current.frequency == spare.frequency or @show.devices[spare.device].lock is not none {
    return false
  }

  others = all_but(@carriers, spare.device)
  proof switching_off_is_safe(@show, @carriers, others)
  if not can_join(@show, others, spare) { return false }

  @spares.push(spare)
  true
}
