// A plan that was made from a saved one. Its claims are rules 7, 8, 11 and 12 in NOTES.md, and
// like those on Plan, they hold whatever the search does.
import ./baseline { Baseline }
import ./faults { Fault, find_fault }
import ./locks
import ./plan { Plan }
import ./rules {
  a_fault_still_holds, begins_with, kept_from, changes_for_no_commentator,
  changes_nothing_needlessly, has_no_repeats, leaves_unlocked, have_same_commentators,
  is_real_fault, is_sound, keeps_settled_commentators, locks_can_be_kept, locked_and_settled_in,
  spares_of_those_staying, without,
}
import ./saved_plan { SavedPlan }
import ./search
import ./show { Carrier, DeviceId, Show, all_but }
import ./soundness { optional_changes }
import ./spares

// Why an unlocked device left its saved frequency.
pub data Reason { was: Carrier, fault: Fault }

pub data ReplanOptions {
  moves: Size = 0,
  tries: Size = search.default_tries,
  spares_each: Size = spares.default_count,
}

pub type Replan {
  pub readonly plan: Plan,
  pub readonly saved: SavedPlan,
  pub readonly reasons: List<Reason>,
}
  claim changes_nothing_needlessly(@plan.show, @saved.carriers, @plan.carriers)
  claim every was in @saved.carriers {
    if leaves_unlocked(@plan.show, @plan.carriers, was) {
      any reason in @reasons { reason.was == was }
    }
  }
  claim every reason in @reasons {
    is_real_fault(@plan.show, without(@plan.carriers, reason.was.device), reason.was, reason.fault)
  }

pub fn Replan.new(show: Show, saved: SavedPlan, options: ReplanOptions = ReplanOptions {}) -> Replan
    uses nothing {
  claim if succeeds {
    identical(result.plan.show, show) and result.saved == saved
  } else {
    not locks_can_be_kept(show)
  }

  claim if succeeds {
    keeps_settled_commentators(
      show,
      locked_and_settled_in(show, locks.locked_carriers(show), saved.carriers),
      result.plan.carriers,
    )
  }

  claim if succeeds {
    changes_for_no_commentator(
      show,
      locked_and_settled_in(show, locks.locked_carriers(show), saved.carriers),
      result.plan.carriers,
    ) <= options.moves
  }

  // Rule 5, as for a fresh plan.
  claim if succeeds {
    have_same_commentators(
      show,
      result.plan.carriers,
      search.placed_first(
        show,
        Baseline(show, locks.locked_carriers(show), saved.carriers),
        options.tries,
      ),
    )
  }

  // Rule 11. The frequencies come from a search that's never given the saved spares.
  claim if succeeds {
    result.plan.carriers == search.propose_again(
      show,
      Baseline(show, locks.locked_carriers(show), saved.carriers),
      options.moves,
      options.tries,
    )
  }

  // A device that stays lists its saved spares first, in their order, as far as it can keep them.
  claim if succeeds {
    saved_spares = spares_of_those_staying(saved, result.plan.carriers)
    begins_with(
      result.plan.spares,
      kept_from(show, result.plan.carriers, saved_spares, options.spares_each),
    )
  }

  baseline = Baseline(show, locks.locked_carriers(show), saved.carriers)
  proposed = search.propose_again(show, baseline, options.moves, options.tries)
  plan = Plan.from_proposal(show, proposed, options.spares_each, saved)
  checked(plan, saved, baseline.locked_and_settled, options.moves)
    else panic("the search proposed a change that breaks a rule")
}

// Rule 12. The saved spares that are no longer on the sheet of a device that stays, each once, in
// the saved order.
pub fn Replan.spares_to_erase(self, id: DeviceId) -> List<Carrier> {
  claim every spare: Carrier {
    result.has(spare)
      == (spare.device == id
        and spares_of_those_staying(@saved, @plan.carriers).has(spare)
        and not @plan.carriers.has(spare)
        and not @plan.spares.has(spare))
  }

  var gone = List<Carrier>()
  if not @saved.stays(id, @plan.carriers) { return gone }

  for spare in @saved.spares {
    if spare.device == id and not @plan.carriers.has(spare) and not @plan.spares.has(spare) {
      gone.push_unique(spare)
    }
  }

  gone
}

fn checked(
  take plan: Plan,
  saved: SavedPlan,
  locked_and_settled: [Carrier],
  moves: Size,
) -> Replan? {
  claim if result is some(replan) {
    identical(replan.plan, old plan)
      and replan.saved == saved
      and keeps_settled_commentators(replan.plan.show, locked_and_settled, replan.plan.carriers)
      and changes_for_no_commentator(replan.plan.show, locked_and_settled, replan.plan.carriers)
        <= moves
  }

  show = plan.show
  for was in locked_and_settled {
    if show.devices[was.device].is_commentator and not plan.carriers.has(was) { return none }
  }

  if optional_changes(show, locked_and_settled, plan.carriers) > moves { return none }

  var reasons = List<Reason>()
  for was in saved.carriers {
    if show.devices[was.device].lock is not none or plan.carriers.has(was) { continue }
    reasons.push(Reason { was, fault: try justify(show, plan.carriers, was) })
  }

  Replan { plan, saved, reasons }
}

// What keeps a device off its saved frequency, or none if it should have stayed.
fn justify(show: Show, carriers: [Carrier], was: Carrier) -> Fault? {
  proved require has_no_repeats(carriers)
  claim if result is some(fault) {
    is_real_fault(show, without(carriers, was.device), was, fault)
      and not is_sound(show, without(carriers, was.device) + [was])
  }

  others = all_but(carriers, was.device)
  in_the_way = show.in_the_way_of(was.device, others)
  fault = try find_fault(show, in_the_way, was)
  proof a_fault_still_holds(show, in_the_way, others, was, fault)
  fault
}
