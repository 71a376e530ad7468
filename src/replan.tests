import random
import ./model { is_apart }
import ./samples {
  Margin, commentator, crowded_show_with_locks, either, locked, microphone, stadium, stale_plan,
  stale_spares, tuned,
}
import ./saved_file
import ./show { Device }

// Whether the check lets the show's first devices go from one set of frequencies to the other.
fn accepts(take devices: List<Device>, before: [Int], after: [Int], moves: Size = 0) -> Bool {
  show = stadium(devices)
  saved = SavedPlan { carriers: tuned(show, before) }
  locked_and_settled =
    Baseline(show, locks.locked_carriers(show), saved.carriers).locked_and_settled
  checked(Plan.from_proposal(show, tuned(show, after), 0), saved, locked_and_settled, moves)
    is not none
}

test "the check refuses to move a settled commentator, even for another" {
  devices = [commentator(500_000, 530_000), commentator(500_000, 500_000)]
  expect accepts(devices, [500_000], [500_000])
  expect not accepts(devices, [500_000], [530_000, 500_000], moves: each(0, 9))
}

test "the check lets a settled device change for a commentator, and for nobody else" {
  guest = either(500_000, 530_000)
  expect accepts([guest, commentator(500_000, 500_000)], [500_000], [530_000, 500_000])
  expect not accepts([guest, microphone(500_000, 500_000)], [500_000], [530_000, 500_000])
}

test "the check counts the other changes against the moves" {
  devices = [microphone(), microphone(), microphone(500_200, 500_200)]
  expect accepts(devices, [500_000, 500_400], [530_000, 547_000, 500_200], moves: 2)
  expect not accepts(devices, [500_000, 500_400], [530_000, 547_000, 500_200], moves: 1)
}

test "the check refuses to move an unsettled device whose frequency has come clear" {
  devices = [microphone(), microphone(), commentator(510_300, 510_300)]
  expect accepts(devices, [510_000, 509_900], [540_000, 509_900, 510_300])
  expect not accepts(devices, [510_000, 509_900], [540_000, 553_000, 510_300])
}

test "a device that's retuned gets new spares, though its saved ones would work" {
  show = stadium([microphone(500_000, 520_000)])
  for (was, spare) in [(500_000, 507_000), (590_000, 520_000)] {
    saved = SavedPlan { carriers: tuned(show, [was]), spares: tuned(show, [507_000]) }
    plan = Replan(show, saved, ReplanOptions { spares_each: 1 }).plan
    expect (plan.carriers, plan.spares) == (tuned(show, [500_000]), tuned(show, [spare]))
  }
}

test "a commentator's reason doesn't blame equipment that would have given way" {
  show = stadium([
    locked(500_000),
    locked(501_000),
    commentator(502_000, 530_000),
    microphone(502_200, 502_200),
  ])
  replan = Replan(show, SavedPlan { carriers: [show.carrier(2, 502_000)] })
  expect replan.plan.carriers.size == 4
  expect replan.reasons.map(reason => reason.fault) == [:conflict(:mixing(:third_order(1, 0), 2))]
}

fn spares_of(plan: Plan, id: Int) -> List<Carrier> {
  plan.spares.filter(spare => spare.device == id)
}

test "the model's saved spares come first, then new ones, and no frequency changes for them" (
  seed: u32,
  band_edge: Margin,
) {
  var rng = random.new(seed)
  show = crowded_show_with_locks(edit rng, band_edge)
  saved = stale_plan(show, edit rng)
  saved_spares = stale_spares(show, saved, edit rng)
  (moves, wanted) = (rng.below(2), rng.below(6))
  options = ReplanOptions { moves, tries: 20, spares_each: wanted }
  replan = Replan(show, SavedPlan { carriers: saved, spares: saved_spares }, options)
  plan = replan.plan

  plain = Replan(show, SavedPlan { carriers: saved }, options)
  expect (plan.carriers, plan.left_out, replan.reasons)
    == (plain.plan.carriers, plain.plan.left_out, plain.reasons)

  all_kept = plan.carriers.flat_map(
    carrier => model.kept_spares(show, plan.carriers, carrier, saved, saved_spares, wanted)
  )
  if all_kept.is_empty() { expect plan.spares == plain.plan.spares }
  for carrier in plan.carriers { check_spares(plan, carrier, all_kept, wanted) }
}

fn check_spares(plan: Plan, carrier: Carrier, all_kept: [Carrier], wanted: Int) {
  show = plan.show
  listed = spares_of(plan, carrier.device)
  if show.devices[carrier.device].lock is not none {
    expect listed.is_empty()
    return
  }

  kept = all_kept.filter(spare => spare.device == carrier.device)
  expect listed.first_items(kept.size) == kept

  others = plan.carriers.filter(other => other != carrier)
  var room = model.clear_frequencies(show, others, carrier.device)
  room.retain(frequency => is_apart(show, frequency, kept + [carrier]))
  expect listed.size == min(wanted, kept.size + model.most_apart(room, show.spacing.transmitter))

  for spare in listed[kept.size..] {
    expect room.has(spare.frequency)

    // With nothing left to choose after it, a new spare is only shared if it has to be.
    kept_nearby = all_kept.filter(other => model.hears(show, other, spare))
    if spare == listed.last() and not is_apart(show, spare.frequency, kept_nearby) {
      nearby = plan.spares.filter(other => model.hears(show, other, spare))
      expect not room.any(frequency => is_apart(show, frequency, nearby))
    }

    room.retain(frequency => is_apart(show, frequency, [spare]))
  }
}

test "an unchanged show lists the same spares, from the file of its own plan or replan" (
  seed: u32,
  band_edge: Margin,
) {
  var rng = random.new(seed)
  show = crowded_show_with_locks(edit rng, band_edge)
  stale = stale_plan(show, edit rng)
  wanted = rng.below(10)
  options = ReplanOptions { moves: rng.below(2), tries: 20, spares_each: wanted }
  replan = Replan(
    show,
    SavedPlan { carriers: stale, spares: stale_spares(show, stale, edit rng) },
    options,
  )

  for before in [Plan(show, 20, wanted), replan.plan] {
    saved = saved_file.parse_for(show, saved_file.render(show, before.carriers, before.spares))
    after = Replan(show, saved, ReplanOptions { tries: rng.below(20), spares_each: wanted }).plan
    for id in 0..show.devices.size { expect spares_of(after, id) == spares_of(before, id) }
  }
}
