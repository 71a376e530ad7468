import ./samples { commentator, either, locked, microphone, stadium, tuned }
import ./show { Device }

// Whether the check lets the show's first devices go from one set of frequencies to the other.
fn accepts(take devices: List<Device>, before: [Int], after: [Int], moves: Size = 0) -> Bool {
  show = stadium(devices)
  saved = SavedPlan { carriers: tuned(show, before) }
  locked_and_settled =
    Baseline(show, locks.locked_carriers(show), saved.carriers).locked_and_settled
  checked(Plan.from_proposal(show, tuned(show, after), 0), saved, locked_and_settled, moves)
    is not none
}

test "the check refuses to move a settled commentator, even for another" {
  devices = [commentator(500_000, 530_000), commentator(500_000, 500_000)]
  expect accepts(devices, [500_000], [500_000])
  expect not accepts(devices, [500_000], [530_000, 500_000], moves: each(0, 9))
}

test "the check lets a settled device change for a commentator, and for nobody else" {
  guest = either(500_000, 530_000)
  expect accepts([guest, commentator(500_000, 500_000)], [500_000], [530_000, 500_000])
  expect not accepts([guest, microphone(500_000, 500_000)], [500_000], [530_000, 500_000])
}

test "the check counts the other changes against the moves" {
  devices = [microphone(), microphone(), microphone(500_200, 500_200)]
  expect accepts(devices, [500_000, 500_400], [530_000, 547_000, 500_200], moves: 2)
  expect not accepts(devices, [500_000, 500_400], [530_000, 547_000, 500_200], moves: 1)
}

test "the check refuses to move an unsettled device whose frequency has come clear" {
  devices = [microphone(), microphone(), commentator(510_300, 510_300)]
  expect accepts(devices, [510_000, 509_900], [540_000, 509_900, 510_300])
  expect not accepts(devices, [510_000, 509_900], [540_000, 553_000, 510_300])
}

test "a commentator's reason doesn't blame equipment that would have given way" {
  show = stadium([
    locked(500_000),
    locked(501_000),
    commentator(502_000, 530_000),
    microphone(502_200, 502_200),
  ])
  replan = Replan(show, SavedPlan { carriers: [show.carrier(2, 502_000)] })
  expect replan.plan.carriers.size == 4
  expect replan.reasons.map(reason => reason.fault) == [:conflict(:mixing(:third_order(1, 0), 2))]
}
