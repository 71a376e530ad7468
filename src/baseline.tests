import random
import ./locks { locked_carriers }
import ./model
import ./samples {
  Margin, commentator, crowded_show_with_locks, locked, microphone, stadium, stale_plan, tuned,
}

fn ranks(show: Show, saved: [Carrier]) -> List<Rank> {
  baseline = Baseline(show, locked_carriers(show), saved)
  List.filled_by(show.devices.size, id => baseline.rank(show, id))
}

test "of saved frequencies that clash, a commentator's is settled, or else the first in the show" {
  lead = commentator(470_000, 608_000)
  show =
    stadium([microphone(), microphone(), microphone(), lead, locked(520_000), lead, microphone()])
  saved = tuned(show, [500_000, 540_100, 540_000, 500_100, 533_000])

  expect Baseline(show, locked_carriers(show), saved).locked_and_settled
    == [show.carrier(4, 520_000), saved[3], saved[1]]
  expect ranks(show, saved)
    == [:saved, :settled, :saved, :saved_commentator, :locked, :commentator, :other]
}

test "the settled devices are the model's" (seed: u32, band_edge: Margin) {
  var rng = random.new(seed)
  show = crowded_show_with_locks(edit rng, band_edge)
  saved = stale_plan(show, edit rng)
  locks = locked_carriers(show)
  expect Baseline(show, locks, saved).locked_and_settled == locks + model.settled(show, saved)
}
