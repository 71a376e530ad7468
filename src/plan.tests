import random
import ./model
import ./samples {
  Margin, commentator, crowded_show_with_locks, locked, microphone, overfull_booth, stadium,
  tiny_show, tunable, tuned,
}
import ./show { Spacing }

fn placed(show: Show) -> List<(Int, Int)> {
  Plan(show).carriers.map(carrier => (Int(carrier.device), Int(carrier.frequency))).sorted()
}

test "a commentator gets the last frequency, unless it's locked" {
  expect placed(stadium([microphone(500_000, 500_000), commentator(500_000, 500_100)]))
    == [(1, 500_000)]
  expect placed(stadium([commentator(500_000, 500_100), locked(500_000)])) == [(1, 500_000)]
}

test "a show with no devices or no bands has an empty plan" {
  expect placed(stadium([])).is_empty()
  expect placed(Show { ..stadium([microphone()]), bands: [] }).is_empty()
}

test "the check refuses a conflict, a moved lock and a missing lock" {
  show = stadium([locked(500_000), microphone()])
  expect checked(show, tuned(show, [500_000, 501_000])) is not none
  expect checked(show, tuned(show, [500_000, 500_100])) is none
  expect checked(show, tuned(show, [500_025, 501_000])) is none
  expect checked(show, []) is none
}

test "the check refuses a device that's placed twice" {
  show = stadium([microphone()])
  expect checked(show, [show.carrier(0, 500_000), show.carrier(0, each(500_000, 510_000))]) is none
}

test "the check refuses a plan with only the locks, unless nobody else has a single frequency" {
  with_room = stadium([locked(500_000), microphone(500_000, 500_350)])
  expect checked(with_room, tuned(with_room, [500_000])) is none

  full = stadium([locked(500_000), microphone(500_000, 500_325)])
  plan = checked(full, tuned(full, [500_000])) else panic("nobody else fits")
  blocked = Blocked { run: full.devices[1].tuning, conflict: :too_close(0) }
  expect plan.left_out == [LeftOut { device: 1, conflicts: [blocked] }]
}

test "the check refuses a plan that leaves a commentator out for other equipment" {
  show = stadium([
    microphone(500_000, 500_000),
    commentator(500_000, 500_000),
    commentator(500_000, 500_000),
  ])
  expect checked(show, [show.carrier(0, 500_000)]) is none
  expect checked(show, [show.carrier(each(1, 2), 500_000)]) is not none
}

test "the check refuses other equipment that shuts a commentator out by mixing with a lock" {
  show = stadium([locked(500_000), microphone(501_000, 501_000), commentator(502_000, 502_000)])
  expect checked(show, tuned(show, [500_000, 501_000])) is none
  expect placed(show) == [(0, 500_000), (2, 502_000)]
}

test "a plan is clean, keeps its locks, and leaves out nobody who has room" (
  seed: u32,
  band_edge: Margin,
  tries: u8,
) {
  var rng = random.new(seed)
  check_plan(crowded_show_with_locks(edit rng, band_edge), tries)
}

test "placing the others never leaves room for a commentator who is left out" {
  devices = [
    tunable(43, 65, step: 2, area: 0, is_commentator: true),
    tunable(13, 45, step: 2, area: 2),
    tunable(18, 81, step: 3, area: 2, is_commentator: true),
    tunable(11, 62, step: 3, area: 0),
    tunable(5, 50, step: 3, area: 2, is_commentator: true, lock: 23),
    tunable(9, 63, step: 1, area: 0, is_commentator: true),
    tunable(32, 69, step: 1, area: 0, is_commentator: true),
    tunable(31, 69, step: 3, area: 2, is_commentator: true),
  ]
  show = tiny_show(
    devices,
    bands: [(14, 45), (25, 37)],
    occupied: [(42, 42), (3, 8)],
    neighbors: [(0, 1), (0, 3), (1, 3)],
    spacing: Spacing { transmitter: 5, occupied: 1, third_order: 1, fifth_order: 3, three_way: 0 },
  )
  check_plan(show, 2)
}

test "in overfull booths, placing the others leaves no room for a commentator who is left out" {
  var rng = random.new(each(0..100))
  check_plan(overfull_booth(edit rng), 5)
}

fn check_plan(show: Show, tries: Size) {
  carriers = Plan(show, tries).carriers
  expect model.is_clean(show, carriers)

  with_priority = model.with_priority(show, carriers)
  for id, device in show.devices {
    if device.lock is some(lock) { expect carriers.has(model.at(show, id, lock)) }
    if carriers.any(carrier => carrier.device == id) { continue }

    expect model.clear_frequencies(show, carriers, id).is_empty()
    if device.is_commentator {
      expect model.clear_frequencies(show, with_priority, id).is_empty()
    }
  }
}

test "the check refuses a spare that conflicts, changes nothing, or is for the wrong device" {
  show = stadium([locked(500_000), microphone(), microphone(501_000, 501_000)])
  var plan = checked(show, tuned(show, [500_000, 501_000])) else panic("that plan is sound")

  expect not plan.add_spare(show.carrier(1, 500_100))
  expect not plan.add_spare(show.carrier(1, 501_000))
  expect not plan.add_spare(show.carrier(0, 510_000))
  expect not plan.add_spare(show.carrier(2, each(501_000, 510_000)))
  expect plan.add_spare(show.carrier(1, 510_000))
  expect plan.spares == [show.carrier(1, 510_000)]
}

test "a device's kind makes no difference to the plan" (seed: u32) {
  var rng = random.new(seed)
  var show = crowded_show_with_locks(edit rng)
  before = Plan(show, 20)
  for edit device in show.devices {
    device.kind = if device.kind is :earpiece { :microphone } else { :earpiece }
  }

  after = Plan(show, 20)
  expect (after.carriers, after.spares, after.left_out)
    == (before.carriers, before.spares, before.left_out)
}
