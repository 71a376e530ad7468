import random
import ./baseline { Baseline }
import ./locks { locked_carriers }
import ./model
import ./samples {
  Margin, coarse_booth, commentator, crowded_show_with_locks, either, locked, microphone, stadium,
  stale_plan, tunable, tuned,
}
import ./show { Carrier, Device, Show, Spacing }

fn replanned(show: Show, saved: [Carrier], tries: Size, moves: Size = 0) -> List<Carrier> {
  propose_again(show, Baseline(show, locked_carriers(show), saved), moves, tries)
}

// Each device's new frequency, where `saved` has the old ones. 0 stands for off.
fn outcome(
  take devices: List<Device>,
  saved: [Int],
  tries: Size = default_tries,
  moves: Size = 0,
) -> List<Int> {
  show = stadium(devices)
  var before = List<Carrier>()
  for id, frequency in saved {
    if frequency > 0 { before.push(show.carrier(id, frequency)) }
  }

  on_air = replanned(show, before, tries, moves)
  List.filled_by(
    show.devices.size,
    id => on_air.first_where(now => now.device == id)?.frequency else 0,
  )
}

test "a commentator avoids a settled device, even with no tries" {
  devices = [either(510_000, 547_000), either(510_000, 520_000, is_commentator: true)]
  expect outcome(devices, [510_000, 500_000], tries: 0) == [510_000, 520_000]
}

test "other equipment gives way, and is retuned if there's room" {
  lead = commentator(510_000, 510_000)
  expect outcome([either(510_000, 547_000), lead], [510_000]) == [547_000, 510_000]
  expect outcome([either(510_000, 510_000), lead], [510_000]) == [0, 510_000]
}

test "a settled commentator doesn't move, even for another commentator" {
  devices = [commentator(500_000, 500_000), commentator(500_000, 530_000)]
  expect outcome(devices, [0, 500_000]) == [0, 500_000]
}

test "of two of equal rank, the one that was on the air wins" {
  device = Device { ..microphone(500_000, 500_000), is_commentator: each(false, true) }
  expect outcome([device, device, device], [0, 590_000]) == [0, 500_000, 0]
}

test "a device that gave way is retuned ahead of one whose own frequency failed" {
  devices = [either(547_000, 547_000), either(510_000, 547_000), commentator(510_000, 510_000)]
  expect outcome(devices, [590_000, 510_000]) == [0, 547_000, 510_000]
}

test "a device that wasn't settled keeps its frequency once its rival has given way" {
  devices = [microphone(509_900, 530_000), microphone(), commentator(510_300, 510_300)]
  expect outcome(devices, [510_000, 509_900])[1] == 509_900
}

test "a commentator that needs a frequency still moves over for other equipment" {
  devices = [
    either(510_000, 547_000),
    commentator(510_000, 510_000),
    either(551_000, 590_000, is_commentator: true),
    microphone(551_000, 551_000),
  ]
  expect outcome(devices, [510_000]) == [547_000, 510_000, 590_000, 551_000]
}

test "a commentator disturbs one device rather than two" {
  devices = [
    microphone(),
    microphone(),
    microphone(),
    either(510_000, 553_000, is_commentator: true),
  ]
  expect outcome(devices, [509_800, 510_200, 553_000]) is [509_800, 510_200, _, 553_000]
}

test "one device gives way rather than two that each mix with it" {
  devices = [microphone(), microphone(), microphone(), commentator(502_000, 502_000)]
  after = outcome(devices, [501_000, 499_000, 504_000])
  expect after[1..] == [499_000, 504_000, 502_000] and after[0] > 0
  expect outcome(devices, [501_000, 499_000, 504_000], tries: 0)[0] == 501_000
}

test "a device that can be retuned gives way rather than one that would be switched off" {
  devices = [
    either(510_000, 510_000),
    either(520_000, 547_000),
    either(510_000, 520_000, is_commentator: true),
  ]
  expect outcome(devices, [510_000, 520_000]) == [510_000, 547_000, 520_000]
}

test "two devices are retuned rather than one switched off" {
  lead = either(500_000, 520_000, is_commentator: true)
  devices = [microphone(500_000, 500_000), microphone(), microphone(), lead]
  after = outcome(devices, [500_000, 519_800, 520_200])
  expect after is [500_000, _, _, 520_000] and not after.has(0)
}

test "commentators trade frequencies to spare a settled device" {
  devices = [
    microphone(),
    either(500_000, 547_000, is_commentator: true),
    either(500_000, 510_000, is_commentator: true),
  ]
  expect outcome(devices, [510_000]) == [510_000, 547_000, 500_000]
}

test "a chain of settled devices moves only if there are moves for all of it" {
  devices = [either(500_000, 500_000), either(500_000, 510_000), either(510_000, 547_000)]
  expect outcome(devices, [0, 500_000, 510_000], moves: each(0, 1)) == [0, 500_000, 510_000]
  expect outcome(devices, [0, 500_000, 510_000], moves: each(2, 1000))
    == [500_000, 510_000, 547_000]
}

test "a device gives up its own frequency if it only fits on another" {
  devices = [either(500_400, 501_000), either(500_400, 500_600), commentator(501_600, 501_600)]
  expect outcome(devices, [500_400, 500_400, 501_600], moves: 1) == [501_000, 500_600, 501_600]
}

test "moves clear a frequency that three of forty devices block" {
  // Three areas that can't hear each other share a frequency, and the fourth hears them all.
  var show = stadium(List.filled_by(40, id => microphone(area: id % 3)))
  show.neighbors = Set.of([(0, 3), (1, 3), (2, 3)])
  show.spacing = Spacing { ..show.spacing, third_order: 0, fifth_order: 0, three_way: 0 }
  saved = tuned(show, List.filled_by(40, id => 500_000 + 1000 * (id / 3)))
  show.devices.push(microphone(505_000, 505_000, area: 3))

  expect replanned(show, saved, 50, moves: 2).size == 40
  expect replanned(show, saved, 50, moves: 3).size == 41
}

test "the one move goes to the device that was on the air" {
  devices = [
    either(500_000, 500_000),
    either(500_000, 511_000),
    either(547_000, 547_000),
    either(547_000, 590_000),
  ]
  expect outcome(devices, [0, 500_000, 600_000, 547_000], moves: 1)
    == [0, 500_000, 547_000, 590_000]
}

test "moves keep a new device on, even where it keeps out one that was on the air" {
  // The second was on a frequency that's now a television channel.
  (reporter, coach) = (either(500_000, 510_000), either(500_000, 570_000))
  expect outcome([reporter, coach], [500_000, 570_000], moves: 1) == [510_000, 500_000]
  expect outcome([reporter, coach, either(510_000, 510_000)], [500_000, 570_000], moves: 5)
    == [500_000, 0, 510_000]
}

test "two moves aren't spent where one would do" {
  settled = List.filled(4, microphone())
  devices = settled + [either(500_000, 553_000), either(591_000, 591_000)]
  after = outcome(devices, [499_800, 500_200, 553_000, 591_000], moves: 2)
  expect after is [499_800, 500_200, _, _, 553_000, 591_000]
}

fn generated_show(edit rng: random.Rng, band_edge: Margin) -> Show {
  if rng.chance(0.5) {
    crowded_show_with_locks(edit rng, band_edge)
  } else {
    coarse_booth(edit rng)
  }
}

test "a replan is clean, ranks are respected, and settled devices change only for commentators" (
  seed: u32,
  band_edge: Margin,
  tries: u8,
) {
  var rng = random.new(seed)
  for _ in 0..4 {
    show = generated_show(edit rng, band_edge)
    saved = stale_plan(show, edit rng)
    on_air = replanned(show, saved, tries)
    check_replan(show, saved, on_air)
    expect changes_for_no_commentator(show, saved, on_air) == 0
  }
}

test "moves only add devices, and no more are spent than were given" (seed: u32, tries: u8) {
  var rng = random.new(seed)
  for _ in 0..4 {
    show = generated_show(edit rng, 0)
    saved = stale_plan(show, edit rng)
    moves = 1 + rng.below(3)
    (plain, moved) = (replanned(show, saved, tries), replanned(show, saved, tries, moves))

    check_replan(show, saved, moved)
    expect changes_for_no_commentator(show, saved, moved) <= moves
    expect model.settled(show, saved).count(was => plain.has(was) and not moved.has(was)) <= moves
    expect moved == plain or moved.size > plain.size
    expect plain.all(carrier => is_on(moved, carrier.device))
    expect commentators_in(show, moved) == commentators_in(show, plain)
  }
}

fn is_on(on_air: [Carrier], id: Int) -> Bool { on_air.any(carrier => carrier.device == id) }

fn without(on_air: [Carrier], id: Int) -> List<Carrier> {
  on_air.filter(carrier => carrier.device != id)
}

fn check_replan(show: Show, saved: [Carrier], on_air: [Carrier]) {
  expect model.is_clean(show, on_air)
  settled = model.settled(show, saved)
  expect model.with_priority(show, settled).all(carrier => on_air.has(carrier))

  for id, device in show.devices {
    if device.lock is some(lock) {
      expect on_air.has(model.at(show, id, lock))
      continue
    }

    if saved.first_where(was => was.device == id) is some(was) and not on_air.has(was) {
      expect not model.is_clean(show, without(on_air, id) + [was])
    }

    if not is_on(on_air, id) {
      expect not has_room_beside_its_equals(show, saved, on_air, id)
    } else if device.is_commentator and not is_on(settled, id) {
      check_commentator_is_considerate(show, saved, on_air, id)
    }
  }
}

// Whether a device would fit if all those that it beats were switched off.
fn has_room_beside_its_equals(show: Show, saved: [Carrier], on_air: [Carrier], id: Int) -> Bool {
  settled = model.settled(show, saved)
  own = standing(show, saved, settled, id)
  rest = on_air.filter(other => standing(show, saved, settled, other.device) >= own)
  not model.clear_frequencies(show, rest, id).is_empty()
}

fn standing(show: Show, saved: [Carrier], settled: [Carrier], id: Int) -> List<Bool> {
  device = show.devices[id]
  [
    device.lock is not none,
    device.is_commentator,
    is_on(saved, id),
    not device.is_commentator and is_on(settled, id),
  ]
}

// Unless it would leave room for a commentator who is left out, which rule 5 forbids.
fn check_commentator_is_considerate(show: Show, saved: [Carrier], on_air: [Carrier], id: Int) {
  others = without(model.with_priority(show, on_air), id)
  beside = others + model.settled(show, saved).filter(carrier => not others.has(carrier))
  harmless = model.dial(show, id)
    .map(frequency => model.at(show, id, frequency))
    .filter(
      carrier => model.is_clean(show, [carrier])
        and not model.has_a_part_in_a_clash(show, beside, carrier)
    )
  if harmless.any(carrier => on_air.has(carrier)) { return }

  left_out = List
    .filled_by(show.devices.size, other => other)
    .filter(other => show.devices[other].is_commentator and not is_on(on_air, other))
  expect harmless.all(
    moved => left_out.any(other => has_room_beside_its_equals(show, saved, others + [moved], other))
  )
}

// Counts the settled devices that changed, though the commentators would have let them stay.
fn changes_for_no_commentator(show: Show, saved: [Carrier], on_air: [Carrier]) -> Int {
  settled = model.settled(show, saved)
  priority = model.with_priority(show, on_air)
  staying = on_air.filter(carrier => priority.has(carrier) or settled.has(carrier))
  settled.count(was => not on_air.has(was) and model.is_clean(show, staying + [was]))
}

test "replanning an unchanged show from its own plan changes nothing" (
  seed: u32,
  tries: u8,
  later_tries: u8,
) {
  var rng = random.new(seed)
  show = generated_show(edit rng, 0)
  fresh = propose(show, locked_carriers(show), tries)
  for plan in [fresh, replanned(show, stale_plan(show, edit rng), tries)] {
    saved = plan.sorted_by(carrier => carrier.device)
    expect replanned(show, saved, later_tries).sorted_by(carrier => carrier.device) == saved
  }
}

test "from one saved plan, other unlocked equipment never changes which commentators are placed" (
  seed: u32,
  tries: u8,
) {
  var rng = random.new(seed)
  var show = generated_show(edit rng, 0)
  var saved = stale_plan(show, edit rng)
  at_first = commentators_in(show, replanned(show, saved, tries))

  for id in reverse 0..show.devices.size {
    if show.devices[id].is_commentator or show.devices[id].lock is not none { continue }
    _ = show.devices.remove(id)
    saved = without(saved, id)
    for edit carrier in saved {
      if carrier.device > id { carrier.device -= 1 }
    }

    expect commentators_in(show, replanned(show, saved, tries)) == at_first
  }
}

fn switched_off(saved: [Carrier], on_air: [Carrier]) -> Int {
  saved.count(was => not is_on(on_air, was.device))
}

// Equipment with few frequencies, and a new commentator whose two are each beside a saved one.
fn cornered_commentator(edit rng: random.Rng) -> (Show, List<Carrier>) {
  var show = stadium(List.filled_by(3 + rng.below(4), _ => {
    low = 500_000 + 200 * rng.below(20)
    step = 200 * (2 + rng.below(40))
    Device { ..microphone(low, low + step * rng.below(3), area: rng.below(2)), step }
  }))

  saved = stale_plan(show, edit rng)

  beside = rng.sample(saved, 2).map(was => was.frequency + 200 * rng.between(-1, 1)).sorted()
  if beside is [low, high] { show.devices.push(either(low, high, is_commentator: true)) }
  (show, saved)
}

// The search doesn't promise the best plan, so this measures it on a fixed set of shows.
test "on small shows, a commentator who has to disturb someone switches off as few as any plan" {
  set_time_limit(120s)
  var rng = random.new(each(0..200))
  (show, saved) = cornered_commentator(edit rng)
  on_air = replanned(show, saved, default_tries)
  if model.settled(show, saved).all(was => on_air.has(was)) { return }

  fewer = clean_plans(show, [], 0).filter(plan => {
    switched_off(saved, plan) < switched_off(saved, on_air)
      and commentators_in(show, plan) == commentators_in(show, on_air)
  })

  expect fewer.all(plan => changes_for_no_commentator(show, saved, plan) > 0)
}

test "any number of devices are retuned rather than one switched off" {
  // Areas that can't hear each other share the commentator's second frequency.
  count = each(2, 5, 12)
  var show = stadium(List.filled_by(count, id => microphone(area: 1 + id)))
  show.neighbors = Set.of(List.filled_by(count, id => (Size(0), Size(1 + id))))
  show.devices.append([
    microphone(500_000, 500_000),
    either(500_000, 520_000, is_commentator: true),
  ])
  saved = tuned(show, List.filled(count, 520_000) + [500_000])
  expect replanned(show, saved, default_tries).size == count + 2
}

test "with the same commentators on, tries never switch more devices off" (seed: u32, tries: u8) {
  var rng = random.new(seed)
  for _ in 0..4 {
    show = generated_show(edit rng, 0)
    check_tries_lose_nobody(show, stale_plan(show, edit rng), tries)
    (cornered, saved) = cornered_commentator(edit rng)
    check_tries_lose_nobody(cornered, saved, tries)
  }
}

test "where the stages' tries would switch more devices off, the plan with no tries is taken" {
  show = stadium([
    tunable(502_000, 507_200, step: 2600, area: 0),
    tunable(503_200, 505_600, step: 1200, area: 0),
    tunable(503_400, 504_600, step: 1200, area: 1),
    tunable(501_800, 503_600, step: 1800, area: 0),
    tunable(503_800, 503_800, step: 6800, area: 0),
    tunable(502_800, 510_400, step: 3800, area: 0),
    either(503_400, 507_200, is_commentator: true),
  ])
  saved = tuned(show, [507_200, 508_400, 507_200, 503_600, 517_200])
  check_falls_back(show, saved)
}

test "the plan with no tries is also taken where the equipment is mostly in another area" {
  show = stadium([
    tunable(501_800, 508_600, step: 6800, area: 1),
    tunable(501_200, 506_800, step: 5600, area: 1),
    tunable(502_600, 509_400, step: 3400, area: 1),
    tunable(500_000, 504_800, step: 4800, area: 0),
    tunable(500_800, 504_000, step: 1600, area: 1),
    either(500_800, 506_600, is_commentator: true),
  ])
  saved = tuned(show, [515_400, 506_800, 506_000, 511_600, 500_800])
  check_falls_back(show, saved)
}

fn check_falls_back(show: Show, saved: [Carrier]) {
  untried = replanned(show, saved, 0)
  staged = run_stages(show, Baseline(show, [], saved), 40).on_air
  expect switched_off(saved, staged) > switched_off(saved, untried)
  expect replanned(show, saved, 40) == untried
}

fn check_tries_lose_nobody(show: Show, saved: [Carrier], tries: Size) {
  (tried, untried) = (replanned(show, saved, tries), replanned(show, saved, 0))
  if commentators_in(show, tried) == commentators_in(show, untried) {
    expect switched_off(saved, tried) <= switched_off(saved, untried)
  }
}

test "a lock never gives way to keep a device on the air" {
  lead = either(500_000, 520_000, is_commentator: true)
  expect outcome([microphone(500_000, 500_000), locked(520_000), lead], [500_000])
    == [0, 520_000, 500_000]
}
