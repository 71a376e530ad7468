import ./locks { locked_carriers }
import ./model
import ./samples {
  Margin, commentator, crowded_show, crowded_show_with_locks, microphone, overfull_booth, stadium,
  tiny_show, tunable,
}
import ./show { Band, Device, Spacing }

test "a commentator moves over for a device with only one frequency" {
  show = stadium([commentator(500_000, 501_000), microphone(500_000, 500_000)])
  expect propose(show, [], 0).size == 1
  expect propose(show, [], default_tries).size == 2
}

test "a commentator isn't traded for two other devices" {
  show = stadium([
    microphone(499_800, 499_800),
    microphone(500_200, 500_200),
    commentator(500_000, 500_000),
  ])
  expect propose(show, [], default_tries) == [show.carrier(2, 500_000)]
}

test "other unlocked equipment never changes which commentators are placed" (
  seed: u32,
  band_edge: Margin,
) {
  var rng = random.new(seed)
  crowded = crowded_show_with_locks(edit rng, band_edge)
  check_same_commentators(crowded, 50, random_guests(crowded, edit rng))
  booth = overfull_booth(edit rng)
  check_same_commentators(booth, rng.below(20), random_guests(booth, edit rng))
}

fn random_guests(show: Show, edit rng: random.Rng) -> List<(Device, Int)> {
  staying = show.devices.filter(device => device.is_commentator or device.lock is not none)
  var guests = List<(Device, Int)>()
  for index, rival in rng.sample(staying, 3) {
    guests.push((rival, rng.below(staying.size + index + 1)))
  }

  guests
}

test "two commentators in a crowded show aren't swapped for other equipment" {
  devices = [
    tunable(44, 85, step: 3, area: 3),
    tunable(40, 41, step: 2, area: 2, is_commentator: true),
    tunable(34, 58, step: 1, area: 1, is_commentator: true),
    tunable(41, 101, step: 1, area: 1, is_commentator: true),
    tunable(1, 59, step: 2, area: 1),
    tunable(22, 88, step: 2, area: 2),
  ]
  show = tiny_show(
    devices,
    bands: [(20, 105), (40, 78), (39, 81), (1, 111)],
    occupied: [],
    neighbors: [(0, 1), (0, 2), (1, 2), (0, 3)],
    spacing: Spacing { transmitter: 4, occupied: 0, third_order: 1, fifth_order: 1, three_way: 2 },
  )
  check_same_commentators(show, 50, [(devices[1], 1), (devices[3], 4), (devices[2], 1)])
}

// Here the commentators once got a second round of tries, but only when nobody else was waiting.
test "commentators get as many tries with other equipment as without it" {
  devices = [
    tunable(22, 29, step: 2, area: 1, is_commentator: true),
    tunable(33, 76, step: 2, area: 1, is_commentator: true),
    tunable(17, 71, step: 2, area: 0, is_commentator: true),
    tunable(25, 87, step: 1, area: 0, is_commentator: true),
    tunable(50, 90, step: 3, area: 3),
    tunable(42, 102, step: 3, area: 0, is_commentator: true),
    tunable(35, 56, step: 3, area: 0),
    tunable(10, 59, step: 3, area: 1, is_commentator: true),
    tunable(1, 66, step: 1, area: 1, is_commentator: true),
    tunable(38, 53, step: 1, area: 0, is_commentator: true),
  ]
  show = tiny_show(
    devices,
    bands: [(25, 27), (8, 109), (17, 133)],
    occupied: [(16, 19), (11, 15)],
    neighbors: [(0, 1), (1, 2), (2, 3)],
    spacing: Spacing { transmitter: 6, occupied: 3, third_order: 3, fifth_order: 3, three_way: 2 },
  )
  check_same_commentators(show, 50, [(devices[1], 8), (devices[0], 6), (devices[8], 2)])
}

test "a second guest doesn't cost a commentator the place that they had beside the first" {
  booth = List.filled(10, commentator(470_000, 475_200))
  guest = microphone(470_000, 475_200)
  var show = stadium(booth + [guest])
  show.spacing.fifth_order = 50

  before = commentators_placed(show, default_tries)
  show.devices.push(guest)
  expect commentators_placed(show, default_tries) == before
}

// Deletes the other unlocked devices one at a time, and then adds `guests`. Each of those is the
// device whose dial it competes for, and where it goes in the list.
fn check_same_commentators(take show: Show, tries: Size, guests: [(Device, Int)]) {
  at_first = commentators_placed(show, tries)

  for id in reverse 0..show.devices.size {
    if show.devices[id].is_commentator or show.devices[id].lock is not none { continue }
    _ = show.devices.remove(id)
    expect commentators_placed(show, tries) == at_first
  }

  for (rival, position) in guests {
    guest = Device { ..rival, is_commentator: false, lock: none }
    show.devices.insert(position, guest)
    expect commentators_placed(show, tries) == at_first
  }
}

fn commentators_placed(show: Show, tries: Size) -> List<Bool> {
  commentators_in(show, propose(show, locked_carriers(show), tries))
}

// Whether each commentator's device is on the air, in the show's order.
fn commentators_in(show: Show, on_air: [Carrier]) -> List<Bool> {
  var placed = List<Bool>()
  for id, device in show.devices {
    if device.is_commentator { placed.push(on_air.any(carrier => carrier.device == id)) }
  }

  placed
}

// Every clean plan that adds only devices from `next` on.
fn clean_plans(show: Show, on_air: [Carrier], next: Int) -> List<List<Carrier>> {
  if next == show.devices.size { return [on_air] }

  var plans = clean_plans(show, on_air, next + 1)
  for frequency in model.clear_frequencies(show, on_air, next) {
    plans.append(clean_plans(show, on_air + [model.at(show, next, frequency)], next + 1))
  }

  plans
}

// The search doesn't promise the best plan, so this measures it on a fixed set of shows.
test "on small shows, it does as well as trying every plan" {
  set_time_limit(120s)
  var rng = random.new(each(0..200))
  var show = crowded_show(edit rng)
  show.devices.truncate(5)
  for edit device in show.devices {
    low = 50 + rng.below(8)
    device.tuning = Band { low, high: low + 4 * device.step }
  }

  proposed = propose(show, [], default_tries)
  chosen = commentators_in(show, proposed)
  plans = clean_plans(show, [], 0)
  expect plans.map(plan => commentators_in(show, plan).count(is_on => is_on)).max()
    == chosen.count(is_on => is_on)

  // Other commentators might leave room for more devices, but rule 5 forbids the swap.
  allowed = plans.filter(plan => commentators_in(show, plan) == chosen)
  expect allowed.map(plan => plan.size).max() == proposed.size
}

// Each has a few frequencies within 300 kHz, so only one of them ever fits.
fn rivals(edit rng: random.Rng) -> List<Device> {
  low = 500_000 + 25 * rng.below(100)
  List.filled_by(2 + rng.below(3), _ => microphone(low + 25 * rng.below(6), low + 300))
}

test "no tries are spent on the rest of the plan for devices that only block each other" (
  seed: u32,
) {
  var rng = random.new(seed)
  show = stadium(List.filled_by(8, _ => microphone(area: rng.below(4))) + rivals(edit rng))
  expect propose(show, [], 100) == propose(show, [], 0)
}

test "devices that only block each other don't stop the tries that another device needs" (
  seed: u32,
) {
  var rng = random.new(seed)
  roomy = List.filled_by(8, _ => microphone(area: rng.below(4)))
  moves_over = [commentator(540_000, 541_000), microphone(540_000, 540_000)]
  show = stadium(roomy + moves_over + rivals(edit rng))
  expect propose(show, [], 0).size == 10 and propose(show, [], default_tries).size == 11
}
