// How spares are chosen and kept, in first plans and in replans.
import random
import ./model { is_apart }
import ./plan { Plan }
import ./replan { Replan, ReplanOptions }
import ./samples {
  Margin, commentator, crowded_show_with_locks, locked, microphone, stadium, stale_plan,
  stale_spares, tiny_show, tunable, tuned,
}
import ./saved_file
import ./show { Spacing }
import ./soundness { join_each }

fn listed(take devices: List<Device>, frequencies: [Int], count: Size) -> List<(Int, Int)> {
  show = stadium(devices)
  propose(show, tuned(show, frequencies), count)
    .map(spare => (Int(spare.device), Int(spare.frequency)))
}

test "a device's spares are spread over its range" {
  expect listed([microphone(500_000, 520_000)], [500_000], 2) == [(0, 520_000), (0, 510_000)]
}

test "spreading the spares out doesn't cost one that there's room for" {
  expect listed([microphone(500_000, 501_050)], [500_000], 3).sorted()
    == [(0, 500_350), (0, 500_700), (0, 501_050)]
}

test "a locked device has no spares" { expect listed([locked(500_000)], [500_000], 2).is_empty() }

test "a spare may conflict with the frequency that it replaces" {
  expect listed(
    [locked(500_000), Device { ..microphone(501_000, 502_000), step: 1000 }],
    [500_000, 501_000],
    2,
  ) == [(1, 502_000)]
}

test "neighbors get different spares where there's room, and a commentator chooses first" {
  frequencies = [500_000, 500_350]
  expect listed([microphone(500_000, 520_000), commentator(500_000, 520_000)], frequencies, 1)
    == [(1, 520_000), (0, 519_650)]
  expect listed([microphone(500_000, 500_700), commentator(500_000, 500_700)], frequencies, 2)
    == [(1, 500_700), (0, 500_700)]
}

test "spreading the spares out doesn't share one that there's room not to" {
  var show = stadium([microphone(501_500, 503_500), microphone(500_000, 502_000)])
  show.spacing.fifth_order = 50
  spares = propose(show, tuned(show, [501_500, 500_000]), 3)
  expect spares.size == 6
  expect spares.all(a => spares.all(b => a == b or (a.frequency - b.frequency).abs() >= 350))
}

test "devices out of range of each other may have the same spare" {
  devices = [microphone(500_000, 520_000), microphone(500_000, 520_000, area: 2)]
  expect listed(devices, [500_000, 500_000], 1) == [(0, 520_000), (1, 520_000)]
}

// What's proposed when every device stays on its saved frequency, and has these saved spares.
fn keeping(show: Show, on_air: [Carrier], count: Size, spares: [Carrier]) -> List<Carrier> {
  propose(show, on_air, count, SavedPlan { carriers: on_air, spares })
}

// The spares of a device on 500.000 that has these saved spares, beside a lock on 505.000.
fn with_saved(spares: [Int], count: Size = 2) -> List<Int> {
  show = stadium([microphone(500_000, 580_000), locked(505_000)])
  on_air = tuned(show, [500_000, 505_000])
  keeping(show, on_air, count, spares.map(khz => show.carrier(0, khz)))
    .map(spare => Int(spare.frequency))
}

test "saved spares are kept in their order, up to the count, and new spares come after them" {
  expect with_saved([530_000, 510_000, 520_000]) == [530_000, 510_000]
  expect with_saved([530_000], count: 0).is_empty()
  expect with_saved([530_000]) == [530_000, 580_000]
}

test "a saved spare that's unusable, or crowds the device's others, gives its place to the next" {
  (off_dial, between_steps, on_television, near_the_lock) = (590_000, 510_010, 570_000, 505_325)
  dropped =
    each(off_dial, between_steps, on_television, near_the_lock, 500_000, 500_325, 530_000, 529_675)
  expect with_saved([530_000, dropped, 520_000]) == [530_000, 520_000]
  expect with_saved([500_350, 500_700]) == [500_350, 500_700]
}

test "a locked device keeps no saved spares" {
  show = stadium([locked(500_000)])
  expect keeping(show, tuned(show, [500_000]), 2, tuned(show, [510_000])).is_empty()
}

test "a commentator's new spare avoids a neighbor's saved one, but both may keep the same" {
  show = stadium([commentator(500_000, 520_000), microphone(500_000, 520_000)])
  on_air = tuned(show, [500_000, 500_350])
  kept = show.carrier(1, 520_000)
  expect keeping(show, on_air, 1, [kept]) == [kept, show.carrier(0, 519_650)]

  same = tuned(show, [520_000, 520_000])
  expect keeping(show, on_air, 1, same) == same
}

test "a device that's retuned gets new spares, though its saved ones would work" {
  show = stadium([microphone(500_000, 520_000)])
  for (was, spare) in [(500_000, 507_000), (590_000, 520_000)] {
    saved = SavedPlan { carriers: tuned(show, [was]), spares: tuned(show, [507_000]) }
    plan = Replan(show, saved, ReplanOptions { spares_each: 1 }).plan
    expect (plan.carriers, plan.spares) == (tuned(show, [500_000]), tuned(show, [spare]))
  }
}

fn spares_of(spares: [Carrier], id: Int) -> List<Carrier> {
  spares.filter(spare => spare.device == id)
}

// Checks against the model that each device lists the saved spares that it can keep, and then as
// many new ones as there's room for, each of which works with the whole plan.
fn check_spares(
  show: Show,
  on_air: [Carrier],
  spares: [Carrier],
  wanted: Int,
  saved: SavedPlan = SavedPlan {},
) {
  all_kept = model_kept(show, on_air, saved, wanted)
  for carrier in on_air {
    own = spares_of(spares, carrier.device)
    if show.devices[carrier.device].lock is not none {
      expect own.is_empty()
      continue
    }

    kept = spares_of(all_kept, carrier.device)
    expect own.first_items(kept.size) == kept

    clear = model.clear_frequencies(show, on_air.filter(other => other != carrier), carrier.device)
    room = clear.filter(frequency => is_apart(show, frequency, kept + [carrier]))
    expect clear.has(carrier.frequency)
    expect own.size == min(wanted, kept.size + model.most_apart(room, show.spacing.transmitter))

    chosen = own[kept.size..]
    for index, spare in chosen {
      expect room.has(spare.frequency) and is_apart(show, spare.frequency, chosen[..index])
    }

    // Each device chooses all of its new ones in its turn.
    first = spares.find_where(spare => chosen.has(spare)) else continue
    expect spares[first..].first_items(chosen.size) == chosen
    nearby = (all_kept + spares[..first]).filter(other => model.hears(show, other, carrier))
    check_shares_fewest(show, chosen, room, nearby)
  }
}

fn model_kept(show: Show, on_air: [Carrier], saved: SavedPlan, wanted: Int) -> List<Carrier> {
  on_air.flat_map(
    carrier => model.kept_spares(show, on_air, carrier, saved.carriers, saved.spares, wanted)
  )
}

// No other choice of as many from `room` would share fewer with those listed `nearby`, and any that
// are shared come last.
fn check_shares_fewest(show: Show, chosen: [Carrier], room: [Int], nearby: [Carrier]) {
  shared = room.filter(frequency => not is_apart(show, frequency, nearby))
  are_shared = chosen.map(spare => shared.has(spare.frequency))
  expect are_shared.count(is_shared => is_shared)
    == model.fewest_shared(room, shared, show.spacing.transmitter, chosen.size)
  expect are_shared.is_sorted()
}

fn check_first_plan(show: Show, wanted: Size) {
  plan = Plan(show, 20, wanted)
  check_spares(show, plan.carriers, plan.spares, wanted)
}

test "a first plan's spares pass the model's checks" (seed: u32, band_edge: Margin) {
  var rng = random.new(seed)
  show = crowded_show_with_locks(edit rng, band_edge)
  check_first_plan(show, rng.below(10))
}

test "three spares each, in bands with no margins, pass the model's checks" (seed: u32) {
  var rng = random.new(seed)
  check_first_plan(crowded_show_with_locks(edit rng), 3)
}

test "a device shares spares when its one unshared frequency would crowd out two" {
  devices = [
    tunable(9, 70, step: 1, area: 2),
    tunable(43, 106, step: 3, area: 1, is_commentator: true),
    tunable(19, 25, step: 3, area: 0),
    tunable(13, 69, step: 1, area: 1),
    tunable(2, 33, step: 1, area: 1),
    tunable(4, 27, step: 3, area: 1, is_commentator: true),
    tunable(46, 89, step: 2, area: 3, is_commentator: true, lock: 60),
    tunable(28, 35, step: 1, area: 3),
  ]
  show = tiny_show(
    devices,
    bands: [(34, 133)],
    occupied: [(47, 52)],
    neighbors: [(0, 2), (1, 2), (0, 3), (2, 3)],
    spacing: Spacing { transmitter: 4, occupied: 3, third_order: 1, fifth_order: 3, three_way: 1 },
  )
  check_first_plan(show, 3)
}

test "on a real band, the spares of devices with overlapping dials pass the model's checks" (
  seed: u32,
) {
  var rng = random.new(seed)
  show = stadium(List.filled_by(2 + rng.below(3), _ => {
    low = 500_000 + 100 * rng.below(30)
    Device { ..microphone(low, low + rng.below(4000), rng.below(3)), step: 50 * rng.between(1, 4) }
  }))

  on_air = join_each(show, [], stale_plan(show, edit rng))
  spares = stale_spares(show, on_air, edit rng).filter(_ => rng.chance(0.1))
  saved = SavedPlan { carriers: on_air, spares }
  wanted = rng.below(7)
  check_spares(show, on_air, propose(show, on_air, wanted, saved), wanted, saved)
}

test "a replan's spares pass the model's checks, and no frequency changes for the saved ones" (
  seed: u32,
  band_edge: Margin,
) {
  var rng = random.new(seed)
  show = crowded_show_with_locks(edit rng, band_edge)
  carriers = stale_plan(show, edit rng)
  saved = SavedPlan { carriers, spares: stale_spares(show, carriers, edit rng) }
  options = ReplanOptions { moves: rng.below(2), tries: 20, spares_each: rng.below(6) }
  replan = Replan(show, saved, options)
  plan = replan.plan
  check_spares(show, plan.carriers, plan.spares, options.spares_each, saved)

  plain = Replan(show, SavedPlan { carriers }, options)
  expect (plan.carriers, plan.left_out, replan.reasons)
    == (plain.plan.carriers, plain.plan.left_out, plain.reasons)
  if model_kept(show, plan.carriers, saved, options.spares_each).is_empty() {
    expect plan.spares == plain.plan.spares
  }
}

test "an unchanged show lists the same spares, from the file of its own plan or replan" (
  seed: u32,
  band_edge: Margin,
) {
  var rng = random.new(seed)
  show = crowded_show_with_locks(edit rng, band_edge)
  stale = stale_plan(show, edit rng)
  wanted = rng.below(10)
  options = ReplanOptions { moves: rng.below(2), tries: 20, spares_each: wanted }
  replan = Replan(
    show,
    SavedPlan { carriers: stale, spares: stale_spares(show, stale, edit rng) },
    options,
  )

  for before in [Plan(show, 20, wanted), replan.plan] {
    saved = saved_file.parse_for(show, saved_file.render(show, before.carriers, before.spares))
    after = Replan(show, saved, ReplanOptions { tries: rng.below(20), spares_each: wanted }).plan
    for id in 0..show.devices.size {
      expect spares_of(after.spares, id) == spares_of(before.spares, id)
    }
  }
}
