import random
import ./model { is_apart }
import ./samples { commentator, locked, microphone, stadium, stale_plan, stale_spares, tuned }
import ./soundness { join_each }

fn listed(take devices: List<Device>, frequencies: [Int], count: Size) -> List<(Int, Int)> {
  show = stadium(devices)
  propose(show, tuned(show, frequencies), count)
    .map(spare => (Int(spare.device), Int(spare.frequency)))
}

test "a device's spares are spread over its range" {
  expect listed([microphone(500_000, 520_000)], [500_000], 2) == [(0, 520_000), (0, 510_000)]
}

test "spreading the spares out doesn't cost one that there's room for" {
  expect listed([microphone(500_000, 501_050)], [500_000], 3).sorted()
    == [(0, 500_350), (0, 500_700), (0, 501_050)]
}

test "a locked device has no spares" { expect listed([locked(500_000)], [500_000], 2).is_empty() }

test "a spare may conflict with the frequency that it replaces" {
  expect listed(
    [locked(500_000), Device { ..microphone(501_000, 502_000), step: 1000 }],
    [500_000, 501_000],
    2,
  ) == [(1, 502_000)]
}

test "neighbors get different spares where there's room, and a commentator chooses first" {
  frequencies = [500_000, 500_350]
  expect listed([microphone(500_000, 520_000), commentator(500_000, 520_000)], frequencies, 1)
    == [(1, 520_000), (0, 519_650)]
  expect listed([microphone(500_000, 500_700), commentator(500_000, 500_700)], frequencies, 2)
    == [(1, 500_700), (0, 500_700)]
}

test "spreading the spares out doesn't share one that there's room not to" {
  var show = stadium([microphone(501_500, 503_500), microphone(500_000, 502_000)])
  show.spacing.fifth_order = 50
  spares = propose(show, tuned(show, [501_500, 500_000]), 3)
  expect spares.size == 6
  expect spares.all(a => spares.all(b => a == b or (a.frequency - b.frequency).abs() >= 350))
}

test "devices out of range of each other may have the same spare" {
  devices = [microphone(500_000, 520_000), microphone(500_000, 520_000, area: 2)]
  expect listed(devices, [500_000, 500_000], 1) == [(0, 520_000), (1, 520_000)]
}

// What's proposed when every device stays on its saved frequency, and has these saved spares.
fn keeping(show: Show, on_air: [Carrier], count: Size, spares: [Carrier]) -> List<Carrier> {
  propose(show, on_air, count, SavedPlan { carriers: on_air, spares })
}

// The spares of a device on 500.000 that has these saved spares, beside a lock on 505.000.
fn with_saved(spares: [Int], count: Size = 2) -> List<Int> {
  show = stadium([microphone(500_000, 580_000), locked(505_000)])
  on_air = tuned(show, [500_000, 505_000])
  keeping(show, on_air, count, spares.map(khz => show.carrier(0, khz)))
    .map(spare => Int(spare.frequency))
}

test "saved spares are kept in their order, up to the count, and new spares come after them" {
  expect with_saved([530_000, 510_000, 520_000]) == [530_000, 510_000]
  expect with_saved([530_000], count: 0).is_empty()
  expect with_saved([530_000]) == [530_000, 580_000]
}

test "a saved spare that's unusable, or crowds the device's others, gives its place to the next" {
  (off_dial, between_steps, on_television, near_the_lock) = (590_000, 510_010, 570_000, 505_325)
  dropped =
    each(off_dial, between_steps, on_television, near_the_lock, 500_000, 500_325, 530_000, 529_675)
  expect with_saved([530_000, dropped, 520_000]) == [530_000, 520_000]
  expect with_saved([500_350, 500_700]) == [500_350, 500_700]
}

test "a locked device keeps no saved spares" {
  show = stadium([locked(500_000)])
  expect keeping(show, tuned(show, [500_000]), 2, tuned(show, [510_000])).is_empty()
}

test "a commentator's new spare avoids a neighbor's saved one, but both may keep the same" {
  show = stadium([commentator(500_000, 520_000), microphone(500_000, 520_000)])
  on_air = tuned(show, [500_000, 500_350])
  kept = show.carrier(1, 520_000)
  expect keeping(show, on_air, 1, [kept]) == [kept, show.carrier(0, 519_650)]

  same = tuned(show, [520_000, 520_000])
  expect keeping(show, on_air, 1, same) == same
}

test "no other choice of as many new spares would share fewer with those listed nearby" (
  seed: u32,
) {
  var rng = random.new(seed)
  show = stadium(List.filled_by(2 + rng.below(3), _ => {
    low = 500_000 + 100 * rng.below(30)
    Device { ..microphone(low, low + rng.below(4000), rng.below(3)), step: 50 * rng.between(1, 4) }
  }))

  on_air = join_each(show, [], stale_plan(show, edit rng))
  saved_spares = stale_spares(show, on_air, edit rng).filter(_ => rng.chance(0.1))
  wanted = rng.below(7)
  spares = keeping(show, on_air, wanted, saved_spares)

  for carrier in on_air {
    kept = model.kept_spares(show, on_air, carrier, on_air, saved_spares, wanted)
    chosen = spares.filter(spare => spare.device == carrier.device and not kept.has(spare))
    first = spares.find_where(spare => chosen.has(spare)) else continue
    nearby = spares[..first].filter(other => model.hears(show, other, carrier))

    room = model.clear_frequencies(show, on_air.filter(other => other != carrier), carrier.device)
      .filter(frequency => is_apart(show, frequency, kept + [carrier]))
    shared = room.filter(frequency => not is_apart(show, frequency, nearby))
    expect chosen.count(spare => shared.has(spare.frequency))
      == model.fewest_shared(room, shared, show.spacing.transmitter, chosen.size)
  }
}
