import random
import ./model
import ./samples { Margin, crowded_show, locked, microphone, stadium }

test "only locked devices are placed" {
  show = stadium([locked(500_000), microphone(), locked(500_350)])
  expect locked_carriers(show) == [show.carrier(0, 500_000), show.carrier(2, 500_350)]
}

test "every bad lock is reported, with its fault" {
  frequencies = [500_000, 501_000, 502_000, 500_100, 520_010, 609_000, 450_000, 570_000]
  var faults = List<(Int, Fault)>()
  _ = locked_carriers(stadium(frequencies.map(locked))) catch e {
    for lock in e.locks { faults.push((lock.carrier.frequency, lock.fault)) }
  }

  expect faults == [
    (502_000, :conflict(:mixing(:third_order(1, 0), 2))),
    (500_100, :conflict(:too_close(0))),
    (520_010, :not_tunable),
    (609_000, :not_tunable),
    (450_000, :conflict(:outside_bands)),
    (570_000, :conflict(:occupied(0))),
  ]
}

test "a lock is reported just when it clashes with the good ones before it" (
  seed: u32,
  band_edge: Margin,
) {
  var rng = random.new(seed), good = List<Carrier>(), bad = List<Carrier>()
  var show = crowded_show(edit rng, band_edge)
  for id in 0..show.devices.size {
    if rng.chance(0.3) { continue }
    carrier = model.at(show, id, show.devices[id].tuning.low + rng.below(30))
    show.devices[id].lock = carrier.frequency
    if model.is_clean(show, good + [carrier]) { good.push(carrier) } else { bad.push(carrier) }
  }

  carriers = locked_carriers(show) catch e {
    expect not bad.is_empty() and e.locks.map(lock => lock.carrier) == bad and e.accepted == good
    for lock in e.locks {
      expect match lock.fault {
        :not_tunable => not model.dial(show, lock.carrier.device).has(lock.carrier.frequency)
        :conflict(conflict) => model.is_real(show, good, lock.carrier, conflict)
      }
    }

    return
  }

  expect bad.is_empty() and carriers == good
}
