import ./samples { locked, microphone, stadium }

test "only locked devices are placed" {
  show = stadium([locked(500_000), microphone(), locked(500_350)])
  expect locked_carriers(show) == [show.carrier(0, 500_000), show.carrier(2, 500_350)]
}

test "every bad lock is reported, with its fault" {
  frequencies = [500_000, 501_000, 502_000, 500_100, 520_010, 609_000, 450_000, 570_000]
  var faults = List<(Int, Fault)>()
  _ = locked_carriers(stadium(frequencies.map(locked))) catch e {
    for lock in e.locks { faults.push((lock.carrier.frequency, lock.fault)) }
  }

  expect faults == [
    (502_000, :conflict(:mixing(:third_order(1, 0), 2))),
    (500_100, :conflict(:too_close(0))),
    (520_010, :not_tunable),
    (609_000, :not_tunable),
    (450_000, :conflict(:outside_bands)),
    (570_000, :conflict(:occupied(0))),
  ]
}
