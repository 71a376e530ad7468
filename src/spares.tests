import ./samples { commentator, locked, microphone, stadium, tuned }

fn listed(take devices: List<Device>, frequencies: [Int], count: Size) -> List<(Int, Int)> {
  show = stadium(devices)
  propose(show, tuned(show, frequencies), count)
    .map(spare => (Int(spare.device), Int(spare.frequency)))
}

test "a device's spares are spread over its range" {
  expect listed([microphone(500_000, 520_000)], [500_000], 2) == [(0, 520_000), (0, 510_000)]
}

test "spreading the spares out doesn't cost one that there's room for" {
  expect listed([microphone(500_000, 501_050)], [500_000], 3).sorted()
    == [(0, 500_350), (0, 500_700), (0, 501_050)]
}

test "a locked device has no spares" { expect listed([locked(500_000)], [500_000], 2).is_empty() }

test "a spare may conflict with the frequency that it replaces" {
  expect listed(
    [locked(500_000), Device { ..microphone(501_000, 502_000), step: 1000 }],
    [500_000, 501_000],
    2,
  ) == [(1, 502_000)]
}

test "neighbors get different spares where there's room, and a commentator chooses first" {
  frequencies = [500_000, 500_350]
  expect listed([microphone(500_000, 520_000), commentator(500_000, 520_000)], frequencies, 1)
    == [(1, 520_000), (0, 519_650)]
  expect listed([microphone(500_000, 500_700), commentator(500_000, 500_700)], frequencies, 2)
    == [(1, 500_700), (0, 500_700)]
}

test "devices out of range of each other may have the same spare" {
  devices = [microphone(500_000, 520_000), microphone(500_000, 520_000, area: 2)]
  expect listed(devices, [500_000, 500_000], 1) == [(0, 520_000), (1, 520_000)]
}
