// Shows for the tests to work on.
import random
import ./model
import ./show { Band, Carrier, Device, Frequency, OccupiedChannel, Show, Spacing }

pub fn microphone(low: Int = 470_000, high: Int = 608_000, area: Int = 0) -> Device {
  Device { name: "Mic", kind: :microphone, area, tuning: Band { low, high }, step: 25 }
}

pub fn commentator(low: Int, high: Int) -> Device {
  Device { ..microphone(low, high), is_commentator: true }
}

pub fn locked(frequency: Int) -> Device { Device { ..microphone(400_000), lock: frequency } }

// The areas are in a row, and each is in range of the next.
pub fn stadium(take devices: List<Device>) -> Show {
  Show {
    title: "Final",
    bands: [Band { low: 174_000, high: 216_000 }, Band { low: 470_000, high: 608_000 }],
    occupied: [OccupiedChannel { name: "TV 30", band: Band { low: 566_000, high: 572_000 } }],
    spacing: Spacing {
      transmitter: 350,
      occupied: 250,
      third_order: 100,
      fifth_order: 75,
      three_way: 50,
    },
    areas: ["Booth", "Pitch", "Tunnel", "Car park"],
    neighbors: Set.of([(0, 1), (1, 2), (2, 3)]),
    devices,
  }
}

// Puts the show's first devices on these frequencies.
pub fn tuned(show: Show, frequencies: [Int]) -> List<Carrier> {
  List.filled_by(frequencies.size, id => show.carrier(id, frequencies[id]))
}

fn random_band(edit rng: random.Rng, widest: Int) -> Band {
  low = 1 + rng.below(50)
  Band { low, high: low + rng.below(widest + 1) }
}

// A `band_edge` for a crowded show. Some of its bands are too narrow for all but the smallest.
pub type Margin = Int where 0 <= it <= 8

// The spectrum is tiny and starts at 1 kHz, so that ties, crowding and products below zero are all
// common.
pub fn crowded_show(edit rng: random.Rng, band_edge: Margin = 0) -> Show {
  var show = stadium([])
  show.bands = List.filled_by(1 + rng.below(4), _ => random_band(edit rng, 120))
  show.occupied = List.filled_by(rng.below(3), index => {
    OccupiedChannel { name: "TV {index}", band: random_band(edit rng, 6) }
  })

  show.spacing = Spacing {
    transmitter: 1 + rng.below(6),
    occupied: rng.below(4),
    third_order: rng.below(4),
    fifth_order: rng.below(4),
    three_way: rng.below(4),
    band_edge,
  }

  show.neighbors = Set()
  for b in 0..4 {
    for a in 0..b {
      if rng.chance(0.5) { show.neighbors.add((a, b)) }
    }
  }

  show.devices = List.filled_by(rng.below(11), id => Device {
    name: "Mic {id}",
    kind: if id % 3 == 2 { :earpiece } else { :microphone },
    area: rng.below(4),
    tuning: random_band(edit rng, 80),
    step: 1 + rng.below(3),
    is_commentator: rng.chance(0.4),
  })

  show
}

// The same, with some devices locked to frequencies that work together.
pub fn crowded_show_with_locks(edit rng: random.Rng, band_edge: Margin = 0) -> Show {
  var show = crowded_show(edit rng, band_edge), on_air = List<Carrier>()
  for id in 0..show.devices.size {
    if not rng.chance(0.2) { continue }
    frequency = rng.choice(model.clear_frequencies(show, on_air, id)) else continue
    show.devices[id].lock = frequency
    on_air.push(show.carrier(id, frequency))
  }

  show
}

// A crowded show that's written out, such as one on which a test once failed.
pub fn tiny_show(
  take devices: List<Device>,
  bands: [(Int, Int)],
  occupied: [(Int, Int)],
  neighbors: [(Int, Int)],
  spacing: Spacing,
) -> Show {
  Show {
    ..stadium(devices),
    bands: bands.map(((low, high)) => Band { low, high }),
    occupied: occupied.map(((low, high)) => OccupiedChannel {
      name: "TV",
      band: Band { low, high },
    }),
    neighbors: Set.of(neighbors.map(((a, b)) => (Size(a), Size(b)))),
    spacing,
  }
}

pub fn tunable(
  low: Int,
  high: Int,
  step: Int,
  area: Int,
  is_commentator: Bool = false,
  lock: Frequency? = none,
) -> Device {
  Device { ..microphone(low, high, area), step, is_commentator, lock }
}

// Commentators and guests with overlapping dials compete for a band that can't hold them all.
pub fn overfull_booth(edit rng: random.Rng) -> Show {
  stadium(List.filled_by(8 + rng.below(8), _ => {
    low = 470_000 + 25 * rng.below(100)
    Device { ..microphone(low, low + rng.below(1500)), is_commentator: rng.chance(0.7) }
  }))
}

// A saved plan that the show has outgrown. Some devices were off, and some are on frequencies that
// clash or that they can't tune to. The rest work together, but take no notice of the locks.
pub fn stale_plan(show: Show, edit rng: random.Rng) -> List<Carrier> {
  var working = List<Carrier>(), stale = List<Carrier>()
  for id, device in show.devices {
    if rng.chance(0.25) { continue }

    if rng.chance(0.3) {
      frequency = rng.choice(working)?.frequency else device.tuning.low
      stale.push(show.carrier(id, frequency + rng.below(3) * device.step))
    } else if rng.choice(model.clear_frequencies(show, working, id)) is some(frequency) {
      working.push(show.carrier(id, frequency))
    }
  }

  (working + stale).sorted_by(carrier => carrier.device)
}

// Spares as an edit might leave them: in any order, repeated, clashing or off the dial.
pub fn stale_spares(show: Show, saved: [Carrier], edit rng: random.Rng) -> List<Carrier> {
  var spares = List<Carrier>()
  for was in saved {
    dial = model.dial(show, was.device)
    for _ in 0..rng.below(12) {
      frequency = rng.choice(dial) else panic("a dial has its low end")
      spares.push(show.carrier(was.device, frequency + if rng.chance(0.2) { 1 } else { 0 }))
    }
  }

  spares
}

// A booth that's too full for its devices, whose few frequencies often clash.
pub fn coarse_booth(edit rng: random.Rng) -> Show {
  stadium(List.filled_by(3 + rng.below(7), id => {
    low = 500_000 + 200 * rng.below(15)
    step = 200 * (1 + rng.below(9))
    Device {
      ..microphone(low, low + step * rng.below(4), area: rng.below(3)),
      name: "Mic {id}",
      step,
      is_commentator: rng.chance(0.4),
    }
  }))
}

// A device that has just these two frequencies.
pub fn either(low: Int, high: Int, is_commentator: Bool = false) -> Device {
  Device { ..microphone(low, high), step: max(high - low, 1), is_commentator }
}
