import random
import ./model
import ./samples { Margin, crowded_show, microphone, stadium, tuned }
import ./show { Device }

// Whether the last of these frequencies can join the ones before it.
fn last_fits(frequencies: [Int], areas: [Int] = [0, 0, 0, 0]) -> Bool {
  show = stadium(areas.map(area => Device { ..microphone(100_000, 700_000, area), step: 1 }))
  carriers = tuned(show, frequencies)
  can_join(show, carriers[..carriers.size - 1], carriers[carriers.size - 1])
}

test "a band's edges are permitted if there's no margin" {
  expect last_fits([470_000]) and last_fits([608_000])
  expect not last_fits([469_999]) and not last_fits([608_001])
}

test "a distance that equals the limit is enough" {
  expect last_fits([565_750]) and not last_fits([565_751])
  expect last_fits([572_250]) and not last_fits([572_249])
  expect last_fits([500_000, 500_350]) and not last_fits([500_000, 500_349])
  expect last_fits([500_000, 501_000, 502_100]) and not last_fits([500_000, 501_000, 502_099])
  expect last_fits([500_000, 501_000, 503_075]) and not last_fits([500_000, 501_000, 503_074])
  expect last_fits([500_000, 501_000, 510_000, 511_050])
  expect not last_fits([500_000, 501_000, 510_000, 511_049])
}

test "a newcomer mustn't make a product that lands on someone else" {
  expect not last_fits([500_000, 502_000, 501_000])
}

test "a product below zero counts at its size" { expect not last_fits([200_000, 590_000, 190_000]) }

test "a frequency can be used again out of range" {
  expect last_fits([500_000, 500_000], areas: [0, 2])
  expect not last_fits([500_000, 500_000], areas: [1, 0])
}

test "signals mix only where one device is in range of all the others" {
  expect not last_fits([500_000, 501_000, 502_000], areas: [0, 1, 2])
  expect last_fits([500_000, 501_000, 502_000], areas: [0, 1, 3])
  expect not last_fits([500_000, 501_000, 510_000, 511_000], areas: [0, 1, 2, 2])
  expect last_fits([500_000, 501_000, 510_000, 511_000], areas: [0, 1, 2, 3])
}

test "the check agrees with the model at every frequency" (seed: u32, band_edge: Margin) {
  var rng = random.new(seed), on_air = List<Carrier>()
  show = crowded_show(edit rng, band_edge)
  for device in 0..show.devices.size {
    clear = model.clear_frequencies(show, on_air, device)
    for frequency in 1..=140 {
      expect can_join(show, on_air, show.carrier(device, frequency)) == clear.has(frequency)
    }

    if rng.choice(clear) is some(frequency) { on_air.push(show.carrier(device, frequency)) }
  }
}
