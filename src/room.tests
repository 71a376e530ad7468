import random
import ./model
import ./samples { Margin, crowded_show, microphone, stadium }
import ./show { Device }

// The sieve is asked directly too, since it's passed over when there are few transmitters.
fn check_agreement(show: Show, others: [Carrier], id: DeviceId) -> List<Run> {
  device = show.devices[id]
  clear = Survey(show, others, id).clear
  sieve = Sieve(show, others, device.area, device.tuning, device.step)
  expect sieve.sift(Survey(show, [], id).clear) == clear
  expect unproved_clear_runs(show, others, id) == clear
  clear
}

test "on a tiny spectrum, the answers are those of Survey and the model" (
  seed: u32,
  band_edge: Margin,
) {
  var rng = random.new(seed), on_air = List<Carrier>()
  show = crowded_show(edit rng, band_edge)
  for id, device in show.devices {
    _ = check_agreement(show, on_air, id)
    clear = model.clear_frequencies(show, on_air, id)
    for frequency in device.tuning.low..=device.tuning.high + 1 {
      expect unproved_can_join(show, on_air, show.carrier(id, frequency)) == clear.has(frequency)
    }

    if rng.choice(clear) is some(frequency) {
      on_air.push(show.carrier(id, frequency))
      expect clear.all(other => not unproved_can_join(show, on_air, show.carrier(id, other)))
    }
  }
}

// The search also asks beside transmitters that clash with each other.
test "on a real band, the answers are those of Survey, whatever the steps and the limits" (
  seed: u32,
) {
  var rng = random.new(seed), on_air = List<Carrier>()
  unit = rng.choice([1, 5, 25, 125]) else panic("there are four")
  var show = stadium(List.filled_by(22, _ => {
    low = if rng.chance(0.2) { 174_000 } else { 470_000 + unit * rng.below(400) }
    Device {
      ..microphone(low, low + rng.below(40_000), rng.below(4)),
      step: unit * rng.between(1, 3),
    }
  }))

  show.spacing.three_way = rng.below(130)
  show.spacing.third_order = rng.below(130)

  for id, device in show.devices {
    clear = check_agreement(show, on_air, id)
    carrier = show.carrier(
      id,
      device.tuning.low + device.step * rng.below(device.step_count(device.tuning)),
    )
    expect unproved_can_join(show, on_air, carrier) == clear.any(run => run.has(carrier.frequency))
    on_air.push(carrier)
  }
}
