import random
import ./model
import ./samples { Margin, crowded_show, microphone, stadium, tuned }

fn Survey.frequencies(self, runs: [Run]) -> List<Int> {
  runs.flat_map(run => List.filled_by(@device.step_count(run), n => run.low + n * @device.step))
}

test "a product strikes out the steps around it" {
  show = stadium([microphone(), microphone(), microphone(501_850, 502_150)])
  survey = Survey(show, tuned(show, [500_000, 501_000]), 2)

  expect survey.frequencies(survey.clear) == [501_850, 501_875, 501_900, 502_100, 502_125, 502_150]
  expect survey.blocked == [
    Blocked { run: Run { low: 501_925, high: 502_075 }, conflict: :mixing(:third_order(1, 0), 2) },
  ]
}

test "a three-way product below zero is found" {
  show = stadium([
    microphone(174_000),
    microphone(174_000),
    microphone(174_000),
    microphone(551_000, 551_000),
  ])
  survey = Survey(show, tuned(show, [180_000, 181_000, 190_000]), 3)
  expect survey.blocked.map(blocked => blocked.conflict) == [:mixing(:three_way(1, 0, 3), 2)]
}

test "one band has to give both margins, and one that's too narrow doesn't split a conflict" {
  var show = stadium([microphone(500_000, 504_000)])
  show.spacing.band_edge = 100
  show.bands = [
    Band { low: 503_000, high: 503_200 },
    Band { low: 502_000, high: 502_199 },
    Band { low: 500_850, high: 501_500 },
    Band { low: 500_000, high: 501_000 },
    Band { low: 500_300, high: 500_600 },
  ]

  survey = Survey(show, [], 0)
  expect survey.clear == [
    Run { low: 500_100, high: 500_900 },
    Run { low: 500_950, high: 501_400 },
    Run { low: 503_100, high: 503_100 },
  ]
  expect survey.blocked.map(blocked => Int(blocked.run.low)) == [500_000, 500_925, 501_425, 503_125]
}

fn is_plainest(show: Show, others: [Carrier], newcomer: Carrier, conflict: Conflict) -> Bool {
  if not model.is_in_a_band(show, newcomer.frequency) { return conflict is :outside_bands }
  for channel in 0..show.occupied.size {
    if model.touches_channel(show, channel, newcomer.frequency) { return conflict is :occupied(_) }
  }

  others.any(other => model.disturbs(show, [(1, other)], newcomer, show.spacing.transmitter))
    == (conflict is :too_close(_))
}

test "each frequency is clear just when the model says, or else has one real conflict" (
  seed: u32,
  band_edge: Margin,
) {
  var rng = random.new(seed), on_air = List<Carrier>()
  show = crowded_show(edit rng, band_edge)
  for device in 0..show.devices.size {
    survey = Survey(show, on_air, device)
    clear = survey.frequencies(survey.clear)
    expect clear == model.clear_frequencies(show, on_air, device)

    all_runs = survey.clear + survey.blocked.map(blocked => blocked.run)
    expect survey.frequencies(all_runs).sorted() == model.dial(show, device)
    for blocked in survey.blocked {
      for frequency in survey.frequencies([blocked.run]) {
        newcomer = model.at(show, device, frequency)
        expect model.is_real(show, on_air, newcomer, blocked.conflict)
        expect is_plainest(show, on_air, newcomer, blocked.conflict)
      }
    }

    if rng.choice(clear) is some(frequency) { on_air.push(show.carrier(device, frequency)) }
  }
}
