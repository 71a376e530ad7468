// The search's shortcuts for finding room for a device. It asks thousands of times and needs no
// reasons, so these give the answers of Survey and soundness.stet by a quicker way. That the
// answers match is only tested, hence the names. Whatever checks a plan has to use the originals.
//
// Those visit each three transmitters in turn. The sieve visits only each two, and keeps their sums
// and differences as bits, which a third transmitter then shifts onto the dial all at once.
import ./marks { Marks, Offset }
import ./show { AreaId, Band, Carrier, DeviceId, Frequency, PositiveDistance, Show, is_on_air }
import ./soundness { can_join, mixing_partners, quartet_can_mix, trio_can_mix }
import ./survey { Run, Survey }

// How many bits the sieve may use for each three transmitters that it saves visiting. This is a
// rule of thumb, which affects only speed and memory.
const bits_per_trio = 4

// Meant to give the same runs as `Survey(show, others, id).clear`.
pub fn unproved_clear_runs(show: Show, others: [Carrier], id: DeviceId) -> List<Run> {
  device = show.devices[id]
  sieve = Sieve(show, others, device.area, device.tuning, device.step)
  if not sieve.is_worthwhile() { return Survey(show, others, id).clear }

  sieve.sift(Survey(show, [], id).clear)
}

// Meant to give the same answer as the proved `can_join`.
pub fn unproved_can_join(show: Show, others: [Carrier], newcomer: Carrier) -> Bool {
  dial = Band { low: newcomer.frequency, high: newcomer.frequency }

  // Any step suits a dial with one frequency. But the sieve's unit has to divide both, so the
  // frequency itself is the step that leaves the unit largest, and the bits fewest.
  sieve = Sieve(show, others, newcomer.area, dial, step: newcomer.frequency)
  if not sieve.is_worthwhile() { return can_join(show, others, newcomer) }

  can_join(show, [], newcomer)
    and not is_on_air(others, newcomer.device)
    and not sieve.sift([dial]).is_empty()
}

// Like the proved `join_each`, this puts each candidate on the air in turn, if it fits.
pub fn unproved_join_each(
  show: Show,
  take on_air: List<Carrier>,
  candidates: [Carrier],
) -> List<Carrier> {
  claim every carrier in old on_air { result.has(carrier) }
  claim every carrier in result { (old on_air).has(carrier) or candidates.has(carrier) }

  for candidate in candidates {
    if not on_air.has(candidate) and unproved_can_join(show, on_air, candidate) {
      on_air.push(candidate)
    }
  }

  on_air
}

// The transmitters in one area. Their frequencies are in rising order, which is quicker to mark.
data Group { area: AreaId, frequencies: List<Frequency> }

// A dial, and the transmitters that can mix with it. Its steps and their frequencies are all
// multiples of `unit` kHz, as is every product, so the other numbers here are in those units.
type Sieve {
  show: read Show,
  area: AreaId,
  unit: PositiveDistance,
  dial: Band,
  step: PositiveDistance,
  groups: List<Group>,
  highest: Frequency,
}

fn Sieve.new(show: Show, others: [Carrier], area: AreaId, dial: Band, step: Int) -> Sieve {
  partners = mixing_partners(show, others, area).sorted_by(partner => partner.frequency)
  var unit = step.gcd(dial.low)
  for partner in partners { unit = unit.gcd(partner.frequency) }

  groups = partners.group_by(partner => partner.area).map((group_area, carriers) => {
    Group { area: group_area, frequencies: carriers.map(each => Frequency(each.frequency / unit)) }
  })

  Sieve {
    show,
    area,
    unit,
    dial: Band { low: dial.low / unit, high: dial.high / unit },
    step: step / unit,
    groups,
    highest: max(dial.high, partners.last()?.frequency else 0) / unit,
  }
}

// The sieve's work and memory grow with its bits, one for each unit up to `highest`. Survey and
// `can_join` visit each three transmitters, so their work grows with the cube of how many there
// are. For a few transmitters on a fine scale they're quicker, and the bits might not even fit in
// memory.
fn Sieve.is_worthwhile(self) -> Bool {
  trios = @groups.sum(group => group.frequencies.size).pow(3)
  @highest <= bits_per_trio * trios
}

// The parts of these runs, which are in kilohertz, that the transmitters leave clear.
fn Sieve.sift(self, runs: [Run]) -> List<Run> {
  var blocked = Marks(@dial.low, @dial.high)
  @mark_transmitters(edit blocked)
  @mark_two_way_products(edit blocked)
  @mark_three_way_products(edit blocked)

  var clear = List<Run>()
  for run in runs {
    var at = run.low / @unit
    last = run.high / @unit
    while at <= last {
      start = at
      while at <= last and not blocked.has(at) { at += @step }
      if at > start {
        clear.push(Run { low: start * @unit, high: (at - @step) * @unit })
      }

      at += @step
    }
  }

  clear
}

// The most units that are still less than a limit. For a limit of 0, that's -1.
fn Sieve.reach(self, limit: Int) -> Offset { (limit - 1).floor_div(@unit) }

fn Sieve.mark_transmitters(self, edit blocked: Marks) {
  reach = @reach(@show.spacing.transmitter)
  for group in @groups {
    if not @show.in_range(@area, group.area) { continue }
    for frequency in group.frequencies { blocked.mark_near(1, frequency, reach) }
  }
}

fn Sieve.mark_two_way_products(self, edit blocked: Marks) {
  (third, fifth) = (@reach(@show.spacing.third_order), @reach(@show.spacing.fifth_order))
  for a_group in @groups {
    for b_group in @groups {
      if not trio_can_mix(@show, @area, a_group.area, b_group.area) { continue }

      for a_index, a in a_group.frequencies {
        for b_index, b in b_group.frequencies {
          if a_group.area == b_group.area and a_index == b_index { continue }
          mark_two_way(edit blocked, 2, 1, a, b, third)
          mark_two_way(edit blocked, 3, 2, a, b, fifth)
        }
      }
    }
  }
}

// Covers `plus` A - `minus` B, with the device as its victim, as A and as B. As in Survey, a
// product lands on b when it equals b's frequency or the negative of it.
inline fn mark_two_way(edit blocked: Marks, plus: Int, minus: Int, a: Int, b: Int, reach: Int) {
  blocked.mark_near(1, (plus * a - minus * b).abs(), reach)
  blocked.mark_near(plus, minus * a + b, reach)
  blocked.mark_near(plus, minus * a - b, reach)
  blocked.mark_near(minus, plus * a + b, reach)
  if minus > 1 { blocked.mark_near(minus, plus * a - b, reach) }  // For 1, it's the first again.
}

// Whatever part the device has in A + B - C, it's near a sum of three frequencies, each with either
// sign. Each three are covered when the last of them comes up, so none is paired with itself.
fn Sieve.mark_three_way_products(self, edit blocked: Marks) {
  reach = @reach(@show.spacing.three_way)
  for index, group in @groups {
    var pairs = Marks(@dial.low - @highest, @dial.high + @highest)
    for a_index, a_group in @groups[..=index] {
      var seconds = @groups[..a_index]
        .filter(b_group => quartet_can_mix(@show, @area, group.area, a_group.area, b_group.area))
        .flat_map(b_group => b_group.frequencies)
      mixes_within = quartet_can_mix(@show, @area, group.area, a_group.area, a_group.area)

      for a in a_group.frequencies {
        if a_index == index {
          blocked.mark_shifted(pairs, a)
          blocked.mark_shifted(pairs, -a)
        }

        for b in seconds {
          pairs.mark_near(1, a + b, reach)
          pairs.mark_near(1, a - b, reach)
          pairs.mark_near(1, b - a, reach)
          pairs.mark_near(1, -a - b, reach)
        }

        if mixes_within { seconds.push(a) }
      }
    }
  }
}
