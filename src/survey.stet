// Works out which of a device's frequencies are clear, and what blocks each of the rest.
//
// Testing every frequency in turn would be too slow for a search. So this solves each rule for the
// device's frequency, and strikes the resulting interval off the dial.
import ./rules { covers_dial, has_no_repeats, is_off_air, really_blocks }
import ./show { AreaId, Band, Carrier, Device, DeviceId, Frequency, Show }
import ./soundness { mixing_partners, quartet_can_mix, trio_can_mix }

pub type Product =
  | third_order(DeviceId, DeviceId)          // 2A - B
  | fifth_order(DeviceId, DeviceId)          // 3A - 2B
  | three_way(DeviceId, DeviceId, DeviceId)  // A + B - C

// The products of two signals, each of which is `plus` A - `minus` B.
table Order | plus: Int | minus: Int {
  third     | 2         | 1
  fifth     | 3         | 2
}

fn Order.limit(self, show: Show) -> Int {
  match self {
    :third => show.spacing.third_order
    :fifth => show.spacing.fifth_order
  }
}

fn Order.product(self, a: DeviceId, b: DeviceId) -> Product {
  match self {
    :third => :third_order(a, b)
    :fifth => :fifth_order(a, b)
  }
}

pub type Conflict =
  | outside_bands
  | occupied(channel: Size)
  | too_close(other: DeviceId)
  | mixing(product: Product, victim: DeviceId)

// The devices that it names, which may include the one that it blocks.
pub fn Conflict.devices(self) -> List<DeviceId> {
  match self {
    :outside_bands | :occupied(_) => []
    :too_close(other) => [other]
    :mixing(:third_order(a, b) | :fifth_order(a, b), victim) => [a, b, victim]
    :mixing(:three_way(a, b, c), victim) => [a, b, c, victim]
  }
}

// All of a device's tuning steps from `low` to `high`, which are steps themselves.
pub type Run = Band

pub data Blocked { run: Run, conflict: Conflict }

// Every frequency that the device can tune to is in exactly one run, either clear or blocked.
pub type Survey {
  id: DeviceId,
  device: Device,
  pub readonly clear: List<Run>,             // These are in rising order.
  pub readonly blocked: List<Blocked> = [],  // The plainest kinds of conflict come first.
  on_air: ProofOnly<List<Carrier>>,
}
  claim covers_dial(@device, @clear, @blocked)

// `others` are on the air, and the device isn't among them.
pub fn Survey.new(show: Show, others: [Carrier], id: DeviceId) -> Survey {
  claim covers_dial(show.devices[id], result.clear, result.blocked)
  claim if has_no_repeats(others) and is_off_air(others, id) {
    every blocked in result.blocked { really_blocks(show, others, id, blocked) }
  }

  device = show.devices[id]
  dial = Run { low: device.tuning.low, high: device.step_at_or_below(device.tuning.high) }
  var survey = Survey { id, device, clear: [dial], on_air: proof_only(others) }

  survey.block_outside_bands(show)
  survey.block_occupied(show)
  survey.block_transmitters(show, others)

  partners = mixing_partners(show, others, device.area)
  survey.block_two_way_products(show, partners)
  survey.block_three_way_products(show, partners)
  survey
}

pub fn Survey.conflict_at(self, frequency: Frequency) -> Conflict? {
  @blocked.first_where(blocked => blocked.run.has(frequency))?.conflict
}

pub fn Survey.keep_away_from(edit self, show: Show, other: Carrier) {
  @block_near(1, other.frequency, show.spacing.transmitter, :too_close(other.device))
}

fn Survey.block_outside_bands(edit self, show: Show) {
  proved require @is_truthful(show)
  claim @is_truthful(show)

  var gap_start = 0
  margin = show.spacing.band_edge
  bands = show.bands.sorted_by(band => band.low)
  for index, band in bands {
    invariant every earlier in bands[..index] {
      earlier.high - margin < max(gap_start, earlier.low + margin)
    }

    (low, high) = (band.low + margin, band.high - margin)
    if low > high { continue }  // It's too narrow for its margins, so the gap carries on past it.

    @block(gap_start, low - 1, :outside_bands)
    gap_start = max(gap_start, high + 1)
  }

  @block(gap_start, @device.tuning.high, :outside_bands)
}

fn Survey.block_occupied(edit self, show: Show) {
  proved require @is_truthful(show)
  claim @is_truthful(show)

  reach = max(show.spacing.occupied - 1, 0)  // Even a limit of 0 rules out the channel itself.
  for index, channel in show.occupied {
    @block(channel.band.low - reach, channel.band.high + reach, :occupied(index))
  }
}

fn Survey.block_transmitters(edit self, show: Show, others: [Carrier]) {
  proved require @is_truthful(show), every other in others { @on_air.has(other) }
  claim @is_truthful(show)

  for other in others {
    if show.in_range(@device.area, other.area) { @keep_away_from(show, other) }
  }
}

fn Survey.block_two_way_products(edit self, show: Show, others: [Carrier]) {
  proved require @is_truthful(show), every other in others { @on_air.has(other) }
  claim @is_truthful(show)

  if show.spacing.third_order == 0 and show.spacing.fifth_order == 0 { return }

  for a in others {
    for b in others {
      if a.device == b.device or not trio_can_mix(show, @device.area, a.area, b.area) { continue }
      @block_two_way(show, :third, a, b)
      @block_two_way(show, :fifth, a, b)
    }
  }
}

// Covers one kind of product, with the device as its victim, as A and as B.
inline fn Survey.block_two_way(edit self, show: Show, order: Order, a: Carrier, b: Carrier) {
  proved require @is_truthful(show), @on_air.has(a), @on_air.has(b), a.device != b.device
  proved require trio_can_mix(show, @device.area, a.area, b.area)
  claim @is_truthful(show)

  (plus, minus, limit) = (order.plus, order.minus, order.limit(show))
  landing = (plus * a.frequency - minus * b.frequency).abs()
  @block_near(1, landing, limit, :mixing(order.product(a.device, b.device), @id))

  // A product lands on b when it equals b's frequency or the negative of it.
  for target in [Int(b.frequency), -b.frequency] {
    invariant @is_truthful(show)

    as_a = Conflict.mixing(order.product(@id, a.device), b.device)
    @block_near(plus, minus * a.frequency + target, limit, as_a)
    prove @is_truthful(show) by { cases order }
    as_b = Conflict.mixing(order.product(a.device, @id), b.device)
    @block_near(minus, plus * a.frequency - target, limit, as_b)
    prove @is_truthful(show) by { cases order }
  }
}

fn Survey.block_three_way_products(edit self, show: Show, others: [Carrier]) {
  proved require @is_truthful(show), every other in others { @on_air.has(other) }
  proved require if has_no_repeats(@on_air) { has_no_repeats(others) }
  claim @is_truthful(show)

  if show.spacing.three_way == 0 { return }

  // Asking about range once for each area, and not for each device, saves most of the time.
  groups = others.group_by(other => other.area)
  for a_area, a_group in groups {
    for b_area, b_group in groups {
      if b_area > a_area { continue }

      var thirds = List<Carrier>()
      for c_area, c_group in groups {
        invariant @mixes_with_each(show, a_area, b_area, thirds)

        if quartet_can_mix(show, @device.area, a_area, b_area, c_area) { thirds.extend(c_group) }
      }

      for index, a in a_group {
        if @clear.is_empty() { return }
        seconds = if a_area == b_area { b_group[..index] } else { b_group[..] }
        for b in seconds { @block_three_way(show, a, b, thirds) }
      }
    }
  }
}

// With x for the device, x + c - a lands on b just when a + b - c lands on x, and likewise for each
// other order. The only new case is a + b - x falling below zero and landing on c.
fn Survey.block_three_way(edit self, show: Show, a: Carrier, b: Carrier, thirds: [Carrier]) {
  proved require @is_truthful(show), @on_air.has(a), @on_air.has(b)
  proved require if has_no_repeats(@on_air) { a.device != b.device }
  proved require @mixes_with_each(show, a.area, b.area, thirds)
  claim @is_truthful(show)

  limit = show.spacing.three_way
  sum = a.frequency + b.frequency
  for c in thirds {
    if c.device == a.device or c.device == b.device { continue }

    as_victim = Conflict.mixing(:three_way(a.device, b.device, c.device), @id)
    @block_near(1, (sum - c.frequency).abs(), limit, as_victim)
    as_source = Conflict.mixing(:three_way(a.device, b.device, @id), c.device)
    @block_near(1, sum + c.frequency, limit, as_source)
  }
}

// Blocks each frequency f for which `times` * f is less than `limit` from `center`.
inline fn Survey.block_near(edit self, times: Int, center: Int, limit: Int, conflict: Conflict) {
  claim every blocked in @blocked {
    (old @blocked).has(blocked)
      or (blocked.conflict == conflict
        and if times > 0 {
          center - limit < times * blocked.run.low and times * blocked.run.high < center + limit
        })
  }

  @block((center - limit + 1).ceil_div(times), (center + limit - 1).floor_div(times), conflict)
}

// Blocks whatever is still clear from `low` to `high`.
inline fn Survey.block(edit self, low: Int, high: Int, conflict: Conflict) {
  claim adds_only(old @blocked, @blocked, low, high, conflict)

  if high < @device.tuning.low or low > @device.tuning.high { return }

  at = @clear.partition_point(run => run.high < low)
  if at < @clear.size and @clear[at].low <= high { @strike_off(at, low, high, conflict) }
}

// `start` is the first clear run that the interval overlaps.
fn Survey.strike_off(edit self, start: Size, low: Int, high: Int, conflict: Conflict) {
  claim adds_only(old @blocked, @blocked, low, high, conflict)

  below = @device.step_at_or_below(low - 1)
  first = below + @device.step
  last = @device.step_at_or_below(high)
  if first > last { return }  // The interval lies between two steps.

  var at = start
  while at < @clear.size and @clear[at].low <= last {
    invariant covers_dial(@device, @clear, @blocked)  // Splitting a run loses no frequency.

    spec before = self
    spec struck = at
    run = @clear.remove(at)
    overlap = Run { low: max(run.low, first), high: min(run.high, last) }
    @blocked.push(Blocked { run: overlap, conflict })

    if run.low < first {
      @clear.insert(at, Run { low: run.low, high: below })
      at += 1
    }

    if run.high > last {
      @clear.insert(at, Run { low: last + @device.step, high: run.high })
    }

    // The other clear runs are all still there, though those above this one may have shifted.
    spec growth = @clear.size - before.clear.size
    prove every index, other in before.clear { index == struck or @clear.has(other) } by {
      prove index == struck or @clear[if index < struck { index } else { index + growth }] == other
    }

    // Any part of the struck run above the interval is still clear.
    prove if run.high > last {
      @clear[at].low == last + @device.step and @clear[at].high == run.high
    }
  }
}

// Every conflict so far is real, provided that `on_air` is as `Survey.new` expects.
spec fn Survey.is_truthful(self, show: Show) -> Bool {
  show.devices.get(@id) == @device
    and if has_no_repeats(@on_air) and is_off_air(@on_air, @id) {
      every blocked in @blocked { really_blocks(show, @on_air, @id, blocked) }
    }
}

// Whatever is new in `after` has this conflict, and lies from `low` to `high`.
spec fn adds_only(
  before: [Blocked],
  after: [Blocked],
  low: Int,
  high: Int,
  conflict: Conflict,
) -> Bool {
  every blocked in after {
    before.has(blocked)
      or (blocked.conflict == conflict and low <= blocked.run.low and blocked.run.high <= high)
  }
}

// Each of `thirds` is on the air, and near enough to mix with the device, `a` and `b`.
spec fn Survey.mixes_with_each(self, show: Show, a: AreaId, b: AreaId, thirds: [Carrier]) -> Bool {
  every c in thirds {
    @on_air.has(c) and quartet_can_mix(show, @device.area, a, b, c.area)
  }
}
