// Works out which of a device's frequencies are clear, and what blocks each of the rest.
//
// Testing every frequency in turn would be too slow for a search. So this solves each rule for the
// device's frequency, and strikes the resulting interval off the dial.
import ./show { Band, Carrier, Device, DeviceId, Frequency, Show }
import ./soundness { mixing_partners, quartet_can_mix, trio_can_mix }

pub type Product =
  | third_order(DeviceId, DeviceId)          // 2A - B
  | fifth_order(DeviceId, DeviceId)          // 3A - 2B
  | three_way(DeviceId, DeviceId, DeviceId)  // A + B - C

pub type Conflict =
  | outside_bands
  | occupied(channel: Size)
  | too_close(other: DeviceId)
  | mixing(product: Product, victim: DeviceId)

// All of a device's tuning steps from `low` to `high`, which are steps themselves.
pub type Run = Band

pub data Blocked { run: Run, conflict: Conflict }

// Every frequency that the device can tune to is in exactly one run, either clear or blocked.
pub type Survey {
  id: DeviceId,
  device: Device,
  pub readonly clear: List<Run>,             // These are in rising order.
  pub readonly blocked: List<Blocked> = [],  // The plainest kinds of conflict come first.
}

// `others` are on the air, and the device isn't among them.
pub fn Survey.new(show: Show, others: [Carrier], id: DeviceId) -> Survey {
  device = show.devices[id]
  dial = Run { low: device.tuning.low, high: device.step_at_or_below(device.tuning.high) }
  var survey = Survey { id, device, clear: [dial] }

  survey.block_outside_bands(show)
  survey.block_occupied(show)
  survey.block_transmitters(show, others)

  partners = mixing_partners(show, others, device.area)
  survey.block_two_way_products(show, partners)
  survey.block_three_way_products(show, partners)
  survey
}

pub fn Survey.conflict_at(self, frequency: Frequency) -> Conflict? {
  @blocked.first_where(blocked => blocked.run.has(frequency))?.conflict
}

pub fn Survey.clear_count(self) -> Int { @clear.sum(run => @device.step_count(run)) }

pub fn Survey.keep_away_from(edit self, show: Show, other: Carrier) {
  @block_near(1, other.frequency, show.spacing.transmitter, :too_close(other.device))
}

fn Survey.block_outside_bands(edit self, show: Show) {
  var gap_start = 0
  for band in show.bands.sorted_by(band => band.low) {
    @block(gap_start, band.low - 1, :outside_bands)
    gap_start = max(gap_start, band.high + 1)
  }

  @block(gap_start, @device.tuning.high, :outside_bands)
}

fn Survey.block_occupied(edit self, show: Show) {
  reach = max(show.spacing.occupied - 1, 0)  // Even a limit of 0 rules out the channel itself.
  for index, channel in show.occupied {
    @block(channel.band.low - reach, channel.band.high + reach, :occupied(index))
  }
}

fn Survey.block_transmitters(edit self, show: Show, others: [Carrier]) {
  for other in others {
    if show.in_range(@device.area, other.area) { @keep_away_from(show, other) }
  }
}

fn Survey.block_two_way_products(edit self, show: Show, others: [Carrier]) {
  if show.spacing.third_order == 0 and show.spacing.fifth_order == 0 { return }

  for a in others {
    for b in others {
      if a.device == b.device or not trio_can_mix(show, @device.area, a.area, b.area) { continue }
      @block_two_way(2, 1, a, b, show.spacing.third_order, (x, y) => :third_order(x, y))
      @block_two_way(3, 2, a, b, show.spacing.fifth_order, (x, y) => :fifth_order(x, y))
    }
  }
}

// Covers the product `plus` A - `minus` B, with the device as its victim, as A and as B.
fn Survey.block_two_way(
  edit self,
  plus: Int,
  minus: Int,
  a: Carrier,
  b: Carrier,
  limit: Int,
  product: fn(DeviceId, DeviceId) -> Product,
) {
  landing = (plus * a.frequency - minus * b.frequency).abs()
  @block_near(1, landing, limit, :mixing(product(a.device, b.device), @id))

  // A product lands on b when it equals b's frequency or the negative of it.
  for target in [Int(b.frequency), -b.frequency] {
    as_a = Conflict.mixing(product(@id, a.device), b.device)
    @block_near(plus, minus * a.frequency + target, limit, as_a)
    as_b = Conflict.mixing(product(a.device, @id), b.device)
    @block_near(minus, plus * a.frequency - target, limit, as_b)
  }
}

fn Survey.block_three_way_products(edit self, show: Show, others: [Carrier]) {
  limit = show.spacing.three_way
  if limit == 0 { return }

  // Asking about range once for each area, and not for each device, saves most of the time.
  groups = others.group_by(other => other.area)
  for a_area, a_group in groups {
    for b_area, b_group in groups {
      if b_area > a_area { continue }

      var thirds = List<Carrier>()
      for c_area, c_group in groups {
        if quartet_can_mix(show, @device.area, a_area, b_area, c_area) { thirds.extend(c_group) }
      }

      for index, a in a_group {
        if @clear.is_empty() { return }
        seconds = if a_area == b_area { b_group[..index] } else { b_group[..] }
        for b in seconds { @block_three_way(a, b, thirds, limit) }
      }
    }
  }
}

// With x for the device, x + c - a lands on b just when a + b - c lands on x, and likewise for each
// other order. The only new case is a + b - x falling below zero and landing on c.
fn Survey.block_three_way(edit self, a: Carrier, b: Carrier, thirds: [Carrier], limit: Int) {
  sum = a.frequency + b.frequency
  for c in thirds {
    if c.device == a.device or c.device == b.device { continue }

    as_victim = Conflict.mixing(:three_way(a.device, b.device, c.device), @id)
    @block_near(1, (sum - c.frequency).abs(), limit, as_victim)
    as_source = Conflict.mixing(:three_way(a.device, b.device, @id), c.device)
    @block_near(1, sum + c.frequency, limit, as_source)
  }
}

// Blocks each frequency f for which `times` * f is less than `limit` from `center`.
inline fn Survey.block_near(edit self, times: Int, center: Int, limit: Int, conflict: Conflict) {
  @block((center - limit + 1).ceil_div(times), (center + limit - 1).floor_div(times), conflict)
}

// Blocks whatever is still clear from `low` to `high`.
inline fn Survey.block(edit self, low: Int, high: Int, conflict: Conflict) {
  if high < @device.tuning.low or low > @device.tuning.high { return }

  at = @clear.partition_point(run => run.high < low)
  if at < @clear.size and @clear[at].low <= high { @strike_off(at, low, high, conflict) }
}

// `start` is the first clear run that the interval overlaps.
fn Survey.strike_off(edit self, start: Size, low: Int, high: Int, conflict: Conflict) {
  below = @device.step_at_or_below(low - 1)
  first = below + @device.step
  last = @device.step_at_or_below(high)
  if first > last { return }  // The interval lies between two steps.

  var at = start
  while at < @clear.size and @clear[at].low <= last {
    run = @clear.remove(at)
    overlap = Run { low: max(run.low, first), high: min(run.high, last) }
    @blocked.push(Blocked { run: overlap, conflict })

    if run.low < first {
      @clear.insert(at, Run { low: run.low, high: below })
      at += 1
    }

    if run.high > last {
      @clear.insert(at, Run { low: last + @device.step, high: run.high })
    }
  }
}
