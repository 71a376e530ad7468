// Works out which of a device's frequencies are clear, and what blocks each of the rest.
//
// Testing every frequency in turn would be too slow for a search. So this solves each rule for the
// device's frequency, and strikes the resulting interval off the dial.
import ./show { AreaId, Carrier, Device, DeviceId, Frequency, Show }
import ./soundness { quartet_can_mix, trio_can_mix }

pub type Product =
  | third_order(DeviceId, DeviceId)          // 2A - B
  | fifth_order(DeviceId, DeviceId)          // 3A - 2B
  | three_way(DeviceId, DeviceId, DeviceId)  // A + B - C

pub type Conflict =
  | outside_bands
  | occupied(channel: Size)
  | too_close(other: DeviceId)
  | mixing(product: Product, victim: DeviceId)

// Consecutive positions on a device's dial, where 0 is its lowest frequency.
pub data Run { first: Int, last: Int } where 0 <= first <= last

pub fn Run.size(self) -> Int { @last - @first + 1 }

pub data Blocked { run: Run, conflict: Conflict }

// Every position on the dial is in exactly one run, either clear or blocked.
pub type Survey {
  id: DeviceId,
  device: Device,
  pub readonly clear: List<Run>,             // These are in rising order.
  pub readonly blocked: List<Blocked> = [],  // The plainest kinds of conflict come first.
}

// `others` are on the air, and the device isn't among them.
pub fn Survey.new(show: Show, others: [Carrier], id: DeviceId) -> Survey {
  device = show.devices[id]
  dial = Run { first: 0, last: (device.tuning.high - device.tuning.low) / device.step }
  var survey = Survey { id, device, clear: [dial] }

  survey.block_outside_bands(show)
  survey.block_occupied(show)
  survey.block_transmitters(show, others)

  partners = mixing_partners(show, others, device)
  survey.block_two_way_products(show, partners)
  survey.block_three_way_products(show, partners)
  survey
}

pub fn Survey.frequency(self, position: Int) -> Frequency {
  @device.tuning.low + position * @device.step
}

// Returns none if the device can't tune to the frequency.
pub fn Survey.position(self, frequency: Frequency) -> Int? {
  offset = frequency - @device.tuning.low
  if not @device.tuning.has(frequency) or offset % @device.step != 0 { return none }
  offset / @device.step
}

pub fn Survey.conflict_at(self, position: Int) -> Conflict? {
  @blocked.first_where(blocked => blocked.run.first <= position <= blocked.run.last)?.conflict
}

pub fn Survey.clear_count(self) -> Int { @clear.sum(run => run.size()) }

// A device can only mix with those in range of it, and with those in range of one of them.
pub fn mixing_partners(show: Show, others: [Carrier], device: Device) -> List<Carrier> {
  var mixers: List<AreaId> = [device.area]
  for other in others {
    if show.in_range(device.area, other.area) { mixers.push_unique(other.area) }
  }

  others.filter(other => mixers.any(mixer => show.in_range(mixer, other.area)))
}

fn Survey.block_outside_bands(edit self, show: Show) {
  var gap_start = 0
  for band in show.bands.sorted_by(band => band.low) {
    @block(gap_start, band.low - 1, :outside_bands)
    gap_start = max(gap_start, band.high + 1)
  }

  @block(gap_start, @device.tuning.high, :outside_bands)
}

fn Survey.block_occupied(edit self, show: Show) {
  reach = max(show.spacing.occupied - 1, 0)  // Even a limit of 0 rules out the channel itself.
  for index, channel in show.occupied {
    @block(channel.band.low - reach, channel.band.high + reach, :occupied(index))
  }
}

fn Survey.block_transmitters(edit self, show: Show, others: [Carrier]) {
  for other in others {
    if show.in_range(@device.area, other.area) {
      @block_near(1, other.frequency, show.spacing.transmitter, :too_close(other.device))
    }
  }
}

fn Survey.block_two_way_products(edit self, show: Show, others: [Carrier]) {
  for a in others {
    for b in others {
      if a.device == b.device or not trio_can_mix(show, @device.area, a.area, b.area) { continue }
      @block_two_way(2, 1, a, b, show.spacing.third_order, (x, y) => :third_order(x, y))
      @block_two_way(3, 2, a, b, show.spacing.fifth_order, (x, y) => :fifth_order(x, y))
    }
  }
}

// Covers the product `plus` A - `minus` B, with the device as its victim, as A and as B.
fn Survey.block_two_way(
  edit self,
  plus: Int,
  minus: Int,
  a: Carrier,
  b: Carrier,
  limit: Int,
  product: fn(DeviceId, DeviceId) -> Product,
) {
  landing = (plus * a.frequency - minus * b.frequency).abs()
  @block_near(1, landing, limit, :mixing(product(a.device, b.device), @id))

  // A product lands on b when it equals b's frequency or the negative of it.
  for target in [Int(b.frequency), -b.frequency] {
    @block_near(
      plus,
      minus * a.frequency + target,
      limit,
      :mixing(product(@id, a.device), b.device),
    )
    @block_near(
      minus,
      plus * a.frequency - target,
      limit,
      :mixing(product(a.device, @id), b.device),
    )
  }
}

// With x for the device, x + c - a lands on b just when a + b - c lands on x, and likewise for each
// other order. The only new case is a + b - x falling below zero and landing on c.
fn Survey.block_three_way_products(edit self, show: Show, others: [Carrier]) {
  limit = show.spacing.three_way
  for index, a in others {
    if limit == 0 or @clear.is_empty() { return }

    for b in others[..index] {
      for c in others {
        if c.device == a.device or c.device == b.device { continue }
        if not quartet_can_mix(show, @device.area, a.area, b.area, c.area) { continue }

        sum = a.frequency + b.frequency
        as_victim = Conflict.mixing(:three_way(a.device, b.device, c.device), @id)
        as_source = Conflict.mixing(:three_way(a.device, b.device, @id), c.device)
        @block_near(1, (sum - c.frequency).abs(), limit, as_victim)
        @block_near(1, sum + c.frequency, limit, as_source)
      }
    }
  }
}

// Blocks each frequency f for which `times` * f is less than `limit` from `center`.
inline fn Survey.block_near(edit self, times: Int, center: Int, limit: Int, conflict: Conflict) {
  @block((center - limit + 1).ceil_div(times), (center + limit - 1).floor_div(times), conflict)
}

// Blocks whatever is still clear from `low` to `high` kilohertz.
fn Survey.block(edit self, low: Int, high: Int, conflict: Conflict) {
  tuning = @device.tuning
  if high < tuning.low or low > tuning.high { return }

  first = (low - tuning.low).ceil_div(@device.step)
  last = (high - tuning.low).floor_div(@device.step)
  if first > last { return }

  var at = @clear.partition_point(run => run.last < first)
  while at < @clear.size and @clear[at].first <= last {
    run = @clear.remove(at)
    overlap = Run { first: max(run.first, first), last: min(run.last, last) }
    @blocked.push(Blocked { run: overlap, conflict })

    if run.first < first {
      @clear.insert(at, Run { first: run.first, last: first - 1 })
      at += 1
    }

    if run.last > last { @clear.insert(at, Run { first: last + 1, last: run.last }) }
  }
}
