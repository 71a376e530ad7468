// What the engineer supplies: the venue, the equipment and the spacing limits.

// Radio ends at 3,000 GHz, by the ITU's definition.
pub const max_khz = 3_000_000_000

// Every frequency and distance in the program is in whole kilohertz.
pub type Frequency = Int where 1 <= it <= max_khz
pub type Distance = Int where 0 <= it <= max_khz
pub type PositiveDistance = Int where 1 <= it <= max_khz

// Positions in a Show's lists.
pub type AreaId = Size
pub type DeviceId = Size

pub type AreaPair = (AreaId, AreaId) where it.0 < it.1

// Both ends are included.
pub data Band { low: Frequency, high: Frequency } where low <= high

pub fn Band.has(self, frequency: Int) -> Bool { @low <= frequency <= @high }

pub data OccupiedChannel { name: Text, band: Band }

pub type Kind = microphone | earpiece

pub data Device {
  name: Text,
  kind: Kind,
  area: AreaId,
  tuning: Band,
  step: PositiveDistance,  // Steps are counted from the low end of `tuning`.
  is_commentator: Bool = false,
  lock: Frequency? = none,
}

fn Device.has_priority(self) -> Bool { @is_commentator or @lock is not none }

pub fn Device.can_tune(self, frequency: Frequency) -> Bool {
  @tuning.has(frequency) and (frequency - @tuning.low) % @step == 0
}

// This carries on in steps beyond the ends of the tuning range.
pub fn Device.step_at_or_below(self, frequency: Int) -> Int {
  frequency - (frequency - @tuning.low).floor_mod(@step)
}

// Counts the frequencies in a band that begins on a step.
pub fn Device.step_count(self, band: Band) -> Int { (band.high - band.low) / @step + 1 }

// The least distance from a device to each kind of signal. A product whose limit is 0 is ignored.
pub data Spacing {
  transmitter: PositiveDistance,
  occupied: Distance,
  third_order: Distance,  // 2A - B
  fifth_order: Distance,  // 3A - 2B
  three_way: Distance,    // A + B - C

  // The least distance to both ends of the permitted band that a device is in.
  band_edge: Distance = 0,
}

pub data Show {
  title: Text,
  bands: List<Band>,
  occupied: List<OccupiedChannel>,
  spacing: Spacing,
  areas: List<Text>,
  neighbors: Set<AreaPair>,
  devices: List<Device>,
}

// Range works both ways, but it doesn't carry on through a third area.
pub fn Show.in_range(self, a: AreaId, b: AreaId) -> Bool {
  a == b or @neighbors.has((min(a, b), max(a, b)))
}

// A device that's on the air.
pub data Carrier { device: DeviceId, area: AreaId, frequency: Frequency }

pub fn is_on_air(on_air: [Carrier], id: DeviceId) -> Bool {
  on_air.any(carrier => carrier.device == id)
}

pub fn carrier_for(on_air: [Carrier], id: DeviceId) -> Carrier? {
  on_air.first_where(carrier => carrier.device == id)
}

pub fn all_but(on_air: [Carrier], id: DeviceId) -> List<Carrier> {
  on_air.filter(carrier => carrier.device != id)
}

pub fn Show.carrier(self, device: DeviceId, frequency: Frequency) -> Carrier {
  Carrier { device, area: @devices[device].area, frequency }
}

pub fn Show.with_priority(self, on_air: [Carrier]) -> List<Carrier> {
  on_air.filter(carrier => @devices[carrier.device].has_priority())
}

// Those that may be blamed for keeping a device off a frequency. Other equipment has to give way to
// a commentator, so it's no excuse for leaving one out or for retuning one.
pub fn Show.in_the_way_of(self, id: DeviceId, others: [Carrier]) -> List<Carrier> {
  if @devices[id].is_commentator { @with_priority(others) } else { copy others }
}

pub fn Show.off_air(self, on_air: [Carrier]) -> List<DeviceId> {
  claim every id in result { id < @devices.size }
  claim every id in 0..@devices.size {
    result.has(id) != on_air.any(carrier => carrier.device == id)
  }

  var ids = List<DeviceId>()
  for id in 0..@devices.size {
    if not is_on_air(on_air, id) { ids.push(id) }
  }

  ids
}
