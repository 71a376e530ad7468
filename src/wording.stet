// How frequencies and conflicts are put to the engineer.
import ./faults { Fault }
import ./locks { BadLock, BadLocks }
import ./show { Band, Carrier, Device, DeviceId, Frequency, Show, carrier_for }
import ./survey { Conflict, Product }

pub fn megahertz(frequency: Frequency) -> Text {
  "{frequency / 1000}.{(frequency % 1000).zero_pad(3)}"
}

test megahertz {
  470_000   => "470.000"
  540_005   => "540.005"
  1_785_250 => "1785.250"
  1         => "0.001"
}

pub fn band_text(band: Band) -> Text {
  if band.low == band.high { return megahertz(band.low) }
  "{megahertz(band.low)}-{megahertz(band.high)}"
}

pub fn tuning_text(device: Device) -> Text {
  "{band_text(device.tuning)} in steps of {device.step} kHz"
}

// `on_air` has everyone in the conflict except the device that it blocks.
pub fn conflict_text(show: Show, on_air: [Carrier], conflict: Conflict) -> Text {
  match conflict {
    :outside_bands if show.spacing.band_edge > 0 => "outside or at the edge of the permitted bands"
    :outside_bands => "outside the permitted bands"
    :occupied(index) => {
      channel = show.occupied[index]
      "in or beside {channel.name} ({band_text(channel.band)})"
    }
    :too_close(other) => "too close to {device_text(show, on_air, other)}"
    :mixing(product, victim) => {
      formula = product_text(product, id => device_text(show, on_air, id))
      "{formula} hits {device_text(show, on_air, victim)}"
    }
  }
}

fn product_text(product: Product, name: fn(DeviceId) -> Text) -> Text {
  match product {
    :third_order(a, b) => "2 x {name(a)} - {name(b)}"
    :fifth_order(a, b) => "3 x {name(a)} - 2 x {name(b)}"
    :three_way(a, b, c) => "{name(a)} + {name(b)} - {name(c)}"
  }
}

fn device_text(show: Show, on_air: [Carrier], id: DeviceId) -> Text {
  carrier = carrier_for(on_air, id) else return "this device"
  "{show.devices[id].name} ({megahertz(carrier.frequency)})"
}

pub fn bad_locks_text(show: Show, bad: BadLocks) -> Text {
  var text = "no plan can keep these locks, so change or remove them:"
  for lock in bad.locks { text.add("\n  {bad_lock_text(show, bad.accepted, lock)}") }
  text
}

fn bad_lock_text(show: Show, on_air: [Carrier], lock: BadLock) -> Text {
  id = lock.carrier.device
  reason = fault_text(show, on_air, id, lock.fault)
  "{show.devices[id].name}, locked to {megahertz(lock.carrier.frequency)}: {reason}"
}

// `on_air` is as for `conflict_text`.
pub fn fault_text(show: Show, on_air: [Carrier], id: DeviceId, fault: Fault) -> Text {
  match fault {
    :not_tunable => "it only tunes {tuning_text(show.devices[id])}"
    :conflict(conflict) => conflict_text(show, on_air, conflict)
  }
}
