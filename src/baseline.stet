// What a search starts from: the locks, and in a replan the saved frequencies too.
import ./rules { settled_in }
import ./show { Carrier, DeviceId, Show, carrier_for }
import ./soundness { join_each }

// If only one of two devices fits, the one whose rank is listed first wins.
pub type Rank = locked | saved_commentator | commentator | settled | saved | other

pub fn Rank.beats(self, other: Rank) -> Bool { Int(self) < Int(other) }

pub data Baseline {
  saved: List<Carrier> = [],  // The unlocked devices that were on the air, as they were.
  settled: List<Carrier>,     // The locks, and each saved frequency that still works.
}

// `saved` is in the show's order.
pub fn Baseline.new(show: Show, locked: [Carrier], saved: [Carrier]) -> Baseline {
  claim result.settled == settled_in(show, locked, saved)

  commentators = saved.filter(carrier => show.devices[carrier.device].is_commentator)
  others = saved.filter(carrier => not show.devices[carrier.device].is_commentator)

  // A locked device is already on the air when its saved frequency comes up, so that's passed over.
  Baseline {
    saved: saved.filter(carrier => show.devices[carrier.device].lock is none),
    settled: join_each(show, [], locked + commentators + others),
  }
}

pub fn Baseline.saved_for(self, id: DeviceId) -> Carrier? { carrier_for(@saved, id) }

pub fn Baseline.rank(self, show: Show, id: DeviceId) -> Rank {
  device = show.devices[id]
  if device.lock is not none { return :locked }

  saved = @saved_for(id) else return if device.is_commentator { :commentator } else { :other }
  if device.is_commentator {
    :saved_commentator
  } else if @settled.has(saved) {
    :settled
  } else {
    :saved
  }
}
