// What a search starts from: the locks, and in a replan the saved frequencies too.
import ./rules { locked_and_settled_in }
import ./show { Carrier, DeviceId, Show, carrier_for }
import ./soundness { join_each }

// If only one of two devices fits, the one whose rank is listed first wins.
pub type Rank = locked | saved_commentator | commentator | settled | saved | other

pub fn Rank.beats(self, other: Rank) -> Bool { Int(self) < Int(other) }

// An unlocked device's *home* is its saved frequency. The device is *settled* if its home breaks no
// rule beside the locks and those settled before it.
pub data Baseline { homes: List<Carrier> = [], locked_and_settled: List<Carrier> }

// The search is given a SavedPlan's carriers and never its spares, which keeps rule 11.
pub fn Baseline.new(show: Show, locked: [Carrier], saved_carriers: [Carrier]) -> Baseline {
  claim result.locked_and_settled == locked_and_settled_in(show, locked, saved_carriers)

  commentators = saved_carriers.filter(carrier => show.devices[carrier.device].is_commentator)
  others = saved_carriers.filter(carrier => not show.devices[carrier.device].is_commentator)

  // A locked device is already on the air when its saved frequency comes up, so that's passed over.
  Baseline {
    homes: saved_carriers.filter(carrier => show.devices[carrier.device].lock is none),
    locked_and_settled: join_each(show, [], locked + commentators + others),
  }
}

pub fn Baseline.home_of(self, id: DeviceId) -> Carrier? { carrier_for(@homes, id) }

pub fn Baseline.rank(self, show: Show, id: DeviceId) -> Rank {
  device = show.devices[id]
  if device.lock is not none { return :locked }

  home = @home_of(id) else return if device.is_commentator { :commentator } else { :other }
  if device.is_commentator {
    :saved_commentator
  } else if @locked_and_settled.has(home) {
    :settled
  } else {
    :saved
  }
}
