// Why a device can't be on one particular frequency, such as its lock or its saved one.
import ./rules { a_real_conflict_is_unsound, has_no_repeats, is_off_air, is_real_fault, is_sound }
import ./show { Carrier, Show }
import ./survey { Conflict, Survey }

pub type Fault = not_tunable | conflict(Conflict)

pub fn find_fault(show: Show, others: [Carrier], carrier: Carrier) -> Fault? {
  proved require has_no_repeats(others), is_off_air(others, carrier.device)
  require carrier.area == show.devices[carrier.device].area
  claim if result is some(fault) {
    is_real_fault(show, others, carrier, fault) and not is_sound(show, others + [carrier])
  }

  if not show.devices[carrier.device].can_tune(carrier.frequency) { return :not_tunable }
  conflict = try Survey(show, others, carrier.device).conflict_at(carrier.frequency)
  proof a_real_conflict_is_unsound(show, others, carrier, conflict)
  :conflict(conflict)
}
