// The plan that a replan starts from. saved_file.stet reads and writes it.
import ./rules { spares_of_those_staying }
import ./show { Carrier, DeviceId, Frequency }

pub data SavedDevice { name: Text, frequency: Frequency, spares: List<Frequency> = [] }

// A saved plan, as it bears on today's show. The default, with nobody in it, suits a first plan.
pub data SavedPlan {
  carriers: List<Carrier> = [],  // These are in the show's order, and include locked devices.
  spares: List<Carrier> = [],    // These are in the file's order, and may no longer be usable.
  // These are no longer in the show, and are in the file's order.
  departed: List<SavedDevice> = [],
}

// Whether a device is still on its saved frequency.
pub fn SavedPlan.stays(self, id: DeviceId, on_air: [Carrier]) -> Bool {
  @carriers.any(was => was.device == id and on_air.has(was))
}

// A device that's retuned, or switched off, doesn't keep its saved spares.
pub fn SavedPlan.spares_of_devices_that_stay(self, on_air: [Carrier]) -> List<Carrier> {
  claim result == spares_of_those_staying(self, on_air)

  @spares.filter(spare => @stays(spare.device, on_air))
}
