// Writes a plan to a JSON file, and reads it back after the engineer may have edited it.
import json { Json }
import ./input { Megahertz, Name, NameIndex }
import ./saved_plan { SavedDevice, SavedPlan }
import ./show { Carrier, Show }
import ./wording { megahertz }

data DeviceEntry { name: Name, mhz: Megahertz, spares: List<Megahertz> = [] }
data SavedFile { devices: List<DeviceEntry> }

SavedFile is Json { is_saved = true }

pub fn parse(source: [u8]) -> List<SavedDevice> {
  file = input.decode<SavedFile>(source)
  _ = NameIndex("devices", file.devices.map(entry => entry.name))
  file.devices.map(entry => SavedDevice {
    name: entry.name,
    frequency: entry.mhz.units,
    spares: entry.spares.map(spare => spare.units),
  })
}

pub fn parse_for(show: Show, source: [u8]) -> SavedPlan {
  ids = NameIndex("devices", show.devices.map(device => device.name))
  var plan = SavedPlan {}
  for device in parse(source) {
    match ids.find(device.name) {
      some(id) => {
        plan.carriers.push(show.carrier(id, device.frequency))
        plan.spares.append(device.spares.map(spare => show.carrier(id, spare)))
      }
      none => plan.departed.push(device)
    }
  }

  plan.carriers.sort_by(carrier => carrier.device)
  plan
}

// Each device has a line to itself, which makes the file easy to edit.
pub fn render(show: Show, on_air: [Carrier], spares: [Carrier]) -> Text {
  lines = on_air.sorted_by(carrier => carrier.device).map(carrier => {
    name = json.quote(show.devices[carrier.device].name)
    own = spares.filter(spare => spare.device == carrier.device)
    listed = own.map(spare => megahertz(spare.frequency)).join(", ")
    "\n  \{\"name\": {name}, \"mhz\": {megahertz(carrier.frequency)}, \"spares\": [{listed}]}"
  })

  "\{\"devices\": [{lines.join(",")}\n]}\n"
}
