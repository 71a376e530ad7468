// Writes a plan to a JSON file, and reads it back after the engineer may have edited it.
import json { Json }
import ./input { Megahertz, Name, NameIndex }
import ./show { Carrier, Frequency, Show }
import ./wording { megahertz }

pub data SavedDevice { name: Text, frequency: Frequency }

data DeviceEntry { name: Name, mhz: Megahertz }
data SavedFile { devices: List<DeviceEntry> }

SavedFile is Json { is_saved = true }

pub fn parse(source: [u8]) -> List<SavedDevice> {
  file = input.decode<SavedFile>(source)
  _ = NameIndex("devices", file.devices.map(entry => entry.name))
  file.devices.map(entry => SavedDevice { name: entry.name, frequency: entry.mhz.units })
}

// Each device has a line to itself, which makes the file easy to edit.
pub fn render(show: Show, on_air: [Carrier]) -> Text {
  lines = on_air.sorted_by(carrier => carrier.device).map(carrier => {
    name = json.quote(show.devices[carrier.device].name)
    "\n  \{\"name\": {name}, \"mhz\": {megahertz(carrier.frequency)}}"
  })

  "\{\"devices\": [{lines.join(",")}\n]}\n"
}
