// Reads a Show from the engineer's JSON file.
import json { Json }
import ./input { InvalidFile, Megahertz, Name, NameIndex }
import ./show {
  AreaId, AreaPair, Band, Device, Kind, OccupiedChannel, PositiveDistance, Show, Spacing,
}

data RangeEntry { from_mhz: Megahertz, to_mhz: Megahertz }
  where from_mhz <= to_mhz, "has from_mhz above to_mhz"

data OccupiedEntry { name: Name, from_mhz: Megahertz, to_mhz: Megahertz }
  where from_mhz <= to_mhz, "has from_mhz above to_mhz"

data TuningEntry { from_mhz: Megahertz, to_mhz: Megahertz, step_khz: PositiveDistance }
  where from_mhz <= to_mhz, "has from_mhz above to_mhz"

data DeviceEntry {
  name: Name,
  kind: Kind,
  area: Name,
  tuning: TuningEntry,
  commentator: Bool = false,
  locked_mhz: Megahertz?,
}

// `occupied` and `in_range` have no default, since forgetting one would give an unsafe plan.
data ShowFile {
  title: Name = "Frequency plan",
  bands: List<RangeEntry>,
  occupied: List<OccupiedEntry>,
  spacing_khz: Spacing,
  areas: List<Name>,
  in_range: List<List<Name>>,
  devices: List<DeviceEntry>,
}

ShowFile is Json

pub fn parse(source: [u8]) -> Show {
  file = input.decode<ShowFile>(source)
  areas = NameIndex("areas", file.areas)
  _ = NameIndex("devices", file.devices.map(device => device.name))

  Show {
    title: file.title,
    bands: file.bands.map(entry => band(entry.from_mhz, entry.to_mhz)),
    occupied: file.occupied.map(entry => {
      OccupiedChannel { name: entry.name, band: band(entry.from_mhz, entry.to_mhz) }
    }),
    spacing: file.spacing_khz,
    areas: file.areas.map(name => "{name}"),
    neighbors: neighbors(areas, file.in_range),
    devices: file.devices.map(entry => device(areas, entry)),
  }
}

fn band(low: Megahertz, high: Megahertz) -> Band { Band { low: low.units, high: high.units } }

fn find_area(areas: NameIndex, name: Str, named_by: Str) -> AreaId {
  areas.find(name)
    else fail InvalidFile { message: "{named_by}: \"{name}\" isn't one of the areas" }
}

fn neighbors(areas: NameIndex, groups: [List<Name>]) -> Set<AreaPair> {
  var pairs = Set<AreaPair>()
  for group in groups {
    ids = group.map(name => find_area(areas, name, "in_range"))
    for a in ids {
      for b in ids {
        if a < b { pairs.add((a, b)) }
      }
    }
  }

  pairs
}

fn device(areas: NameIndex, entry: DeviceEntry) -> Device {
  Device {
    name: entry.name,
    kind: entry.kind,
    area: find_area(areas, entry.area, entry.name),
    tuning: band(entry.tuning.from_mhz, entry.tuning.to_mhz),
    step: entry.tuning.step_khz,
    is_commentator: entry.commentator,
    lock: entry.locked_mhz?.units,
  }
}
