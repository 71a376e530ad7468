// Reads a Show from the engineer's JSON file.
import json { Json }
import scan
import unicode
import ./show {
  AreaId, AreaPair, Band, Device, Kind, OccupiedChannel, PositiveDistance, Show, Spacing,
}

pub data InvalidShow { message: Text }

// With three decimal places, its units are kilohertz.
type Megahertz = Decimal(3) where 0.001 <= it <= 3_000_000

type Name = Text where is_printable_name(it), "must be printable text that isn't blank"

data RangeEntry { from_mhz: Megahertz, to_mhz: Megahertz }
  where from_mhz <= to_mhz, "has from_mhz above to_mhz"

data OccupiedEntry { name: Name, from_mhz: Megahertz, to_mhz: Megahertz }
  where from_mhz <= to_mhz, "has from_mhz above to_mhz"

data TuningEntry { from_mhz: Megahertz, to_mhz: Megahertz, step_khz: PositiveDistance }
  where from_mhz <= to_mhz, "has from_mhz above to_mhz"

data DeviceEntry {
  name: Name,
  kind: Kind,
  area: Name,
  tuning: TuningEntry,
  commentator: Bool = false,
  locked_mhz: Megahertz?,
}

// `occupied` and `in_range` have no default, since forgetting one would give an unsafe plan.
data ShowFile {
  title: Name = "Frequency plan",
  bands: List<RangeEntry>,
  occupied: List<OccupiedEntry>,
  spacing_khz: Spacing,
  areas: List<Name>,
  in_range: List<List<Name>>,
  devices: List<DeviceEntry>,
}

ShowFile is Json

fn is_printable_name(name: Str) -> Bool {
  not unicode.trim(name).is_empty() and not name.chars.any(c => c.is_unsafe_to_print())
}

pub fn parse(source: [u8]) -> Show {
  text = source.utf8() else fail InvalidShow { message: "the file isn't UTF-8 text" }
  file = json.decode_strict<ShowFile>(text) catch e { fail json_mistake(text, e) }

  areas = NameIndex("areas", file.areas)
  _ = NameIndex("devices", file.devices.map(device => device.name))

  Show {
    title: file.title,
    bands: file.bands.map(entry => band(entry.from_mhz, entry.to_mhz)),
    occupied: file.occupied.map(entry => {
      OccupiedChannel { name: entry.name, band: band(entry.from_mhz, entry.to_mhz) }
    }),
    spacing: file.spacing_khz,
    areas: file.areas.map(name => "{name}"),
    neighbors: neighbors(areas, file.in_range),
    devices: file.devices.map(entry => device(areas, entry)),
  }
}

fn json_mistake(text: Str, error: json.Error) -> InvalidShow {
  offset = error.offset else return InvalidShow { message: "{error}" }
  place = "line {scan.position(text, offset).line}: "

  // The library's message for an unknown field already has the line, in its middle.
  InvalidShow { message: place + "{error}".replace(place, "") }
}

fn band(low: Megahertz, high: Megahertz) -> Band { Band { low: low.units, high: high.units } }

// Each name's position in its list. Every comparison of names goes through this type, so that names
// which clash in a list also find each other.
type NameIndex { positions: Map<Text, Size> }

fn NameIndex.new(what: Str, names: [Name]) -> NameIndex {
  var positions = Map<Text, Size>()
  for position, name in names {
    if positions.put(unicode.name_key(name), position) is not none {
      fail InvalidShow { message: "two {what} are named \"{name}\"" }
    }
  }

  NameIndex { positions }
}

fn NameIndex.find(self, name: Str) -> Size? { @positions.get(unicode.name_key(name)) }

fn find_area(areas: NameIndex, name: Str, named_by: Str) -> AreaId {
  areas.find(name)
    else fail InvalidShow { message: "{named_by}: \"{name}\" isn't one of the areas" }
}

fn neighbors(areas: NameIndex, groups: [List<Name>]) -> Set<AreaPair> {
  var pairs = Set<AreaPair>()
  for group in groups {
    ids = group.map(name => find_area(areas, name, "in_range"))
    for a in ids {
      for b in ids {
        if a < b { pairs.add((a, b)) }
      }
    }
  }

  pairs
}

fn device(areas: NameIndex, entry: DeviceEntry) -> Device {
  Device {
    name: entry.name,
    kind: entry.kind,
    area: find_area(areas, entry.area, entry.name),
    tuning: band(entry.tuning.from_mhz, entry.tuning.to_mhz),
    step: entry.tuning.step_khz,
    is_commentator: entry.commentator,
    lock: entry.locked_mhz?.units,
  }
}
