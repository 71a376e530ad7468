// How names, frequencies and mistakes are read, in any of the engineer's JSON files.
import json { Json }
import scan
import unicode

pub data InvalidFile { message: Text }

// With three decimal places, its units are kilohertz.
pub type Megahertz = Decimal(3) where 0.001 <= it <= 3_000_000

pub type Name = Text where is_printable_name(it), "must be printable text that isn't blank"

fn is_printable_name(name: Str) -> Bool {
  not unicode.trim(name).is_empty() and not name.chars.any(c => c.is_unsafe_to_print())
}

pub fn decode<T: Json + Owned>(source: [u8]) -> T {
  text = source.utf8() else fail InvalidFile { message: "the file isn't UTF-8 text" }
  json.decode_strict<T>(text) catch e { fail json_mistake(text, e) }
}

fn json_mistake(text: Str, error: json.Error) -> InvalidFile {
  offset = error.offset else return InvalidFile { message: "{error}" }
  place = "line {scan.position(text, offset).line}: "

  // The library's message for an unknown field already has the line, in its middle.
  InvalidFile { message: place + "{error}".replace(place, "") }
}

// Each name's position in its list. Every comparison of names goes through this type, so that names
// which clash in a list also find each other.
pub type NameIndex { positions: Map<Text, Size> }

pub fn NameIndex.new(what: Str, names: [Text]) -> NameIndex {
  var positions = Map<Text, Size>()
  for position, name in names {
    if positions.put(unicode.name_key(name), position) is not none {
      fail InvalidFile { message: "two {what} are named \"{name}\"" }
    }
  }

  NameIndex { positions }
}

pub fn NameIndex.find(self, name: Str) -> Size? { @positions.get(unicode.name_key(name)) }
