// Files of `key = value` lines, under optional `[section]` lines. They needn't be UTF-8.
import ./plan { Key }

pub type SettingsFile { contents: List<u8>, places: Map<Key, List<Place>> }

// Where a value is in the contents.
data Place { start: Size, end: Size }

const byte_order_mark = "\u{feff}"
const blank = ascii_set(" \t")
const line_break = ascii_set("\r\n")

pub fn SettingsFile.new(take contents: List<u8>) -> SettingsFile {
  places = places_in(contents)
  SettingsFile { contents, places }
}

pub spec fn SettingsFile.values(self, key: Key) -> [List<u8>] {
  places = @places.get(key) else return []
  places.map(place => if place.start <= place.end <= @contents.size {
    @contents[place.start..place.end]
  } else {
    []
  })
}

// Returns the value on each line that has this key.
pub fn SettingsFile.values_of(self, key: Key) -> List<List<u8>> {
  claim result == @values(key)

  places = @places.get(key) else return []
  places.map(place => copy @contents[place.start..place.end])
}

// Returns the file with these keys' values replaced, and every other byte as it was.
pub fn SettingsFile.with_values(self, values: Map<Key, Text>) -> List<u8> {
  var edits = List<(Place, Str)>()
  for key, value in values {
    places = @places.get(key) else continue
    for place in places { edits.push((place, value)) }
  }

  var changed = List<u8>(), copied: Size = 0
  for (place, value) in edits.sorted_by(((place, _)) => place.start) {
    changed.extend(@contents[copied..place.start])
    changed.extend(value)
    copied = place.end
  }

  changed.extend(@contents[copied..])
  changed
}

fn places_in(contents: [u8]) -> Map<Key, List<Place>> {
  var places = Map<Key, List<Place>>(), section = ""
  var next_line: Size = if contents.starts_with(byte_order_mark) { byte_order_mark.size } else { 0 }
  while next_line < contents.size {
    line_start = next_line
    rest = contents[line_start..]
    line_end = line_start + (rest.find_in(line_break) else rest.size)
    next_line = line_end + 1
    line = contents[line_start..line_end]
    statement = line.trim()
    if statement.starts_with("#") or statement.starts_with(";") { continue }

    if statement.strip_prefix("[") is some(bracketed) and bracketed.find(']') is some(close) {
      section = bracketed[..close].trim().utf8_lossy()
    } else if line.find('=') is some(equals) {
      start = line_start + line.skip(equals + 1, blank)
      end = start + contents[start..line_end].trim_end().size
      key = Key { section, name: line[..equals].trim().utf8_lossy() }
      places.get_or_insert(key, []).push(Place { start, end })
    }
  }

  places
}
