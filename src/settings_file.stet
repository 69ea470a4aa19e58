// Files of `key = value` lines, under optional `[section]` lines. They needn't be UTF-8.
import ./plan { Key }

// A setting's value is the bytes from `start` to `end`.
data Setting { key: Key, start: Size, end: Size }

const byte_order_mark = "\u{feff}"
const blank = ascii_set(" \t")

// Returns the value on each line that has this key.
pub fn values_of(contents: [u8], key: Key) -> List<List<u8>> {
  settings_in(contents)
    .filter(setting => setting.key == key)
    .map(setting => copy contents[setting.start..setting.end])
}

// Returns the file with these keys' values replaced, and every other byte as it was.
pub fn with_values(contents: [u8], values: Map<Key, Text>) -> List<u8> {
  var changed = List<u8>(), copied: Size = 0
  for setting in settings_in(contents) {
    value = values.get(setting.key) else continue
    changed.extend(contents[copied..setting.start])
    changed.extend(value)
    copied = setting.end
  }

  changed.extend(contents[copied..])
  changed
}

fn settings_in(contents: [u8]) -> List<Setting> {
  var settings = List<Setting>(), section = ""
  var next_line: Size = if contents.starts_with(byte_order_mark) { byte_order_mark.size } else { 0 }
  while next_line < contents.size {
    line_start = next_line
    line_end = line_start + contents[line_start..].find_or_end('\n')
    next_line = line_end + 1
    line = contents[line_start..line_end]
    statement = line.trim()
    if statement.starts_with("#") or statement.starts_with(";") { continue }

    if statement.strip_prefix("[") is some(bracketed) and bracketed.find(']') is some(close) {
      section = bracketed[..close].trim().utf8_lossy()
    } else if line.find('=') is some(equals) {
      start = line_start + line.skip(equals + 1, blank)
      settings.push(Setting {
        key: Key { section, name: line[..equals].trim().utf8_lossy() },
        start,
        end: start + contents[start..line_end].trim_end().size,
      })
    }
  }

  settings
}
