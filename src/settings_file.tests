fn key(section: Str, name: Str) -> Key { Key { section, name } }

fn values_of(contents: [u8], wanted: Key) -> List<List<u8>> {
  SettingsFile(copy contents).values_of(wanted)
}

fn with_values(contents: [u8], values: Map<Key, Text>) -> List<u8> {
  SettingsFile(copy contents).with_values(values)
}

fn changed(contents: Str, section: Str, name: Str, value: Str) -> Text {
  with_values(contents, Map.of_pairs([(key(section, name), copy value)])).utf8_lossy()
}

test "a new value changes its key in the right section, and nothing else" {
  contents = "kg=1\n; kg = 2\n[ fuel ] ; the tank\n# kg = 3\n  kg  =  4  \n[driver]\nkg = 5"
  expect changed(contents, "", "kg", "9") == contents.replace("1", "9")
  expect changed(contents, "fuel", "kg", "9") == contents.replace("4", "9")
  expect changed(contents, "driver", "kg", "9") == contents.replace("5", "9")
  expect changed(contents, "driver", "KG", "9") == contents
}

test "several values can be given in any order" {
  values: Map<Key, Text> = Map.of_pairs([(key("", "b"), "x"), (key("", "a"), "long")])
  expect with_values("a = 1\nb = 22\n", values) == "a = long\nb = x\n".bytes
}

test "a new value keeps the file's line endings, byte-order mark and encoding" {
  expect changed("\u{feff}a = 1\r\nb =\r\n", "", "a", "22") == "\u{feff}a = 22\r\nb =\r\n"
  expect changed("a = 1\r\nb = \r\n", "", "b", "x") == "a = 1\r\nb = x\r\n"
  latin: List<u8> = [0xe9, '\n']
  expect with_values(concat([latin, "a=1"]), Map.of_pairs([(key("", "a"), "2")]))
    == concat([latin, "a=2"])
}

test "a lone CR ends a line" {
  expect changed("kg = 50\rwing = 1\r", "", "kg", "90") == "kg = 90\rwing = 1\r"
}

test "however each line ends, only the one value changes" {
  lines = ["a = 1", "# a = 0", "b = 2", "[s]", "a = 3"]
  contents = lines.map(line => "{line}{each("\n", "\r\n", "\r")}").join("")
  for (section, name, value) in [("", "a", "1"), ("", "b", "2"), ("s", "a", "3")] {
    expect changed(contents, section, name, "new") == contents.replace(value, "new")
  }
}

test "a key's values are found on every line that has it" {
  expect values_of("[s]\na = 1\n[t]\na = 2\n[s]\na = x=y", key("s", "a")).map(v => v.utf8_lossy())
    == ["1", "x=y"]
}

table Piece | text: Str {
  a         | "a"
  b         | "b"
  equals    | "="
  space     | " "
  newline   | "\n"
  cr        | "\r"
  section   | "[s]"
  comment   | "#"
}

test "a new value reads back, and other keys keep theirs" (pieces: List<Piece>) {
  before = pieces.map(piece => piece.text).join("")
  after = changed(before, "", "a", "new")
  expect values_of(after, key("", "a"))
    == values_of(before, key("", "a")).map(_ => copy "new".bytes)
  for other in [key("", "b"), key("s", "a")] {
    expect values_of(after, other) == values_of(before, other)
  }
}

test "with no new values, any bytes stay as they are" (contents: List<u8>) {
  expect with_values(contents, Map()) == contents
}
