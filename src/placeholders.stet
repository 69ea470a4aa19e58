// The `{{GROUP}}`s in a `run` line, which stand for the names of a variant's options.

// The first placeholder in a text, and what's on each side of it.
data Split { before: Str, group: Str, after: Str }

fn split(text: Str) -> Split? {
  (before, some(rest)) = text.cut_text(`{{`) else return none
  (group, some(after)) = rest.cut_text(`}}`) else return none
  Split { before, group, after }
}

// Returns the text inside each placeholder, which may not be a group's name.
pub fn groups_in(text: Str) -> Set<Text> {
  var groups = Set<Text>(), rest = text
  while split(rest) is some(next) {
    groups.add(next.group)
    rest = next.after
  }

  groups
}

// Puts in the names from these GROUP=NAME labels. Returns none if it uses a group that they lack.
pub fn fill(text: Str, labels: [Text]) -> Text? {
  var filled = "", rest = text
  while split(rest) is some(next) {
    filled.add(next.before)
    filled.add(try name_in(next.group, labels))
    rest = next.after
  }

  filled + rest
}

fn name_in(group: Str, labels: [Text]) -> Text? {
  for label in labels {
    if label.cut('=') is (own_group, some(name)) and own_group == group { return name }
  }

  none
}

// Whether a name can be put into a command as it's spelled, with no quoting.
pub fn is_plain(name: Str) -> Bool {
  name.bytes.all(byte => byte is 'a'..='z' | 'A'..='Z' | '0'..='9' | '.' | '_' | '+' | '-')
}
