// The `{{GROUP}}`s in a `run` line, which stand for the names of a variant's options.

// The first placeholder in a text, and what's on each side of it.
data Split { before: Str, group: Str, after: Str }

fn split(text: Str) -> Split? {
  // It runs from the first `{{` to the next `}}`.
  claim if result is some(found) {
    text.bytes == found.before.bytes + `{{` + found.group.bytes + `}}` + found.after.bytes
      and (every at in 0..found.before.size { not appears_at(text, `{{`, at) })
      and every at in 0..found.group.size { not appears_at(text, `}}`, found.before.size + 2 + at) }
  }

  claim every open in 0..text.size {
    every close in open + 2..text.size {
      if appears_at(text, `{{`, open) and appears_at(text, `}}`, close) { result is not none }
    }
  }

  (before, some(rest)) = text.cut_text(`{{`) else return none
  (group, some(after)) = rest.cut_text(`}}`) else return none
  Split { before, group, after }
}

// Returns the text inside each placeholder, which may not be a group's name.
pub fn groups_in(text: Str) -> Set<Text> {
  var groups = Set<Text>(), rest = text
  while split(rest) is some(next) {
    groups.add(next.group)
    rest = next.after
  }

  groups
}

// Each placeholder gives way to its group's name, and all else stays.
spec fn with_names(text: Str, labels: [Text]) -> [u8] {
  decreases text.size

  next = split(text) else return text.bytes
  next.before.bytes + (name_in(next.group, labels) else "").bytes + with_names(next.after, labels)
}

// Puts in the names from these GROUP=NAME labels. Returns none if it uses a group that they lack.
pub fn fill(text: Str, labels: [Text]) -> Text? {
  claim if result is some(command) { command.bytes == with_names(text, labels) }
  claim if not text.contains(`{{`) { result == text }

  var filled = "", rest = text
  while split(rest) is some(next) {
    // What has been filled in, with what the rest will give, is the whole command.
    invariant filled.bytes + with_names(rest, labels) == with_names(text, labels)

    filled.add(next.before)
    filled.add(try name_in(next.group, labels))
    rest = next.after
  }

  filled + rest
}

fn name_in(group: Str, labels: [Text]) -> Text? {
  claim if result is some(name) {
    any label in labels { label.bytes == group.bytes + "=" + name.bytes }
  }

  for label in labels {
    if label.cut('=') is (own_group, some(name)) and own_group == group { return name }
  }

  none
}

// Whether a name can be put into a command as it's spelled, with no quoting.
pub fn is_plain(name: Str) -> Bool {
  name.bytes.all(byte => byte is 'a'..='z' | 'A'..='Z' | '0'..='9' | '.' | '_' | '+' | '-')
}
