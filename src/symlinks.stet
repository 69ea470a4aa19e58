// Carries a plan's `set`, `replace` and `writes` lines from a file's own name to the symbolic links
// that lead to it.
import ./paths { is_at_or_below }
import ./plan { Change, Plan }

// For each name in the base that leads by symbolic links to a file or a folder of the base, the own
// name of what it leads to, which is its path with no link in it.
pub type OwnNames = Map<Text, Text>

// Whether the change applies to the file with this name.
spec fn reaches(change: Change, name: Text, own_names: OwnNames) -> Bool {
  name == change.file or own_names.get(name) == change.file
}

// Returns the changes, and a copy of each for every other name that leads to its file.
pub fn through_links(changes: [Change], own_names: OwnNames) -> List<Change> {
  // Each change is made to every name that it reaches, and to no other.
  claim every change in changes {
    every name: Text {
      if reaches(change, name, own_names) { result.has(Change { ..change, file: name }) }
    }
  }

  claim every made in result {
    any change in changes {
      reaches(change, made.file, own_names) and made == Change { ..change, file: made.file }
    }
  }

  changes.flat_map(change => names_reached(change, own_names)
    .map(name => Change { ..change, file: name }))
}

fn names_reached(change: Change, own_names: OwnNames) -> List<Text> {
  claim every name: Text { result.has(name) == reaches(change, name, own_names) }

  var names: List<Text> = [change.file]
  for name, own_name in own_names {
    if own_name == change.file { names.push(name) }
  }

  names
}

pub spec fn changes_by(plan: Plan, labels: [Text], own_names: OwnNames) -> [Change] {
  through_links(plan.lines_of(labels), own_names)
}

// Returns all the changes that the options with these labels make.
pub fn changes_of(plan: Plan, labels: [Text], own_names: OwnNames) -> List<Change> {
  claim result == changes_by(plan, labels, own_names)

  through_links(plan.lines_of(labels), own_names)
}

// Whether the simulator writes this file or folder.
pub fn is_written(plan: Plan, path: Str, own_names: OwnNames) -> Bool {
  // A `writes` line covers the path that it spells and all below it, whatever characters it has.
  claim every pattern in plan.writes {
    if is_at_or_below(path, pattern.whole.text) { result }
  }

  // It also covers every name that leads to something that it covers.
  claim every pattern in plan.writes {
    if own_names.get(path) is some(own_name) and pattern.covers(own_name) { result }
  }

  plan.writes.any(
    pattern => pattern.covers(path)
      or (own_names.get(path) is some(own_name) and pattern.covers(own_name))
  )
}
