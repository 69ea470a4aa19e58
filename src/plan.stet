// The plan, as the user wrote it: the base folder, the options, what to forbid and what to run.
import ./patterns { FilePattern }
import ./placeholders

pub data Plan {
  base: Text,
  links: List<FilePattern>,
  writes: List<FilePattern>,
  groups: List<Group>,
  bans: List<Ban>,
  command: Text? = none,  // the `run` line
}

// A set of alternatives, such as the tires. Each variant has one option from every group.
pub data Group { name: Text, options: List<Option> }

// `label` is written as "tires=soft", and is also the name of the option's folder.
pub data Option { label: Text, changes: List<Change> = [] }

// `option` is the label of the option that makes it, and `file` a path inside the base folder.
pub data Change { option: Text, line: Int, file: Text, action: Action }

pub type Action = replace(source: Text) | set(key: Key, value: Text)

// `section` is empty for a key that comes before any section.
pub data Key { section: Text, name: Text }

// Forbids every combination that has one of the labels from each of the terms.
pub data Ban { line: Int, terms: List<List<Text>> }

pub spec fn Group.has_distinct_labels(self) -> Bool {
  every j in 0..@options.size {
    every i in 0..j { @options[i].label != @options[j].label }
  }
}

// Whether each label can be the name of a folder, and of just one.
pub spec fn Plan.has_usable_labels(self) -> Bool {
  every group in @groups {
    group.has_distinct_labels()
      and every option in group.options { option.label.has('=') and not option.label.has('/') }
  }
}

pub fn Plan.has_option(self, label: Str) -> Bool {
  @groups.any(group => group.options.any(option => option.label == label))
}

pub fn Key.describe(self) -> Text {
  if @section.is_empty() { @name } else { "[{@section}] {@name}" }
}

pub fn Change.sets(self, file: Str, key: Key) -> Bool {
  @file == file and @action is :set(own_key, _) and own_key == key
}

spec fn Plan.lines_by(self, labels: [Text]) -> [Change] {
  @groups.flat_map(group => group.options.flat_map(option => if labels.has(option.label) {
    option.changes
  } else {
    []
  }))
}

// Returns the changes of the options with these labels, as the plan spells them.
pub fn Plan.lines_of(self, labels: [Text]) -> List<Change> {
  claim result == @lines_by(labels)

  var changes = List<Change>()
  for group in @groups {
    for option in group.options {
      if labels.has(option.label) { changes.extend(option.changes) }
    }
  }

  changes
}

// Returns the command of the variant with these labels, or none if there's no `run` line.
pub fn Plan.command_of(self, labels: [Text]) -> Text? {
  claim if @command is some(line) {
    result is not none and result == placeholders.fill(line, labels)
  } else {
    result is none
  }

  line = try @command
  some(placeholders.fill(line, labels) else panic("a variant has an option from every group"))
}

// Whether the `run` line has a placeholder for this option's group.
pub spec fn Plan.is_in_command(self, label: Str) -> Bool {
  @command is some(line) and placeholders.groups_in(line).has(label.cut('=').0)
}

// Returns those of these GROUP=NAME labels whose groups the command uses, in a fixed order.
pub fn Plan.labels_in_command(self, labels: [Text]) -> List<Text> {
  claim every label: Text {
    result.has(label) == (labels.has(label) and @is_in_command(label))
  }

  line = @command else return []
  used = placeholders.groups_in(line)
  labels.filter(label => used.has(label.cut('=').0)).sorted()
}

// The same for the labels in a folder's path.
pub fn Plan.labels_in_command_at(self, path: Str) -> List<Text> {
  claim every label in result { path.parts('/').has(label.bytes) }

  @labels_in_command(path.split('/').map(label => copy label))
}

// Whether the `run` line now gives another command for the names in a folder's path.
pub fn Plan.has_changed_command(self, started: Str, path: Str) -> Bool {
  line = @command else return false
  placeholders.fill(line, path.split('/').map(label => copy label)) != started
}
