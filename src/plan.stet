// The plan: the file in which the user lists the base folder, the options and what to forbid.
import ./paths { is_at_or_below }
import ./patterns { FilePattern, read_pattern }
import ./placeholders
import ./refusal { Refusal }

pub data Plan {
  base: Text,
  links: List<FilePattern>,
  writes: List<FilePattern>,
  groups: List<Group>,
  bans: List<Ban>,
  command: Text? = none,        // the `run` line
  own_names: OwnNames = Map(),  // empty until the base folder has been read
}

// For each name in the base that leads by symbolic links to a file or a folder of the base, the own
// name of what it leads to, which is its path with no link in it.
pub type OwnNames = Map<Text, Text>

// A set of alternatives, such as the tires. Each variant has one option from every group.
pub data Group { name: Text, options: List<Option> }

// `label` is written as "tires=soft", and is also the name of the option's folder.
pub data Option { label: Text, changes: List<Change> = [] }

// `option` is the label of the option that makes it, and `file` a path inside the base folder.
pub data Change { option: Text, line: Int, file: Text, action: Action }

pub type Action = replace(source: Text) | set(key: Key, value: Text)

// `section` is empty for a key that comes before any section.
pub data Key { section: Text, name: Text }

// Forbids every combination that has one of the labels from each of the terms.
pub data Ban { line: Int, terms: List<List<Text>> }

const max_folder_name_bytes = 255  // Linux's limit

pub spec fn Group.has_distinct_labels(self) -> Bool {
  every j in 0..@options.size {
    every i in 0..j { @options[i].label != @options[j].label }
  }
}

// Whether each label can be the name of a folder, and of just one.
pub spec fn Plan.has_usable_labels(self) -> Bool {
  every group in @groups {
    group.has_distinct_labels()
      and every option in group.options { option.label.has('=') and not option.label.has('/') }
  }
}

pub fn Key.describe(self) -> Text {
  if @section.is_empty() { @name } else { "[{@section}] {@name}" }
}

pub fn Change.sets(self, file: Str, key: Key) -> Bool {
  @file == file and @action is :set(own_key, _) and own_key == key
}

// Whether the change applies to the file with this name.
pub spec fn Change.reaches(self, name: Text, own_names: OwnNames) -> Bool {
  name == @file or own_names.get(name) == @file
}

// Returns the changes, and a copy of each for every other name that leads to its file.
pub fn through_links(changes: [Change], own_names: OwnNames) -> List<Change> {
  // Each change is made to every name that it reaches, and to no other.
  claim every change in changes {
    every name: Text {
      if change.reaches(name, own_names) { result.has(Change { ..change, file: name }) }
    }
  }

  claim every made in result {
    any change in changes {
      change.reaches(made.file, own_names) and made == Change { ..change, file: made.file }
    }
  }

  changes.flat_map(change => change.names(own_names).map(name => Change { ..change, file: name }))
}

fn Change.names(self, own_names: OwnNames) -> List<Text> {
  claim every name: Text { result.has(name) == @reaches(name, own_names) }

  var names: List<Text> = [@file]
  for name, own_name in own_names {
    if own_name == @file { names.push(name) }
  }

  names
}

pub spec fn Plan.changes_by(self, labels: [Text]) -> [Change] {
  through_links(@lines_of(labels), @own_names)
}

spec fn Plan.lines_by(self, labels: [Text]) -> [Change] {
  @groups.flat_map(group => group.options.flat_map(option => if labels.has(option.label) {
    option.changes
  } else {
    []
  }))
}

// Returns all the changes that the options with these labels make.
pub fn Plan.changes_of(self, labels: [Text]) -> List<Change> {
  claim result == @changes_by(labels)

  through_links(@lines_of(labels), @own_names)
}

// Returns those options' changes as the plan spells them.
fn Plan.lines_of(self, labels: [Text]) -> List<Change> {
  claim result == @lines_by(labels)

  var changes = List<Change>()
  for group in @groups {
    for option in group.options {
      if labels.has(option.label) { changes.extend(option.changes) }
    }
  }

  changes
}

// Returns the command of the variant with these labels, or none if there's no `run` line.
pub fn Plan.command_of(self, labels: [Text]) -> Text? {
  claim if @command is some(line) {
    result is not none and result == placeholders.fill(line, labels)
  } else {
    result is none
  }

  line = try @command
  some(placeholders.fill(line, labels) else panic("a variant has an option from every group"))
}

// Whether the `run` line has a placeholder for this option's group.
pub spec fn Plan.is_in_command(self, label: Str) -> Bool {
  @command is some(line) and placeholders.groups_in(line).has(label.cut('=').0)
}

// Returns those of these GROUP=NAME labels whose groups the command uses, in a fixed order.
pub fn Plan.labels_in_command(self, labels: [Text]) -> List<Text> {
  claim every label: Text {
    result.has(label) == (labels.has(label) and @is_in_command(label))
  }

  line = @command else return []
  used = placeholders.groups_in(line)
  labels.filter(label => used.has(label.cut('=').0)).sorted()
}

// The same for the labels in a folder's path.
pub fn Plan.labels_in_command_at(self, path: Str) -> List<Text> {
  claim every label in result { path.parts('/').has(label.bytes) }

  @labels_in_command(path.split('/').map(label => copy label))
}

// Whether the `run` line now gives another command for the names in a folder's path.
pub fn Plan.has_changed_command(self, started: Str, path: Str) -> Bool {
  line = @command else return false
  placeholders.fill(line, path.split('/').map(label => copy label)) != started
}

// Whether the simulator writes this file or folder.
pub fn Plan.is_written(self, path: Str) -> Bool {
  // A `writes` line covers the path that it spells and all below it, whatever characters it has.
  claim every pattern in @writes {
    if is_at_or_below(path, pattern.text) { result }
  }

  // It also covers every name that leads to something that it covers.
  claim every pattern in @writes {
    if @own_names.get(path) is some(own_name) and pattern.covers(own_name) { result }
  }

  @writes.any(
    pattern => pattern.covers(path)
      or (@own_names.get(path) is some(own_name) and pattern.covers(own_name))
  )
}

pub fn parse(text: Str) -> Plan {
  claim if succeeds { result.has_usable_labels() and not result.groups.is_empty() }

  var plan = Plan { base: "", links: [], writes: [], groups: [], bans: [] }
  var open_group: Size? = none  // the group whose last option takes the next change
  var command_line = 0
  for index, raw_line in text.replace("\r\n", "\n").replace("\r", "\n").lines() {
    line = index + 1
    statement = raw_line.trim()
    if statement.is_empty() or statement.starts_with("#") { continue }

    (keyword, rest) = split_keyword(statement)
    if keyword == "replace" or keyword == "set" {
      group = open_group else fail Refusal.at_line(line, "`{keyword}` has to follow an `option`")
      (file, action) = if keyword == "set" {
        parse_set(line, rest)
      } else {
        parse_replace(line, rest)
      }

      edit options = plan.groups[group].options
      edit option = options[options.size - 1]
      option.changes.push(Change { option: option.label, line, file, action })
      continue
    }

    open_group = none
    match keyword {
      "base" => plan.set_base(line, rest)
      "run" => {
        plan.set_command(line, rest)
        command_line = line
      }
      "link" => plan.links.push(parse_pattern(line, rest))
      "writes" => plan.writes.push(parse_pattern(line, rest))
      "option" => open_group = plan.add_option(line, rest)
      "forbid" => plan.bans.push(parse_ban(line, rest))
      else => fail Refusal.at_line(line, "unknown keyword `{keyword}`")
    }
  }

  plan.check_complete()
  plan.check_placeholders(command_line)
  plan
}

fn split_keyword(statement: Str) -> (Str, Str) {
  blank = ascii_set(" \t")
  end = statement.find_in(blank) else statement.size
  (statement[..end], statement[end..].trim())
}

fn Plan.set_base(edit self, line: Int, folder: Str) {
  if folder.is_empty() { fail Refusal.at_line(line, "expected `base FOLDER`") }
  if not @base.is_empty() { fail Refusal.at_line(line, "there's already a `base`") }
  @base = folder
}

fn Plan.set_command(edit self, line: Int, command: Str) {
  if command.is_empty() { fail Refusal.at_line(line, "expected `run COMMAND`") }
  if @command is not none { fail Refusal.at_line(line, "there's already a `run`") }
  @command = command
}

// Returns the position of the option's group.
fn Plan.add_option(edit self, line: Int, label: Str) -> Size {
  claim if (old self).has_usable_labels() { @has_usable_labels() }

  (group_name, name) = label.cut('=')
  if not is_name(group_name) or not is_name(name else "") {
    fail Refusal.at_line(line, "expected `option GROUP=NAME`, with no spaces, slashes or commas")
  }

  if label.size > max_folder_name_bytes {
    fail Refusal.at_line(line, "the option is too long to be a folder's name")
  }

  if @has_option(label) {
    fail Refusal.at_line(line, "there's already an option {label}")
  }

  position = @groups.find_where(group => group.name == group_name) else @groups.size
  if position == @groups.size { @groups.push(Group { name: group_name, options: [] }) }
  @groups[position].options.push(Option { label })
  position
}

fn is_name(name: Str) -> Bool {
  claim if result { not name.is_empty() and not name.has('/') }

  not name.is_empty()
    and name.char_list()
      .all(c => not (c is '/' | '=' | ',' or c.is_space() or c.is_unsafe_to_print()))
}

fn Plan.has_option(self, label: Str) -> Bool {
  @groups.any(group => group.options.any(option => option.label == label))
}

fn Plan.check_complete(self) {
  if @base.is_empty() { fail Refusal.because("the plan has no `base`") }
  if @groups.is_empty() { fail Refusal.because("the plan has no `option`") }
  for ban in @bans {
    for term in ban.terms {
      if term.first_where(label => not @has_option(label)) is some(unknown) {
        fail Refusal.at_line(ban.line, "there's no option {unknown}")
      }
    }
  }
}

fn Plan.check_placeholders(self, line: Int) {
  command = @command else return
  for used in placeholders.groups_in(command) {
    group = @groups.first_where(group => group.name == used)
      else fail Refusal.at_line(line, "the command uses `{used}`, but there's no such group")
    for option in group.options {
      if not placeholders.is_plain(option.label.trim_prefix("{used}=")) {
        rule = "its name may have only ASCII letters, digits, `.`, `_`, `+` and `-`"
        fail Refusal.at_line(line, "the command uses {option.label}, so {rule}")
      }
    }
  }
}

fn parse_pattern(line: Int, text: Str) -> FilePattern {
  read_pattern(line, inner_path(line, text.trim_suffix("/")))
}

// Each name has just one spelling, so that two changes to the same file are always seen as such.
fn inner_path(line: Int, path: Str) -> Str {
  if path.split('/').any(name => name is "" | "." | "..") {
    fail Refusal.at_line(line, "expected a path inside the base folder, such as cars/car.ini")
  }

  path
}

fn parse_replace(line: Int, text: Str) -> (Text, Action) {
  (file, source) =
    cut_in_two(text, "=") else fail Refusal.at_line(line, "expected `replace FILE = SOURCE`")
  (inner_path(line, file), :replace(source))
}

fn parse_set(line: Int, text: Str) -> (Text, Action) {
  usage = Refusal.at_line(line, "expected `set FILE: [SECTION] KEY = VALUE`")
  (file, assignment) = cut_in_two(text, ":") else fail usage
  var section: Str = "", rest = assignment
  if assignment.strip_prefix("[") is some(bracketed) {
    (section, rest) = cut_in_two(bracketed, "]") else fail usage
  }

  (name, some(value)) = rest.cut('=') else fail usage
  if name.is_blank() { fail usage }
  (inner_path(line, file), :set(Key { section, name: name.trim() }, value.trim()))
}

// Returns the trimmed text on each side of the first separator, unless either side is blank.
fn cut_in_two(text: Str, separator: Str) -> (Str, Str)? {
  (before, some(after)) = text.cut_text(separator) else return none
  if before.is_blank() or after.is_blank() { none } else { (before.trim(), after.trim()) }
}

fn parse_ban(line: Int, text: Str) -> Ban {
  usage = Refusal.at_line(line, "expected `forbid GROUP=NAME,NAME GROUP=NAME`")
  var terms = List<List<Text>>(), groups = Set<Text>()
  for word in text.words() {
    (group, names) = cut_in_two(word, "=") else fail usage
    if groups.has(group) {
      fail Refusal.at_line(line, "{group} is named twice: put commas between its options")
    }

    groups.add(group)
    terms.push(names.split(',').map(name => "{group}={name}"))
  }

  if terms.is_empty() { fail usage }
  Ban { line, terms }
}
