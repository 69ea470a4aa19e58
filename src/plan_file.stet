// Reads a plan from its file's text, or refuses it and says which line is wrong.
import ./patterns { FilePattern }
import ./placeholders
import ./plan { Action, Ban, Change, Group, Key, Option, Plan }
import ./refusal { Refusal }

const max_folder_name_bytes = 255  // Linux's limit

pub fn parse(text: Str) -> Plan {
  claim if succeeds { result.has_usable_labels() and not result.groups.is_empty() }

  var plan = Plan { base: "", links: [], writes: [], groups: [], bans: [] }
  var open_group: Size? = none  // the group whose last option takes the next change
  var command_line = 0
  for index, raw_line in text.replace("\r\n", "\n").replace("\r", "\n").lines() {
    line = index + 1
    statement = raw_line.trim()
    if statement.is_empty() or statement.starts_with("#") { continue }

    (keyword, rest) = split_keyword(statement)
    if keyword == "replace" or keyword == "set" {
      group = open_group else fail Refusal.at_line(line, "`{keyword}` has to follow an `option`")
      (file, action) = if keyword == "set" {
        parse_set(line, rest)
      } else {
        parse_replace(line, rest)
      }

      edit options = plan.groups[group].options
      edit option = options[options.size - 1]
      option.changes.push(Change { option: option.label, line, file, action })
      continue
    }

    open_group = none
    match keyword {
      "base" => set_base(edit plan, line, rest)
      "run" => {
        set_command(edit plan, line, rest)
        command_line = line
      }
      "link" => plan.links.push(parse_pattern(line, rest))
      "writes" => plan.writes.push(parse_pattern(line, rest))
      "option" => open_group = add_option(edit plan, line, rest)
      "forbid" => plan.bans.push(parse_ban(line, rest))
      else => fail Refusal.at_line(line, "unknown keyword `{keyword}`")
    }
  }

  check_complete(plan)
  check_placeholders(plan, command_line)
  plan
}

fn split_keyword(statement: Str) -> (Str, Str) {
  blank = ascii_set(" \t")
  end = statement.find_in(blank) else statement.size
  (statement[..end], statement[end..].trim())
}

fn set_base(edit plan: Plan, line: Int, folder: Str) {
  if folder.is_empty() { fail Refusal.at_line(line, "expected `base FOLDER`") }
  if not plan.base.is_empty() { fail Refusal.at_line(line, "there's already a `base`") }
  plan.base = folder
}

fn set_command(edit plan: Plan, line: Int, command: Str) {
  if command.is_empty() { fail Refusal.at_line(line, "expected `run COMMAND`") }
  if plan.command is not none { fail Refusal.at_line(line, "there's already a `run`") }
  plan.command = command
}

// Returns the position of the option's group.
fn add_option(edit plan: Plan, line: Int, label: Str) -> Size {
  claim if (old plan).has_usable_labels() { plan.has_usable_labels() }

  (group_name, name) = label.cut('=')
  if not is_name(group_name) or not is_name(name else "") {
    fail Refusal.at_line(line, "expected `option GROUP=NAME`, with no spaces, slashes or commas")
  }

  if label.size > max_folder_name_bytes {
    fail Refusal.at_line(line, "the option is too long to be a folder's name")
  }

  if plan.has_option(label) {
    fail Refusal.at_line(line, "there's already an option {label}")
  }

  position = plan.groups.find_where(group => group.name == group_name) else plan.groups.size
  if position == plan.groups.size { plan.groups.push(Group { name: group_name, options: [] }) }
  plan.groups[position].options.push(Option { label })
  position
}

fn is_name(name: Str) -> Bool {
  claim if result { not name.is_empty() and not name.has('/') }

  not name.is_empty()
    and name.char_list()
      .all(c => not (c is '/' | '=' | ',' or c.is_space() or c.is_unsafe_to_print()))
}

fn check_complete(plan: Plan) {
  if plan.base.is_empty() { fail Refusal.because("the plan has no `base`") }
  if plan.groups.is_empty() { fail Refusal.because("the plan has no `option`") }
  for ban in plan.bans {
    for term in ban.terms {
      if term.first_where(label => not plan.has_option(label)) is some(unknown) {
        fail Refusal.at_line(ban.line, "there's no option {unknown}")
      }
    }
  }
}

fn check_placeholders(plan: Plan, line: Int) {
  command = plan.command else return
  for used in placeholders.groups_in(command) {
    group = plan.groups.first_where(group => group.name == used)
      else fail Refusal.at_line(line, "the command uses `{used}`, but there's no such group")
    for option in group.options {
      if not placeholders.is_plain(option.label.trim_prefix("{used}=")) {
        rule = "its name may have only ASCII letters, digits, `.`, `_`, `+` and `-`"
        fail Refusal.at_line(line, "the command uses {option.label}, so {rule}")
      }
    }
  }
}

fn parse_pattern(line: Int, text: Str) -> FilePattern {
  FilePattern(line, inner_path(line, text.trim_suffix("/")))
}

// Each name has just one spelling, so that two changes to the same file are always seen as such.
fn inner_path(line: Int, path: Str) -> Str {
  if path.split('/').any(name => name is "" | "." | "..") {
    fail Refusal.at_line(line, "expected a path inside the base folder, such as cars/car.ini")
  }

  path
}

fn parse_replace(line: Int, text: Str) -> (Text, Action) {
  (file, source) =
    cut_in_two(text, "=") else fail Refusal.at_line(line, "expected `replace FILE = SOURCE`")
  (inner_path(line, file), :replace(source))
}

fn parse_set(line: Int, text: Str) -> (Text, Action) {
  usage = Refusal.at_line(line, "expected `set FILE: [SECTION] KEY = VALUE`")
  (file, assignment) = cut_in_two(text, ":") else fail usage
  var section: Str = "", rest = assignment
  if assignment.strip_prefix("[") is some(bracketed) {
    (section, rest) = cut_in_two(bracketed, "]") else fail usage
  }

  (name, some(value)) = rest.cut('=') else fail usage
  if name.is_blank() { fail usage }
  (inner_path(line, file), :set(Key { section, name: name.trim() }, value.trim()))
}

// Returns the trimmed text on each side of the first separator, unless either side is blank.
fn cut_in_two(text: Str, separator: Str) -> (Str, Str)? {
  (before, some(after)) = text.cut_text(separator) else return none
  if before.is_blank() or after.is_blank() { none } else { (before.trim(), after.trim()) }
}

fn parse_ban(line: Int, text: Str) -> Ban {
  usage = Refusal.at_line(line, "expected `forbid GROUP=NAME,NAME GROUP=NAME`")
  var terms = List<List<Text>>(), groups = Set<Text>()
  for word in text.words() {
    (group, names) = cut_in_two(word, "=") else fail usage
    if groups.has(group) {
      fail Refusal.at_line(line, "{group} is named twice: put commas between its options")
    }

    groups.add(group)
    terms.push(names.split(',').map(name => "{group}={name}"))
  }

  if terms.is_empty() { fail usage }
  Ban { line, terms }
}
