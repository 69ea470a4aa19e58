const example = """
  # Sunday's race
  base my base
  link track/
  writes **/*.db

  option tires=soft
    replace tires.dat = options/soft tires.dat
  option fuel=light
    set car.ini: [fuel tank] kg = 50
    set car.ini: note = a = b: c
  option tires=wet
  forbid tires=soft,wet fuel=light
  """

test "every kind of line in a plan is read" {
  plan = parse(example)
  expect plan.base == "my base"
  expect plan.links[0].covers("track/mesh") and plan.writes[0].covers("laps.db")
  expect plan.groups.map(group => group.options.map(option => copy option.label).join(" "))
    == ["tires=soft tires=wet", "fuel=light"]
  expect plan.groups[0].options[0].changes == [
    Change {
      option: "tires=soft",
      line: 7,
      file: "tires.dat",
      action: :replace("options/soft tires.dat"),
    },
  ]
  expect plan.groups[1].options[0].changes.map(change => copy change.action) == [
    Action.set(Key { section: "fuel tank", name: "kg" }, "50"),
    Action.set(Key { section: "", name: "note" }, "a = b: c"),
  ]
  expect plan.bans == [Ban { line: 12, terms: [["tires=soft", "tires=wet"], ["fuel=light"]] }]
}

test "a line may end in CR LF or CR" {
  plan = parse(example.replace("\n", each("\r\n", "\r")))
  expect plan.groups == parse(example).groups and plan.bans == parse(example).bans
}

fn problem_with(text: Str) -> Text {
  _ = parse(text) catch refusal { return refusal.reasons.join("\n") }
  "none"
}

test "a refused plan's message says what's wrong, and where" {
  expect problem_with("") == "the plan has no `base`"
  expect problem_with("base b") == "the plan has no `option`"
  expect problem_with("base") == "line 1: expected `base FOLDER`"
  expect problem_with("base a\nbase b") == "line 2: there's already a `base`"
  expect problem_with("bass a") == "line 1: unknown keyword `bass`"
  expect problem_with("option a=b\noption a=b") == "line 2: there's already an option a=b"
  expect problem_with("option a=b\nlink c\nset f: k = v")
    == "line 3: `set` has to follow an `option`"
  expect problem_with("option a=b\nreplace f") == "line 2: expected `replace FILE = SOURCE`"
  expect problem_with("base b\noption a=b\nforbid a=b,c") == "line 3: there's no option a=c"
  expect problem_with("forbid a=b a=c").contains("a is named twice")
  expect problem_with(each("forbid", "forbid a")).contains("expected `forbid")
  expect problem_with("option a=b\nset {each("f k = v", "f: k", "f: = v", "f: [s k = v")}")
    .contains("expected `set")
  expect problem_with(each("link !a", `link {a/,b{1..3}}`, `link {a/,b}{/,c}`, `link {a/, b}`))
    .contains("bad pattern")
}

test "a plan may have one command, which is the rest of its line" {
  expect parse(example).command is none
  expect parse("{example}\nrun \t./sim  'a = b' # c ").command == "./sim  'a = b' # c"
  expect problem_with(each("run", "run \t")) == "line 1: expected `run COMMAND`"
  expect problem_with("run a\nrun a") == "line 2: there's already a `run`"
}

fn problem_running(command: Str, more: Str = "") -> Text {
  problem_with("base b\nrun {command}\noption laps=10\noption sky=dry\n{more}")
}

test "the text between double braces has to be exactly a group's name" {
  text = each("lasp", "", " laps ", "Laps", "lap", "laps=10", `{laps`, `x {{laps`, `laps} `)
  expect problem_running(`sim {{sky}} {{` + text + `}}`)
    == "line 2: the command uses `{text}`, but there's no such group"
  expect problem_running(each(`{{laps}}{{laps}}}`, `${HOME} {x}`, `}} {{x}`, `{{sky}} {{`))
    == "none"
}

test "only the groups that the command uses need plain names" {
  name = each("sun&rain", "$x", "a;b", "'", "*", "~", "a:b", "é", "٣", `{{laps}}`)
  more = "option sky={name}\n{each("", "forbid sky={name}")}"
  expect problem_running(`sim {{laps}} {{sky}}`, more)
    == "line 2: the command uses sky={name}, so its name may have only ASCII letters, digits, "
      + "`.`, `_`, `+` and `-`"
  expect problem_running(`sim {{laps}} {sky} {{sky`, more) == "none"
  expect problem_running(`sim {{é&}}`, "option é&=-1.09e+2_AZaz") == "none"
}

test "an option's name is always one folder's name" {
  expect problem_with("option {each("", "a", "a=", "=b", "a=b/c", "a=b c", "a=b=c", "a=b,c")}")
    .contains("expected `option")
  expect problem_with("option a={"b".repeat(254)}").contains("too long")
}

test "a path can't leave the base folder, or be spelled in two ways" {
  path = each("../f", "/f", "./f", "a//f", "a/../f")
  expect problem_with(
    "option a=b\n{each("set {path}: k = v", "replace {path} = g", "writes {path}")}"
  ).contains("expected a path inside the base folder")
}

test "a damaged plan is read or refused, and never crashes" (position: u16, new_byte: u8?) {
  var input = copy example.bytes
  index = Int(position) % input.size
  if new_byte is some(byte) { input[index] = byte } else { input.truncate(index) }
  expect not problem_with(input.utf8_lossy()).is_empty()
}
