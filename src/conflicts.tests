import system { FakeDisk }
import ./plan_file { parse }
import ./combinations { permitted }
import ./sources { load }

with Fs, Disk, FileInfo, FileControl = FakeDisk.new()

// The first of `lines` is line 2 of the plan.
fn problems(lines: [Str]) -> List<Text> {
  Fs.files["base/car"] = "wing = 1\nkg = 50\ntwice = 1\ntwice = 2\n[spare]\nkg = 0"
  Fs.files["heavy"] = "wing = 1\nkg = 90"
  Fs.files["heavy too"] = "wing = 1\nkg = 90"
  Fs.files["bare"] = "extra = 1"
  plan = parse("base base\n{lines.join("\n")}")
  sources = load(plan, ".", "tree")
  check(plan, sources, permitted(plan.groups, plan.bans)) catch refusal { return refusal.reasons }
  []
}

fn together(first: Str, second: Str) -> List<Text> {
  problems(["option a=1", first, "option b=1", second, "option c=1", "option c=2"])
}

test "two values for one setting are reported once, however many variants have both" {
  expect together("set car: kg = 60", "set car: kg = 70")
    == [`a=1 (line 3) and b=1 (line 5) set car: kg differently, to "60" and "70"`]
  expect together("set car: kg = 50", "set car: kg = 70").size == 1
  expect problems(["option a=1", "set car: kg = 60", "set car: kg = 70"]).size == 1
}

test "the same value, or another setting, is no conflict" {
  expect together("set car: kg = 60", each("set car:kg=60", "set car: [spare] kg = 70")).is_empty()
}

test "options that never meet don't conflict" {
  expect problems(["option a=1", "set car: kg = 60", "option a=2", "set car: kg = 70"]).is_empty()

  lines: List<Str> = [
    "option a=1", "set car: kg = 60", "option a=2", "option b=1", "set car: kg = 70",
  ]
  expect problems(lines).size == 1
  expect problems(lines + ["forbid a=1 b=1"]).is_empty()
}

test "two replacements conflict unless their contents are the same" {
  expect together("replace car = heavy", "replace car = bare")
    == ["a=1 (line 3) and b=1 (line 5) replace car with different files"]
  expect together("replace car = heavy", "replace car = heavy too").is_empty()
}

test "a replacement sets the values in which it differs from the base" {
  expect together("replace car = heavy", "set car: kg = 70")
    == [`a=1 (line 3) and b=1 (line 5) set car: kg differently, to "90" and "70"`]
  expect together("set car: kg = 70", "replace car = heavy").size == 1
  expect together("replace car = heavy", each("set car: kg = 90", "set car: wing = 2")).is_empty()
  expect together("replace car = heavy\nset car: kg = 70", "set car: kg = 70").is_empty()
}

test "a setting has to be on exactly one line of the file that the variant gets" {
  expect together("set car: gk = 1", "set car: twice = 3")
    == ["line 3: base/car has no setting gk", "line 5: base/car has more than one setting twice"]
  expect together("replace car = bare", "set car: kg = 1") == ["line 5: bare has no setting kg"]
  expect together("replace car = bare", "set car: extra = 1").is_empty()
}
