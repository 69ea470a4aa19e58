import file_details
import io
import system { FakeDisk }
import ./plan_file { parse }
import ./sources { load }

with Fs, Disk, FileInfo, FileControl = disk_with_inputs()

fn disk_with_inputs() -> FakeDisk {
  var disk = FakeDisk.new()
  disk.files["base/car"] = "wing = 1\nkg = 50\n"
  disk.files["base/track/mesh"] = "mesh"
  disk.files["base/track/cache"] = "cache"
  disk.files["heavy"] = "wing = 1\nkg = 90\n"
  disk
}

fn recipes_for(lines: Str) -> Recipes {
  plan = parse("base base\n{lines}")
  Recipes(plan, load(plan, ".", "tree"))
}

fn fingerprint_with(changes: Str) -> Fingerprint {
  copy recipes_for("option a=1\n{changes}").variants[0].fingerprint
}

test "settings are applied to the replacement, whichever option comes first" {
  recipes = recipes_for("option a=1\nset car: wing = 2\noption b=1\nreplace car = heavy")
  files = recipes.of(recipes.variants[0])
  expect files.map(file => copy file.input.name) == ["car", "track/cache", "track/mesh"]
  expect files[0].edited?.contents(recipes.sources).utf8_lossy() == "wing = 2\nkg = 90\n"
}

test "the fingerprint goes by the effective inputs, however they came about" {
  expect fingerprint_with("set car: kg = 90") == fingerprint_with("replace car = heavy")
  expect fingerprint_with(each("set car: kg = 50", "link track", "writes car"))
    == fingerprint_with("")
  expect fingerprint_with("set car: kg = 51") != fingerprint_with("")
}

test "any difference in the base folder changes the fingerprint" {
  before = fingerprint_with("")
  match each(0..5) {
    0 => Fs.files["base/track/mesh"] = "mush"
    1 => Fs.files["base/empty"] = []
    2 => io.rename("base/track/mesh", "base/track/mesh2")
    3 => io.make_folders("base/out")
    else => file_details.chmod("base/car", 0o755)
  }

  expect fingerprint_with("") != before
}

test "`writes` wins over `link`, and what neither names is copied" {
  recipes = recipes_for("option a=1\nlink track\nwrites track/cache")
  expect recipes.sources.files.keys().filter(name => recipes.is_linked(name)) == ["track/mesh"]
}

test "a plan that can't be meant is refused" {
  expect recipes_for("option a=1\nlink trak") fails Refusal {
    reasons: ["line 3: `link` matches no file"],
  }

  expect recipes_for("option a=1\nforbid a=1") fails Refusal {
    reasons: ["the plan forbids every combination"],
  }
}

fn linked_with(lines: Str) -> List<Text> {
  recipes = recipes_for("option a=1\n{lines}")
  recipes.sources.files.keys().filter(name => recipes.is_linked(name))
}

test "a `writes` that finds nothing is refused" {
  missed = each("track/cahce", "track/cache # the simulator rewrites it", "Track/*", "track/cach")
  expect linked_with("link track\nwrites car\nwrites {missed}") fails Refusal {
    reasons: ["line 5: `writes {missed}` matches nothing in the base folder"],
  }
}

test "a `writes` is refused if one choice in its braces finds nothing" {
  expect linked_with("link track\nwrites \{car,track/cache}") == ["track/mesh"]
  expect linked_with("link track\nwrites \{car,track/cahce}") fails Refusal {
    reasons: ["line 4: `writes track/cahce` matches nothing in the base folder"],
  }
}

test "a `writes` choice that's no glob by itself is refused, unless the braces are part of a name" {
  expect linked_with(`writes {!a,car}`) fails Refusal { .. }
  Fs.files[`base/{!a,car}`] = ""
  expect linked_with("link *\n" + `writes {!a,car}`) == ["track/cache", "track/mesh"]
}

test "`writes` may name an empty folder, a glob, or a name at any depth" {
  io.make_folders("base/out")
  expect linked_with("link track\nwrites out/\nwrites {each("**/c*e", "cache")}") == ["track/mesh"]
}

test "a name that looks like a glob covers its own file" {
  name = each("track/lap[1].csv", `track/{a,b}`, "track/[old]/laps", `track/a\.b`)
  Fs.files["base/{name}"] = "58"
  expect linked_with("link track\nwrites {name}") == ["track/cache", "track/mesh"]
  expect linked_with("link {name}") == [name]
}

test "a name that looks like a glob covers its own file even if the glob finds another" {
  for name in ["lap[1].csv", "lap1.csv"] { Fs.files["base/track/{name}"] = "58" }
  expect linked_with("link track\nwrites {each("track/lap[1].csv", "lap[1].csv")}")
    == ["track/cache", "track/mesh"]
}

test "a choice in braces that looks like a glob covers its own file" {
  for name in ["lap[1].csv", "pit.csv"] { Fs.files["base/{name}"] = "0\n" }
  choices = `{lap[1].csv,pit.csv}`
  expect linked_with("link *.csv\nwrites {choices}") == []
  expect linked_with("link {choices}") == ["lap[1].csv", "pit.csv"]
  expect linked_with("link *\nwrites \{lap[1].csv,track/}") == ["car", "pit.csv"]
}

table Piece | text: Str {
  letter    | "a"
  star      | "*"
  set       | "[a]"
  bracket   | "["
  open      | `{`
  comma     | ","
  close     | `}`
  range     | "1..3"
  backslash | `\`
  comment   | " #x"
}

type Pieces = List<Piece> where 1 <= it.size <= 12

test "whatever a file is called, `writes` keeps it from being linked, or is refused" (
  pieces: Pieces,
) {
  name = "track/{pieces.map(piece => piece.text).join("")}"
  Fs.files["base/{name}"] = "58"
  written = if each(true, false) { name[..] } else { name.trim_prefix("track/") }
  linked = linked_with("link track\nwrites {written}") catch Refusal(refusal) {
    expect refusal.reasons[0].starts_with("line 4: ")
    return
  }

  expect not linked.has(name)
}

// Each is one option's line, with the values that it asks for.
table Wish   | line: Str             | wing: Int? | kg: Int? {
  nothing    | ""                    | none       | none
  low_wing   | "set car: wing = 1"   | 1          | none
  high_wing  | "set car: wing = 2"   | 2          | none
  light      | "set car: kg = 50"    | none       | 50
  heavy      | "set car: kg = 90"    | none       | 90
  heavy_file | "replace car = heavy" | none       | 90
}

test "three options all get the values that they ask for, or else they're refused" {
  wishes = [each(Wish.all), each(Wish.all), each(Wish.all)]
  lines = "option a=1\n{wishes[0].line}\noption b=1\n{wishes[1].line}\noption c=0\noption c=1\n{wishes[2].line}"
  wings = Set.of(wishes.filter_map(wish => wish.wing)).keys()
  loads = Set.of(wishes.filter_map(wish => wish.kg)).keys()
  if wings.size > 1 or loads.size > 1 {
    expect recipes_for(lines) fails Refusal { .. }
  } else {
    recipes = recipes_for(lines)
    expect recipes.of(recipes.variants[1])[0].input.digest
      == digest.of_bytes("wing = {wings.first() else 1}\nkg = {loads.first() else 50}\n")
  }
}
