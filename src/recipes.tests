import file_details
import io
import system { FakeDisk }
import ./plan { parse }
import ./sources { load }

with Fs, Disk, FileInfo, FileControl = disk_with_inputs()

fn disk_with_inputs() -> FakeDisk {
  var disk = FakeDisk.new()
  disk.files["base/car"] = "wing = 1\nkg = 50\n"
  disk.files["base/track/mesh"] = "mesh"
  disk.files["base/track/cache"] = "cache"
  disk.files["heavy"] = "wing = 1\nkg = 90\n"
  disk
}

fn recipes_for(lines: Str) -> Recipes {
  plan = parse("base base\n{lines}")
  Recipes(plan, load(plan, ".", "tree"))
}

fn fingerprint_with(changes: Str) -> Fingerprint {
  copy recipes_for("option a=1\n{changes}").variants[0].fingerprint
}

test "settings are applied to the replacement, whichever option comes first" {
  recipes = recipes_for("option a=1\nset car: wing = 2\noption b=1\nreplace car = heavy")
  files = recipes.of(recipes.variants[0])
  expect files.map(file => copy file.input.name) == ["car", "track/cache", "track/mesh"]
  expect files[0].edited?.utf8_lossy() == "wing = 2\nkg = 90\n"
}

test "the fingerprint goes by the effective inputs, however they came about" {
  expect fingerprint_with("set car: kg = 90") == fingerprint_with("replace car = heavy")
  expect fingerprint_with(each("set car: kg = 50", "link track", "writes car"))
    == fingerprint_with("")
  expect fingerprint_with("set car: kg = 51") != fingerprint_with("")
}

test "any difference in the base folder changes the fingerprint" {
  before = fingerprint_with("")
  match each(0..5) {
    0 => Fs.files["base/track/mesh"] = "mush"
    1 => Fs.files["base/empty"] = []
    2 => io.rename("base/track/mesh", "base/track/mesh2")
    3 => io.make_folders("base/out")
    else => file_details.chmod("base/car", 0o755)
  }

  expect fingerprint_with("") != before
}

test "`writes` wins over `link`, and what neither names is copied" {
  recipes = recipes_for("option a=1\nlink track\nwrites track/cache")
  expect recipes.sources.files.keys().filter(name => recipes.is_linked(name)) == ["track/mesh"]
}

test "a plan that can't be meant is refused" {
  expect recipes_for("option a=1\nlink trak") fails Refusal {
    reasons: ["line 3: `link` matches no file"],
  }

  expect recipes_for("option a=1\nforbid a=1") fails Refusal {
    reasons: ["the plan forbids every combination"],
  }
}
