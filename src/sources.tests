import system { FakeDisk }
import ./plan_file { parse }

with Fs, Disk, FileInfo, FileControl = FakeDisk.new()

fn read_with(changes: Str, tree_path: Path) -> Sources {
  Fs.files["race/base/car.ini"] = "kg = 1"
  Fs.files["race/base/track/mesh"] = "mesh"
  Fs.files["race/other.ini"] = "kg = 2"
  load(parse("base base\noption a=b\n{changes}"), "race", tree_path)
}

fn problem_with(changes: Str, tree_path: Path) -> Text {
  _ = read_with(changes, tree_path) catch e {
    return match e {
      Refusal(refusal) => refusal.reasons.join("\n")
      io.Error(error) => error.unquoted()
    }
  }

  "none"
}

test "the base folder and the replacements are read from the plan's folder" {
  io.make_folders("race/base/out")
  sources = read_with("replace car.ini = other.ini\nset car.ini: kg = 3", "tree")
  expect sources.folders == ["out", "track"] and sources.files.keys() == ["car.ini", "track/mesh"]
  expect sources.base_file("track/mesh").digest == digest.of_bytes("mesh")
  expect sources.settings_in(sources.base_file("car.ini")).with_values(Map()) == "kg = 1".bytes
  expect sources.settings_in(sources.replacement("other.ini")).with_values(Map()) == "kg = 2".bytes
}

test "a link in the base folder stands for what it leads to" {
  Fs.files["data/rain"] = "rain"
  io.make_folders("race/base")
  file_details.make_symlink("../../data", "race/base/weather")
  expect read_with("", "tree").base_file("weather/rain").digest == digest.of_bytes("rain")

  file_details.make_symlink(".", "race/base/self")
  expect problem_with("", "tree") == "race/base/self leads back to a folder above it"
}

test "a link to nothing is an error, and not an input that's left out" {
  io.make_folders("race/base")
  file_details.make_symlink("gone", "race/base/weather")
  expect problem_with("", "tree") == "race/base/weather: no such file or folder"
}

test "a file that's missing is named" {
  expect problem_with("set cat.ini: kg = 3", "tree")
    == "line 3: the base folder has no file cat.ini"
  expect problem_with("replace car.ini = nope", "tree") == "race/nope: no such file or folder"
}

test "the tree has to be apart from its inputs" {
  expect problem_with("", "race/base/tree").contains("overlap")
  expect problem_with("", "race").contains("overlap")
  Fs.files["tree/kept.ini"] = ""
  expect problem_with("replace car.ini = ../tree/kept.ini", "tree").contains("overlap")
  file_details.make_symlink("../../tree/kept.ini", "race/base/kept.ini")
  expect problem_with("", "tree").contains("overlap")
}
