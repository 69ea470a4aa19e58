import system { FakeDisk }
import ./builder
import ./machine { record_run }
import ./plan_file { parse }
import ./tree

with Fs, Disk, FileInfo, FileControl = FakeDisk.new()

const plan_text = "base base\nlink track\nwrites laps\nwrites cache\noption a=1\n"

fn recipes_for(text: Str) -> Recipes {
  plan = parse(text)
  Recipes(plan, sources.load(plan, ".", "tree"))
}

// Builds a variant, lets `change` loose on it, and inspects it under a plan with `more` lines.
fn after(more: Str = "", change: fn(io.Folder) fails io.Error) -> Text {
  for name in ["car", "laps", "track/mesh", "cache/warm"] { Fs.files["base/{name}"] = "1234" }
  io.make_folders("base/out")
  Fs.ignores_modes = true
  recipes = recipes_for(plan_text)
  top = io.Folder.open_or_create("tree")
  tree.prepare(top)
  var digests = digest.Cache()
  builder.build(top, "a=1", recipes, recipes.variants[0], edit digests)

  change(top.subfolder("a=1"))
  fingerprint = recipes.variants[0].fingerprint
  digests = digest.Cache()
  later = recipes_for(plan_text + more)
  wanted = Wanted { fingerprints: Set.of([copy fingerprint]), commands: Set() }
  condition = inspect(top, "a=1", later, wanted, edit digests).condition
  expect is_unused(top, "a=1", later, edit digests) == (condition is :unused(_))
  match condition {
    :unused(found) if found.fingerprint == fingerprint => "unused"
    :has_results(found) if found.fingerprint == fingerprint => "results"
    :finished(found) if found.fingerprint == fingerprint => "finished"
    :running(found) if found.fingerprint == fingerprint => "running"
    :unfinished(found) if found.fingerprint == fingerprint => "unfinished"
    :altered(name) => "altered {name}"
    :outdated => "outdated"
    else => "wrong fingerprint"
  }
}

fn overwrite(folder: io.Folder, name: Str, contents: Str) {
  folder.open_to_write(name).write_at(0, contents)
}

fn overwrite_keeping_time(folder: io.Folder, name: Str) {
  modified = folder.open(name).stat().modified
  overwrite(folder, name, "4321")
  file_details.set_metadata(folder, name, modified: modified)
}

test "a folder that was just built is unused" {
  expect after(_ => {}) == "unused"
}

test "a new file or folder is a result" {
  expect after(folder => match each(0..3) {
    0 => folder.save("times", "1:21")
    1 => folder.save("track/times", "1:21")
    else => folder.make_folders("out/run")
  }) == "results"
}

test "a change to what the simulator writes is a result" {
  expect after(folder => match each(0..4) {
    0 => overwrite(folder, "laps", "9")
    1 => overwrite_keeping_time(folder, "laps")
    2 => folder.remove("laps")
    else => folder.remove_tree("cache")
  }) == "results"
}

test "any change to an input that isn't written is noticed, with or without results" {
  name = each("car", "track/mesh")
  expect after(folder => {
    if each(false, true) { folder.save("times", "1:21") }
    match each(0..5) {
      0 => overwrite(folder, name, "9")
      1 => overwrite_keeping_time(folder, name)
      2 => folder.remove(name)
      3 => file_details.set_metadata(folder, name, mode: 0o755)
      else => {
        overwrite(folder, name, "9")
        overwrite(folder, name, "1")
      }
    }
  }) == "altered {name}"
}

test "a folder that's swapped for a link is a changed input" {
  expect after(folder => {
    folder.rename("track", "other")
    file_details.make_symlink_below(folder, "track", "other")
  }) == "altered track"
}

test "a missing empty folder is a changed input" {
  expect after(folder => folder.remove("out")) == "altered out"
}

test "a file that's swapped for a link to the original is a changed input" {
  expect after(folder => {
    folder.rename("car", "other")
    file_details.make_symlink_below(folder, "car", "other")
  }) == "altered car"
}

test "a late `writes` line excuses a change to a copy, but not to a shared file" {
  name = each("car", "track/mesh")
  expect after("writes {name}", folder => overwrite(folder, name, "9"))
    == if name == "car" { "results" } else { "altered track/mesh" }
}

test "a damaged record vouches for nothing" {
  expect after(folder => folder.save(".variant", "\{")) == "altered .variant"
}

test "a started folder depends on its command, if the plan has one" {
  (is_finished, state) = each((true, "finished"), (false, "unfinished"))
  line = each("", "run sim", "run sim wet")
  expect after(line, folder => record_run(folder, "sim", is_finished))
    == if line == "run sim wet" { "outdated" } else { state }
}

test "a changed input is noticed in a started folder, finished or not" {
  expect after(folder => {
    record_run(folder, "sim", is_finished: each(true, false))
    overwrite_keeping_time(folder, "car")
  }) == "altered car"
}

test "a lock only means running in a folder that was started and hasn't finished" {
  state = each("unused", "results", "finished", "running")
  var locks = List<io.Lock>()
  expect after("run sim", folder => {
    if state == "results" { folder.save("times", "1:21") }
    if state is "finished" | "running" {
      record_run(folder, "sim", is_finished: state == "finished")
    }

    locks.push(folder.lock())
  }) == state
}
