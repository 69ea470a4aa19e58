// Compares a variant's folder with its record, to tell results from changed inputs.
import file_details
import io
import unix { Metadata }
import ./digest
import ./in_use
import ./plan { Plan }
import ./recipes { Fingerprint, Recipes }
import ./record { BuiltFile, Record }
import ./sources { is_executable }

// A variant's folder that's in the tree now, live or retired. `is_outdated` says that the `run`
// line, with the names in its path, no longer gives the command that was started there. Another
// variant may have that command now, so its condition can still have an origin.
pub data Found { path: Text, condition: Condition, is_outdated: Bool = false }

// What a variant has to have in common with a folder to get it.
pub data Origin { fingerprint: Fingerprint, tie: Tie = :files_only }

// What has to match besides the files.
pub type Tie =
  // Nothing does. The folder is unused, or it was started and the plan now has no `run` line.
  | files_only
  // The command that was started there.
  | command(Text)
  // The user's own results have no recorded command, so they go by each GROUP=NAME of their path
  // whose group the `run` line uses.
  | labels(List<Text>)

pub type Condition =
  | unused(Origin)       // It's just as it was built.
  | has_results(Origin)  // Only what the simulator writes is different.
  | finished(Origin)     // The same, and the program ran a command there, which succeeded.
  | running(Origin)      // The same, but the command hasn't ended.
  | unfinished(Origin)   // The same, but the command failed or was stopped.
  | altered(name: Text)  // This input has changed, so what produced any results isn't known.
  | outdated             // Its command has changed, and no variant has the one that it ran.

pub fn Found.origin(self) -> read Origin? {
  match @condition {
    :unused(own) | :has_results(own) | :finished(own) | :running(own) | :unfinished(own) => own
    :altered(_) | :outdated => none
  }
}

// Whether, if these are the user's own results, they ask for labels, and only for their path's.
pub spec fn Found.is_tied_to_its_path(self) -> Bool {
  if @condition is :has_results(own) {
    own.tie is :labels(labels) and every label in labels { @path.parts('/').has(label.bytes) }
  }
}

// The fingerprints and the commands of all the variants.
pub data Wanted { fingerprints: Set<Fingerprint>, commands: Set<Text> }

// Inspects the variant's folder at `path` in the tree. Results whose fingerprint isn't `wanted`
// will be retired whatever their inputs hold, so those inputs aren't read.
pub fn inspect(
  top: io.Folder,
  path: Str,
  recipes: Recipes,
  wanted: Wanted,
  edit digests: digest.Cache,
) -> Found {
  // A folder only counts as unused if nothing was started in it, it has no new names, and every
  // file was found as it was built.
  claim if succeeds and result.condition is :unused(found) {
    last record.load returned some(saved)
      and found.fingerprint == saved.inputs().fingerprint()
      and was_found_as_built(saved)
  }

  // The same goes for results that a variant may get, apart from its own copies of what the
  // simulator writes.
  claim if succeeds
      and result.origin() is some(found)
      and wanted.fingerprints.has(found.fingerprint) {
    last record.load returned some(saved)
      and found.fingerprint == saved.inputs().fingerprint()
      and were_found_unaltered(saved.files, recipes)
  }

  // Under a `run` line, a folder's origin has the command that was started in it, so no variant
  // with another command gets it. With no such line, commands aren't compared.
  claim if succeeds and result.origin() is some(found) {
    last record.load returned some(saved)
      and if recipes.plan.command is not none and saved.run is some(run) {
        found.tie == :command(run.command)
      } else {
        found.tie is not :command(_)
      }
  }

  claim if succeeds { result.path == path and result.is_tied_to_its_path() }

  // A folder only counts as finished if its record says so.
  claim if succeeds and result.condition is :finished(_) {
    last record.load returned some(saved) and saved.run is some(run) and run.is_finished
  }

  damaged = Found { path, condition: :altered(record.file_name) }
  folder = top.subfolder(path)
  var built = record.load(folder) else return damaged
  is_running = built.is_unfinished() and in_use.is_locked(folder)
  if built.is_unfinished() and not is_running {
    // It may have finished just before the lock was tried.
    built = record.load(folder) else return damaged
  }

  tie = tie_of_run(built, recipes.plan)
  is_outdated = tie is :command(started) and recipes.plan.has_changed_command(started, path)
  if is_outdated and tie is :command(started) and not wanted.commands.has(started) {
    return Found { path, condition: :outdated, is_outdated }
  }

  fingerprint = built.inputs().fingerprint()
  origin = Origin { fingerprint, tie }
  difference = compare(folder, built, recipes, wanted.fingerprints.has(fingerprint), edit digests)
  condition: Condition = match difference {
    :nothing => :unused(origin)
    :input(name) => :altered(name)
    :results if built.run is none =>
      :has_results(Origin { fingerprint, tie: :labels(recipes.plan.labels_in_command_at(path)) })
    :results if is_running => :running(origin)
    :results if built.is_unfinished() => :unfinished(origin)
    :results => :finished(origin)
  }

  Found { path, condition, is_outdated }
}

fn tie_of_run(built: Record, plan: Plan) -> Tie {
  run = built.run else return :files_only
  if plan.command is none { :files_only } else { :command(run.command) }
}

// Whether the folder at `path` is just as it was built, whichever variant that was for.
pub fn is_unused(top: io.Folder, path: Str, recipes: Recipes, edit digests: digest.Cache) -> Bool {
  claim if succeeds and result {
    last record.load returned some(saved) and was_found_as_built(saved)
  }

  folder = top.subfolder(path)
  built = record.load(folder) else return false
  built.run is none and compare(folder, built, recipes, is_wanted: false, edit digests) is :nothing
}

// What has changed in a folder since it was built.
pub type Difference = nothing | results | input(name: Text)

// If there are results, the inputs' contents are only read if `is_wanted`.
pub fn compare(
  folder: io.Folder,
  built: Record,
  recipes: Recipes,
  is_wanted: Bool,
  edit digests: digest.Cache,
) -> Difference {
  claim if succeeds and result is :nothing { was_found_as_built(built) }
  claim if succeeds and result is not :input(_) and is_wanted {
    were_found_unaltered(built.files, recipes)
  }

  var has_results = built.run is not none or has_new_names(folder, built)
  for name in built.folders {
    if metadata_at(folder, name)?.kind == :folder { continue }
    if not recipes.is_written(name) { return :input(name) }
    has_results = true
  }

  for at, file in built.files {
    // The loop returns at the first input that has changed.
    invariant if is_wanted { were_found_unaltered(built.files[..at], recipes) }

    needs_reading = not has_results or (is_wanted and not may_change(file, recipes))
    if looks_untouched(folder, file)
        and (not needs_reading or has_same_contents(folder, file, edit digests)) {
      continue
    }

    if not may_change(file, recipes) { return :input(file.input.name) }
    has_results = true
  }

  if has_results { :results } else { :nothing }
}

spec fn was_found_as_built(saved: Record) -> Bool {
  saved.run is none
    and has_new_names(built: saved) returned false
    and every file in saved.files { was_found_intact(file) }
}

spec fn was_found_intact(listed: BuiltFile) -> Bool {
  looks_untouched(file: listed) returned true and has_same_contents(file: listed) returned true
}

spec fn were_found_unaltered(files: [BuiltFile], recipes: Recipes) -> Bool {
  every file in files {
    was_found_intact(file) or (recipes.is_written(file.input.name) and not file.is_linked)
  }
}

// A change to a linked file may have come from another variant, whatever the plan says now.
pub fn may_change(file: BuiltFile, recipes: Recipes) -> Bool {
  not file.is_linked and recipes.is_written(file.input.name)
}

// The time gives away an input that was edited for one run and then edited back.
fn looks_untouched(folder: io.Folder, file: BuiltFile) -> Bool {
  now = metadata_at(folder, file.input.name) else return false
  now.kind == :file
    and now.modified == file.modified
    and is_executable(now.mode) == file.input.is_executable
}

fn has_same_contents(folder: io.Folder, file: BuiltFile, edit digests: digest.Cache) -> Bool {
  opened = folder.open(file.input.name)
  found = if file.is_linked { digests.of_file(opened) } else { digest.of_file(opened) }
  found == file.input.digest
}

fn has_new_names(folder: io.Folder, built: Record) -> Bool {
  var known = Set.of(built.folders)
  known.add(record.file_name)
  for file in built.files { known.add(file.input.name) }

  folder.list_names().any(name => not known.has(name))
    or built.folders.any(
      inner => metadata_at(folder, inner)?.kind == :folder
        and folder.list_names(inner).any(name => not known.has("{inner}/{name}"))
    )
}

// Returns none if it's missing, or if a folder above it has been replaced.
pub fn metadata_at(folder: io.Folder, name: Str) -> Metadata? {
  file_details.metadata_in(folder, name) catch io.Error { reason: :link | :not_folder, .. } { none }
}
