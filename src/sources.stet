// Reads the user's own files: the base folder, and the files that options put in its place.
import file_details
import io
import system
import unix { Metadata }
import ./digest { Digest }
import ./permissions { Permissions, PrivateFolders }
import ./plan { Change, Plan }
import ./refusal { Refusal }
import ./settings_file { SettingsFile }
import ./symlinks { OwnNames, through_links }

pub data Source { location: Text, real_path: Text, digest: Digest, permissions: Permissions }

pub data Sources {
  base: Text,  // the base folder's location
  real_base: Text,  // its absolute path, with no link in it
  folders: List<Text> = [],  // by path inside the base folder, parents first
  files: Map<Text, Source> = Map(),  // by path inside the base folder
  replacements: Map<Text, Source> = Map(),  // by path as the plan writes it
  settings_files: Map<Digest, SettingsFile> = Map(),  // each version of a file that a `set` names
  own_names: OwnNames = Map(),
  private_folders: PrivateFolders = PrivateFolders(),
}

// `plan_folder` is where the plan's relative paths start. Nothing may be read from the tree.
pub fn load(plan: Plan, plan_folder: Str, tree_path: Path) -> Sources {
  base = locate(plan_folder, plan.base)
  check_apart(base, tree_path)
  real_base = io.real_path(path_to(base))
  var sources = Sources { base, real_base }
  sources.add_folder(base, real_base, "", [metadata_at(base)], tree_path)

  lines = plan.groups.flat_map(group => group.options.flat_map(option => copy option.changes))
  changes = through_links(lines, sources.own_names)
  for change in changes {
    if not sources.files.has(change.file) {
      fail Refusal.at_line(change.line, "the base folder has no file {change.file}")
    }

    if change.action is :replace(written) and not sources.replacements.has(written) {
      location = locate(plan_folder, written)
      check_apart(location, tree_path)
      sources.replacements[written] = read_source(location, io.real_path(path_to(location)))
    }
  }

  with_settings = Set.of(changes.filter(c => c.action is :set(_, _)).map(c => copy c.file))
  for change in changes {
    if with_settings.has(change.file) { sources.load_settings_file(change) }
  }

  sources
}

// A plan in the base folder would be an input, so every change of options would retire all results.
pub fn Sources.check_plan_is_no_input(self, plan_file: Path) {
  for name, source in @files {
    if io.is_same_file(plan_file, path_to(source.location)) {
      fail Refusal.because("the plan has to be outside the base folder, which has it as {name}")
    }
  }
}

pub fn Sources.base_file(self, name: Str) -> read Source {
  @files.get(name) else panic("a change names a file that's in the base folder")
}

pub fn Sources.replacement(self, written: Str) -> read Source {
  @replacements.get(written) else panic("every replacement has been read")
}

// Returns the file that a variant with these changes starts from, before any `set`.
pub fn Sources.chosen_file(self, name: Str, changes: [Change]) -> read Source {
  claim if changes.any(change => change.file == name and change.action is :replace(_)) {
    any change in changes {
      change.file == name
        and change.action is :replace(written)
        and @replacements.get(written) == result
    }
  } else {
    @files.get(name) == result
  }

  for change in changes {
    if change.file == name and change.action is :replace(written) { return @replacement(written) }
  }

  @base_file(name)
}

pub fn Sources.settings_in(self, source: Source) -> read SettingsFile {
  @settings_files.get(source.digest) else panic("every version of a settings file has been read")
}

// The user wrote the plan and made the base folder, so their paths and links may lead anywhere.
fn path_to(location: Str) -> Path { system.any_path(location) }

pub fn Source.open(self) -> io.File { file_details.open_regular_file(path_to(@location)) }

// `name` is "" for the base folder itself.
pub fn Sources.open_folder(self, name: Str) -> io.Folder {
  io.Folder.open_to_read(path_to("{@base}/{name}"))
}

// Returns the permissions for a variant's file that's made from `source`. If a link or a `replace`
// brings it out of a private folder, only its owner may use it.
pub fn Sources.permissions_for(self, name: Str, source: Source) -> Permissions {
  is_exposed = @private_folders.would_expose(source.real_path, name)
    or @private_folders.would_expose(@base_file(name).real_path, name)
  if is_exposed { source.permissions.for_owner_only() } else { source.permissions }
}

pub fn is_executable(mode: Int) -> Bool { (mode & 0o100) != 0 }

fn locate(plan_folder: Str, written: Str) -> Text {
  if written.starts_with("/") or plan_folder == "." { written } else { "{plan_folder}/{written}" }
}

fn metadata_at(location: Str) -> Metadata {
  path = path_to(location)
  file_details.metadata(path, follow: true) else fail io.error(path, :missing)
}

// An input inside the tree could be moved by a sync, and a tree inside an input would grow forever.
fn check_apart(location: Str, tree_path: Path) {
  path = path_to(location)
  if io.is_within(path, tree_path) or io.is_within(tree_path, path) {
    fail Refusal.because("{location} and the tree overlap: keep the tree apart from its inputs")
  }
}

fn read_source(location: Str, real_path: Str) -> Source {
  file = file_details.open_regular_file(path_to(location))
  permissions = Permissions.of(file)
  Source {
    location,
    real_path,
    digest: file.fail_if_changed(() => digest.of_file(file)),
    permissions,
  }
}

// Symbolic links are followed, since a copied link would share whatever it leads to. `entered` has
// this folder and those above it.
fn Sources.add_folder(
  edit self,
  location: Str,
  real_folder: Str,
  prefix: Str,
  entered: [Metadata],
  tree_path: Path,
) {
  folder = prefix.trim_suffix("/")
  @private_folders.add_if_private(@open_folder(folder), folder, real_folder)
  for name in io.list_names(path_to(location)) {
    inner = "{location}/{name}"
    is_link = io.stat_no_follow(path_to(inner))?.kind == :link
    if is_link { check_apart(inner, tree_path) }

    real_path = if is_link { io.real_path(path_to(inner)) } else { "{real_folder}/{name}" }
    @note_own_name("{prefix}{name}", real_path)

    metadata = metadata_at(inner)
    if metadata.kind is not :folder {
      @files["{prefix}{name}"] = read_source(inner, real_path)
    } else if entered.any(above => above.is_same_file(metadata)) {
      fail Refusal.because("{inner} leads back to a folder above it")
    } else {
      @folders.push("{prefix}{name}")
      @add_folder(inner, real_path, "{prefix}{name}/", entered + [metadata], tree_path)
    }
  }
}

fn Sources.note_own_name(edit self, name: Str, real_path: Str) {
  own_name = real_path.strip_prefix("{@real_base}/") else return
  if own_name != name { @own_names[name] = own_name }
}

fn Sources.load_settings_file(edit self, change: Change) {
  source = match change.action {
    :replace(written) => copy @replacement(written)
    :set(_, _) => copy @base_file(change.file)
  }

  if @settings_files.has(source.digest) { return }
  file = source.open()
  contents = file.read_all()
  if digest.of_bytes(contents) != source.digest { fail file.error(:changed) }
  @settings_files[source.digest] = SettingsFile(contents)
}
