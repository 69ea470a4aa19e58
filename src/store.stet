// The store has one read-only copy of each linked input, and variants' files are hard links to
// those copies. They don't link to the user's own files, so that editing the base folder can't
// change a variant that already has results.
import file_details
import io
import system { FileTime }
import ./copies { write }
import ./digest
import ./permissions { Permissions, try_group }
import ./recipes { Input, Recipe }
import ./sources { Sources, is_executable }
import ./tree { draft, scratch, store_folder }

// Makes `to` a link to a stored copy of the recipe's file, and returns its modification time.
pub fn link(
  top: io.Folder,
  recipe: Recipe,
  sources: Sources,
  to: Str,
  edit digests: digest.Cache,
) -> FileTime {
  wanted = sources.permissions_for(recipe.input.name, recipe.source).read_only()
  found = find(top, recipe.input, wanted, edit digests)
  stored = found else path_for(recipe.input, wanted)
  if found is none { put(top, stored, recipe, sources, wanted) }

  file_details.make_hard_link_in(top, stored, to) catch io.Error { reason: :invalid, .. } {
    // The copy has as many links as the disk allows, so later variants share another.
    put(top, stored, recipe, sources, wanted)
    file_details.make_hard_link_in(top, stored, to)
  }

  top.open(to).stat().modified
}

// Returns the path of a copy that can stand for this input, if the store has one.
fn find(top: io.Folder, input: Input, wanted: Permissions, edit digests: digest.Cache) -> Text? {
  path = path_for(input, wanted)
  if can_stand_for(top, path, input, wanted, edit digests) { return path }

  older = try older_path_for(input, wanted)
  if can_stand_for(top, older, input, wanted, edit digests) { older } else { none }
}

fn path_for(input: Input, wanted: Permissions) -> Text {
  "{store_folder}/{input.digest}-{wanted.mode.to_radix(8, 3)}-{wanted.audience()}"
}

// An older tree's copies are named without their group, and none of them has an ACL.
fn older_path_for(input: Input, wanted: Permissions) -> Text? {
  if wanted.acl is not none { return none }
  "{store_folder}/{input.digest}-{wanted.mode.to_radix(8, 3)}"
}

// Whether the copy at `stored` has the input's contents, and lets in nobody whom `wanted` shuts
// out. Its name isn't enough, since someone may have changed it through one of its links.
fn can_stand_for(
  top: io.Folder,
  stored: Str,
  input: Input,
  wanted: Permissions,
  edit digests: digest.Cache,
) -> Bool {
  file = top.open(stored) catch io.Error { reason: :missing, .. } { return false }
  found = Permissions.of(file)
  is_executable(found.mode) == input.is_executable
    and found.are_within(wanted)
    and (found.group == wanted.group or not can_give_group(top, wanted.group))
    and digests.of_file(file) == input.digest
}

// Only the disk can say, so it's tried on an empty file, which lasts for the rest of the run.
fn can_give_group(top: io.Folder, group: Int) -> Bool {
  trial = "{scratch}/group-{group}"
  if file_details.metadata_in(top, trial) is some(tried) { return tried.group == group }
  try_group(top.create_new(trial, replacing: none), group)
}

// Puts a new copy at `stored`, in place of any that's there.
fn put(top: io.Folder, stored: Str, recipe: Recipe, sources: Sources, wanted: Permissions) {
  _ = write(top, draft, recipe, sources, wanted)

  // Variants may still share the copy that this replaces, and later runs won't see it.
  if file_details.metadata_in(top, stored) is some(replaced) {
    make_read_only(top, stored, replaced.mode)
  }

  top.rename(draft, stored)
}

// No variant's folders protect the stored copies. Variants reach them by their own links.
pub fn make_private(top: io.Folder) {
  file_details.set_metadata(top, store_folder, mode: 0o700)
  top.sync(store_folder)
}

// Removes the copies that no folder links to, and makes the rest read-only again.
pub fn tidy(top: io.Folder) {
  folder = top.subfolder(store_folder)
  for name in folder.list_names() {
    metadata = file_details.metadata_in(folder, name) else continue
    if metadata.links == 1 {
      top.remove("{store_folder}/{name}", durable: false)
    } else {
      make_read_only(top, "{store_folder}/{name}", metadata.mode)
    }
  }

  folder.sync()
}

// For a copy that has this mode, in case someone has made it writable.
fn make_read_only(top: io.Folder, stored: Str, mode: Int) {
  if (mode & 0o222) != 0 { file_details.set_metadata(top, stored, mode: mode & 0o555) }
}
