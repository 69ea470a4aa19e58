// Puts inputs in variants' folders.
import file_details
import io
import system { FileTime }
import ./digest
import ./in_use
import ./permissions { Permissions, can_give_group }
import ./recipes { Input, Recipe, Recipes, Variant, inputs_of }
import ./record { BuiltFile, Record }
import ./sources { Sources, is_executable }
import ./tree { draft, lock_for_change, make_read_only, store }

// Builds the variant at `at`, a new name in the tree. The caller has to sync it.
pub fn build(
  top: io.Folder,
  at: Str,
  recipes: Recipes,
  variant: Variant,
  edit digests: digest.Cache,
) {
  // A file that the simulator writes is never linked.
  claim before link(recipe: linked, to: path) {
    path == "{at}/{linked.input.name}" and not recipes.is_written(linked.input.name)
  }

  claim never uses file_details.make_hard_link_in except [link]

  // It only creates files, apart from replacing a copy in the store.
  claim before io.Folder.rename(_, from, replaced) {
    from == draft and replaced.starts_with("{store}/")
  }

  claim never uses files except [
    files.read,
    io.Folder.make_folders,
    io.Folder.rename,
    file_details.make_hard_link_in,
    file_details.copy_permissions,
    file_details.set_metadata,
    io.Folder.create_new,
    write,
    Record.save,
  ]

  // Each of the variant's files is made.
  claim if succeeds {
    every recipe in recipes.of(variant) { was_made(recipe, recipes) }
  }

  // The record lists exactly the inputs that the variant's fingerprint covers, and says which are
  // linked.
  claim if succeeds { Record.save(name: record.file_name) returned _ }
  claim before Record.save(saved, _, _, _) {
    saved.inputs()
        == inputs_of(variant.combination, recipes.plan, recipes.sources, recipes.edit_digests)
      and every file in saved.files { file.is_linked == recipes.is_linked(file.input.name) }
  }

  top.make_folders(at, durable: false)
  folder = top.subfolder(at)
  for name in recipes.sources.folders { folder.make_folders(name, durable: false) }

  var files = List<BuiltFile>()
  for recipe in recipes.of(variant) {
    name = recipe.input.name
    is_linked = recipes.is_linked(name)
    modified = if is_linked {
      link(top, recipe, recipes.sources, "{at}/{name}", edit digests)
    } else {
      write(folder, name, recipe, recipes.sources, for_copy(recipe, recipes.sources))
    }

    files.push(BuiltFile { input: recipe.input, is_linked, modified })
  }

  prove files.map(file => file.input) == recipes.of(variant).map(recipe => recipe.input)
  prove every file in files { file.is_linked == recipes.is_linked(file.input.name) }
  backdate_written(folder, edit files, recipes)
  Record { folders: recipes.sources.folders, files }.save(folder, record.file_name)

  permissions.copy_to_folder(recipes.sources.open_folder(""), folder)
  for name in recipes.sources.folders {
    permissions.copy_to_folder(recipes.sources.open_folder(name), folder.subfolder(name))
  }
}

spec fn was_made(wanted: Recipe, recipes: Recipes) -> Bool {
  if recipes.is_linked(wanted.input.name) {
    link(recipe: wanted) returned _
  } else {
    write(name: wanted.input.name, recipe: wanted) returned _
  }
}

// Makes each unchanged file that the simulator writes older than all that the options changed, so
// that `make` builds it again. Those can't be made newer instead, since a linked one shares its
// time with earlier variants.
fn backdate_written(folder: io.Folder, edit files: List<BuiltFile>, recipes: Recipes) {
  claim files.map(file => file.input) == (old files).map(file => file.input)
  claim files.size == old files.size and every at, file in files {
    file == BuiltFile { ..(old files)[at], modified: file.modified }
  }

  changed = files.filter(file => recipes.is_changed(file.input))
  earliest = changed.map(file => file.modified).min() else return
  earlier = FileTime.from_seconds(earliest.seconds - 2)  // Some disks keep only even seconds.
  for edit file in files {
    if recipes.is_changed(file.input) or not recipes.is_written(file.input.name) { continue }
    file_details.set_metadata(folder, file.input.name, modified: earlier)
    file.modified = folder.open(file.input.name).stat().modified
  }
}

// Gives the variant's folder at `at` its own copy of each linked file that the plan no longer
// links.
pub fn unshare(top: io.Folder, at: Str, recipes: Recipes, variant: Variant) {
  // Each file that the record lists as linked, and that the simulator now writes, is replaced by a
  // new one.
  claim if succeeds {
    last record.load returned some(found) and every file in found.files {
      not (file.is_linked and recipes.is_written(file.input.name))
        or io.Folder.rename(from: draft, to: file.input.name) returned _
    }
  }

  // It replaces nothing but the record and linked files, which are never results.
  claim before io.Folder.rename(_, from, replaced) {
    from == draft
      and last record.load returned some(found)
      and (replaced == record.file_name
        or any file in found.files { file.is_linked and file.input.name == replaced })
  }

  // It doesn't do that under a running simulator.
  claim before io.Folder.rename(_, _, _) {
    lock_for_change(_, at) returned _
      and last in_use.check_idle(_, checked) returned _
      and checked.has(at)
  }

  claim before Record.save(_, _, name, _) { name == draft }
  claim never uses files except [
    files.read,
    io.Folder.lock,
    io.Folder.rename,
    file_details.set_metadata,
    write,
    Record.save,
  ]

  folder = top.subfolder(at)
  var built = record.load_again(folder)
  if not has_unwanted_links(built, recipes) { return }

  // A simulator would go on writing to the old file, or have its new one overwritten.
  in_use.check_idle(top, [at])
  _lock = lock_for_change(top, at)

  by_name = Map.of(recipes.of(variant), recipe => (copy recipe.input.name, copy recipe))
  spec loaded = built.files
  for done, edit file in built.files {
    invariant every earlier in loaded[..done] {
      if earlier.is_linked and not recipes.is_linked(earlier.input.name) {
        io.Folder.rename(from: draft, to: earlier.input.name) returned _
      }
    }

    name = copy file.input.name
    if not file.is_linked or recipes.is_linked(name) { continue }

    // The copy keeps the link's time, so the record is true both before and after the swap.
    recipe = by_name.get(name) else fail folder.error(record.file_name, :changed)
    _ = write(top, draft, recipe, recipes.sources, for_copy(recipe, recipes.sources))
    file_details.set_metadata(top, draft, modified: file.modified)
    if folder.open(name).stat().modified != file.modified { fail folder.error(name, :changed) }
    top.rename(draft, name, into: folder)
    file.is_linked = false
  }

  // It's written elsewhere, because a leftover temporary file here would look like a result.
  built.save(top, draft)
  top.rename(draft, record.file_name, into: folder)
}

pub fn needs_unsharing(top: io.Folder, at: Str, recipes: Recipes) -> Bool {
  has_unwanted_links(record.load_again(top.subfolder(at)), recipes)
}

fn has_unwanted_links(built: Record, recipes: Recipes) -> Bool {
  built.files.any(file => file.is_linked and not recipes.is_linked(file.input.name))
}

// A copy can always be written by its owner, even if the base folder is kept read-only.
fn for_copy(recipe: Recipe, sources: Sources) -> Permissions {
  sources.permissions_for(recipe.input.name, recipe.source).writable()
}

// Links to a copy in the store, and not to the user's file, so that editing the base folder can't
// change a variant that already has results. Returns the file's modification time.
fn link(
  top: io.Folder,
  recipe: Recipe,
  sources: Sources,
  to: Str,
  edit digests: digest.Cache,
) -> FileTime {
  wanted = sources.permissions_for(recipe.input.name, recipe.source).read_only()

  // An older tree's copies are named without their group, and have no ACL.
  older_name = "{store}/{recipe.input.digest}-{wanted.mode.to_radix(8, 3)}"
  var stored = "{older_name}-{wanted.audience()}"
  if not is_sound(top, stored, recipe.input, wanted, edit digests) {
    if wanted.acl is none and is_sound(top, older_name, recipe.input, wanted, edit digests) {
      stored = older_name
    } else {
      put_in_store(top, stored, recipe, sources, wanted)
    }
  }

  file_details.make_hard_link_in(top, stored, to) catch io.Error { reason: :invalid, .. } {
    // The copy has as many links as the disk allows, so later variants share another.
    put_in_store(top, stored, recipe, sources, wanted)
    file_details.make_hard_link_in(top, stored, to)
  }

  top.open(to).stat().modified
}

// Someone may have changed the stored copy through one of its links.
fn is_sound(
  top: io.Folder,
  stored: Str,
  input: Input,
  wanted: Permissions,
  edit digests: digest.Cache,
) -> Bool {
  file = top.open(stored) catch io.Error { reason: :missing, .. } { return false }
  found = Permissions.of(file)
  is_executable(found.mode) == input.is_executable
    and found.are_within(wanted)
    and (found.group == wanted.group or not can_give_group(top, wanted.group))
    and digests.of_file(file) == input.digest
}

fn put_in_store(
  top: io.Folder,
  stored: Str,
  recipe: Recipe,
  sources: Sources,
  wanted: Permissions,
) {
  _ = write(top, draft, recipe, sources, wanted)

  // Variants may still share the copy that this replaces, and later runs won't see it.
  if file_details.metadata_in(top, stored) is some(replaced) {
    make_read_only(top, stored, replaced.mode)
  }

  top.rename(draft, stored)
}

// Returns the new file's modification time.
fn write(
  folder: io.Folder,
  name: Str,
  recipe: Recipe,
  sources: Sources,
  wanted: Permissions,
) -> FileTime {
  // It fails if the source no longer has the contents that the fingerprint covers.
  claim if succeeds and recipe.edited is none {
    any digest.while_reading returned found { found == recipe.input.digest }
  }

  claim never uses files except [
    files.read,
    io.Folder.create_new,
    io.File.add,
    io.File.close,
    Permissions.give_to,
    file_details.set_metadata,
  ]

  file = folder.create_new(name, replacing: none, mode: wanted.mode)
  wanted.give_to(file)
  if recipe.edited is some(edited) {
    file.add(edited.contents(sources))
  } else {
    source = recipe.source.open()
    copied = digest.while_reading(source, piece => file.add(piece))
    if copied != recipe.input.digest { fail source.error(:changed) }
  }

  // The time is set back, so that even a write within the same tick of the disk's clock shows. It's
  // in whole seconds, so that it survives an archive or a move to another disk.
  file_details.set_metadata(file, modified: FileTime.from_seconds((Clock.now() - 2s).seconds()))
  metadata = file_details.metadata_of(file)

  // On a disk that doesn't keep this bit, every later run would take the file for altered.
  if is_executable(metadata.mode) != recipe.input.is_executable { fail file.error(:unsupported) }
  file.close()
  metadata.modified
}
