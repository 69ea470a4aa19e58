// Puts inputs in variants' folders.
import file_details
import io
import system { FileTime }
import ./copies { write }
import ./digest
import ./in_use
import ./permissions { Permissions }
import ./recipes { Recipe, Recipes, Variant, inputs_of }
import ./record { BuiltFile, Record }
import ./sources { Sources }
import ./store
import ./tree { draft, lock_for_change, store_folder }

// Builds the variant at `at`, a new name in the tree. The caller has to sync it.
pub fn build(
  top: io.Folder,
  at: Str,
  recipes: Recipes,
  variant: Variant,
  edit digests: digest.Cache,
) {
  // A file that the simulator writes is never linked.
  claim before store.link(recipe: linked, to: path) {
    path == "{at}/{linked.input.name}" and not recipes.is_written(linked.input.name)
  }

  claim never uses file_details.make_hard_link_in except [store.link]

  // It only creates files, apart from replacing a copy in the store.
  claim before io.Folder.rename(_, from, replaced) {
    from == draft and replaced.starts_with("{store_folder}/")
  }

  claim never uses files except [
    files.read,
    io.Folder.make_folders,
    io.Folder.rename,
    file_details.make_hard_link_in,
    file_details.copy_permissions,
    file_details.set_metadata,
    io.Folder.create_new,
    write,
    Record.save,
  ]

  // Each of the variant's files is made.
  claim if succeeds {
    every recipe in recipes.of(variant) { was_made(recipe, recipes) }
  }

  // The record lists exactly the inputs that the variant's fingerprint covers, and says which are
  // linked.
  claim if succeeds { Record.save(name: record.file_name) returned _ }
  claim before Record.save(saved, _, _, _) {
    saved.inputs()
        == inputs_of(variant.combination, recipes.plan, recipes.sources, recipes.edit_digests)
      and every file in saved.files { file.is_linked == recipes.is_linked(file.input.name) }
  }

  top.make_folders(at, durable: false)
  folder = top.subfolder(at)
  for name in recipes.sources.folders { folder.make_folders(name, durable: false) }

  var files = List<BuiltFile>()
  for recipe in recipes.of(variant) {
    name = recipe.input.name
    is_linked = recipes.is_linked(name)
    modified = if is_linked {
      store.link(top, recipe, recipes.sources, "{at}/{name}", edit digests)
    } else {
      write(folder, name, recipe, recipes.sources, for_copy(recipe, recipes.sources))
    }

    files.push(BuiltFile { input: recipe.input, is_linked, modified })
  }

  prove files.map(file => file.input) == recipes.of(variant).map(recipe => recipe.input)
  prove every file in files { file.is_linked == recipes.is_linked(file.input.name) }
  backdate_written(folder, edit files, recipes)
  Record { folders: recipes.sources.folders, files }.save(folder, record.file_name)

  permissions.copy_to_folder(recipes.sources.open_folder(""), folder)
  for name in recipes.sources.folders {
    permissions.copy_to_folder(recipes.sources.open_folder(name), folder.subfolder(name))
  }
}

spec fn was_made(wanted: Recipe, recipes: Recipes) -> Bool {
  if recipes.is_linked(wanted.input.name) {
    store.link(recipe: wanted) returned _
  } else {
    write(name: wanted.input.name, recipe: wanted) returned _
  }
}

// Makes each unchanged file that the simulator writes older than all that the options changed, so
// that `make` builds it again. Those can't be made newer instead, since a linked one shares its
// time with earlier variants.
fn backdate_written(folder: io.Folder, edit files: List<BuiltFile>, recipes: Recipes) {
  claim files.map(file => file.input) == (old files).map(file => file.input)
  claim files.size == old files.size and every at, file in files {
    file == BuiltFile { ..(old files)[at], modified: file.modified }
  }

  changed = files.filter(file => recipes.is_changed(file.input))
  earliest = changed.map(file => file.modified).min() else return
  earlier = FileTime.from_seconds(earliest.seconds - 2)  // Some disks keep only even seconds.
  for edit file in files {
    if recipes.is_changed(file.input) or not recipes.is_written(file.input.name) { continue }
    file_details.set_metadata(folder, file.input.name, modified: earlier)
    file.modified = folder.open(file.input.name).stat().modified
  }
}

// Gives the variant's folder at `at` its own copy of each linked file that the plan no longer
// links.
pub fn unshare(top: io.Folder, at: Str, recipes: Recipes, variant: Variant) {
  // Each file that the record lists as linked, and that the simulator now writes, is replaced by a
  // new one.
  claim if succeeds {
    last record.load returned some(found) and every file in found.files {
      not (file.is_linked and recipes.is_written(file.input.name))
        or io.Folder.rename(from: draft, to: file.input.name) returned _
    }
  }

  // It replaces nothing but the record and linked files, which are never results.
  claim before io.Folder.rename(_, from, replaced) {
    from == draft
      and last record.load returned some(found)
      and (replaced == record.file_name
        or any file in found.files { file.is_linked and file.input.name == replaced })
  }

  // It doesn't do that under a running simulator.
  claim before io.Folder.rename(_, _, _) {
    lock_for_change(_, at) returned _
      and last in_use.check_idle(_, checked) returned _
      and checked.has(at)
  }

  claim before Record.save(_, _, name, _) { name == draft }
  claim never uses files except [
    files.read,
    io.Folder.lock,
    io.Folder.rename,
    file_details.set_metadata,
    write,
    Record.save,
  ]

  folder = top.subfolder(at)
  var built = record.load_again(folder)
  if not has_unwanted_links(built, recipes) { return }

  // A simulator would go on writing to the old file, or have its new one overwritten.
  in_use.check_idle(top, [at])
  _lock = lock_for_change(top, at)

  by_name = Map.of(recipes.of(variant), recipe => (copy recipe.input.name, copy recipe))
  spec loaded = built.files
  for done, edit file in built.files {
    invariant every earlier in loaded[..done] {
      if earlier.is_linked and not recipes.is_linked(earlier.input.name) {
        io.Folder.rename(from: draft, to: earlier.input.name) returned _
      }
    }

    name = copy file.input.name
    if not file.is_linked or recipes.is_linked(name) { continue }

    // The copy keeps the link's time, so the record is true both before and after the swap.
    recipe = by_name.get(name) else fail folder.error(record.file_name, :changed)
    _ = write(top, draft, recipe, recipes.sources, for_copy(recipe, recipes.sources))
    file_details.set_metadata(top, draft, modified: file.modified)
    if folder.open(name).stat().modified != file.modified { fail folder.error(name, :changed) }
    top.rename(draft, name, into: folder)
    file.is_linked = false
  }

  // It's written elsewhere, because a leftover temporary file here would look like a result.
  built.save(top, draft)
  top.rename(draft, record.file_name, into: folder)
}

pub fn needs_unsharing(top: io.Folder, at: Str, recipes: Recipes) -> Bool {
  has_unwanted_links(record.load_again(top.subfolder(at)), recipes)
}

fn has_unwanted_links(built: Record, recipes: Recipes) -> Bool {
  built.files.any(file => file.is_linked and not recipes.is_linked(file.input.name))
}

// A copy can always be written by its owner, even if the base folder is kept read-only.
fn for_copy(recipe: Recipe, sources: Sources) -> Permissions {
  sources.permissions_for(recipe.input.name, recipe.source).writable()
}
