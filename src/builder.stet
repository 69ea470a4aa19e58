// Makes new variants' folders, out of sight.
import file_details
import io
import system { FileTime }
import ./digest
import ./recipes { Recipe, Recipes, Variant }
import ./record { BuiltFile, Record }
import ./tree { scratch, store }

// Builds the variant at `at`, a new name in the tree. The caller has to sync it.
pub fn build(
  tree: io.Folder,
  at: Str,
  recipes: Recipes,
  variant: Variant,
  edit digests: digest.Cache,
) {
  // A file that the simulator writes is never linked.
  claim before link(recipe: linked) { not recipes.plan.is_written(linked.input.name) }
  claim never uses file_details.make_hard_link_in except [link]

  tree.make_folders(at, durable: false)
  folder = tree.subfolder(at)
  for name in recipes.sources.folders { folder.make_folders(name, durable: false) }

  var files = List<BuiltFile>()
  for recipe in recipes.of(variant) {
    name = recipe.input.name
    is_linked = recipes.is_linked(name)
    modified = if is_linked {
      link(tree, recipe, "{at}/{name}", edit digests)
    } else {
      write(folder, name, recipe, recipe.source.mode | 0o600)
    }

    files.push(BuiltFile { input: recipe.input, is_linked, modified })
  }

  Record { folders: recipes.sources.folders, files }.save(folder, durable: false)
}

// Links to a copy in the store, and not to the user's file, so that editing the base folder can't
// change a variant that already has results. Returns the file's modification time.
fn link(tree: io.Folder, recipe: Recipe, to: Str, edit digests: digest.Cache) -> FileTime {
  mode = (recipe.source.mode & 0o555) | 0o400
  stored = "{store}/{recipe.input.digest}-{mode.to_radix(8, 3)}"
  if not tree.exists(stored) or digests.of_file(tree.open(stored)) != recipe.input.digest {
    put_in_store(tree, stored, recipe, mode)
  }

  file_details.make_hard_link_in(tree, stored, to) catch io.Error { reason: :invalid, .. } {
    // The copy has as many links as the disk allows, so later variants share another.
    put_in_store(tree, stored, recipe, mode)
    file_details.make_hard_link_in(tree, stored, to)
  }

  tree.open(to).stat().modified
}

fn put_in_store(tree: io.Folder, stored: Str, recipe: Recipe, mode: Int) {
  draft = "{scratch}/input"
  _ = write(tree, draft, recipe, mode)
  tree.rename(draft, stored)
}

// Returns the new file's modification time.
fn write(folder: io.Folder, name: Str, recipe: Recipe, mode: Int) -> FileTime {
  file = folder.create_new(name, replacing: none, mode: mode)
  if recipe.edited is some(contents) {
    file.add(contents)
  } else {
    source = recipe.source.open()
    copied = digest.while_reading(source, piece => file.add(piece))
    if copied != recipe.input.digest { fail source.error(:changed) }
  }

  // The time is set back, so that even a write within the same tick of the disk's clock shows. It's
  // in whole seconds, so that it survives an archive or a move to another disk.
  file_details.set_metadata(file, modified: FileTime.from_seconds((Clock.now() - 2s).seconds()))
  modified = file.stat().modified
  file.close()
  modified
}
