// Makes a new file from a recipe, for a variant's folder or for the store.
import file_details
import io
import system { FileTime }
import ./digest
import ./permissions { Permissions }
import ./recipes { Recipe }
import ./sources { Sources, is_executable }

// Returns the new file's modification time.
pub fn write(
  folder: io.Folder,
  name: Str,
  recipe: Recipe,
  sources: Sources,
  wanted: Permissions,
) -> FileTime {
  // It fails if the source no longer has the contents that the fingerprint covers.
  claim if succeeds and recipe.edited is none {
    any digest.while_reading returned found { found == recipe.input.digest }
  }

  claim never uses files except [
    files.read,
    io.Folder.create_new,
    io.File.add,
    io.File.close,
    Permissions.give_to,
    file_details.set_metadata,
  ]

  file = folder.create_new(name, replacing: none, mode: wanted.mode)
  wanted.give_to(file)
  if recipe.edited is some(edited) {
    file.add(edited.contents(sources))
  } else {
    source = recipe.source.open()
    copied = digest.while_reading(source, piece => file.add(piece))
    if copied != recipe.input.digest { fail source.error(:changed) }
  }

  // The time is set back, so that even a write within the same tick of the disk's clock shows. It's
  // in whole seconds, so that it survives an archive or a move to another disk.
  file_details.set_metadata(file, modified: FileTime.from_seconds((Clock.now() - 2s).seconds()))
  metadata = file_details.metadata_of(file)

  // On a disk that doesn't keep this bit, every later run would take the file for altered.
  if is_executable(metadata.mode) != recipe.input.is_executable { fail file.error(:unsupported) }
  file.close()
  metadata.modified
}
