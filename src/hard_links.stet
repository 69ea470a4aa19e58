// Notices sharing that the program didn't make, as by `cp -al` or a tool that merges duplicates.
import io
import ./inspection { may_change, metadata_at }
import ./recipes { Recipes }
import ./record { Record }
import ./refusal { Refusal }

// Refuses if, in any of these folders, a copy of an input that the simulator writes also has a name
// outside that folder. It isn't just copied again, since another variant may have written it.
pub fn check_unshared(top: io.Folder, paths: [Text], recipes: Recipes) {
  var reasons = List<Text>()
  for path in paths {
    folder = top.subfolder(path)
    for file in record.load_again(folder).files {
      name = file.input.name
      if may_change(file, recipes) and has_name_outside(folder, name) {
        reasons.push(
          "{path}/{name} is written by the simulator, but has a hard link outside its variant: make one a copy"
        )
      }
    }
  }

  if not reasons.is_empty() { fail Refusal { reasons } }
}

// Whether the simulator would write to an input that's also outside this folder. A linked one can
// only be there if another plan built the folder.
pub fn shares_written_file(folder: io.Folder, built: Record, recipes: Recipes) -> Bool {
  built.files.any(
    file => recipes.is_written(file.input.name)
      and (file.is_linked or has_name_outside(folder, file.input.name))
  )
}

fn has_name_outside(folder: io.Folder, name: Str) -> Bool {
  file = metadata_at(folder, name) else return false
  if file.kind is not :file or file.links == 1 { return false }

  // The simulator may have made links of its own, such as to a checkpoint.
  inside = folder
    .walk(enter: _ => true)
    .count(entry => entry.stat.device == file.device and entry.stat.inode == file.inode)
  file.links > inside
}
