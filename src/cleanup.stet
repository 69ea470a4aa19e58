// Gets rid of what holds no results and is no longer needed.
import file_details
import io
import ./digest
import ./inspection { condition_of }
import ./plan { Plan }
import ./survey { Survey }
import ./tree { Move, move_all, scratch, store }

// Deletes these retired folders, and returns those that it spared because they're no longer unused.
pub fn remove_unused(
  top: io.Folder,
  paths: [Text],
  plan: Plan,
  edit digests: digest.Cache,
) -> List<Text> {
  var spared = List<Text>(), moves = List<Move>()
  for index, path in paths {
    // Building may have taken a long time, and a simulator may have run here meanwhile.
    if condition_of(top, path, plan, Set(), edit digests) is :unused(_) {
      moves.push(Move { from: path, to: "{scratch}/removed-{index}" })
    } else {
      spared.push(path)
    }
  }

  // They're moved first, so that a crash can't leave half a folder among the retired ones.
  move_all(top, moves)
  top.remove_tree(scratch)
  spared
}

pub fn remove_empty_branches(top: io.Folder) {
  branches = Survey.of(top).branches
  for branch in branches { _ = top.remove_folder_if_empty(branch, durable: false) }
  top.sync_all(branches + [""])
}

// Removes the stored inputs that no folder links to, and makes the rest read-only again if someone
// has changed that.
pub fn tidy_store(top: io.Folder) {
  folder = top.subfolder(store)
  for name in folder.list_names() {
    metadata = file_details.metadata_in(folder, name) else continue
    if metadata.links == 1 {
      folder.remove(name, durable: false)
    } else if (metadata.mode & 0o222) != 0 {
      file_details.set_metadata(folder, name, mode: metadata.mode & 0o555)
    }
  }

  folder.sync()
}
