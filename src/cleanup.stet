// Gets rid of what holds no results and is no longer needed.
import io
import ./digest
import ./moves { Move, sync_moves, try_move }
import ./recipes { Recipes }
import ./store
import ./survey { Survey }
import ./tree { scratch }
import ./work { Work }

// Returns the folders that were to be removed, but have been left in retired/.
pub fn clean_up(
  top: io.Folder,
  work: Work,
  recipes: Recipes,
  edit digests: digest.Cache,
) -> List<Text> {
  spared = remove_unused(top, work.removals(), recipes, edit digests)
  remove_empty_branches(top)
  store.tidy(top)
  spared
}

// Deletes these retired folders, and returns those that it spared because they're no longer unused.
fn remove_unused(
  top: io.Folder,
  paths: [Text],
  recipes: Recipes,
  edit digests: digest.Cache,
) -> List<Text> {
  top.make_folders(scratch)
  var spared = List<Text>(), moves = List<Move>()
  for index, path in paths {
    // It's moved first, so that a crash can't leave half a folder among the retired ones.
    move = Move { from: path, to: "{scratch}/removed-{index}", only_if_unused: true }
    if try_move(top, move, recipes, edit digests) { moves.push(move) } else { spared.push(path) }
  }

  sync_moves(top, moves)
  top.remove_tree(scratch)
  spared
}

pub fn remove_empty_branches(top: io.Folder) {
  branches = Survey.of(top).branches
  for branch in branches { _ = top.remove_folder_if_empty(branch, durable: false) }
  top.sync_all(branches + [""])
}
