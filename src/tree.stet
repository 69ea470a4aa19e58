// The folder that holds the variants, and the places in it that the program keeps for itself.
import io
import ./refusal { Refusal }

pub const own_folder = ".variants"

// One read-only copy of each linked input, which the variants' files are hard links to.
pub const store = ".variants/store"

// What's half built or half removed. Nothing here is ever a result.
pub const scratch = ".variants/scratch"

// Refuses a folder that has other things in it, in case the user has named the wrong one.
pub fn check_is_ours(tree: io.Folder) {
  names = tree.list_names()
  if not names.has(own_folder) and names.any(name => name != "lost+found") {
    fail Refusal.because("{tree.name} isn't empty, and isn't a tree of variants")
  }
}

// Marks the folder as a tree, and clears away what an interrupted run left.
pub fn prepare(tree: io.Folder) {
  tree.make_folders(store)
  tree.remove_tree(scratch)
  tree.make_folders(scratch)
}

// Returns "" for a name at the top of the tree.
pub fn parent_of(path: Str) -> Str {
  if path.cut_last('/') is (parent, some(_)) { parent } else { "" }
}
