// The folder that holds the variants, and the places in it that the program keeps for itself.
// In every module, `tree_path` is that folder's path, and `top` is the folder once it's open.
import file_details
import io
import ./paths { is_at_or_below }
import ./refusal { Refusal }

pub const own_folder = ".variants"

// One read-only copy of each linked input, which store.stet looks after.
pub const store_folder = ".variants/store"

// What's half built or half removed. Nothing here is ever a result.
pub const scratch = ".variants/scratch"

// Where a file is written before it's renamed into place, by whoever has locked the tree.
pub const draft = "{scratch}/draft"

// Folders that no variant needs are kept here, in a numbered folder for each run.
pub const retired = "retired"

// Refuses a folder that has other things in it, in case the user has named the wrong one.
pub fn check_is_ours(top: io.Folder) {
  names = top.list_names()
  if not names.has(own_folder) and names.any(name => name != "lost+found") {
    fail Refusal.because("{top.name} isn't empty, and isn't a tree of variants")
  }
}

// Refuses if `prepare` couldn't make its folders.
pub fn check_room_to_prepare(top: io.Folder) {
  for path in [own_folder, store_folder, scratch] {
    found = file_details.metadata_in(top, path) else continue
    is_cleared_away = path == scratch and found.kind is :file
    if found.kind is not :folder and not is_cleared_away { fail Refusal.in_the_way([path]) }
  }
}

// Marks the folder as a tree, and clears away what an interrupted run left.
pub fn prepare(top: io.Folder) {
  top.make_folders(store_folder)
  top.sync(scratch)  // Otherwise a power failure could undo a killed run's moves into it.
  top.remove_tree(scratch)
  top.make_folders(scratch, mode: 0o700)  // Files from private folders pass through it.
}

pub fn is_retired(path: Str) -> Bool {
  claim result == (is_at_or_below(path, retired) and path != retired)

  path.starts_with("{retired}/")
}

pub spec fn is_own(path: [u8]) -> Bool { is_at_or_below(path, own_folder) }

// This fails if a simulator has locked the folder since it was found idle.
pub fn lock_for_change(top: io.Folder, path: Str) -> io.Lock {
  top.subfolder(path).lock(wait: 0s, shared: true)
}
