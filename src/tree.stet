// The folder that holds the variants, and the places in it that the program keeps for itself.
import file_details
import io
import ./plan { is_at_or_below }
import ./refusal { Refusal }

pub const own_folder = ".variants"

// One read-only copy of each linked input, which the variants' files are hard links to.
pub const store = ".variants/store"

// What's half built or half removed. Nothing here is ever a result.
pub const scratch = ".variants/scratch"

// Where a file is written before it's renamed into place, by whoever has locked the tree.
pub const draft = "{scratch}/draft"

// Folders that no variant needs are kept here, in a numbered folder for each run.
pub const retired = "retired"

// Refuses a folder that has other things in it, in case the user has named the wrong one.
pub fn check_is_ours(tree: io.Folder) {
  names = tree.list_names()
  if not names.has(own_folder) and names.any(name => name != "lost+found") {
    fail Refusal.because("{tree.name} isn't empty, and isn't a tree of variants")
  }
}

// Refuses if `prepare` couldn't make its folders.
pub fn check_room_to_prepare(tree: io.Folder) {
  for path in [own_folder, store, scratch] {
    found = file_details.metadata_in(tree, path) else continue
    is_cleared_away = path == scratch and found.kind is :file
    if found.kind is not :folder and not is_cleared_away { fail Refusal.in_the_way([path]) }
  }
}

// Marks the folder as a tree, and clears away what an interrupted run left.
pub fn prepare(tree: io.Folder) {
  tree.make_folders(store)
  tree.sync(scratch)  // Otherwise a power failure could undo a killed run's moves into it.
  tree.remove_tree(scratch)
  tree.make_folders(scratch, mode: 0o700)  // Files from private folders pass through it.
}

// No variant's folders protect the stored copies. Variants reach them by their own links.
pub fn make_store_private(tree: io.Folder) {
  file_details.set_metadata(tree, store, mode: 0o700)
  tree.sync(store)
}

// For a stored copy that has this mode, in case someone has made it writable.
pub fn make_read_only(tree: io.Folder, stored: Str, mode: Int) {
  if (mode & 0o222) != 0 { file_details.set_metadata(tree, stored, mode: mode & 0o555) }
}

// Returns "" for a name at the top of the tree.
fn parent_of(path: Str) -> Str {
  if path.cut_last('/') is (parent, some(_)) { parent } else { "" }
}

// Returns the folders above `path`, from its parent up to "".
pub fn ancestors_of(path: Str) -> List<Text> {
  var ancestors = List<Text>(), rest = path
  while not rest.is_empty() {
    rest = parent_of(rest)
    ancestors.push(rest)
  }

  ancestors
}

pub fn is_retired(path: Str) -> Bool {
  claim result == (is_at_or_below(path, retired) and path != retired)

  path.starts_with("{retired}/")
}

pub spec fn is_own(path: [u8]) -> Bool { is_at_or_below(path, own_folder) }

pub data Move { from: Text, to: Text }

pub spec fn was_moved(source: Str, target: Str) -> Bool {
  io.Folder.rename_new(from: source, to: target) returned _
}

// Each folder moves whole, and replaces nothing. The syncs are shared among all the moves, and are
// ordered so that a power failure can't leave a folder with neither of its names. `check` is given
// each folder's path once it's locked, and can fail to keep it from being moved.
pub fn move_all(tree: io.Folder, moves: [Move], check: fn(Str) fails io.Error) {
  // It makes all of these moves, and no others.
  claim if succeeds {
    every move in moves { was_moved(move.from, move.to) }
  }

  claim before io.Folder.rename_new(_, from, to) {
    any move in moves { move.from == from and move.to == to }
  }

  destinations = destinations_of(moves)
  for folder in destinations {
    if not folder.is_empty() { tree.make_folders(folder, durable: false) }
  }

  tree.sync_all(destinations)
  for move in moves {
    _lock = lock_for_change(tree, move.from)
    check(move.from)
    tree.rename_new(move.from, move.to, durable: false)
  }

  sync_moves(tree, moves)
}

// This fails if a simulator has locked the folder since it was found idle.
pub fn lock_for_change(tree: io.Folder, path: Str) -> io.Lock {
  tree.subfolder(path).lock(wait: 0s, shared: true)
}

// Makes the folders' new names durable, and only then the loss of their old ones.
pub fn sync_moves(tree: io.Folder, moves: [Move]) {
  tree.sync_all(destinations_of(moves))
  tree.sync_all(Set.of(moves.map(move => copy parent_of(move.from))).keys())
}

fn destinations_of(moves: [Move]) -> List<Text> {
  Set.of(moves.flat_map(move => ancestors_of(move.to))).keys()
}
