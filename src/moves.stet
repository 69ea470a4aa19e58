// Moves folders within the tree. Each moves whole, and replaces nothing.
import io
import ./digest
import ./inspection { is_unused }
import ./paths { ancestors_of, parent_of }
import ./recipes { Recipes }
import ./tree { lock_for_change }

// `only_if_unused` is for a move that would lose or mislabel results. The folder was unused when it
// was inspected, but building may have taken a long time, and the user may have run it since.
pub data Move { from: Text, to: Text, only_if_unused: Bool = false }

pub spec fn was_moved(source: Str, target: Str) -> Bool {
  io.Folder.rename_new(from: source, to: target) returned _
}

pub spec fn has_move(moves: [Move], from: Str, to: Str) -> Bool {
  any move in moves { move.from == from and move.to == to }
}

// Returns false, and leaves the folder where it is, if it had to be unused and isn't. The caller
// has to sync the move.
pub fn try_move(top: io.Folder, move: Move, recipes: Recipes, edit digests: digest.Cache) -> Bool {
  // The lock keeps a simulator from starting between the check and the move.
  _lock = lock_for_change(top, move.from)
  if move.only_if_unused and not is_unused(top, move.from, recipes, edit digests) { return false }
  top.rename_new(move.from, move.to, durable: false)
  true
}

// Fails at the first move that can't be made. The syncs are shared among all the moves, and are
// ordered so that a power failure can't leave a folder with neither of its names.
pub fn move_all(top: io.Folder, moves: [Move], recipes: Recipes, edit digests: digest.Cache) {
  // It makes all of these moves, and no others.
  claim if succeeds {
    every move in moves { was_moved(move.from, move.to) }
  }

  claim before io.Folder.rename_new(_, from, to) { has_move(moves, from, to) }

  destinations = destinations_of(moves)
  for folder in destinations {
    if not folder.is_empty() { top.make_folders(folder, durable: false) }
  }

  top.sync_all(destinations)
  for move in moves {
    if not try_move(top, move, recipes, edit digests) { fail top.error(move.from, :changed) }
  }

  sync_moves(top, moves)
}

// Makes the folders' new names durable, and only then the loss of their old ones.
pub fn sync_moves(top: io.Folder, moves: [Move]) {
  top.sync_all(destinations_of(moves))
  top.sync_all(Set.of(moves.map(move => copy parent_of(move.from))).keys())
}

fn destinations_of(moves: [Move]) -> List<Text> {
  Set.of(moves.flat_map(move => ancestors_of(move.to))).keys()
}
