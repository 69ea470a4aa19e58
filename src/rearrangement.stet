// Carries out the work: builds the new folders, and then moves each folder to its place.
part proofs/rearrangement

import io
import ./builder
import ./cleanup
import ./digest
import ./in_use
import ./moves { Move, move_all, was_moved }
import ./recipes { Recipes }
import ./steps { Step }
import ./store
import ./tree { scratch }
import ./work { Work, building_site }

pub fn carry_out(top: io.Folder, recipes: Recipes, work: Work, edit digests: digest.Cache) {
  // Every step is taken, and no folder is moved in any other way.
  claim if succeeds {
    every index, step in work.steps { is_ready(index, step) }
  }

  claim every move: Move {
    if succeeds and (work.is_departure(move.from, move.to) or work.is_arrival(move.from, move.to)) {
      was_moved(move.from, move.to)
    }
  }

  claim before io.Folder.rename_new(_, from, to) {
    work.is_departure(from, to) or work.is_arrival(from, to)
  }

  // A run that was killed may have left moves that aren't durable yet.
  top.sync_all(work.branches + [""])
  tree.prepare(top)
  if recipes.may_link_private_files() { store.make_private(top) }

  // Building is what's slow and likely to fail, so it's done before anything is moved.
  make_ready(top, recipes, work.steps, edit digests)
  top.sync_tree(scratch)
  in_use.check_idle(top, work.leaving())  // A simulator may have started during the building.

  // A renamed folder goes by way of retired/, since its new place may be another folder's old one,
  // or even inside its own.
  move_all(top, work.departures(), recipes, edit digests)
  cleanup.remove_empty_branches(top)
  move_all(top, work.arrivals(recipes.plan), recipes, edit digests)
}

fn make_ready(top: io.Folder, recipes: Recipes, steps: [Step], edit digests: digest.Cache) {
  claim if succeeds {
    every index, step in steps { is_ready(index, step) }
  }

  for index, step in steps {
    match step {
      :add(variant) => builder.build(top, building_site(index), recipes, variant, edit digests)
      :keep(found, variant) | :move(found, variant) =>
        builder.unshare(top, found.path, recipes, variant)
      :retire(_) | :remove(_) => {}
    }
  }
}
