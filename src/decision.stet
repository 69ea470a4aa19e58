// Decides what has to happen to a tree, or refuses. It changes nothing.
part proofs/decision

import io
import ./builder
import ./digest
import ./hard_links
import ./in_use
import ./inspection { Found, Wanted, inspect }
import ./matching { Matching }
import ./plan { Plan }
import ./recipes { Recipes }
import ./refusal { Refusal }
import ./steps { Step, steps_for }
import ./survey { Survey }
import ./tree
import ./work { Work }

pub fn decide(
  top: io.Folder,
  recipes: Recipes,
  will_run: Bool,
  edit digests: digest.Cache,
) -> Work {
  // The steps come from matching all the variants with all the folders that were surveyed.
  claim if succeeds {
    last Survey.of returned surveyed
      and last inspect_all(paths: surveyed.folders) returned found
      and last Matching.new(recipes.variants, found, will_run) returned matched
      and last steps_for(matched) returned decided
      and decided == result.steps
  }

  claim if succeeds {
    every step in result.steps {
      if step is :add(variant) | :keep(_, variant) | :move(_, variant) {
        recipes.variants.has(variant)
      }
    }
  }

  // The user's own results only go to a variant if their path has each name that its command uses.
  claim if succeeds {
    every step in result.steps { keeps_names(step, recipes.plan) }
  }

  // The inputs are read for any results that a variant could get.
  claim before inspect(recipes: under, wanted: needed) {
    identical(under, recipes) and every variant in recipes.variants {
      needed.fingerprints.has(variant.fingerprint)
        and if variant.command is some(command) { needed.commands.has(command) }
    }
  }

  tree.check_is_ours(top)
  tree.check_room_to_prepare(top)
  survey = Survey.of(top)
  survey.check_room_for(recipes.variants.map(variant => copy variant.folder))

  folders = inspect_all(top, survey.folders, recipes, edit digests)
  work = Work(steps_for(Matching(recipes.variants, folders, will_run)), survey)

  prove every step in work.steps {
    if step is :keep(_, variant) | :move(_, variant) {
      recipes.variants.has(variant) and step.serves(variant, folders)
    }
  }

  prove every step in work.steps { keeps_names(step, recipes.plan) } by {
    matching_keeps_names(step, recipes)
  }

  if not work.leaving().is_empty() { survey.check_room_to_move() }
  hard_links.check_unshared(top, work.reused(), recipes)
  to_unshare = work.staying().filter(path => builder.needs_unsharing(top, path, recipes))
  in_use.check_idle(top, work.leaving() + to_unshare)
  check_running_folders_stay(work)
  work
}

// A simulator that has ended since the inspection has left its folder in an unknown state.
fn check_running_folders_stay(work: Work) {
  for step in work.steps {
    if step.leaving() is some(found) and found.condition is :running(_) {
      fail Refusal.because("{found.path} is in use: it's locked")
    }
  }
}

fn inspect_all(
  top: io.Folder,
  paths: [Text],
  recipes: Recipes,
  edit digests: digest.Cache,
) -> List<Found> {
  claim if succeeds { were_inspected(paths, result) }
  claim if succeeds {
    every found in result { found.is_tied_to_its_path() }
  }

  var wanted = Wanted { fingerprints: Set(), commands: Set() }
  for variant in recipes.variants {
    wanted.fingerprints.add(variant.fingerprint)
    if variant.command is some(command) { wanted.commands.add(command) }
  }

  var folders = List<Found>()
  for at, path in paths {
    invariant were_inspected(paths[..at], folders)

    folders.push(inspect(top, path, recipes, wanted, edit digests))
  }

  folders
}
