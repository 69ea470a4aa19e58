// Brings a tree into line with a plan.
//
// There's no journal. A folder is only ever moved whole, with its record, to a place where the next
// survey looks. So after a crash, the next run simply starts from what it finds.
import file_details
import io
import ./builder
import ./cleanup
import ./digest
import ./hard_links
import ./in_use
import ./inspection { Found, Wanted, inspect }
import ./matching { Matching }
import ./moves { Move, has_move, move_all, was_moved }
import ./plan { Plan }
import ./recipes { Recipes, Variant }
import ./refusal { Refusal }
import ./steps { Step, parked, steps_for }
import ./survey { Survey }
import ./tree { is_own, is_retired, retired, scratch, store }
import ./work { Work, building_site }

// A line for each folder, and the variants whose folders are then unused, in the plan's order.
pub data Report { lines: List<Text>, unused: List<Variant> }

// `will_run` says that the command is to be run afterwards.
pub fn run(recipes: Recipes, tree_path: Path, will_run: Bool) -> Report {
  // What's carried out is what was decided.
  claim before carry_out(work: done) { last decide returned decided and done == decided }
  claim if succeeds { carry_out returned _ }
  claim if succeeds {
    every variant in result.unused { recipes.variants.has(variant) }
  }

  // The only folder that's deleted with its contents is the scratch folder. Another only goes in
  // there if it has just been found unused.
  claim before io.Folder.remove_tree(_, deleted) { deleted == scratch }
  claim before io.Folder.rename_new(_, from, to) {
    if is_own(to) { last inspection.is_unused(_, from) returned true }
  }

  // The only files that are deleted singly are in the store.
  claim before io.Folder.remove(_, deleted) { deleted.starts_with("{store}/") }

  // Nothing else can delete or replace a file.
  claim never uses files except [
    files.read,
    io.Folder.open_or_create,
    io.Folder.lock,
    io.Folder.make_folders,
    io.Folder.sync,
    io.Folder.sync_all,
    io.Folder.sync_tree,
    io.Folder.rename_new,
    io.Folder.remove_folder_if_empty,
    io.Folder.remove_tree,
    io.Folder.remove,
    file_details.set_metadata,
    builder.build,
    builder.unshare,
  ]

  top = io.Folder.open_or_create(tree_path)
  _lock = top.lock()
  var digests = digest.Cache()
  work = decide(top, recipes, will_run, edit digests)
  carry_out(top, recipes, work, edit digests)
  spared = cleanup.clean_up(top, work, recipes.plan, edit digests)
  notes = spared.map(folder => "spare    {folder} (it changed during this run)")
  Report { lines: work.describe() + notes, unused: work.unused() }
}

// Returns what `run` would.
pub fn preview(recipes: Recipes, tree_path: Path, will_run: Bool) -> Report {
  claim never uses files except [files.read, io.Folder.lock]

  if not io.exists(tree_path) {
    lines = recipes.variants.map(variant => Step.add(variant).describe(""))
    return Report { lines, unused: recipes.variants }
  }

  top = io.Folder.open_to_read(tree_path)
  _lock = top.lock(shared: true)
  var digests = digest.Cache()
  work = decide(top, recipes, will_run, edit digests)
  Report { lines: work.describe(), unused: work.unused() }
}

fn decide(top: io.Folder, recipes: Recipes, will_run: Bool, edit digests: digest.Cache) -> Work {
  // The steps come from matching all the variants with all the folders that were surveyed.
  claim if succeeds {
    last Survey.of returned surveyed
      and last inspect_all(paths: surveyed.folders) returned found
      and last Matching.new(recipes.variants, found, will_run) returned matched
      and last steps_for(matched) returned decided
      and decided == result.steps
  }

  claim if succeeds {
    every step in result.steps {
      if step is :add(variant) | :keep(_, variant) | :move(_, variant) {
        recipes.variants.has(variant)
      }
    }
  }

  // The user's own results only go to a variant if their path has each name that its command uses.
  claim if succeeds {
    every step in result.steps { keeps_names(step, recipes.plan) }
  }

  // The inputs are read for any results that a variant could get.
  claim before inspect(plan: under, wanted: needed) {
    identical(under, recipes.plan) and every variant in recipes.variants {
      needed.fingerprints.has(variant.fingerprint)
        and if variant.command is some(command) { needed.commands.has(command) }
    }
  }

  tree.check_is_ours(top)
  tree.check_room_to_prepare(top)
  survey = Survey.of(top)
  survey.check_room_for(recipes.variants.map(variant => copy variant.folder))

  folders = inspect_all(top, survey.folders, recipes, edit digests)
  work = Work(steps_for(Matching(recipes.variants, folders, will_run)), survey)

  prove every step in work.steps {
    if step is :keep(_, variant) | :move(_, variant) {
      recipes.variants.has(variant) and step.serves(variant, folders)
    }
  }

  prove every step in work.steps { keeps_names(step, recipes.plan) } by {
    matching_keeps_names(step, recipes)
  }

  if not work.leaving().is_empty() { survey.check_room_to_move() }
  hard_links.check_unshared(top, work.reused(), recipes.plan)
  to_unshare = work.staying().filter(path => builder.needs_unsharing(top, path, recipes))
  in_use.check_idle(top, work.leaving() + to_unshare)
  check_running_folders_stay(work)
  work
}

spec fn keeps_names(step: Step, plan: Plan) -> Bool {
  if step is :keep(found, variant) | :move(found, variant) and found.condition is :has_results(_) {
    every label in variant.combination {
      if plan.is_in_command(label) { found.path.parts('/').has(label.bytes) }
    }
  }
}

proof fn matching_keeps_names(step: Step, recipes: Recipes) {
  require if step is :keep(found, variant) | :move(found, variant) {
    recipes.variants.has(variant)
      and matching.has_inputs_of(found, variant)
      and found.is_tied_to_its_path()
  }

  claim keeps_names(step, recipes.plan)
}

// A simulator that has ended since the inspection has left its folder in an unknown state.
fn check_running_folders_stay(work: Work) {
  for step in work.steps {
    if step.leaving() is some(found) and found.condition is :running(_) {
      fail Refusal.because("{found.path} is in use: it's locked")
    }
  }
}

fn inspect_all(
  top: io.Folder,
  paths: [Text],
  recipes: Recipes,
  edit digests: digest.Cache,
) -> List<Found> {
  claim if succeeds { were_inspected(paths, result) }
  claim if succeeds {
    every found in result { found.is_tied_to_its_path() }
  }

  var wanted = Wanted { fingerprints: Set(), commands: Set() }
  for variant in recipes.variants {
    wanted.fingerprints.add(variant.fingerprint)
    if variant.command is some(command) { wanted.commands.add(command) }
  }

  var folders = List<Found>()
  for at, path in paths {
    invariant were_inspected(paths[..at], folders)

    folders.push(inspect(top, path, recipes.plan, wanted, edit digests))
  }

  folders
}

spec fn were_inspected(paths: [Text], folders: [Found]) -> Bool {
  folders.size == paths.size and every at, folder in folders {
    folder.path == paths[at]
      and any inspect(_, path) returned found { path == folder.path and found == folder }
  }
}

spec fn is_ready(index: Int, step: Step) -> Bool {
  match step {
    :add(variant) => builder.build(at: building_site(index), variant: variant) returned _
    :keep(found, variant) | :move(found, variant) =>
      builder.unshare(at: found.path, variant: variant) returned _
    :retire(_) | :remove(_) => true
  }
}

fn carry_out(top: io.Folder, recipes: Recipes, work: Work, edit digests: digest.Cache) {
  // Every step is taken, and no folder is moved in any other way.
  claim if succeeds {
    every index, step in work.steps { is_ready(index, step) }
  }

  claim every move: Move {
    if succeeds and (work.is_departure(move.from, move.to) or work.is_arrival(move.from, move.to)) {
      was_moved(move.from, move.to)
    }
  }

  claim before io.Folder.rename_new(_, from, to) {
    work.is_departure(from, to) or work.is_arrival(from, to)
  }

  // A run that was killed may have left moves that aren't durable yet.
  top.sync_all(work.branches + [""])
  tree.prepare(top)
  if recipes.may_link_private_files() { tree.make_store_private(top) }

  // Building is what's slow and likely to fail, so it's done before anything is moved.
  make_ready(top, recipes, work.steps, edit digests)
  top.sync_tree(scratch)
  in_use.check_idle(top, work.leaving())  // A simulator may have started during the building.

  // A renamed folder goes by way of retired/, since its new place may be another folder's old one,
  // or even inside its own.
  move_all(top, work.departures(), recipes.plan, edit digests)
  cleanup.remove_empty_branches(top)
  move_all(top, work.arrivals(recipes.plan), recipes.plan, edit digests)
}

fn make_ready(top: io.Folder, recipes: Recipes, steps: [Step], edit digests: digest.Cache) {
  claim if succeeds {
    every index, step in steps { is_ready(index, step) }
  }

  for index, step in steps {
    match step {
      :add(variant) => builder.build(top, building_site(index), recipes, variant, edit digests)
      :keep(found, variant) | :move(found, variant) =>
        builder.unshare(top, found.path, recipes, variant)
      :retire(_) | :remove(_) => {}
    }
  }
}
