// Brings a tree into line with a plan.
//
// There's no journal. A folder is only ever moved whole, with its record, to a place where the next
// survey looks. So after a crash, the next run simply starts from what it finds.
import io
import ./builder
import ./cleanup
import ./digest
import ./in_use
import ./inspection { condition_of }
import ./matching { Found, Matching }
import ./recipes { Recipes }
import ./steps { Step, parked, steps_for }
import ./survey { Survey }
import ./tree { Move, is_retired, move_all, retired, scratch }

// Returns a line for each folder.
pub fn run(recipes: Recipes, path: Path) -> List<Text> {
  top = io.Folder.open_or_create(path)
  _lock = top.lock()
  var digests = digest.Cache()
  work = decide(top, recipes, edit digests)
  carry_out(top, recipes, work, edit digests)
  spared = clean_up(top, recipes, work, edit digests)
  work.describe() + spared.map(folder => "spare    {folder} (it changed during this run)")
}

// Returns the lines that `run` would.
pub fn preview(recipes: Recipes, path: Path) -> List<Text> {
  claim never uses files except [files.read, io.Folder.lock]

  if not io.exists(path) {
    return recipes.variants.map(variant => Step.add(variant).describe(""))
  }

  top = io.Folder.open_to_read(path)
  _lock = top.lock(shared: true)
  var digests = digest.Cache()
  decide(top, recipes, edit digests).describe()
}

// `batch` is the new folder in retired/ for whatever leaves its place in this run.
data Work { steps: List<Step>, batch: Text, branches: List<Text> }

fn Work.describe(self) -> List<Text> { @steps.map(step => step.describe(@batch)) }

fn Work.leaving(self) -> List<Text> { @steps.filter_map(step => copy step.leaving()?.path) }

fn decide(top: io.Folder, recipes: Recipes, edit digests: digest.Cache) -> Work {
  tree.check_is_ours(top)
  survey = Survey.of(top)
  survey.check_room_for(recipes.variants.map(variant => copy variant.folder))

  wanted = Set.of(recipes.variants.map(variant => copy variant.fingerprint))
  folders = survey.folders.map(folder => Found {
    path: folder,
    condition: condition_of(top, folder, recipes.plan, wanted, edit digests),
  })

  work = Work {
    steps: steps_for(Matching(recipes.variants, folders)),
    batch: "{retired}/{survey.last_batch + 1}",
    branches: survey.branches,
  }

  in_use.check_idle(top, work.leaving())
  work
}

fn carry_out(top: io.Folder, recipes: Recipes, work: Work, edit digests: digest.Cache) {
  // A run that was killed may have left moves that aren't durable yet.
  top.sync_all(work.branches + [""])
  tree.prepare(top)

  // Building is what's slow and likely to fail, so it's done before anything is moved.
  var departures = List<Move>(), arrivals = List<Move>()
  for index, step in work.steps {
    if step.leaving() is some(found) and not is_retired(found.path) {
      departures.push(Move { from: found.path, to: parked(found, work.batch) })
    }

    match step {
      :add(variant) => {
        builder.build(top, "{scratch}/{index}", recipes, variant, edit digests)
        arrivals.push(Move { from: "{scratch}/{index}", to: variant.folder })
      }
      :move(found, variant) => {
        builder.unshare(top, found.path, recipes, variant)
        arrivals.push(Move { from: parked(found, work.batch), to: variant.folder })
      }
      :keep(found, variant) => builder.unshare(top, found.path, recipes, variant)
      :retire(_) | :remove(_) => {}
    }
  }

  top.sync_tree(scratch)
  in_use.check_idle(top, work.leaving())  // A simulator may have started during the building.

  // A renamed folder goes by way of retired/, since its new place may be another folder's old one,
  // or even inside its own.
  move_all(top, departures)
  cleanup.remove_empty_branches(top)
  move_all(top, arrivals)
}

// Returns the folders that were to be removed, but have been left in retired/.
fn clean_up(
  top: io.Folder,
  recipes: Recipes,
  work: Work,
  edit digests: digest.Cache,
) -> List<Text> {
  unused = work.steps.filter_map(step => if step is :remove(found) {
    some(parked(found, work.batch))
  } else {
    none
  })

  spared = cleanup.remove_unused(top, unused, recipes.plan, edit digests)
  cleanup.remove_empty_branches(top)
  cleanup.tidy_store(top)
  spared
}
