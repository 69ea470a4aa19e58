// Brings a tree into line with a plan.
//
// There's no journal. A folder is only ever moved whole, with its record, to a place where the next
// survey looks. So after a crash, the next run simply starts from what it finds.
import file_details
import io
import ./builder
import ./cleanup
import ./decision { decide }
import ./digest
import ./inspection
import ./rearrangement { carry_out }
import ./recipes { Recipes, Variant }
import ./steps { Step }
import ./tree { is_own, scratch, store_folder }

// A line for each folder, and the variants whose folders are then unused, in the plan's order.
pub data Report { lines: List<Text>, unused: List<Variant> }

// `will_run` says that the command is to be run afterwards.
pub fn run(recipes: Recipes, tree_path: Path, will_run: Bool) -> Report {
  // What's carried out is what was decided.
  claim before carry_out(work: done) { last decide returned decided and done == decided }
  claim if succeeds { carry_out returned _ }
  claim if succeeds {
    every variant in result.unused { recipes.variants.has(variant) }
  }

  // The only folder that's deleted with its contents is the scratch folder. Another only goes in
  // there if it has just been found unused.
  claim before io.Folder.remove_tree(_, deleted) { deleted == scratch }
  claim before io.Folder.rename_new(_, from, to) {
    if is_own(to) { last inspection.is_unused(_, from) returned true }
  }

  // The only files that are deleted singly are in the store.
  claim before io.Folder.remove(_, deleted) { deleted.starts_with("{store_folder}/") }

  // Nothing else can delete or replace a file.
  claim never uses files except [
    files.read,
    io.Folder.open_or_create,
    io.Folder.lock,
    io.Folder.make_folders,
    io.Folder.sync,
    io.Folder.sync_all,
    io.Folder.sync_tree,
    io.Folder.rename_new,
    io.Folder.remove_folder_if_empty,
    io.Folder.remove_tree,
    io.Folder.remove,
    file_details.set_metadata,
    builder.build,
    builder.unshare,
  ]

  top = io.Folder.open_or_create(tree_path)
  _lock = top.lock()
  var digests = digest.Cache()
  work = decide(top, recipes, will_run, edit digests)
  carry_out(top, recipes, work, edit digests)
  spared = cleanup.clean_up(top, work, recipes, edit digests)
  notes = spared.map(folder => "spare    {folder} (it changed during this run)")
  Report { lines: work.describe() + notes, unused: work.unused() }
}

// Returns what `run` would.
pub fn preview(recipes: Recipes, tree_path: Path, will_run: Bool) -> Report {
  claim never uses files except [files.read, io.Folder.lock]

  if not io.exists(tree_path) {
    lines = recipes.variants.map(variant => Step.add(variant).describe(""))
    return Report { lines, unused: recipes.variants }
  }

  top = io.Folder.open_to_read(tree_path)
  _lock = top.lock(shared: true)
  var digests = digest.Cache()
  work = decide(top, recipes, will_run, edit digests)
  Report { lines: work.describe(), unused: work.unused() }
}
