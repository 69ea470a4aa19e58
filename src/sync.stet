// Brings a tree into line with a plan.
import io
import ./builder
import ./digest
import ./recipes { Recipes }
import ./tree { parent_of, scratch }

// Returns a line for each folder.
pub fn run(recipes: Recipes, path: Path) -> List<Text> {
  top = io.Folder.open_or_create(path)
  _lock = top.lock()
  tree.check_is_ours(top)
  tree.prepare(top)

  var digests = digest.Cache()
  for index, variant in recipes.variants {
    builder.build(top, "{scratch}/{index}", recipes, variant, edit digests)
  }

  top.sync_tree(scratch)
  for index, variant in recipes.variants {
    if not parent_of(variant.folder).is_empty() { top.make_folders(parent_of(variant.folder)) }
    top.rename_new("{scratch}/{index}", variant.folder)
  }

  recipes.variants.map(variant => "add      {variant.folder}")
}
