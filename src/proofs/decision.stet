// Terms for the proof that every folder is inspected, and the user's own results keep their names.
part of decision

spec fn were_inspected(paths: [Text], folders: [Found]) -> Bool {
  folders.size == paths.size and every at, folder in folders {
    folder.path == paths[at]
      and any inspect(_, path) returned found { path == folder.path and found == folder }
  }
}

spec fn keeps_names(step: Step, plan: Plan) -> Bool {
  if step is :keep(found, variant) | :move(found, variant) and found.condition is :has_results(_) {
    every label in variant.combination {
      if plan.is_in_command(label) { found.path.parts('/').has(label.bytes) }
    }
  }
}

proof fn matching_keeps_names(step: Step, recipes: Recipes) {
  require if step is :keep(found, variant) | :move(found, variant) {
    recipes.variants.has(variant)
      and matching.has_inputs_of(found, variant)
      and found.is_tied_to_its_path()
  }

  claim keeps_names(step, recipes.plan)
}
