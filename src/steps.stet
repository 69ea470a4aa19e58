// Turns a matching into what will happen to each folder, and says so in the user's words.
import ./inspection { Condition, Found }
import ./matching { Matching, has_inputs_of }
import ./recipes { Variant }
import ./tree { is_retired }

pub type Step =
  | keep(Found, Variant)
  | add(Variant)
  | move(Found, Variant)
  | retire(Found)
  | remove(Found)

// Whether the steps give each variant a folder, and then take away the rest.
pub spec fn are_right(steps: [Step], variants: [Variant], folders: [Found]) -> Bool {
  variants.size <= steps.size
    and (every at, variant in variants { steps[at].serves(variant, folders) })
    and (every at in variants.size..steps.size { steps[at].clears_one_of(folders) })
    and every found in folders {
      is_retired(found.path) or any step in steps { step.is_about(found) }
    }
}

// Whether it gives the variant a new folder, or one of these that has the same inputs.
pub spec fn Step.serves(self, variant: Variant, folders: [Found]) -> Bool {
  match self {
    :add(own) => own == variant
    :keep(found, own) => own == variant
      and folders.has(found)
      and has_inputs_of(found, variant)
      and found.path == variant.folder
    :move(found, own) => own == variant and folders.has(found) and has_inputs_of(found, variant)
    :retire(_) | :remove(_) => false
  }
}

spec fn Step.clears_one_of(self, folders: [Found]) -> Bool {
  match self {
    :retire(found) => folders.has(found)
    :remove(found) => folders.has(found) and found.condition is :unused(_)
    :add(_) | :keep(_, _) | :move(_, _) => false
  }
}

pub spec fn Step.is_about(self, folder: Found) -> Bool {
  match self {
    :keep(found, _) | :move(found, _) | :retire(found) | :remove(found) => found == folder
    :add(_) => false
  }
}

pub fn steps_for(matching: Matching) -> List<Step> {
  claim are_right(result, matching.variants, matching.folders)

  // Each variant gets the folder that it was matched with, and only unmatched ones are taken away.
  claim every at, chosen in matching.chosen {
    if chosen is some(index) { result[at].is_about(matching.folders[index]) }
  }

  claim every at in matching.variants.size..result.size {
    any index, found in matching.folders {
      not matching.is_taken[index] and result[at].is_about(found)
    }
  }

  var steps = List<Step>()
  for at, variant in matching.variants {
    steps.push(match matching.chosen[at] {
      none => :add(variant)
      some(index) if matching.folders[index].path == variant.folder =>
        :keep(matching.folders[index], variant)
      some(index) => :move(matching.folders[index], variant)
    })
  }

  for index, found in matching.folders {
    if matching.is_taken[index] { continue }
    if found.condition is :unused(_) {
      steps.push(:remove(found))
    } else if not is_retired(found.path) {
      steps.push(:retire(found))
    }
  }

  steps
}

// Returns the folder that this step takes out of its place, if any.
pub fn Step.leaving(self) -> read Found? {
  match self {
    :move(found, _) | :retire(found) | :remove(found) => found
    :keep(_, _) | :add(_) => none
  }
}

// Returns where a folder is once it has left the live part of the tree for `batch`.
pub fn parked(found: Found, batch: Str) -> Text {
  if is_retired(found.path) { found.path } else { "{batch}/{found.path}" }
}

pub fn Step.describe(self, batch: Str) -> Text {
  match self {
    :keep(found, _) => "keep     {found.path}{note_on(found.condition)}"
    :add(variant) => "add      {variant.folder}"
    :move(found, to) if is_retired(found.path) =>
      "restore  {found.path} -> {to.folder}{note_on(found.condition)}"
    :move(found, to) => "rename   {found.path} -> {to.folder}{note_on(found.condition)}"
    :retire(found) => {
      // No variant took it, so a changed command is the reason, whatever else was found.
      reason = if found.is_outdated { Condition.outdated } else { found.condition }
      "retire   {found.path} -> {parked(found, batch)}{note_on(reason)}"
    }
    :remove(found) => "remove   {found.path}"
  }
}

fn note_on(condition: Condition) -> Text {
  match condition {
    :unused(_) => ""
    :has_results(_) => " (has results)"
    :finished(_) => " (finished)"
    :running(_) => " (running)"
    :unfinished(_) => " (unfinished)"
    :altered(name) => " ({name} was changed)"
    :outdated => " (command was changed)"
  }
}
