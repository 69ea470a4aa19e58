// Turns a matching into what will happen to each folder, and says so in the user's words.
import ./matching { Found, Matching }
import ./recipes { Variant }
import ./tree { is_retired }

pub type Step =
  | keep(Found, Variant)
  | add(Variant)
  | move(Found, Variant)
  | retire(Found)
  | remove(Found)

pub fn steps_for(matching: Matching) -> List<Step> {
  var steps = List<Step>()
  for at, variant in matching.variants {
    steps.push(match matching.chosen[at] {
      none => :add(variant)
      some(index) if matching.folders[index].path == variant.folder =>
        :keep(matching.folders[index], variant)
      some(index) => :move(matching.folders[index], variant)
    })
  }

  for index, found in matching.folders {
    if matching.is_taken[index] { continue }
    if found.condition is :unused(_) {
      steps.push(:remove(found))
    } else if not is_retired(found.path) {
      steps.push(:retire(found))
    }
  }

  steps
}

// Returns the folder that this step takes out of its place, if any.
pub fn Step.leaving(self) -> read Found? {
  match self {
    :move(found, _) | :retire(found) | :remove(found) => found
    :keep(_, _) | :add(_) => none
  }
}

// Returns where a folder is once it has left the live part of the tree for `batch`.
pub fn parked(found: Found, batch: Str) -> Text {
  if is_retired(found.path) { found.path } else { "{batch}/{found.path}" }
}

pub fn Step.describe(self, batch: Str) -> Text {
  match self {
    :keep(found, _) => "keep     {found.path}{note_on(found)}"
    :add(variant) => "add      {variant.folder}"
    :move(found, to) if is_retired(found.path) =>
      "restore  {found.path} -> {to.folder}{note_on(found)}"
    :move(found, to) => "rename   {found.path} -> {to.folder}{note_on(found)}"
    :retire(found) => "retire   {found.path} -> {parked(found, batch)}{note_on(found)}"
    :remove(found) => "remove   {found.path}"
  }
}

fn note_on(found: Found) -> Text {
  match found.condition {
    :unused(_) => ""
    :has_results(_) => " (has results)"
    :altered(name) => " ({name} was changed)"
  }
}
