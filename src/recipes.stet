// Says what each variant's folder has to hold, once its options have been applied to the base.
import ./combinations { Combination, is_permitted }
import ./conflicts
import ./digest { Digest }
import ./plan { Change, FilePattern, Key, Plan }
import ./record
import ./refusal { Refusal }
import ./sources { Source, Sources, is_executable }

// All that matters about an input file. Where it came from, and whether it's linked, don't.
pub data Input { name: Text, digest: Digest, is_executable: Bool }

// Two variants have the same fingerprint when all their inputs are identical.
pub type Fingerprint = Digest

// How to make one input: from `source`, or from `edited` if settings have changed that file.
pub data Recipe { input: Input, source: Source, edited: List<u8>? }

pub data Variant { folder: Text, combination: Combination, fingerprint: Fingerprint }

// A plan that has been checked against its files, and so can be built.
pub type Recipes {
  pub readonly plan: Plan,
  pub readonly sources: Sources,
  pub readonly variants: List<Variant>,
  linked: Set<Text>,
}
  claim every name in @linked { not @plan.is_written(name) }

  // Every `writes` line covers a file or a folder of the base.
  claim every pattern in @plan.writes { finds_input(pattern, @sources) }

  // There's a variant for every permitted combination and for no other, each with its own folder.
  claim every variant in @variants { is_permitted(variant.combination, @plan.groups, @plan.bans) }
  claim every combination: Combination {
    if is_permitted(combination, @plan.groups, @plan.bans) {
      any variant in @variants { variant.combination == combination }
    }
  }

  claim every variant in @variants { variant.is_named_by_options() }
  claim every j in 0..@variants.size {
    every i in 0..j { @variants[i].folder != @variants[j].folder }
  }

  // No two options of a variant set the same value differently.
  claim every variant in @variants {
    conflicts.all_agree(@plan.changes_by(variant.combination), @sources)
  }

spec fn Variant.is_named_by_options(self) -> Bool {
  @folder.parts('/') == @combination.map(label => label.bytes)
}

spec fn finds_input(pattern: FilePattern, sources: Sources) -> Bool {
  (any name, _ in sources.files { pattern.covers(name) })
    or any name in sources.folders { pattern.covers(name) }
}

pub fn Recipes.new(take plan: Plan, take sources: Sources) -> Recipes {
  proved require plan.has_usable_labels() and not plan.groups.is_empty()
  claim if succeeds {
    identical(result.plan, plan) and identical(result.sources, sources)
  }

  if sources.files.has(record.file_name) or sources.folders.has(record.file_name) {
    fail Refusal.because("remove {record.file_name} from the base folder: that name is reserved")
  }

  check_writes(plan, sources.files.keys() + sources.folders)
  permitted = combinations.permitted(plan.groups, plan.bans)
  if permitted.is_empty() { fail Refusal.because("the plan forbids every combination") }
  conflicts.check(plan, sources, permitted)

  variants = permitted.map(combination => Variant {
    folder: combinations.folder_of(combination),
    combination,
    fingerprint: fingerprint(
      sources.folders,
      apply(plan.changes_of(combination), sources).map(recipe => copy recipe.input),
    ),
  })

  linked = linked_files(plan, sources.files.keys())
  Recipes { plan, sources, variants, linked }
}

pub fn Recipes.is_linked(self, name: Str) -> Bool {
  claim if result { not @plan.is_written(name) }

  @linked.has(name)
}

// Returns a recipe for each of the variant's files.
pub fn Recipes.of(self, variant: Variant) -> List<Recipe> {
  apply(@plan.changes_of(variant.combination), @sources)
}

pub fn fingerprint(folders: [Text], files: [Input]) -> Fingerprint {
  // No name can contain a zero byte, so different inputs always make different listings.
  var listing = ""
  for folder in folders { listing.add("folder\0{folder}\0") }
  for file in files {
    listing.add("file\0{file.name}\0{file.digest}\0{file.is_executable}\0")
  }

  digest.of_bytes(listing)
}

// A `writes` line that silently missed its file would let that file be shared. So would one
// misspelled choice in its braces, unless those are just part of a name.
fn check_writes(plan: Plan, names: [Text]) {
  claim if succeeds {
    every pattern in plan.writes {
      any name in names { pattern.covers(name) }
    }
  }

  for pattern in plan.writes {
    check_found(pattern, names)
    if names.has(pattern.text) { continue }
    for alternative in pattern.alternatives() { check_found(alternative, names) }
  }
}

fn check_found(written: FilePattern, names: [Text]) {
  if not names.any(name => written.covers(name)) {
    fail Refusal.at_line(written.line, "`writes {written.text}` matches nothing in the base folder")
  }
}

fn linked_files(plan: Plan, names: [Text]) -> Set<Text> {
  claim if succeeds {
    every name in result { not plan.is_written(name) }
  }

  var linked = Set<Text>()
  for pattern in plan.links {
    covered = names.filter(name => pattern.covers(name))
    if covered.is_empty() { fail Refusal.at_line(pattern.line, "`link` matches no file") }
    for name in covered {
      if not plan.is_written(name) { linked.add(name) }
    }
  }

  linked
}

fn apply(changes: [Change], sources: Sources) -> List<Recipe> {
  var recipes = List<Recipe>()
  for name, _ in sources.files {
    source = sources.chosen_file(name, changes)
    var values = Map<Key, Text>()
    for change in changes {
      if change.file == name and change.action is :set(key, value) { values[key] = value }
    }

    edited = if values.is_empty() {
      none
    } else {
      some(sources.settings_in(source).with_values(values))
    }

    contents = if edited is some(bytes) { digest.of_bytes(bytes) } else { copy source.digest }
    input = Input { name, digest: contents, is_executable: is_executable(source.mode) }
    recipes.push(Recipe { input, source, edited })
  }

  recipes
}
