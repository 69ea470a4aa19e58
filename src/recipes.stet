// Says what each variant's folder has to hold, once its options have been applied to the base.
import bytes { Bytes }
import ./combinations { Combination, is_permitted }
import ./conflicts
import ./digest { Digest }
import ./edits { Edit }
import ./patterns { FilePattern, Form }
import ./plan { Change, Key, Plan }
import ./record
import ./refusal { Refusal }
import ./sources { Source, Sources, is_executable }
import ./symlinks { OwnNames, changes_by, changes_of }
import ./tree

// All that matters about an input file. Where it came from, and whether it's linked, don't.
pub data Input { name: Text, digest: Digest, is_executable: Bool }

// All that a variant is built with.
pub data Inputs { folders: List<Text>, files: List<Input> }

Inputs is Bytes  // These bytes are only hashed, and a fingerprint never outlasts its run.

// Two variants have the same fingerprint when all their inputs are identical.
pub type Fingerprint = Digest

// How to make one input: from `source`, or from `edited` if settings have changed that file.
pub data Recipe { input: Input, source: Source, edited: Edit? }

// `command` has the names put in. It's none if the plan has no `run` line.
pub data Variant {
  folder: Text,
  combination: Combination,
  fingerprint: Fingerprint,
  command: Text?,
  labels_in_command: List<Text>,
}

// A plan that has been checked against its files, and so can be built.
pub type Recipes {
  pub readonly plan: Plan,
  pub readonly sources: Sources,
  pub readonly variants: List<Variant>,
  pub readonly edit_digests: edits.Digests,
  linked: Set<Text>,
}
  claim every name in @linked { not symlinks.is_written(@plan, name, @sources.own_names) }

  // Every `writes` line covers a file or a folder of the base.
  claim every pattern in @plan.writes { finds_input(pattern, @sources) }

  // There's a variant for every permitted combination and for no other, each with its own folder.
  claim every variant in @variants { is_permitted(variant.combination, @plan.groups, @plan.bans) }
  claim every combination: Combination {
    if is_permitted(combination, @plan.groups, @plan.bans) {
      any variant in @variants { variant.combination == combination }
    }
  }

  claim every variant in @variants {
    variant.is_named_by_options() and not tree.is_own(variant.folder)
  }
  claim every j in 0..@variants.size {
    every i in 0..j { @variants[i].folder != @variants[j].folder }
  }

  // A variant's command has its own options' names.
  claim every variant in @variants { variant.command == @plan.command_of(variant.combination) }
  claim every variant in @variants {
    every label in variant.combination {
      variant.labels_in_command.has(label) == @plan.is_in_command(label)
    }
  }

  // No two options of a variant set the same value differently.
  claim every variant in @variants {
    conflicts.all_agree(changes_by(@plan, variant.combination, @sources.own_names), @sources)
  }

  // A variant's fingerprint is that of all its inputs.
  claim edits.are_right(@edit_digests, @sources)
  claim every variant in @variants {
    variant.fingerprint
      == inputs_of(variant.combination, @plan, @sources, @edit_digests).fingerprint()
  }

spec fn Variant.is_named_by_options(self) -> Bool {
  @folder.parts('/') == @combination.map(label => label.bytes)
}

spec fn finds_input(pattern: FilePattern, sources: Sources) -> Bool {
  (any name, _ in sources.files { pattern.covers(name) })
    or any name in sources.folders { pattern.covers(name) }
}

pub fn Recipes.new(take plan: Plan, take sources: Sources) -> Recipes {
  proved require plan.has_usable_labels() and not plan.groups.is_empty()
  claim if succeeds {
    identical(result.plan, plan) and identical(result.sources, sources)
  }

  check_name_is_free(record.file_name, sources)
  if plan.command is not none { check_name_is_free(record.log_name, sources) }

  check_writes(plan, sources.files.keys() + sources.folders)
  permitted = combinations.permitted(plan.groups, plan.bans)
  if permitted.is_empty() { fail Refusal.because("the plan forbids every combination") }
  conflicts.check(plan, sources, permitted)

  digests = edits.digests_of(edits_in(permitted, plan, sources), sources)
  variants = permitted.map(combination => Variant {
    folder: combinations.folder_of(combination),
    combination,
    fingerprint: inputs_of(combination, plan, sources, digests).fingerprint(),
    command: plan.command_of(combination),
    labels_in_command: plan.labels_in_command(combination),
  })

  linked = linked_files(plan, sources.files.keys(), sources.own_names)
  Recipes { plan, sources, variants, edit_digests: digests, linked }
}

pub fn Recipes.is_written(self, name: Str) -> Bool {
  // The plan's `writes` lines follow the links that are in the base.
  claim every pattern in @plan.writes {
    if pattern.covers(name) or (@sources.own_names.get(name) is some(own) and pattern.covers(own)) {
      result
    }
  }

  symlinks.is_written(@plan, name, @sources.own_names)
}

pub fn Recipes.is_linked(self, name: Str) -> Bool {
  claim if result { not @is_written(name) }

  @linked.has(name)
}

// Whether a variant's options have left this input with other contents than the base's.
pub fn Recipes.is_changed(self, input: Input) -> Bool {
  input.digest != @sources.base_file(input.name).digest
}

pub fn Recipes.may_link_private_files(self) -> Bool {
  not @linked.is_empty() and not @sources.private_folders.is_empty()
}

// Returns a recipe for each of the variant's files.
pub fn Recipes.of(self, variant: Variant) -> List<Recipe> {
  claim result.map(recipe => recipe.input)
    == inputs_of(variant.combination, @plan, @sources, @edit_digests).files

  apply(changes_of(@plan, variant.combination, @sources.own_names), @sources, @edit_digests)
}

pub fn Inputs.fingerprint(self) -> Fingerprint { digest.of_bytes(bytes.encode(self)) }

// The fingerprint covers every input: two can only be equal for different inputs if SHA-256
// collides.
pub proof fn fingerprint_tells_inputs_apart(one: Inputs, other: Inputs) {
  claim if one.fingerprint() == other.fingerprint() {
    one == other or digest.collide(bytes.encode(one), bytes.encode(other))
  }

  // Different inputs have different bytes, since those can be read back.
  prove bytes.try_decode<Inputs>(bytes.encode(one)) == one
}

fn check_name_is_free(name: Str, sources: Sources) {
  if sources.files.has(name) or sources.folders.has(name) {
    fail Refusal.because("remove {name} from the base folder: that name is reserved")
  }
}

// A `writes` line that silently missed its file would let that file be shared. So would one
// misspelled choice in its braces, unless those are just part of a name.
fn check_writes(plan: Plan, names: [Text]) {
  claim if succeeds {
    every pattern in plan.writes {
      any name in names { pattern.covers(name) }
    }
  }

  for pattern in plan.writes {
    if not names.any(name => pattern.covers(name)) { fail unmatched(pattern.line, pattern.whole) }
    if names.has(pattern.whole.text) { continue }
    pattern.check_choices()
    for choice in pattern.choices {
      if not names.any(name => choice.covers(name)) { fail unmatched(pattern.line, choice) }
    }
  }
}

fn unmatched(line: Int, written: Form) -> Refusal {
  Refusal.at_line(line, "`writes {written.text}` matches nothing in the base folder")
}

fn linked_files(plan: Plan, names: [Text], own_names: OwnNames) -> Set<Text> {
  claim if succeeds {
    every name in result { not symlinks.is_written(plan, name, own_names) }
  }

  claim every pattern in plan.links {
    every name in names {
      if succeeds and pattern.covers(name) and not symlinks.is_written(plan, name, own_names) {
        result.has(name)
      }
    }
  }

  var linked = Set<Text>()
  for pattern in plan.links {
    covered = names.filter(name => pattern.covers(name))
    if covered.is_empty() { fail Refusal.at_line(pattern.line, "`link` matches no file") }
    linked.extend(covered.filter(name => not symlinks.is_written(plan, name, own_names)))
  }

  linked
}

fn edits_in(permitted: [Combination], plan: Plan, sources: Sources) -> Set<Edit> {
  var found = Set<Edit>()
  for combination in permitted {
    changes = changes_of(plan, combination, sources.own_names)
    found.extend(changes.filter_map(change => edit_for(change.file, changes, sources)))
  }

  found
}

pub fn inputs_of(
  combination: [Text],
  plan: Plan,
  sources: Sources,
  digests: edits.Digests,
) -> Inputs {
  // No folder or file of the base is left out.
  claim result.folders == sources.folders and result.files.size == sources.files.size
  claim every at, entry in sources.files.entry_list() {
    result.files[at]
      == recipe_for(
        entry.key,
        changes_of(plan, combination, sources.own_names),
        sources,
        digests,
      ).input
  }

  recipes = apply(changes_of(plan, combination, sources.own_names), sources, digests)
  Inputs { folders: sources.folders, files: recipes.map(recipe => copy recipe.input) }
}

fn apply(changes: [Change], sources: Sources, digests: edits.Digests) -> List<Recipe> {
  sources.files.map((name, _) => recipe_for(name, changes, sources, digests))
}

fn recipe_for(name: Str, changes: [Change], sources: Sources, digests: edits.Digests) -> Recipe {
  // The input describes the file that the recipe makes.
  claim result.input.name == name
    and result.input.is_executable == is_executable(result.source.permissions.mode)
  claim if edits.are_right(digests, sources) {
    result.input.digest == match result.edited {
      none => result.source.digest
      some(made) => digest.of_bytes(made.contents(sources))
    }
  }

  // That's the file that the options chose, with the values that they set.
  claim result.source == sources.chosen_file(name, changes)
  claim match result.edited {
    none => values_for(name, changes).is_empty()
    some(made) => made.original == result.source
      and made.values == values_for(name, changes).map((key, value) => (key, value))
  }

  source = sources.chosen_file(name, changes)
  edited = edit_for(name, changes, sources)
  contents = match edited {
    none => copy source.digest
    some(made) => copy (digests.get(made) else panic("every permitted edit has been hashed"))
  }

  input = Input { name, digest: contents, is_executable: is_executable(source.permissions.mode) }
  Recipe { input, source, edited }
}

fn edit_for(name: Str, changes: [Change], sources: Sources) -> Edit? {
  values = values_for(name, changes).map((key, value) => (copy key, copy value))
  if values.is_empty() { return none }
  Edit { original: sources.chosen_file(name, changes), values }
}

fn values_for(name: Str, changes: [Change]) -> Map<Key, Text> {
  claim every change in changes {
    if change.file == name and change.action is :set(key, _) { result.has(key) }
  }

  claim every key, value in result {
    any change in changes { change.file == name and change.action == :set(key, value) }
  }

  var values = Map<Key, Text>()
  for change in changes {
    if change.file == name and change.action is :set(key, value) { values[key] = value }
  }

  values
}

// Once the check for conflicts has passed, no option's value is silently lost to another's.
pub proof fn no_value_is_overridden(changes: [Change], sources: Sources) {
  require conflicts.all_agree(changes, sources)
  claim every change in changes {
    if change.action is :set(key, value) { values_for(change.file, changes).get(key) == value }
  }
}
