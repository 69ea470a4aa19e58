// Finds the options that can't be applied together, before anything is built.
part proofs/conflicts

import ./combinations { Combination }
import ./digest { Digest }
import ./plan { Change, Key, Plan }
import ./refusal { Refusal }
import ./sources { Source, Sources, is_executable }
import ./symlinks { changes_by, changes_of }

// What a change gives a value to: one key in a file, or with no key, the whole file.
data Target { file: Text, key: Key? }

type Value = setting(List<u8>) | whole_file(digest: Digest, is_executable: Bool)

data Assignment { target: Target, value: Value, option: Text, line: Int }

// Whether two of one variant's `changes` set the same value differently.
spec fn clash(first: Change, second: Change, changes: [Change], sources: Sources) -> Bool {
  first.file == second.file and match (first.action, second.action) {
    (:set(key, value), :set(other_key, other_value)) => key == other_key and value != other_value
    (:replace(one), :replace(other)) => not are_same_file(one, other, sources)
    (:replace(_), :set(key, value)) => any implied in implied_values(first, key, changes, sources) {
      implied != value.bytes
    }
    (:set(_, _), :replace(_)) => false  // The pair is also looked at the other way round.
  }
}

spec fn are_same_file(one: Str, other: Str, sources: Sources) -> Bool {
  sources.replacements.get(one) is some(a)
    and sources.replacements.get(other) is some(b)
    and a.digest == b.digest
    and is_executable(a.permissions.mode) == is_executable(b.permissions.mode)
}

// The values that a `replace` gives to a key.
spec fn implied_values(
  replace: Change,
  key: Key,
  changes: [Change],
  sources: Sources,
) -> [List<u8>] {
  :replace(written) = replace.action else return []
  values = values_in(sources.replacements.get(written), key, sources)
  is_set_again = any own in changes {
    own.option == replace.option
      and own.file == replace.file
      and own.action is :set(own_key, _)
      and own_key == key
  }

  if is_set_again or values == values_in(sources.files.get(replace.file), key, sources) {
    []
  } else {
    values
  }
}

spec fn values_in(source: Source?, key: Key, sources: Sources) -> [List<u8>] {
  if source is some(file) and sources.settings_files.get(file.digest) is some(settings) {
    settings.values(key)
  } else {
    []
  }
}

pub spec fn all_agree(changes: [Change], sources: Sources) -> Bool {
  opaque

  every first in changes {
    every second in changes { not clash(first, second, changes, sources) }
  }
}

// Refuses, with every distinct problem, unless each combination's changes can all be made.
pub fn check(plan: Plan, sources: Sources, combinations: [Combination]) {
  // It passes only if no two changes of any combination clash.
  claim if succeeds {
    every combination in combinations {
      all_agree(changes_by(plan, combination, sources.own_names), sources)
    }
  }

  var problems = Set<Text>()
  for at, combination in combinations {
    invariant if problems.is_empty() {
      every checked in combinations[..at] {
        all_agree(changes_by(plan, checked, sources.own_names), sources)
      }
    }

    changes = changes_of(plan, combination, sources.own_names)
    problems.extend(unclear_keys(changes, sources))
    problems.extend(clashes_among(changes, sources))
  }

  if not problems.is_empty() { fail Refusal { reasons: problems.keys() } }
}

fn clashes_among(changes: [Change], sources: Sources) -> List<Text> {
  // Something is reported exactly when two of the changes clash.
  claim result.is_empty() == all_agree(changes, sources)

  assignments = assignments_of(changes, sources)
  proof clash_shows(assignments, changes, sources)
  proof only_clash_shows(assignments, changes, sources)
  disagreements(assignments).map(((first, second)) => describe(first, second))
}

fn disagreements(assignments: [Assignment]) -> List<(Assignment, Assignment)> {
  // Nothing is reported exactly when all the assignments to each target have the same value.
  claim result.is_empty() == every i in 0..assignments.size {
    every j in 0..i {
      assignments[j].target != assignments[i].target or assignments[j].value == assignments[i].value
    }
  }

  var found = List<(Assignment, Assignment)>()
  for at, later in assignments {
    for earlier in assignments[..at] {
      if earlier.target == later.target and earlier.value != later.value {
        found.push((earlier, later))
      }
    }
  }

  found
}

fn assignments_of(changes: [Change], sources: Sources) -> List<Assignment> {
  claim every change in changes { is_gathered(change, result, changes, sources) }
  claim every made in result {
    any change in changes { gives(change, made.target, made.value, changes, sources) }
  }

  changes.flat_map(change => assignments_by(change, changes, sources))
}

fn assignments_by(change: Change, changes: [Change], sources: Sources) -> List<Assignment> {
  claim is_gathered(change, result, changes, sources)
  claim every made in result { gives(change, made.target, made.value, changes, sources) }

  match change.action {
    :set(key, value) => [assignment(change, key, :setting(value.bytes))]
    :replace(written) => {
      replacement = sources.replacement(written)
      whole = assignment(
        change,
        none,
        :whole_file(replacement.digest, is_executable(replacement.permissions.mode)),
      )
      [whole] + implied_by(change, replacement, changes, sources)
    }
  }
}

fn assignment(change: Change, take key: Key?, take value: Value) -> Assignment {
  target = Target { file: change.file, key }
  Assignment { target, value, option: change.option, line: change.line }
}

// Replacing a file also sets each value that differs from the base file's, unless the same option
// goes on to set it. Only keys that another option sets can conflict, so only those are returned.
fn implied_by(
  replace: Change,
  replacement: Source,
  changes: [Change],
  sources: Sources,
) -> List<Assignment> {
  proved require replace.action is :replace(written)
    and sources.replacements.get(written) == replacement
  claim has_implied(result, replace, changes, changes, sources)
  claim every made in result { gives(replace, made.target, made.value, changes, sources) }

  var implied = List<Assignment>()
  for at, change in changes {
    invariant has_implied(implied, replace, changes[..at], changes, sources)
    invariant every made in implied { gives(replace, made.target, made.value, changes, sources) }

    :set(key, _) = change.action else continue
    if change.file != replace.file { continue }
    if changes.any(own => own.option == replace.option and own.sets(replace.file, key)) { continue }

    values = sources.settings_in(replacement).values_of(key)
    if values != sources.settings_in(sources.base_file(replace.file)).values_of(key) {
      implied.append(values.map(value => assignment(replace, key, :setting(value))))
    }
  }

  implied
}

// A `set` has to name exactly one line of the file that the variant gets.
fn unclear_keys(changes: [Change], sources: Sources) -> List<Text> {
  changes.filter_map(change => {
    :set(key, _) = change.action else return none
    source = sources.chosen_file(change.file, changes)
    count = sources.settings_in(source).values_of(key).size
    if count == 1 { return none }
    how_many = if count == 0 { "no" } else { "more than one" }
    "line {change.line}: {source.location} has {how_many} setting {key.describe()}"
  })
}

fn describe(first: Assignment, second: Assignment) -> Text {
  file = first.target.file
  both = "{first.option} (line {first.line}) and {second.option} (line {second.line})"
  (some(key), :setting(one), :setting(other)) = (first.target.key, first.value, second.value)
    else return "{both} replace {file} with different files"
  values = "\"{one.utf8_lossy()}\" and \"{other.utf8_lossy()}\""
  "{both} set {file}: {key.describe()} differently, to {values}"
}
