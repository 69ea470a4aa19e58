// Finds the options that can't be applied together, before anything is built.
import ./combinations { Combination }
import ./plan { Change, Key, Plan }
import ./refusal { Refusal }
import ./sources { Source, Sources, is_executable }

// What a change gives a value to: one key in a file, or with no key, the whole file.
data Target { file: Text, key: Key? }

data Assignment { target: Target, value: List<u8>, option: Text, line: Int }

// Refuses, with every distinct problem, unless each combination's changes can all be made.
pub fn check(plan: Plan, sources: Sources, combinations: [Combination]) {
  var problems = Set<Text>()
  for combination in combinations {
    changes = plan.changes_of(combination)
    problems.extend(unclear_keys(changes, sources))
    for (first, second) in disagreements(assignments_of(changes, sources)) {
      problems.add(describe(first, second))
    }
  }

  if not problems.is_empty() { fail Refusal { reasons: problems.keys() } }
}

fn disagreements(assignments: [Assignment]) -> List<(Assignment, Assignment)> {
  // Nothing is reported exactly when all the assignments to each target have the same value.
  claim result.is_empty() == every i in 0..assignments.size {
    every j in 0..i {
      assignments[j].target != assignments[i].target or assignments[j].value == assignments[i].value
    }
  }

  var found = List<(Assignment, Assignment)>()
  for at, later in assignments {
    for earlier in assignments[..at] {
      if earlier.target == later.target and earlier.value != later.value {
        found.push((earlier, later))
      }
    }
  }

  found
}

fn assignments_of(changes: [Change], sources: Sources) -> List<Assignment> {
  var assignments = List<Assignment>()
  for change in changes {
    match change.action {
      :set(key, value) => assignments.push(assignment(change, key, value))
      :replace(written) => {
        replacement = sources.replacement(written)
        assignments.push(
          assignment(change, none, "{replacement.digest} {is_executable(replacement.mode)}")
        )
        assignments.append(implied_by(change, replacement, changes, sources))
      }
    }
  }

  assignments
}

fn assignment(change: Change, take key: Key?, value: [u8]) -> Assignment {
  target = Target { file: change.file, key }
  Assignment { target, value, option: change.option, line: change.line }
}

// Replacing a file also sets each value that differs from the base file's, unless the same option
// goes on to set it. Only keys that another option sets can conflict, so only those are returned.
fn implied_by(
  replace: Change,
  replacement: Source,
  changes: [Change],
  sources: Sources,
) -> List<Assignment> {
  var implied = List<Assignment>()
  for change in changes {
    :set(key, _) = change.action else continue
    if change.file != replace.file { continue }
    if changes.any(own => own.option == replace.option and own.sets(replace.file, key)) { continue }

    values = sources.settings_in(replacement).values_of(key)
    if values != sources.settings_in(sources.base_file(replace.file)).values_of(key) {
      for value in values { implied.push(assignment(replace, key, value)) }
    }
  }

  implied
}

// A `set` has to name exactly one line of the file that the variant gets.
fn unclear_keys(changes: [Change], sources: Sources) -> List<Text> {
  changes.filter_map(change => {
    :set(key, _) = change.action else return none
    source = sources.chosen_file(change.file, changes)
    count = sources.settings_in(source).values_of(key).size
    if count == 1 { return none }
    how_many = if count == 0 { "no" } else { "more than one" }
    "line {change.line}: {source.location} has {how_many} setting {key.describe()}"
  })
}

fn describe(first: Assignment, second: Assignment) -> Text {
  file = first.target.file
  both = "{first.option} (line {first.line}) and {second.option} (line {second.line})"
  key = first.target.key else return "{both} replace {file} with different files"
  values = "\"{first.value.utf8_lossy()}\" and \"{second.value.utf8_lossy()}\""
  "{both} set {file}: {key.describe()} differently, to {values}"
}
