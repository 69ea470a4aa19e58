// Shows that the assignments disagree exactly when two of the changes that made them clash.
part of conflicts

// Whether the change gives the target this value.
spec fn gives(
  change: Change,
  target: Target,
  value: Value,
  changes: [Change],
  sources: Sources,
) -> Bool {
  target.file == change.file and match (change.action, target.key, value) {
    (:set(own_key, text), some(key), :setting(bytes)) => own_key == key and bytes == text.bytes
    (:replace(written), none, :whole_file(digest, can_run)) => sources.replacements.get(written)
        is some(file)
      and digest == file.digest
      and can_run == is_executable(file.permissions.mode)
    (:replace(_), some(key), :setting(bytes)) => implied_values(change, key, changes, sources)
        .has(bytes)
      and any other in changes { other.sets(change.file, key) }
    else => false
  }
}

spec fn assigns(assignments: [Assignment], file: Text, key: Key, bytes: [u8]) -> Bool {
  any made in assignments {
    made.target.file == file
      and made.target.key == key
      and made.value is :setting(given)
      and given == bytes
  }
}

spec fn has_implied(
  assignments: [Assignment],
  replace: Change,
  others: [Change],
  changes: [Change],
  sources: Sources,
) -> Bool {
  every other in others {
    if other.file == replace.file and other.action is :set(key, _) {
      every bytes in implied_values(replace, key, changes, sources) {
        assigns(assignments, replace.file, key, bytes)
      }
    }
  }
}

// Whether all that the change does is among the assignments.
spec fn is_gathered(
  change: Change,
  assignments: [Assignment],
  changes: [Change],
  sources: Sources,
) -> Bool {
  match change.action {
    :set(key, text) => assigns(assignments, change.file, key, text.bytes)
    :replace(written) => sources.replacements.get(written) is some(file)
      and (any made in assignments {
        made.target.file == change.file
          and made.target.key is none
          and made.value is :whole_file(digest, can_run)
          and digest == file.digest
          and can_run == is_executable(file.permissions.mode)
      })
      and has_implied(assignments, change, changes, changes, sources)
  }
}

spec fn are_consistent(assignments: [Assignment]) -> Bool {
  every a in assignments {
    every b in assignments { a.target != b.target or a.value == b.value }
  }
}

proof fn clash_shows(assignments: [Assignment], changes: [Change], sources: Sources) {
  require every change in changes { is_gathered(change, assignments, changes, sources) }
  claim if are_consistent(assignments) { all_agree(changes, sources) }
}

proof fn only_clash_shows(assignments: [Assignment], changes: [Change], sources: Sources) {
  require every made in assignments {
    any change in changes { gives(change, made.target, made.value, changes, sources) }
  }

  claim if all_agree(changes, sources) { are_consistent(assignments) }
}
