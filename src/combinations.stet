// Works out which combinations of options a plan permits.
import ./plan { Ban, Group }
import ./tree

// One option's label from each group, in the plan's order.
pub type Combination = List<Text>

// Whether it has one option from each of the groups, in their order.
pub spec fn is_choice(combination: [Text], groups: [Group]) -> Bool {
  combination.size == groups.size and every at in 0..groups.size {
    any option in groups[at].options { option.label == combination[at] }
  }
}

// Whether it has an option from every term of some `forbid` line.
pub spec fn is_forbidden(combination: [Text], bans: [Ban]) -> Bool {
  any ban in bans {
    every term in ban.terms {
      any label in term { combination.has(label) }
    }
  }
}

pub spec fn is_permitted(combination: [Text], groups: [Group], bans: [Ban]) -> Bool {
  is_choice(combination, groups) and not is_forbidden(combination, bans)
}

pub spec fn has_no_repeats(combinations: [Combination]) -> Bool {
  every j in 0..combinations.size {
    every i in 0..j { combinations[i] != combinations[j] }
  }
}

// Returns the permitted combinations, with the last group's option changing fastest.
pub fn permitted(groups: [Group], bans: [Ban]) -> List<Combination> {
  // It lists every permitted combination, once, and nothing else.
  claim every combination in result { is_permitted(combination, groups, bans) }
  claim every combination: Combination {
    if is_permitted(combination, groups, bans) { result.has(combination) }
  }

  claim if every group in groups { group.has_distinct_labels() } { has_no_repeats(result) }

  // A forbidden start is dropped at once, so that it isn't multiplied by the later groups.
  var starts = without_forbidden([Combination()], bans)
  for at, group in groups {
    // The starts are the permitted combinations of the groups so far.
    invariant every start in starts { is_permitted(start, groups[..at], bans) }

    // None is missing, since a permitted combination can't have a forbidden start.
    invariant every start: Combination {
      if is_permitted(start, groups[..at], bans) { starts.has(start) }
    }

    longer = extended(starts, group)
    prove every start: Combination {
      if is_permitted(start, groups[..at + 1], bans) { longer.has(start) }
    } by {
      prove is_permitted(start[..at], groups[..at], bans)
    }

    starts = without_forbidden(longer, bans)
  }

  starts
}

fn extended(starts: [Combination], group: Group) -> List<Combination> {
  claim every longer in result {
    any start in starts {
      any option in group.options { longer == start + [option.label] }
    }
  }

  claim every start in starts {
    every option in group.options { result.has(start + [option.label]) }
  }

  claim if has_no_repeats(starts) and group.has_distinct_labels() { has_no_repeats(result) }

  starts.flat_map(start => group.options.map(option => start + [option.label]))
}

fn without_forbidden(combinations: [Combination], bans: [Ban]) -> List<Combination> {
  combinations.filter(combination => not any_forbids(bans, combination))
}

fn any_forbids(bans: [Ban], combination: [Text]) -> Bool {
  claim result == is_forbidden(combination, bans)

  bans.any(ban => ban.terms.all(term => term.any(label => combination.has(label))))
}

// Returns where the combination's folder goes in the tree.
pub fn folder_of(combination: [Text]) -> Text {
  // The path spells out its options, so no two combinations have the same one.
  claim if are_names(combination) { result.parts('/') == combination.map(label => label.bytes) }
  claim if are_names(combination) and combination[0].has('=') { not tree.is_own(result) }

  combination.join("/")
}

pub spec fn are_names(labels: [Text]) -> Bool {
  labels.size > 0 and every label in labels { not label.has('/') }
}
