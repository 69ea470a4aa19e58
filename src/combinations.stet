// Works out which combinations of options a plan permits.
import ./plan { Ban, Group }

// One option's label from each group, in the plan's order.
pub type Combination = List<Text>

// Returns the permitted combinations, with the last group's option changing fastest.
pub fn permitted(groups: [Group], bans: [Ban]) -> List<Combination> {
  // No combination has an option from every term of a `forbid` line.
  claim every combination in result {
    every ban in bans {
      any term in ban.terms {
        every label in term { not combination.has(label) }
      }
    }
  }

  // A forbidden start is dropped at once, so that it isn't multiplied by the later groups.
  var starts = without_forbidden([Combination()], bans)
  for group in groups {
    longer = starts.flat_map(start => group.options.map(option => start + [option.label]))
    starts = without_forbidden(longer, bans)
  }

  starts
}

fn without_forbidden(combinations: [Combination], bans: [Ban]) -> List<Combination> {
  combinations.filter(combination => not bans.any(ban => forbids(ban, combination)))
}

fn forbids(ban: Ban, combination: [Text]) -> Bool {
  ban.terms.all(term => term.any(label => combination.has(label)))
}

// Returns where the combination's folder goes in the tree.
pub fn folder_of(combination: [Text]) -> Text { combination.join("/") }
