// Why the program won't go ahead. It always refuses before it has moved any folder.
pub data Refusal { reasons: List<Text> }

pub fn Refusal.because(reason: Str) -> Refusal { Refusal { reasons: [reason] } }

// For things of the user's that are where the run needs a folder.
pub fn Refusal.in_the_way(paths: [Text]) -> Refusal {
  Refusal { reasons: paths.map(path => "{path} is in the way: move it out of the tree") }
}

// For a mistake on one line of the plan.
pub fn Refusal.at_line(line: Int, reason: Str) -> Refusal {
  Refusal.because("line {line}: {reason}")
}
