// Why the program won't go ahead. It always refuses before it has moved any folder.
pub data Refusal { reasons: List<Text> }

pub fn Refusal.because(reason: Str) -> Refusal { Refusal { reasons: [reason] } }

// For a mistake on one line of the plan.
pub fn Refusal.at_line(line: Int, reason: Str) -> Refusal {
  Refusal.because("line {line}: {reason}")
}
