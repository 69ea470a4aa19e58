const labels: List<Text> = ["laps2=9", "laps=50", "seed=7", "é=-1.5"]

test "each placeholder gets its own group's name, wherever it is" {
  expect fill(`./simulate --laps {{laps}} --seed {{seed}}`, labels)
    == "./simulate --laps 50 --seed 7"
  expect fill(`{{seed}}{{seed}} 'é{{é}}é' "{{laps2}}}"`, labels) == `77 'é-1.5é' "9}"`
  expect fill(`}} ${HOME} {laps} {{laps}} {{seed} {{`, labels) == `}} ${HOME} {laps} 50 {{seed} {{`
  expect fill(each(`{{lap}}`, `{{laps}} {{}}`, `{{{laps}}}`), labels) is none
}

table Token | text: Str {
  open      | `{`
  close     | `}`
  name      | "a"
  accent    | "é"
  whole     | `{{a}}`
}

// A plain model of `fill`, which goes a byte at a time, for the one option a=7.
fn plainly_filled(text: [u8]) -> Text? {
  var filled = List<u8>(), at = 0
  while at < text.size {
    if text[at..].starts_with(`{{`) and text[at + 2..].contains(`}}`) {
      if not text[at..].starts_with(`{{a}}`) { return none }
      filled.push('7')
      at += 5
    } else {
      filled.push(text[at])
      at += 1
    }
  }

  filled.into_text()
}

test "any mix of braces is filled in by the rule, or is refused" (tokens: List<Token>) {
  text = tokens.map(token => token.text).join("")
  expect fill(text, ["a=7"]) == plainly_filled(text)
  expect groups_in(text).all(group => group == "a") == (plainly_filled(text) is not none)
}
