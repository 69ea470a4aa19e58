import ./plan_file { parse }

fn pattern_of(text: Str) -> FilePattern { parse("base b\noption a=1\nlink {text}").links[0] }

test "a pattern covers what's in the folders that it matches" {
  expect pattern_of("track/").covers("track/monza/mesh.bin")
  expect not pattern_of("track/").covers("tracks")
  expect pattern_of("**/*.db").covers(each("laps.db", "track/.cache/a.db"))
}

table Piece | text: Str {
  letter    | "a"
  set       | "[a]"
  star      | "*"
  slash     | "/"
  escape    | `\.`
  braces    | `{a,b}`
}

type Pieces = List<Piece> where it.size <= 3

test "braces cover just what their choices would on lines of their own" (parts: [Pieces; 5]) {
  [before, one, other, after, name] =
    parts.map(part => part.map(piece => piece.text).join("")) else panic("there are five")
  first = pattern_of("{before}{one}{after}") catch _ { return }
  second = pattern_of("{before}{other}{after}") catch _ { return }
  both = pattern_of("{before}\{{one},{other}}{after}")
  for spelled in [first.whole.text, second.whole.text, first.whole.text.replace("[a]", "a"), name] {
    for path in [spelled, "top/{spelled}", "{spelled}/inner", "top/{spelled}/inner"] {
      if path.split('/').has("") { continue }
      is_covered = first.covers(path) or second.covers(path)

      // A name with braces in it may also be what the whole line spells.
      if is_covered or not path.has('{') { expect both.covers(path) == is_covered }
    }
  }
}

test "a name with braces is covered if all that they stand for are among the choices" {
  expect pattern_of(each(`{a{1,2},b}`, `{a2,b,a1}`)).covers(each(`a{1,2}`, `top/a{1,2}/inner`))
  expect not pattern_of(`{a1,a3,b}`).covers(`a{1,2}`)
}

test "a choice is read as a glob even if it would be refused on a line of its own" {
  expect pattern_of("!a*") fails Refusal { .. }
  expect pattern_of(`{!a*,b}`).covers(each("!ab", "b")) and not pattern_of(`{!a*,b}`).covers("c")
}
