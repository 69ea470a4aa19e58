import ./plan_file

fn folders(text: Str) -> List<Text> {
  parsed = plan_file.parse("base b\n{text}")
  permitted(parsed.groups, parsed.bans).map(combination => folder_of(combination))
}

test "a forbidden pair is left out, and its options are still used apart" {
  options = "option t=slick\noption t=wet\noption w=dry\noption w=rain"
  expect folders("{options}\nforbid t=slick w=rain")
    == ["t=slick/w=dry", "t=wet/w=dry", "t=wet/w=rain"]
  expect folders("{options}\nforbid t=slick,wet").is_empty()
}

// Each bit stands for an option of the group. A group with no bits isn't named in the line.
type Choices = Int where 0 <= it <= 7

fn includes(choices: Choices, option: Int) -> Bool {
  choices == 0 or ((choices >> option) & 1) == 1
}

fn term(group: Str, choices: Choices) -> Text {
  if choices == 0 { return "" }
  names = [0, 1, 2].filter(option => includes(choices, option)).map(option => "{option}")
  " {group}={names.join(",")}"
}

test "the permitted combinations are those that three plain loops find" (
  lines: List<(Choices, Choices, Choices)>,
) {
  bans = lines.filter(line => line != (0, 0, 0))
  var text = "", expected = List<Text>()
  for option in 0..3 {
    text.add("option a={option}\noption b={option}\noption c={option}\n")
  }

  for (a, b, c) in bans {
    text.add("forbid{term("c", c)}{term("a", a)}{term("b", b)}\n")
  }

  for a in 0..3 {
    for b in 0..3 {
      for c in 0..3 {
        if not bans.any(ban => includes(ban.0, a) and includes(ban.1, b) and includes(ban.2, c)) {
          expected.push("a={a}/b={b}/c={c}")
        }
      }
    }
  }

  expect folders(text) == expected
}
