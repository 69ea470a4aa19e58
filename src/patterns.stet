// The patterns of `link` and `writes` lines, and which of the base's files and folders they cover.
import glob
import ./paths { ancestors_of, is_at_or_below }
import ./refusal { Refusal }

// `choices` is what the line's braces expand to, and is empty if it has none.
pub data FilePattern { line: Int, whole: Form, choices: List<Form> }

// A whole line or one choice. It's read both as a glob and as it's spelled, since a name such as
// lap[1].csv doesn't match itself as a glob.
pub data Form { text: Text, glob: Glob }

// A line can be a valid glob though a choice isn't, as in `{!a,b}`, and the other way round, as in
// `{out/,b}`.
pub type Glob = valid(glob.Pattern) | invalid(glob.Error)

pub fn FilePattern.new(line: Int, text: Str) -> FilePattern {
  whole = Form(text)

  // A choice may end in a slash, as a line may, but a glob can't. Then each is checked by itself.
  has_folder_choice = whole.glob is :invalid(e) and e.kind is :trailing_slash
  if not has_folder_choice { whole.check_glob(line) }
  pattern = FilePattern { line, whole, choices: choices_in(text) }
  if has_folder_choice { pattern.check_choices() }
  pattern
}

// Refuses if a choice is no glob by itself.
pub fn FilePattern.check_choices(self) {
  for choice in @choices { choice.check_glob(@line) }
}

// A pattern covers what its whole line does, and what each choice would on a line of its own.
pub fn FilePattern.covers(self, path: Str) -> Bool {
  claim if is_at_or_below(path, @whole.text) { result }
  claim every choice in @choices {
    if is_at_or_below(path, choice.text) { result }
  }

  @whole.covers(path)
    or @choices.any(choice => choice.covers(path))
    or (path.has('{') and @covers_name_with_braces(path))
}

// On a line of its own, the `a{1,2}` in `{a{1,2},b}` would also spell a file with that very name.
// It's been expanded here, so such a name is known by the choices that it would give.
fn FilePattern.covers_name_with_braces(self, path: Str) -> Bool {
  names = [copy path] + ancestors_of(path) + path.split('/').map(name => copy name)
  names.any(
    name => name.has('{')
      and glob.expand_braces(name, @choices.size) is some(inner)
      and inner.all(text => @choices.any(choice => choice.text == text))
  )
}

fn choices_in(text: Str) -> List<Form> {
  expanded = glob.expand_braces(text, glob.Options {}.max_expanded_bytes)
    else panic("the braces were expanded when the glob was read")
  if expanded.size == 1 { [] } else { expanded.map(choice => Form(choice.trim_suffix("/"))) }
}

fn Form.new(text: Str) -> Form {
  Form { text, glob: Glob.valid(glob.Pattern.read(text, glob.Options {})) catch e { :invalid(e) } }
}

fn Form.check_glob(self, line: Int) {
  if @glob is :invalid(e) { fail Refusal.at_line(line, "bad pattern: {e}") }
}

// One with no slash matches a name at any depth, and one that matches a folder covers all that's in
// that folder.
pub fn Form.covers(self, path: Str) -> Bool {
  claim if is_at_or_below(path, @text) { result }

  var rest = path
  loop {
    invariant if is_at_or_below(path, @text) { is_at_or_below(rest, @text) }

    if rest == @text or (@glob is :valid(pattern) and pattern.matches(rest)) { return true }
    (parent, some(name)) = rest.cut_last('/') else return false
    if name == @text { return true }
    rest = parent
  }
}
