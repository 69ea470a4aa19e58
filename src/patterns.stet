// The patterns of `link` and `writes` lines, and which of the base's files and folders they cover.
import glob
import ./paths { is_at_or_below }
import ./refusal { Refusal }

// `choices` is what the text's braces expand to, which is just the text if it has none.
pub data FilePattern { line: Int, text: Text, choices: List<Text>, globs: List<glob.Pattern> }

// A pattern is read both as a glob and as it's spelled, since a name such as lap[1].csv doesn't
// match itself as a glob. Either way, one with no slash matches a name at any depth, and one that
// matches a folder covers everything in that folder.
pub fn FilePattern.covers(self, path: Str) -> Bool {
  claim if is_at_or_below(path, @text) { result }
  claim every choice in @choices {
    if is_at_or_below(path, choice) { result }
  }

  var rest = path
  loop {
    invariant if is_at_or_below(path, @text) { is_at_or_below(rest, @text) }
    invariant every choice in @choices {
      if is_at_or_below(path, choice) { is_at_or_below(rest, choice) }
    }

    if @spells(rest) or @globs.any(pattern => pattern.matches(rest)) { return true }
    (parent, some(name)) = rest.cut_last('/') else return false
    if @spells(name) { return true }
    rest = parent
  }
}

// A choice may have braces of its own, as `a{1,2}` does in `{a{1,2},b}`, and then spells that name.
fn FilePattern.spells(self, name: Str) -> Bool {
  name == @text
    or @choices.has(name)
    or (name.has('{')
      and glob.expand_braces(name, @choices.size) is some(inner)
      and inner.all(choice => @choices.has(choice)))
}

// Returns a pattern for each choice in this one's braces, or just this one if it has none.
pub fn FilePattern.alternatives(self) -> List<FilePattern> {
  @choices.map(choice => read_pattern(@line, choice))
}

pub fn read_pattern(line: Int, text: Str) -> FilePattern {
  globs = read_globs(text) catch e { fail Refusal.at_line(line, "bad pattern: {e}") }
  FilePattern { line, text, choices: choices_in(text), globs }
}

fn read_globs(text: Str) -> List<glob.Pattern> {
  whole = glob.Pattern.read(text, glob.Options {}) catch glob.Error { kind: :trailing_slash, .. } {
    return choices_in(text).map(choice => glob.Pattern.read(choice, glob.Options {}))
  }

  [whole]
}

// A choice may end in a slash, as a line may, though a glob can't.
fn choices_in(text: Str) -> List<Text> {
  choices = glob.expand_braces(text, glob.Options {}.max_expanded_bytes)
    else panic("the braces were expanded when the glob was read")
  choices.map(choice => copy choice.trim_suffix("/"))
}
