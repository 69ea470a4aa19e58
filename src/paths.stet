// Paths with `/` between their names, taken just as they're spelled.

pub spec fn is_at_or_below(path: [u8], other: [u8]) -> Bool {
  other.is_prefix_of(path) and (path.size == other.size or path[other.size] == '/')
}

// Returns "" for a path with no slash.
pub fn parent_of(path: Str) -> Str {
  if path.cut_last('/') is (parent, some(_)) { parent } else { "" }
}

// Returns the folders above `path`, from its parent up to "".
pub fn ancestors_of(path: Str) -> List<Text> {
  var ancestors = List<Text>(), rest = path
  while not rest.is_empty() {
    rest = parent_of(rest)
    ancestors.push(rest)
  }

  ancestors
}
