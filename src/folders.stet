// The folders above a path in a work folder. The work folder itself is "".

// What's directly in the work folder has "" for its parent.
pub fn parent(path: Str) -> Str { path[..path.find_last('/') else 0] }

// Says whether the path is wanted, or a folder above it is, up to and including the work folder.
pub fn any_at_or_above(path: Str, is_wanted: fn(Str) -> Bool) -> Bool {
  var rest = path
  while not is_wanted(rest) {
    if rest.is_empty() { return false }
    rest = parent(rest)
  }

  true
}
