// The patterns by which a volunteer names files. Paths are below the work folder, as in a report.
import glob
import ./arguments

// `wildcards` has an item for each name, in glob's syntax. A pattern that isn't matched from the
// top has just one.
pub type Pattern { wildcards: List<Text>, is_from_top: Bool } where wildcards.size > 0

// Returns none if a name is empty, `.` or `..`.
pub fn Pattern.parse(text: Str) -> Pattern? {
  path = text.trim_suffix("/")
  names = try arguments.names_in(path.trim_prefix("/"))
  Pattern { wildcards: names.map(wildcard_of), is_from_top: path.has('/') }
}

// Only `*` is special here, but glob has two more such characters.
fn wildcard_of(name: Str) -> Text { name.replace(`\`, `\\`).replace("?", `\?`) }

// Says whether it matches this path, or that of a folder above it.
pub fn Pattern.matches(self, path: Str) -> Bool {
  claim never panics
  claim terminates

  if @is_from_top {
    @starts_like(path) and path.split('/').count() >= @wildcards.size
  } else {
    path.split('/').any(name => glob.matches_wildcard(@wildcards[0], name))
  }
}

pub fn Pattern.could_match_below(self, folder: Str) -> Bool {
  require not folder.is_empty()
  claim never panics
  claim terminates

  not @is_from_top or @starts_like(folder)
}

// The names match from the top, until either the pattern or the path ends.
fn Pattern.starts_like(self, path: Str) -> Bool {
  for depth, name in path.split('/') {
    wildcard = @wildcards.get(depth) else break
    if not glob.matches_wildcard(wildcard, name) { return false }
  }

  true
}
