// What the readers of the options' values share.

pub data BadOption { message: Text }

// Splits a relative path into its names. Returns none if one is empty, `.` or `..`.
pub fn names_in(path: Str) -> List<Str>? {
  names = path.split('/').list()
  if names.any(name => name is "" | "." | "..") { none } else { names }
}
