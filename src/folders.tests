test "a path is below its own folders and the work folder, and not one that only begins alike" {
  tried = ["", "d", "dd", "dd/", "dd/e", "dd/e/f", "dd/e/f/g", "e"]
  expect tried.filter(folder => any_at_or_above("dd/e/f", path => path == folder))
    == ["", "dd", "dd/e", "dd/e/f"]
}
