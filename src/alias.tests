test "one final slash is dropped, and no character is special" {
  path = each("/work", "/usr/src/one", "/src/*", "/.a/.../b..", "/a b\n")
  expect Alias.parse(path + each("", "/")).path == path.bytes
}

test "an alias needn't be UTF-8" {
  path = concat(["/caf", [0xe9]])
  expect Alias.parse(system.decode_file_name(path)).path == path
}

test "an alias begins with a slash, and has names that aren't empty, . or .." {
  value =
    each("", "/", "//", "src", "src/", "./src", "//a", "/a//", "/a//b", "/a/../b", "/a/.", "/../")
  expect Alias.parse(value) fails BadOption { .. }
}
