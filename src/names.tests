fn could_be_twins(a: Str, b: Str) -> Bool {
  shared_words = SharedWords([a, "b001/lexer.c", "b002"], [b, "b001/lexer.c", "b002"])
  shared_words.shape(a) == shared_words.shape(b)
    and (shared_words.looks_random(a) or shared_words.looks_random(b))
}

test "the temporary names of common tools have one shape" {
  expect could_be_twins("tmp/ccA1b2C3.s", "tmp/ccxqzrtw.s")
  expect could_be_twins("lexer-3fa9c1.o", "lexer-0b77de.o")
  expect could_be_twins("tmp.Qw3rTy8uIo/out.c", "tmp.aSdFgHjKlZ/out.c")
  expect could_be_twins("go-build12345/b001/_pkg_.a", "go-build987/b001/_pkg_.a")
  expect could_be_twins("tmp_k3x9qab", "tmpw8_e0zzr")
  expect could_be_twins("café.999", "café.1004")
}

test "names that differ in more than a random part don't" {
  expect not could_be_twins("tmp/ccA1b2C3.s", "tmp/ccZ9y8X7.o")
  expect not could_be_twins("lib/ccA1b2C3.s", "src/ccZ9y8X7.s")
  expect not could_be_twins("b001/_pkg_.a", "b002/_pkg_.a")
  expect not could_be_twins("parser.o", "scanner.o")
}

test "a path's temporary names are listed" {
  path = "tmp.Qw3rTy8uIo/4711/lexer.o"
  expect SharedWords([path], ["lexer.o"]).temporary_names(path) == ["tmp.Qw3rTy8uIo"]
}
