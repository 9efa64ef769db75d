fn parsed(text: Str) -> Pattern { Pattern.parse(text) else panic("{text} was refused") }
fn matches(text: Str, path: Str) -> Bool { parsed(text).matches(path) }

test "a pattern with no slash is matched against each whole name" {
  text = each("cache", "cache/", "c*e", "*cache*")
  for path in ["cache", "cache/k", "x/cache", "x/cache/y/k"] { expect matches(text, path) }
  for path in ["cach", "c/e", "Cache/k"] { expect not matches(text, path) }
  expect not matches("cache", "caches") and not matches("cache", "my-cache/k")
}

test "a pattern with a slash is matched from the top" {
  text = each("tmp/cc*.s", "/tmp/cc*.s", "/tmp/cc*.s/", "*/*.s")
  for path in ["tmp/cc1A.s", "tmp/cc.s", "tmp/cc.s/x"] { expect matches(text, path) }
  for path in ["tmp", "cc1A.s", "x/tmp/cc1A.s", "tmp/cc/x.s"] { expect not matches(text, path) }
  expect matches("/app", "app") and not matches("/app", "bin/app") and not matches("/ap", "app")
}

test "only a star is special" {
  for name in ["?", "[ab]", `\`, `\a`, `a\`, `\?`, "!a", "\{a,b}", "#a", " a", "...", "a:b", "é?"] {
    expect matches(name, name) and not matches(name, "a") and not matches(name, "éa")
  }

  expect matches(`\*`, `\a`) and not matches(`\*`, "*")
  expect matches("*", ".hidden") and matches("a*b", "a\nb") and matches("*é*", "cafés")
  expect matches("/**/x", "a/x") and not matches("/**/x", "a/b/x") and not matches("/**/x", "x")
}

test "a name that's empty, a dot or two dots is refused" {
  text = each("", "/", "//", "//a", "a//", "a//b", ".", "./a", "../a", "a/.", "a/../b", "/../")
  expect Pattern.parse(text) is none
}

// A slow model, in which the pattern is one string.
fn model_fits(text: [u8], whole: [u8]) -> Bool {
  first = text.first() else return whole.is_empty()
  if first == '*' and model_fits(text[1..], whole) { return true }
  next = whole.first() else return false
  if first == '*' { return next != '/' and model_fits(text, whole[1..]) }
  first == next and model_fits(text[1..], whole[1..])
}

fn model_matches(text: Str, path: Str) -> Bool {
  rest = text.strip_suffix("/") else text
  if not rest.has('/') { return path.split('/').any(name => model_fits(rest, name)) }
  from_top = rest.strip_prefix("/") else rest
  any end in 1..path.size + 1 {
    (end == path.size or path[end] == '/') and model_fits(from_top, path.bytes[..end])
  }
}

// Returns every path of these names that's at most this deep.
fn paths_of(names: [Str], depth: Size) -> List<Text> {
  var paths = names.map(name => copy name)
  if depth > 1 {
    for rest in paths_of(names, depth - 1) { paths.append(names.map(name => "{name}/{rest}")) }
  }

  paths
}

fn small_patterns() -> List<Text> {
  paths_of(["a", "*", "a*", "*b", "*a*b"], 3)
    .flat_map(path => [path, "/{path}", "{path}/", "/{path}/"])
}

test "every small pattern matches what a plain model says" {
  paths = paths_of(["a", "b", "ab", "ba"], 3)
  for text in small_patterns() {
    made = parsed(text)
    for path in paths {
      expect (text, path, made.matches(path)) == (text, path, model_matches(text, path))
    }
  }
}

test "a pattern could match below a folder exactly if some path there matches" {
  below = paths_of(["a", "ab"], 2)
  for text in small_patterns() {
    made = parsed(text)
    for folder in paths_of(["a", "b", "ab"], 2) {
      expect made.could_match_below(folder) == below.any(rest => made.matches("{folder}/{rest}"))
    }
  }
}
