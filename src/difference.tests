import ./samples

fn kinds(a: [u8], b: [u8]) -> Text {
  found = explain(a, b, samples.clues())
  var names = List<Text>()
  if found.dates is not none { names.push("dates") }
  if found.paths is not none { names.push("paths") }
  if found.reordering is not none { names.push("reordering") }
  if found.unexplained is not none { names.push("unexplained") }
  names.join(" ")
}

test "each kind of difference is told apart" {
  expect kinds("on 2027-01-08\n", "on Jan  9 2027\n") == "dates"
  expect kinds("\0/srv/one/a.c\0", "\0/srv/second/a.c\0") == "paths"
  expect kinds("a\nb\n", "b\na\n") == "reordering"
  expect kinds("seed 41\n", "seed 42\n") == "unexplained"
  expect kinds("", "x") == "unexplained"
}

test "a date or a path that's the same in both files isn't blamed" {
  expect kinds("2027-01-08 /srv/one x", "2027-01-08 /srv/one y") == "unexplained"
}

test "a date or a path doesn't hide another difference" {
  expect kinds("05:40:11 PASS", "05:40:12 FAIL") == "dates unexplained"
  expect kinds("/srv/one/a.o", "/srv/second/b.o") == "paths unexplained"
  expect kinds("x 2027-01-08", "x ") == "unexplained"
  expect kinds("x 2027-01-08", "x /srv/one") == "unexplained"
}

test "dates and paths are still found after an unexplained line" {
  expect kinds("x\n05:40:11 /srv/one\n", "y\nz\n05:40:12 /srv/second\n")
    == "dates paths unexplained"
}

test "lines that moved aren't a reordering if a date in one changed too" {
  expect explain("a\nb 05:40:11\n", "b 05:40:12\na\n", samples.clues())
    is Difference { reordering: none, unexplained: some(_), .. }
}

test "an example shows the first unexplained byte in its line" {
  found = explain("/srv/one\nseed 41\nend\n", "/srv/second\nseed 42\nend\n", samples.clues())
  expect found.unexplained == Example {
    a: Excerpt { at: 15, bytes: "seed 41\n".bytes },
    b: Excerpt { at: 18, bytes: "seed 42\n".bytes },
  }
}

test "a binary example begins at the first unexplained byte" {
  found = explain("\0\0x\0", "\0\0y\0", samples.clues())
  expect found.unexplained?.a == Excerpt { at: 2, bytes: "x\0".bytes }
}

test "any two files that differ get an explanation" (a: List<u8>, b: List<u8>) {
  expect kinds(a, b).is_empty() == (a == b)
}

table Part | a: Str         | b: Str {
  same     | "word "        | "word "
  line_end | "\n"           | "\n"
  date     | "(2027-01-08)" | "(Feb  1 2027)"
  path     | "/srv/one/x "  | "/srv/second/x "
  noise    | "left "        | "right "
}

test "finds just the differences that were planted" (parts: List<Part>) {
  a = parts.map(part => part.a).join("")
  found = explain(a, parts.map(part => part.b).join(""), samples.clues())
  expect found.reordering is none
  expect (found.unexplained is not none) == parts.has(:noise)

  // Next to noise, there's more than one fair way to line the files up.
  if not parts.has(:noise) {
    expect (found.dates is not none) == parts.has(:date)
    expect (found.paths is not none) == parts.has(:path)
  }
}

test "a changed address is no date" {
  expect kinds("0x20000104 counter", "0x20000108 counter") == "unexplained"
  expect kinds("mac 00:11:22:33:44:55", "mac 00:11:23:33:44:55") == "unexplained"
  expect kinds("built 20240101 at 11:22:33", "built 20250101 at 11:23:33") == "dates"
}
