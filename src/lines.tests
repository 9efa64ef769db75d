test "the same lines in another order are a reordering" {
  expect is_reordering("a\nb\nb\n", "b\na\nb\n")
  expect is_reordering("a\nb", "b\na")
}

test "a file isn't a reordering of itself" {
  file = each("", "\n", "a\nb\n")
  expect not is_reordering(file, file)
}

test "lines have to come equally often" { expect not is_reordering("a\na\nb\n", "a\nb\nb\n") }

test "lines have to be exactly the same" {
  expect not is_reordering("ab\nc\n", "c\nba\n")
  expect not is_reordering("a\r\nb\n", "b\r\na\n")
  expect not is_reordering("a\nb\n", "b\na")
  expect not is_reordering("\na", "a\n")
}

table Line | text: Str {
  a        | "a\n"
  b        | "b\n"
  blank    | "\n"
}

fn file_of(lines: [Line]) -> Text { lines.map(line => line.text).join("") }

test "agrees with counting each line" (a: List<Line>, other: List<Line>) {
  b = each(other, a.reversed())
  has_same_counts = Line.all.all(line => a.count(x => x == line) == b.count(x => x == line))
  expect is_reordering(file_of(a), file_of(b)) == (a != b and has_same_counts)
}
