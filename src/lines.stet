// The rule for calling a difference a reordering.

// Only LF ends a line, so a CR before it is part of the line. A file that lacks its last LF isn't a
// reordering of one that has it.
pub spec fn have_same_lines(a: [u8], b: [u8]) -> Bool {
  is_permutation(a.parts('\n'), b.parts('\n')) and (a.last() == '\n') == (b.last() == '\n')
}

// Returns true if the files differ, but hold exactly the same lines, equally often.
pub fn is_reordering(a: [u8], b: [u8]) -> Bool {
  claim result == (a != b and have_same_lines(a, b))

  prove if have_same_lines(a, b) { a.size == b.size } by {
    size_by_lines(a)
    size_by_lines(b)
    permutation_sum(a.parts('\n'), b.parts('\n'), line => line.size + 1)
  }

  if a.size != b.size or a == b or (a.last() == '\n') != (b.last() == '\n') { return false }
  a.split('\n').list().sorted() == b.split('\n').list().sorted()
}

proof fn size_by_lines(file: [u8]) {
  claim file.parts('\n').sum(line => line.size + 1) == file.size + 1

  if file.cut('\n') is (_, some(rest)) { size_by_lines(rest) }
}
