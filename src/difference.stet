// Sorts the differences between two files into dates, paths, reordered lines and unexplained bytes.
import diff
import ./lines
import ./pieces { Clues, Piece, PieceKind }

pub data Excerpt { at: Size, bytes: List<u8> }

// The first place where the files differ in some way.
pub data Example { a: Excerpt, b: Excerpt }

// Each kind of difference that the files have comes with an example.
pub data Difference {
  dates: Example? = none,
  paths: Example? = none,
  reordering: Example? = none,
  unexplained: Example? = none,
}

const bytes_before_excerpt = 24
const bytes_after_excerpt = 36
const binary_excerpt_bytes = 12

spec fn has_a_kind(found: Difference) -> Bool {
  found.dates is not none
    or found.paths is not none
    or found.reordering is not none
    or found.unexplained is not none
}

// The pieces are of one kind, and are equal unless they're dates or paths.
spec fn correspond(a: [u8], in_a: Piece, b: [u8], in_b: Piece) -> Bool {
  in_a.kind == in_b.kind and (in_a.kind is :date | :path or in_a.bytes_in(a) == in_b.bytes_in(b))
}

spec fn all_correspond(a: [u8], a_cut: [Piece], b: [u8], b_cut: [Piece]) -> Bool {
  a_cut.size == b_cut.size and every i in 0..a_cut.size { correspond(a, a_cut[i], b, b_cut[i]) }
}

spec fn differ_in(kind: PieceKind, a: [u8], a_cut: [Piece], b: [u8], b_cut: [Piece]) -> Bool {
  any i in 0..min(a_cut.size, b_cut.size) {
    a_cut[i].kind == kind and a_cut[i].bytes_in(a) != b_cut[i].bytes_in(b)
  }
}

pub fn explain(a: [u8], b: [u8], clues: Clues) -> Difference {
  // Files that differ get at least one kind of difference, and equal ones get none.
  claim has_a_kind(result) == (a != b)

  claim (result.reordering is not none) == (a != b and lines.have_same_lines(a, b))

  // Dates and paths explain a difference exactly when all else is the same, in the same order.
  claim if result.reordering is none {
    (result.unexplained is none) == all_correspond(a, clues.cut(a), b, clues.cut(b))
  }

  // Then neither hides the other, so expecting one of them doesn't set aside a change in both.
  claim if result.reordering is none and result.unexplained is none {
    (result.dates is not none) == differ_in(:date, a, clues.cut(a), b, clues.cut(b))
      and (result.paths is not none) == differ_in(:path, a, clues.cut(a), b, clues.cut(b))
  }

  if lines.is_reordering(a, b) { return Difference { reordering: first_mismatch(a, 0, b, 0) } }

  a_pieces = clues.cut(a)
  b_pieces = clues.cut(b)
  a_masked = masked(a, a_pieces)
  b_masked = masked(b, b_pieces)
  changed = line_up(a_masked, b_masked)
    .filter(((i, j)) => a_pieces[i].of(a) != b_pieces[j].of(b))
    .map(((i, j)) => (a_pieces[i], b_pieces[j]))

  var difference = Difference {
    dates: first_change(:date, changed, a, b),
    paths: first_change(:path, changed, a, b),
  }

  prove (a_masked == b_masked) == all_correspond(a, a_pieces, b, b_pieces)
  prove if a_masked == b_masked and changed.is_empty() { a == b } by {
    pieces.equal_by_pieces(a, a_pieces, a.size, b, b_pieces, b.size)
  }

  prove if a_masked == b_masked { changed.is_empty() == (a == b) }
  prove if a_masked == b_masked {
    every both in changed { both.0.kind is :date | :path }
  }

  prove if a_masked == b_masked {
    (difference.dates is not none) == differ_in(:date, a, a_pieces, b, b_pieces)
      and (difference.paths is not none) == differ_in(:path, a, a_pieces, b, b_pieces)
  } by {
    prove every both in changed {
      any i in 0..a_pieces.size {
        both == (a_pieces[i], b_pieces[i]) and a_pieces[i].bytes_in(a) != b_pieces[i].bytes_in(b)
      }
    }

    prove every i in 0..a_pieces.size {
      a_pieces[i].bytes_in(a) == b_pieces[i].bytes_in(b) or changed.has((a_pieces[i], b_pieces[i]))
    }

    prove (difference.dates is not none) == changed.any(both => both.0.kind is :date)
    prove (difference.paths is not none) == changed.any(both => both.0.kind is :path)
  }

  if a_masked != b_masked {
    same = common_prefix_size(a_masked, b_masked)
    difference.unexplained =
      first_mismatch(a, end_of(a_pieces[..same]), b, end_of(b_pieces[..same]))
  }

  prove if a != b { has_a_kind(difference) }
  difference
}

fn masked(file: [u8], cut: [Piece]) -> List<(PieceKind, [u8])> {
  cut.map(piece => piece.masked(file))
}

// Returns the positions of the pieces that go together.
fn line_up(a: [(PieceKind, [u8])], b: [(PieceKind, [u8])]) -> List<(Size, Size)> {
  claim if a == b {
    result.size == a.size and every i in 0..a.size { result[i] == (i, i) }
  }

  if a == b { return List.filled_by(a.size, i => (i, i)) }
  diff.items(a, b).filter_map(item => if item is :same(i, j) { (i, j) } else { none })
}

fn end_of(cut: [Piece]) -> Size { cut.last()?.to else 0 }

fn common_prefix_size<T: Equal>(a: [T], b: [T]) -> Size {
  var size = 0
  while size < a.size and size < b.size and a[size] == b[size] { size += 1 }
  size
}

fn first_change(kind: PieceKind, changed: [(Piece, Piece)], a: [u8], b: [u8]) -> Example? {
  (in_a, in_b) = try changed.first_where(both => both.0.kind == kind)
  Example {
    a: Excerpt { at: in_a.from, bytes: in_a.of(a) },
    b: Excerpt { at: in_b.from, bytes: in_b.of(b) },
  }
}

fn first_mismatch(a: [u8], a_from: Size, b: [u8], b_from: Size) -> Example {
  same = common_prefix_size(a[a_from..], b[b_from..])
  Example { a: excerpt_around(a, a_from + same), b: excerpt_around(b, b_from + same) }
}

// Returns the nearby part of the line that `at` is in. Binary data is only shown from `at` on,
// since the difference would be lost among the escapes.
fn excerpt_around(file: [u8], at: Size) -> Excerpt {
  before = file[..at].last_items(bytes_before_excerpt)
  after = file[at..].first_items(bytes_after_excerpt)
  from = if before.find_last('\n') is some(end) { end + 1 } else { 0 }
  line = concat([before[from..], after.first_items(after.find_or_end('\n') + 1)])
  Excerpt { at, bytes: if line.has(0) { after.first_items(binary_excerpt_bytes) } else { line } }
}
