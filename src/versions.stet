// Lines up the versions that one file had in the two builds, as conftest.c has hundreds.
import diff

// Takes each version's digest, or none if it's unseen, and returns the positions that go together.
// An unseen version keeps its place, so that it doesn't shift those after it.
pub fn line_up(a: [Str?], b: [Str?]) -> List<(Size, Size)> {
  require a.size > 0, b.size > 0

  if a.size == b.size { return List.filled_by(a.size, i => (i, i)) }

  // The last versions are what each build ended up with, so they always go together. Before them,
  // versions with equal contents are the anchors.
  var anchors = diff.items(keys(a[..a.size - 1], "a"), keys(b[..b.size - 1], "b"))
    .filter_map(item => {
      if item is :same(i, j) { (i, j) } else { none }
    })

  anchors.push((a.size - 1, b.size - 1))

  var together = List<(Size, Size)>(), a_from = 0, b_from = 0
  for (i, j) in anchors {
    // If the stretches before an anchor differ in length, there's no telling which version is
    // extra.
    stretch = if i - a_from == j - b_from { i - a_from } else { 0 }
    for back in reverse 0..=stretch { together.push((i - back, j - back)) }
    a_from = i + 1
    b_from = j + 1
  }

  together
}

// Each build has its own key for what's unseen, so that two unseen versions are never an anchor.
fn keys(digests: [Str?], unseen: Str) -> List<Str> { digests.map(digest => digest else unseen) }
