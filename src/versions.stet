// Lines up the versions that one file had in the two builds, as conftest.c has hundreds.
import diff
import ./build { Sighting }

// Returns the positions that may go together, surest first, so a later pair can repeat a position.
// A version that may be just a change of time never takes the twin of one that was captured, unless
// the other build has a version more for it.
pub fn propose(a: [Sighting], b: [Sighting]) -> List<(Size, Size)> {
  a_sure = sure_positions(a)
  b_sure = sure_positions(b)
  if a_sure.size != b_sure.size and a.size == b.size { return List.filled_by(a.size, i => (i, i)) }
  if a_sure.is_empty() or b_sure.is_empty() { return [] }

  lined_up = line_up(a_sure.map(at => a[at].digest()), b_sure.map(at => b[at].digest()))
    .map(((i, j)) => (a_sure[i], b_sure[j]))
  if a_sure.size == b_sure.size { return lined_up }
  (differences_by_change(a, b) else []) + lined_up
}

fn sure_positions(file: [Sighting]) -> List<Size> {
  List.filled_by(file.size, at => Size(at)).filter(at => not file[at].is_in_doubt())
}

// A `touch -m` that opens a file looks like writing the same bytes again. So if the bytes changed
// equally often in both builds, this returns the changes that disagree.
fn differences_by_change(a: [Sighting], b: [Sighting]) -> List<(Size, Size)>? {
  in_a = try changes(a)
  in_b = try changes(b)
  if in_a.size != in_b.size { return none }
  List
    .filled_by(in_a.size, at => (in_a[at], in_b[at]))
    .filter(((i, j)) => a[i].digest() != b[j].digest())
}

// Returns the versions that brought new bytes, or none if one that's unseen may have.
fn changes(file: [Sighting]) -> List<Size>? {
  var found = sure_positions(file).filter(at => not file[at].may_be_touch)
  if found.any(at => file[at].is_unseen()) { return none }
  found.dedup_by(at => file[at].digest())
  found
}

// Takes each version's digest, or none if it's unseen, and returns the positions that go together.
// An unseen version keeps its place, so that it doesn't shift those after it.
fn line_up(a: [Str?], b: [Str?]) -> List<(Size, Size)> {
  require a.size > 0, b.size > 0

  if a.size == b.size { return List.filled_by(a.size, i => (i, i)) }

  // The last versions are what each build ended up with, so they always go together. Before them,
  // versions with equal contents are the anchors.
  var anchors = diff.items(keys(a[..a.size - 1], "a"), keys(b[..b.size - 1], "b"))
    .filter_map(item => {
      if item is :same(i, j) { (i, j) } else { none }
    })

  anchors.push((a.size - 1, b.size - 1))

  var together = List<(Size, Size)>(), a_from = 0, b_from = 0
  for (i, j) in anchors {
    // If the stretches before an anchor differ in length, there's no telling which version is
    // extra.
    stretch = if i - a_from == j - b_from { i - a_from } else { 0 }
    for back in reverse 0..=stretch { together.push((i - back, j - back)) }
    a_from = i + 1
    b_from = j + 1
  }

  together
}

// Each build has its own key for what's unseen, so that two unseen versions are never an anchor.
fn keys(digests: [Str?], unseen: Str) -> List<Str> { digests.map(digest => digest else unseen) }
