// Lines up the versions that one file had in the two builds, as conftest.c has hundreds.
import diff
import ./build { Sighting }

spec fn is_sure(version: Sighting) -> Bool {
  version.fate is :captured(_) or not version.may_be_touch
}

spec fn disagree(a: [Sighting], b: [Sighting], pair: (Size, Size)) -> Bool {
  a.get(pair.0)?.fate is some(:captured(x))
    and b.get(pair.1)?.fate is some(:captured(y))
    and x.digest != y.digest
}

spec fn is_ascending(pairs: [(Size, Size)]) -> Bool {
  every later in 0..pairs.size {
    every k in 0..later { pairs[k].0 < pairs[later].0 and pairs[k].1 < pairs[later].1 }
  }
}

// The positions of the versions that aren't in doubt.
spec fn sure(file: [Sighting]) -> [Int] { range_list(0, file.size).filter(at => is_sure(file[at])) }

// Returns the positions that may go together, surest first, so a later pair can repeat a position.
// A version that may be just a change of time never takes the twin of one that was captured, unless
// the other build has a version more for it.
pub fn propose(a: [Sighting], b: [Sighting]) -> List<(Size, Size)> {
  // As many sure versions in each build pair in order, wherever any in doubt come among them.
  claim if sure(a).size == sure(b).size {
    result.size == sure(a).size
      and every k in 0..result.size { result[k].0 == sure(a)[k] and result[k].1 == sure(b)[k] }
  }

  // Versions in doubt keep their places if the numbers are only equal with them.
  claim if sure(a).size != sure(b).size and a.size == b.size {
    result.size == a.size and every k in 0..result.size { result[k] == (k, k) }
  }

  // Otherwise none takes a twin,
  claim if a.size != b.size {
    every (i, j) in result {
      i < a.size and j < b.size and is_sure(a[i]) and is_sure(b[j])
    }
  }

  // and what each build ended up with goes together.
  claim if a.size != b.size and sure(a).last() is some(i) and sure(b).last() is some(j) {
    result.last() is some(last) and last.0 == i and last.1 == j
  }

  // Repeats of the same bytes hide no change that disagrees, if both builds had as many changes.
  claim if a.size != b.size
      and sure(a).size != sure(b).size
      and changes(a) is some(in_a)
      and changes(b) is some(in_b)
      and in_a.size == in_b.size {
    every k in 0..in_a.size {
      if disagree(a, b, (in_a[k], in_b[k])) { result.has((in_a[k], in_b[k])) }
    }
  }

  // Only a pair that disagrees can take a version from a later pair.
  claim every later in 0..result.size {
    every k in 0..later {
      (result[k].0 < result[later].0 and result[k].1 < result[later].1) or disagree(a, b, result[k])
    }
  }

  a_sure = sure_positions(a)
  b_sure = sure_positions(b)
  if a_sure.size != b_sure.size and a.size == b.size { return List.filled_by(a.size, i => (i, i)) }
  if a_sure.is_empty() or b_sure.is_empty() { return [] }

  lined_up = line_up(a_sure.map(at => a[at].digest()), b_sure.map(at => b[at].digest()))
    .map(((i, j)) => (a_sure[i], b_sure[j]))
  if a_sure.size == b_sure.size { return lined_up }
  (differences_by_change(a, b) else []) + lined_up
}

fn sure_positions(file: [Sighting]) -> List<Size> {
  claim result.size == sure(file).size and every k in 0..result.size { result[k] == sure(file)[k] }
  claim every at in result { at < file.size and is_sure(file[at]) }
  claim result.size > 0 or every version in file { not is_sure(version) }
  claim every later in 0..result.size {
    every k in 0..later { result[k] < result[later] }
  }

  var found = List<Size>()
  for at, version in file {
    invariant found.map(each => Int(each)) == range_list(0, at).filter(each => is_sure(file[each]))

    if not version.is_in_doubt() { found.push(at) }
  }

  found
}

// A `touch -m` that opens a file looks like writing the same bytes again. So if the bytes changed
// equally often in both builds, this returns the changes that disagree.
fn differences_by_change(a: [Sighting], b: [Sighting]) -> List<(Size, Size)>? {
  claim if result is some(found) {
    every pair in found { disagree(a, b, pair) }
  }

  claim if changes(a) is some(in_a) and changes(b) is some(in_b) and in_a.size == in_b.size {
    result is some(found) and every k in 0..in_a.size {
      if disagree(a, b, (in_a[k], in_b[k])) { found.has((in_a[k], in_b[k])) }
    }
  }

  in_a = try changes(a)
  in_b = try changes(b)
  if in_a.size != in_b.size { return none }
  List
    .filled_by(in_a.size, at => (in_a[at], in_b[at]))
    .filter(((i, j)) => a[i].digest() != b[j].digest())
}

// The positions of the versions that were certainly written, without any that repeats the last.
spec fn new_bytes_at(file: [Sighting], end: Int) -> [Int] {
  decreases end
  claim every at in result { 0 <= at < end and at < file.size }

  if end <= 0 or end > file.size { return [] }
  before = new_bytes_at(file, end - 1)
  is_repeat = before.last() is some(at)
    and file[at].fate is :captured(x)
    and file[end - 1].fate is :captured(y)
    and x.digest == y.digest
  if file[end - 1].may_be_touch or is_repeat { before } else { before + [end - 1] }
}

// Returns the versions that brought new bytes, or none if one that's unseen may have.
fn changes(file: [Sighting]) -> List<Size>? {
  claim (result is none)
    == file.any(version => version.fate is :unseen(_) and not version.may_be_touch)
  claim if result is some(positions) {
    positions.map(at => Int(at)) == new_bytes_at(file, file.size)
      and every at in positions { at < file.size and file[at].fate is :captured(_) }
  }

  var found = List<Size>()
  for at, version in file {
    if version.may_be_touch { continue }
    digest = try version.digest()
    if not (found.last() is some(last) and file[last].digest() == digest) { found.push(at) }
  }

  found
}

// Takes each version's digest, or none if it's unseen, and returns the positions that go together.
// An unseen version keeps its place, so that it doesn't shift those after it.
fn line_up(a: [Str?], b: [Str?]) -> List<(Size, Size)> {
  require a.size > 0, b.size > 0
  claim is_ascending(result) and result.last() == (a.size - 1, b.size - 1)
  claim if a.size == b.size {
    result.size == a.size and every k in 0..a.size { result[k] == (k, k) }
  }

  if a.size == b.size { return List.filled_by(a.size, i => (i, i)) }

  // The last versions are what each build ended up with, so they always go together. Before them,
  // versions with equal contents are the anchors.
  var anchors = diff.items(keys(a[..a.size - 1], "a"), keys(b[..b.size - 1], "b"))
    .filter_map(item => {
      if item is :same(i, j) { (i, j) } else { none }
    })

  anchors.push((a.size - 1, b.size - 1))

  var together = List<(Size, Size)>(), a_from = 0, b_from = 0
  for done, (i, j) in anchors {
    invariant is_ascending(together)
      and every pair in together { pair.0 < a_from and pair.1 < b_from }
    invariant done == 0 or together.last() == anchors[done - 1]

    if i < a_from or j < b_from { panic("a diff keeps the order of both lists") }

    // If the stretches before an anchor differ in length, there's no telling which version is
    // extra.
    stretch = if i - a_from == j - b_from { i - a_from } else { 0 }
    for ahead in 0..stretch {
      invariant is_ascending(together)
        and every pair in together { pair.0 < a_from + ahead and pair.1 < b_from + ahead }

      together.push((a_from + ahead, b_from + ahead))
    }

    together.push((i, j))
    a_from = i + 1
    b_from = j + 1
  }

  together
}

// Each build has its own key for what's unseen, so that two unseen versions are never an anchor.
fn keys(digests: [Str?], unseen: Str) -> List<Str> { digests.map(digest => digest else unseen) }
