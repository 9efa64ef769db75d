// Finds the pairs that may only disagree because the watcher lost sight of a file in one build.
import ./build { Build, Sighting }
import ./cover { Cover }
import ./pairs { Pair }

// One build's half of the search. Positions are in its `sightings`.
type Half {
  sightings: [Sighting],
  cover: read Cover,
  has_lost_events: Bool,
  // For each digest, the time of the last capture with it that has matched.
  last_match: Map<Text?, Int>,
  // The versions with no true twin, until the pairs that wait for their bytes have been undone.
  twinless: List<Size>,
  // The pairs that disagree, by the digest of their capture in the other build.
  waiting: Map<Text?, Waiting> = Map(),
}

// A pair is `unsure` if something of either file may be hidden.
type Waiting { unsure: List<Pair> = [], rest: List<Pair> = [] }

// A pair is given up if something of either file may be hidden, and the other build has an equal
// for one of them that has no twin. That leaves two more with no twin, which may undo other pairs.
pub fn among(pairs: [Pair], a: Build, a_cover: Cover, b: Build, b_cover: Cover) -> Set<Pair> {
  matching = pairs.filter(pair => is_match(pair, a, b))
  var in_a = Half(a, a_cover, pairs.map(pair => pair.a), matching.map(pair => pair.a))
  var in_b = Half(b, b_cover, pairs.map(pair => pair.b), matching.map(pair => pair.b))
  a_unsure = unsure(a, a_cover)
  b_unsure = unsure(b, b_cover)

  var undone = List<Pair>()
  for pair in pairs.filter(each => not is_match(each, a, b)) {
    x = a.sightings[pair.a]
    y = b.sightings[pair.b]
    if in_a.may_repeat_a_match(x) or in_b.may_repeat_a_match(y) {
      undone.push(pair)
      continue
    }

    is_unsure = a_unsure.has(pair.a) or b_unsure.has(pair.b)
    in_a.wait_for_equal(y, pair, is_unsure)
    in_b.wait_for_equal(x, pair, is_unsure)

    // Files that trade names in a blind spot take each other's twins, so neither has a true one.
    if a_cover.may_hide_more_of(x) or b_cover.may_hide_more_of(y) {
      in_a.twinless.push(pair.a)
      in_b.twinless.push(pair.b)
    }
  }

  var given_up = Set<Pair>()
  loop {
    for pair in undone {
      if given_up.has(pair) { continue }
      given_up.add(pair)
      in_a.twinless.push(pair.a)
      in_b.twinless.push(pair.b)
    }

    undone = in_a.take_undone() + in_b.take_undone()
    if undone.is_empty() { return given_up }
  }
}

fn is_match(pair: Pair, a: Build, b: Build) -> Bool {
  a.sightings[pair.a].digest() == b.sightings[pair.b].digest()
}

// The positions of the versions that were moved out or are covered. Such a version may put the
// others of its path out of place, so those count too, except the last.
fn unsure(one: Build, cover: Cover) -> Set<Size> {
  var found = Set<Size>(), paths = Set<Text>(), last = Map<Text, Size>()
  for at, file in one.sightings {
    if file.is_moved_out or cover.may_hide_more_of(file) {
      found.add(at)
      paths.add(file.path)
    }

    is_earlier =
      last.get(file.path) is some(other) and file.named_at < one.sightings[other].named_at
    if not is_earlier and not file.is_in_doubt() { last[file.path] = at }
  }

  for at, file in one.sightings {
    if paths.has(file.path) and last.get(file.path) != at { found.add(at) }
  }

  found
}

fn Half.new(one: Build, cover: Cover, paired: [Size], matched: [Size]) -> Half {
  var last_match = Map<Text?, Int>()
  for at in matched {
    file = one.sightings[at]
    edit last = last_match.get_or_insert(copy file.digest(), file.time)
    last = max(last, file.time)
  }

  taken = Set.of(paired)
  Half {
    sightings: one.sightings,
    cover,
    has_lost_events: one.blind_spots.any(dated => dated.spot is :events_lost),
    last_match,
    twinless: List.filled_by(one.sightings.size, at => Size(at)).filter(at => not taken.has(at)),
  }
}

// Whether this may be a second capture of a version that has matched. A file is captured again if
// it turns up in a new folder, or after dropped events.
fn Half.may_repeat_a_match(self, file: Sighting) -> Bool {
  time = @last_match.get(copy file.digest()) else return false
  @has_lost_events or (file.is_moved_out and time > file.time)
}

// `other` is the pair's capture in the other build.
fn Half.wait_for_equal(edit self, other: Sighting, pair: Pair, is_unsure: Bool) {
  edit waiting = @waiting.get_or_insert(copy other.digest(), Waiting {})
  if is_unsure { waiting.unsure.push(pair) } else { waiting.rest.push(pair) }
}

// Returns the pairs that the versions in `twinless` undo.
fn Half.take_undone(edit self) -> List<Pair> {
  var undone = List<Pair>()
  while @twinless.pop() is some(at) {
    file = @sightings[at]
    edit waiting = @waiting.get(copy file.digest()) else continue
    undone += replace(edit waiting.unsure, [])

    // A file that's renamed after a swap shows no sign of it, but the one that it left behind does.
    if @cover.may_have_swapped(file) { undone += replace(edit waiting.rest, []) }
  }

  undone
}
