// Finds the pairs that may only disagree because the watcher lost sight of a file in one build.
import ./build { Build, Side, Sighting }
import ./cover { Cover }
import ./pairs { Pair }

// The positions of the versions that were moved out or are covered. Such a version may put the
// others of its path out of place, so those count too, except the last.
fn unsure(one: Build, cover: Cover) -> Set<Size> {
  var found = Set<Size>(), paths = Set<Text>(), last = Map<Text, Size>()
  for at, file in one.sightings {
    if file.is_moved_out or cover.may_hide_more_of(file) {
      found.add(at)
      paths.add(file.path)
    }

    is_earlier =
      last.get(file.path) is some(other) and file.named_at < one.sightings[other].named_at
    if not is_earlier and not file.is_in_doubt() { last[file.path] = at }
  }

  for at, file in one.sightings {
    if paths.has(file.path) and last.get(file.path) != at { found.add(at) }
  }

  found
}

// A pair is given up if something of either file may be hidden, and the other build has an equal
// for one of them that has no twin. That leaves two more with no twin, which may undo other pairs.
pub fn among(pairs: [Pair], a: Build, a_cover: Cover, b: Build, b_cover: Cover) -> Set<Pair> {
  a_unsure = unsure(a, a_cover)
  b_unsure = unsure(b, b_cover)
  var given_up = Set.of(matched_elsewhere(pairs, :a, a, b) + matched_elsewhere(pairs, :b, b, a))
  kept = pairs.filter(pair => not given_up.has(pair))
  var twinless =
    unpaired(:a, a, kept.map(pair => pair.a)) + unpaired(:b, b, kept.map(pair => pair.b))

  // The pairs that disagree, by the build and digest of an equal, and whether anything's hidden.
  var by_equal = Map<(Side, Text?, Bool), List<Pair>>()
  for pair in kept {
    x = a.sightings[pair.a]
    y = b.sightings[pair.b]
    if x.digest() == y.digest() { continue }
    is_hidden = a_unsure.has(pair.a) or b_unsure.has(pair.b)
    by_equal.get_or_insert((:b, copy x.digest(), is_hidden), []).push(pair)
    by_equal.get_or_insert((:a, copy y.digest(), is_hidden), []).push(pair)

    // Files that trade names in a blind spot take each other's twins, so neither has a true one.
    if a_cover.may_hide_more_of(x) or b_cover.may_hide_more_of(y) {
      twinless += [(Side.a, pair.a), (Side.b, pair.b)]
    }
  }

  while twinless.pop() is some((side, at)) {
    file = if side is :a { a.sightings[at] } else { b.sightings[at] }
    var undone = by_equal.swap_remove((side, copy file.digest(), true)) else []

    // A file that's renamed after a swap shows no sign of it, but the one that it left behind does.
    if (if side is :a { a_cover.may_have_swapped(file) } else { b_cover.may_have_swapped(file) }) {
      undone += by_equal.swap_remove((side, copy file.digest(), false)) else []
    }

    for pair in undone {
      if given_up.has(pair) { continue }
      given_up.add(pair)
      twinless += [(Side.a, pair.a), (Side.b, pair.b)]
    }
  }

  given_up
}

fn unpaired(side: Side, one: Build, paired: [Size]) -> List<(Side, Size)> {
  taken = Set.of(paired)
  List.filled_by(one.sightings.size, at => (side, Size(at))).filter(((_, at)) => not taken.has(at))
}

// The pairs that disagree, with a capture that may be a second one of a version that has matched. A
// file is captured again if it turns up in a new folder, or after dropped events.
fn matched_elsewhere(pairs: [Pair], side: Side, one: Build, other: Build) -> List<Pair> {
  var last_match = Map<Text?, Int>(), unequal = List<(Pair, Sighting)>()
  for pair in pairs {
    (own, twin) = if side is :a { (pair.a, pair.b) } else { (pair.b, pair.a) }
    file = one.sightings[own]
    if file.digest() == other.sightings[twin].digest() {
      edit last = last_match.get_or_insert(copy file.digest(), file.time)
      last = max(last, file.time)
    } else {
      unequal.push((pair, file))
    }
  }

  has_lost_events = one.blind_spots.any(dated => dated.spot is :events_lost)
  unequal
    .filter(((_, file)) => {
      last_match.get(copy file.digest()) is some(time)
        and (has_lost_events or (file.is_moved_out and time > file.time))
    })
    .map(((pair, _)) => pair)
}
