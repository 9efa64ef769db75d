// Finds each file's twin in the other build: by its path, or else among the temporary files whose
// names have its shape.
import ./build { Build, Capture, Side }
import ./cover { Cover }
import ./likeness { Profile }
import ./names { SharedWords }
import ./pairs { Pair, Pairs }
import ./twins { Twins }

// Everything that one build had under one path, in the order that it came there. `sightings` are
// positions in the build's list. The other fields leave out the versions that are in doubt:
// `digests` has "" for one that's unseen, and `last` is none if the last one is.
type History {
  path: Text,
  sightings: List<Size> = [],
  digests: List<Text> = [],
  last: Capture? = none,
}

// The files of each build whose temporary names have one shape, as positions among the histories.
type Group { a: List<Size> = [], b: List<Size> = [], looks_random: Bool = false }

// A build has a gap in a group if one of its own files there is unseen, or may be in one of its own
// blind spots.
type Gaps { a: Bool, b: Bool }

type Matcher { a: List<History>, b: List<History>, files: Pairs }

pub fn find_twins<E>(
  a: Build,
  a_cover: Cover,
  b: Build,
  b_cover: Cover,
  words: SharedWords,
  profile_of: fn(Side, Capture) -> Profile fails E,
) -> List<Twins> {
  var matcher = Matcher { a: histories(a), b: histories(b), files: Pairs() }
  matcher.pair_by_path()
  for shape, group in matcher.temporary_groups(words) {
    gaps = Gaps {
      a: group.a.any(at => matcher.a[at].last is none) or a_cover.may_hide_a_file(shape),
      b: group.b.any(at => matcher.b[at].last is none) or b_cover.may_hide_a_file(shape),
    }

    matcher.pair_group(group, gaps, profile_of)
  }

  matcher.files.all.map(file => {
    Twins { a: matcher.a[file.a].sightings, b: matcher.b[file.b].sightings, basis: file.basis }
  })
}

fn histories(one: Build) -> List<History> {
  var by_path = Map<Text, History>()
  positions = List.filled_by(one.sightings.size, at => Size(at))
  for at in positions.sorted_by(each => one.sightings[each].named_at) {
    sighting = one.sightings[at]
    edit history = by_path.get_or_insert(sighting.path, History { path: sighting.path })
    history.sightings.push(at)
    if sighting.is_in_doubt() { continue }
    history.digests.push(sighting.digest() else "")
    history.last = if sighting.fate is :captured(capture) { capture } else { none }
  }

  by_path.values()
}

fn Matcher.pair_by_path(edit self) {
  var in_b = Map<Text, Size>()
  for b, history in @b { in_b[history.path] = b }
  for a, history in @a {
    if in_b.get(history.path) is some(b) { @files.offer(Pair { a, b, basis: :name }) }
  }
}

fn Matcher.temporary_groups(self, words: SharedWords) -> Map<Text, Group> {
  var by_shape = Map<Text, Group>()
  for a, history in @a {
    edit group = by_shape.get_or_insert(words.shape(history.path), Group {})
    group.a.push(a)
    if words.looks_random(history.path) { group.looks_random = true }
  }

  for b, history in @b {
    edit group = by_shape.get(words.shape(history.path)) else continue
    group.b.push(b)
    if words.looks_random(history.path) { group.looks_random = true }
  }

  by_shape.retain((_, group) => group.looks_random)
  by_shape
}

// Tries the surest evidence first.
fn Matcher.pair_group<E>(
  edit self,
  group: Group,
  gaps: Gaps,
  profile_of: fn(Side, Capture) -> Profile fails E,
) {
  if group.a is [a] and group.b is [b] { return @files.offer(Pair { a, b, basis: :name }) }

  captured = Group {
    a: group.a.filter(at => @a[at].last is not none),
    b: group.b.filter(at => @b[at].last is not none),
  }

  a_digests = captured.a.map(at => @a[at].digests)
  b_digests = captured.b.map(at => @b[at].digests)
  @pair_equal(captured, a_digests, b_digests)

  a_captures = group.a.filter_map(at => @a[at].last)
  b_captures = group.b.filter_map(at => @b[at].last)
  @pair_equal(captured, a_captures.map(one => one.digest), b_captures.map(one => one.digest))
  unpaired = @unpaired(captured)
  if unpaired.a.is_empty() or unpaired.b.is_empty() { return }

  // The files that are paired by now still show which words are common.
  a_profiles = a_captures.map(capture => profile_of(:a, capture))
  b_profiles = b_captures.map(capture => profile_of(:b, capture))
  @pair_by_profiles(captured, gaps, a_profiles, b_profiles)
}

spec fn has_key<K: Exact + Equal>(file: Size, key: K, files: [Size], keys: [K]) -> Bool {
  any at, each in files { each == file and keys.get(at) is some(own) and own == key }
}

// The pair is of two files of the group whose keys are equal.
spec fn has_equal_keys<K: Exact + Equal>(
  pair: Pair,
  group: Group,
  a_keys: [K],
  b_keys: [K],
) -> Bool {
  any key in a_keys {
    has_key(pair.a, key, group.a, a_keys) and has_key(pair.b, key, group.b, b_keys)
  }
}

// There's a profile for each file of the group.
fn Matcher.pair_by_profiles(
  edit self,
  group: Group,
  gaps: Gaps,
  a_profiles: [Profile],
  b_profiles: [Profile],
) {
  // If both builds have a gap, only files that are equal apart from dates and paths are paired.
  claim if gaps.a and gaps.b {
    every pair in @files.all {
      (old @files.all).has(pair)
        or has_equal_keys(
          pair,
          group,
          a_profiles.map(one => one.fingerprint),
          b_profiles.map(one => one.fingerprint),
        )
    }
  }

  @pair_equal(group, a_profiles.map(one => one.fingerprint), b_profiles.map(one => one.fingerprint))

  // The twin of a missed file is left over, and pairing it with a stranger would report a
  // difference that isn't there. If each build has one, they may be as alike as any twins, as when
  // one source is compiled in two ways.
  if gaps.a and gaps.b { return }

  may_guess = not gaps.a and not gaps.b
  for found in likeness.best_matches(a_profiles, b_profiles) {
    if found.is_strong or may_guess {
      @files.offer(Pair { a: group.a[found.a], b: group.b[found.b], basis: :contents })
    }
  }

  rest = @unpaired(group)
  if may_guess and rest.a.size == rest.b.size {
    for at, a in rest.a { @files.offer(Pair { a, b: rest.b[at], basis: :order }) }
  }
}

// Pairs the files that have equal keys, in order. There's a key for each file of the group.
fn Matcher.pair_equal<K: Key + Copy>(edit self, group: Group, a_keys: [K], b_keys: [K]) {
  claim every pair in @files.all {
    (old @files.all).has(pair) or has_equal_keys(pair, group, a_keys, b_keys)
  }

  var waiting = Map<K, List<Size>>()
  for at, b in reverse group.b {
    invariant every key, twins in waiting {
      every twin in twins { has_key(twin, key, group.b, b_keys) }
    }

    if not @files.has_b(b) { waiting.get_or_insert(b_keys[at], []).push(b) }
  }

  for at, a in group.a {
    invariant every key, twins in waiting {
      every twin in twins { has_key(twin, key, group.b, b_keys) }
    }

    invariant every pair in @files.all {
      (old @files.all).has(pair) or has_equal_keys(pair, group, a_keys, b_keys)
    }

    if @files.has_a(a) { continue }
    edit twins = waiting.get(a_keys[at]) else continue
    if twins.pop() is some(b) { @files.offer(Pair { a, b, basis: :contents }) }
  }
}

fn Matcher.unpaired(self, group: Group) -> Group {
  Group { a: group.a.filter(a => not @files.has_a(a)), b: group.b.filter(b => not @files.has_b(b)) }
}
