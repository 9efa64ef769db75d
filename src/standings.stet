// Sorts the pairs into those that match, those that disagree and those that are set aside.
import ./build { Build }
import ./difference { Difference }
import ./noise { Noise }
import ./pairs { Pair, Pairs }

// How each pair that's `differing` does so.
pub type Differences = Map<Pair, Difference>

// `disagreeing` has the earliest pair first.
pub data Standings {
  matching: List<Pair>,
  disagreeing: List<Pair>,
  left_out: List<Pair>,
  expected: List<Pair>,
}

pub spec fn is_alike(pair: Pair, a: Build, b: Build) -> Bool {
  a.sightings.get(pair.a)?.fate is some(:captured(x))
    and b.sightings.get(pair.b)?.fate is some(:captured(y))
    and x.digest == y.digest
}

pub spec fn are_both_left_out(pair: Pair, a: Build, b: Build, noise: Noise) -> Bool {
  a.sightings.get(pair.a) is some(x)
    and b.sightings.get(pair.b) is some(y)
    and noise.leaves_out(x.path)
    and noise.leaves_out(y.path)
}

spec fn is_expected_in_both(
  pair: Pair,
  a: Build,
  b: Build,
  noise: Noise,
  differences: Differences,
) -> Bool {
  a.sightings.get(pair.a) is some(x)
    and b.sightings.get(pair.b) is some(y)
    and differences.get(pair) is some(found)
    and noise.expects(found, x.path)
    and noise.expects(found, y.path)
}

// The pair disagrees, and isn't set aside.
pub spec fn disagrees(
  pair: Pair,
  a: Build,
  b: Build,
  noise: Noise,
  differences: Differences,
) -> Bool {
  opaque
  not is_alike(pair, a, b)
    and not are_both_left_out(pair, a, b, noise)
    and not is_expected_in_both(pair, a, b, noise, differences)
}

spec fn first_close(pair: Pair, a: Build, b: Build) -> Int {
  min(a.sightings.get(pair.a)?.time else 0, b.sightings.get(pair.b)?.time else 0)
}

// The pair disagrees, and none of the pairs that disagree is earlier.
pub spec fn is_first_to_disagree(
  pair: Pair,
  a: Build,
  b: Build,
  pairs: [Pair],
  noise: Noise,
  differences: Differences,
) -> Bool {
  opaque
  disagrees(pair, a, b, noise, differences) and every other in pairs {
    not disagrees(other, a, b, noise, differences)
      or first_close(pair, a, b) <= first_close(other, a, b)
  }
}

spec fn is_by_time(pairs: [Pair], a: Build, b: Build) -> Bool {
  every i in 0..pairs.size {
    every j in 0..i { first_close(pairs[j], a, b) <= first_close(pairs[i], a, b) }
  }
}

proof fn filter_keeps_order(pairs: [Pair], a: Build, b: Build, keep: fn(Pair) -> Bool) {
  require is_by_time(pairs, a, b)
  claim is_by_time(pairs.filter(keep), a, b)
}

// Returns the pairs that don't match and aren't left out, earliest first.
pub fn differing(a: Build, b: Build, paired: Pairs, noise: Noise) -> List<Pair> {
  require paired.all.all(pair => pair.a < a.sightings.size and pair.b < b.sightings.size)
  claim every pair in result {
    paired.all.has(pair) and not is_alike(pair, a, b) and not are_both_left_out(pair, a, b, noise)
  }

  claim every pair in paired.all {
    is_alike(pair, a, b) or are_both_left_out(pair, a, b, noise) or result.has(pair)
  }

  claim is_by_time(result, a, b)

  paired.all
    .filter(pair => not is_left_out(pair, a, b, noise) and not is_match(pair, a, b))
    .sorted_by(pair => time_of(pair, a, b))
}

pub fn Standings.of(
  a: Build,
  b: Build,
  paired: Pairs,
  noise: Noise,
  differences: Differences,
) -> Standings {
  require paired.all.all(pair => pair.a < a.sightings.size and pair.b < b.sightings.size)

  // No unseen file is counted as matching, and nor is a pair that's set aside.
  claim every pair in result.matching {
    is_alike(pair, a, b) and not are_both_left_out(pair, a, b, noise)
  }

  // Each pair is counted once.
  claim is_permutation(
    result.matching + result.disagreeing + result.left_out + result.expected,
    paired.all,
  )

  // It's only set aside if both of its files are left out, or both expect its differences.
  claim every pair in result.left_out { are_both_left_out(pair, a, b, noise) }
  claim every pair in result.expected {
    is_expected_in_both(pair, a, b, noise, differences)
      and not is_alike(pair, a, b)
      and not are_both_left_out(pair, a, b, noise)
  }

  // The first pair does disagree, and none that disagrees is earlier.
  claim every pair in result.disagreeing {
    disagrees(pair, a, b, noise, differences)
      and first_close(result.disagreeing[0], a, b) <= first_close(pair, a, b)
  }

  claim if result.disagreeing.first() is some(first) {
    paired.all.has(first) and is_first_to_disagree(first, a, b, paired.all, noise, differences)
  }

  // So each list is only empty if no pair belongs there.
  claim result.disagreeing.is_empty()
    == every pair in paired.all { not disagrees(pair, a, b, noise, differences) }
  claim if result.disagreeing.is_empty() {
    result.has_agreement() == any pair in paired.all { not are_both_left_out(pair, a, b, noise) }
  }

  claim if result.disagreeing.is_empty() {
    (result.left_out.is_empty() and result.expected.is_empty()) == every pair in paired.all {
      is_alike(pair, a, b) and not are_both_left_out(pair, a, b, noise)
    }
  }

  left_out = paired.all.filter(pair => is_left_out(pair, a, b, noise))
  matching = paired.all.filter(pair => not is_left_out(pair, a, b, noise) and is_match(pair, a, b))
  unequal = differing(a, b, paired, noise)
  expected = unequal.filter(pair => is_expected(pair, a, b, noise, differences))
  disagreeing = unequal.filter(pair => not is_expected(pair, a, b, noise, differences))
  prove is_by_time(disagreeing, a, b) by {
    filter_keeps_order(unequal, a, b, pair => not is_expected(pair, a, b, noise, differences))
  }

  prove every pair in disagreeing {
    paired.all.has(pair) and disagrees(pair, a, b, noise, differences)
  }

  prove every pair in paired.all {
    not disagrees(pair, a, b, noise, differences) or disagreeing.has(pair)
  }

  prove if disagreeing.first() is some(first) {
    paired.all.has(first) and disagrees(first, a, b, noise, differences)
  }

  prove if left_out.first() is some(first) {
    paired.all.has(first) and are_both_left_out(first, a, b, noise)
  }

  prove if expected.first() is some(first) {
    paired.all.has(first)
      and not is_alike(first, a, b)
      and not are_both_left_out(first, a, b, noise)
  }

  prove if matching.first() is some(first) {
    paired.all.has(first) and not are_both_left_out(first, a, b, noise)
  }

  Standings { matching, disagreeing, left_out, expected }
}

pub fn Standings.has_agreement(self) -> Bool {
  not @matching.is_empty() or not @expected.is_empty()
}

// A pair dates from its earlier file. So a step that comes before another in both builds does so
// here too, however far one build is ahead.
pub fn time_of(pair: Pair, a: Build, b: Build) -> Int {
  min(a.sightings[pair.a].time, b.sightings[pair.b].time)
}

fn is_match(pair: Pair, a: Build, b: Build) -> Bool {
  a.sightings[pair.a].digest() is some(digest) and b.sightings[pair.b].digest() == digest
}

fn is_left_out(pair: Pair, a: Build, b: Build, noise: Noise) -> Bool {
  claim result == are_both_left_out(pair, a, b, noise)

  noise.leaves_out(a.sightings[pair.a].path) and noise.leaves_out(b.sightings[pair.b].path)
}

fn is_expected(pair: Pair, a: Build, b: Build, noise: Noise, differences: Differences) -> Bool {
  claim result == is_expected_in_both(pair, a, b, noise, differences)

  found = differences[pair]
  noise.expects(found, a.sightings[pair.a].path) and noise.expects(found, b.sightings[pair.b].path)
}
