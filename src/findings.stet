// Decides what matches, what disagrees first, what can't be told, and what's set aside.
import ./build { BlindSpot, Build, Sighting }
import ./difference { Difference }
import ./noise { Noise, Rule }
import ./pairs { Pair, Pairs }

// How each pair that's `differing` does so.
pub type Differences = Map<Pair, Difference>

// `remaining` has the items that aren't set aside.
pub data Sifted<T> { all: List<T>, remaining: List<T> }

// What one build has that wasn't compared with anything.
pub data Leftovers {
  unseen: Sifted<Sighting>,
  unpaired: Sifted<Sighting>,
  blind_spots: Sifted<BlindSpot>,
}

pub table Verdict | exit_code: u8 {
  agree           | 0
  diverge         | 1
  inconclusive    | 3
}

// `disagreeing` has the earliest pair first. `idle` has the rules that match no file.
pub data Findings {
  verdict: Verdict,
  matching: List<Pair>,
  disagreeing: List<Pair>,
  left_out: List<Pair>,
  expected: List<Pair>,
  a: Leftovers,
  b: Leftovers,
  idle: List<Rule>,
}

// How much was set aside, in both builds together.
pub data SetAside {
  left_out: Int = 0,
  expected: Int = 0,
  unseen: Int = 0,
  unpaired: Int = 0,
  blind_spots: Int = 0,
}

pub spec fn is_alike(pair: Pair, a: Build, b: Build) -> Bool {
  a.sightings.get(pair.a)?.fate is some(:captured(x))
    and b.sightings.get(pair.b)?.fate is some(:captured(y))
    and x.digest == y.digest
}

spec fn are_both_left_out(pair: Pair, a: Build, b: Build, noise: Noise) -> Bool {
  a.sightings.get(pair.a) is some(x)
    and b.sightings.get(pair.b) is some(y)
    and noise.leaves_out(x.path)
    and noise.leaves_out(y.path)
}

spec fn is_expected_in_both(
  pair: Pair,
  a: Build,
  b: Build,
  noise: Noise,
  differences: Differences,
) -> Bool {
  a.sightings.get(pair.a) is some(x)
    and b.sightings.get(pair.b) is some(y)
    and differences.get(pair) is some(found)
    and noise.expects(found, x.path)
    and noise.expects(found, y.path)
}

// The pair disagrees, and isn't set aside.
pub spec fn disagrees(
  pair: Pair,
  a: Build,
  b: Build,
  noise: Noise,
  differences: Differences,
) -> Bool {
  not is_alike(pair, a, b)
    and not are_both_left_out(pair, a, b, noise)
    and not is_expected_in_both(pair, a, b, noise, differences)
}

spec fn first_close(pair: Pair, a: Build, b: Build) -> Int {
  min(a.sightings.get(pair.a)?.time else 0, b.sightings.get(pair.b)?.time else 0)
}

// The pair disagrees, and none of the pairs that disagree is earlier.
pub spec fn is_first_to_disagree(
  pair: Pair,
  a: Build,
  b: Build,
  pairs: [Pair],
  noise: Noise,
  differences: Differences,
) -> Bool {
  disagrees(pair, a, b, noise, differences) and every other in pairs {
    not disagrees(other, a, b, noise, differences)
      or first_close(pair, a, b) <= first_close(other, a, b)
  }
}

spec fn missed_nothing(one: Build, noise: Noise) -> Bool {
  (every spot in one.blind_spots { noise.sets_aside(spot) })
    and every file in one.sightings { file.fate is :captured(_) or noise.leaves_out(file.path) }
}

// What exit code 0 promises: some pair isn't left out, no pair disagrees, every file that isn't
// left out is in a pair, no blind spot remains, and each --only matches a file.
pub spec fn all_match(
  a: Build,
  b: Build,
  pairs: [Pair],
  noise: Noise,
  differences: Differences,
) -> Bool {
  (any pair in pairs { not are_both_left_out(pair, a, b, noise) })
    and (every pair in pairs { not disagrees(pair, a, b, noise, differences) })
    and missed_nothing(a, noise)
    and missed_nothing(b, noise)
    and (every at, file in a.sightings {
      noise.leaves_out(file.path) or pairs.any(pair => pair.a == at)
    })
    and (every at, file in b.sightings {
      noise.leaves_out(file.path) or pairs.any(pair => pair.b == at)
    })
    and (every rule in noise.rules {
      rule.effect is not :only or rule.matches_a_file(a) or rule.matches_a_file(b)
    })
}

// Returns the pairs that don't match and aren't left out, earliest first.
pub fn differing(a: Build, b: Build, paired: Pairs, noise: Noise) -> List<Pair> {
  paired.all
    .filter(pair => not is_left_out(pair, a, b, noise) and not is_match(pair, a, b))
    .sorted_by(pair => time_of(pair, a, b))
}

pub fn judge(
  a: Build,
  b: Build,
  paired: Pairs,
  noise: Noise,
  differences: Differences,
) -> Findings {
  require paired.all.all(pair => pair.a < a.sightings.size and pair.b < b.sightings.size)

  // Every unseen file is listed, and none is counted as matching. Nor is a pair that's set aside.
  claim every file in a.sightings {
    if file.fate is :unseen(_) { result.a.unseen.all.has(file) }
  }

  claim every file in b.sightings {
    if file.fate is :unseen(_) { result.b.unseen.all.has(file) }
  }

  claim every pair in result.matching {
    is_alike(pair, a, b) and not are_both_left_out(pair, a, b, noise)
  }

  // A capture that's in no pair is listed too, unless it's left out.
  claim every at, file in a.sightings {
    if file.fate is :captured(_) and not paired.all.any(pair => pair.a == at) {
      result.a.unpaired.all.has(file)
        and result.a.unpaired.remaining.has(file) != noise.leaves_out(file.path)
    }
  }

  claim every at, file in b.sightings {
    if file.fate is :captured(_) and not paired.all.any(pair => pair.b == at) {
      result.b.unpaired.all.has(file)
        and result.b.unpaired.remaining.has(file) != noise.leaves_out(file.path)
    }
  }

  // Each pair is counted once.
  claim is_permutation(
    result.matching + result.disagreeing + result.left_out + result.expected,
    paired.all,
  )

  // It's only set aside if both of its files are left out, or both expect its differences.
  claim every pair in result.left_out { are_both_left_out(pair, a, b, noise) }
  claim every pair in result.expected {
    is_expected_in_both(pair, a, b, noise, differences)
      and not is_alike(pair, a, b)
      and not are_both_left_out(pair, a, b, noise)
  }

  // The first pair does disagree, and none that disagrees is earlier.
  claim every pair in result.disagreeing {
    disagrees(pair, a, b, noise, differences)
      and first_close(result.disagreeing[0], a, b) <= first_close(pair, a, b)
  }

  claim if result.disagreeing.first() is some(first) {
    paired.all.has(first) and is_first_to_disagree(first, a, b, paired.all, noise, differences)
  }

  claim (result.verdict is :diverge) == (result.disagreeing.size > 0)
  claim (result.verdict is :diverge)
    == any pair in paired.all { disagrees(pair, a, b, noise, differences) }

  // The builds are said to agree exactly when every file that remains was captured, and matches its
  // twin.
  claim (result.verdict is :agree) == all_match(a, b, paired.all, noise, differences)

  left_out = paired.all.filter(pair => is_left_out(pair, a, b, noise))
  matching = paired.all.filter(pair => not is_left_out(pair, a, b, noise) and is_match(pair, a, b))
  unequal = differing(a, b, paired, noise)
  expected = unequal.filter(pair => is_expected(pair, a, b, noise, differences[pair]))
  disagreeing = unequal.filter(pair => not is_expected(pair, a, b, noise, differences[pair]))
  a_left = leftovers(a, noise, at => paired.has_a(at))
  b_left = leftovers(b, noise, at => paired.has_b(at))
  idle = noise.idle_rules(a, b)
  is_complete = a_left.is_all_set_aside()
    and b_left.is_all_set_aside()
    and not idle.any(rule => rule.effect is :only)
  verdict: Verdict = if not disagreeing.is_empty() {
    :diverge
  } else if matching.size + expected.size > 0 and is_complete {
    :agree
  } else {
    :inconclusive
  }

  // These steps spare the proof of the verdict a long search.
  prove every at in 0..a.sightings.size { paired.has_a(at) == paired.all.any(pair => pair.a == at) }
  prove every at in 0..b.sightings.size { paired.has_b(at) == paired.all.any(pair => pair.b == at) }
  prove a_left.is_all_set_aside()
    == (missed_nothing(a, noise)
      and every at, file in a.sightings { noise.leaves_out(file.path) or paired.has_a(at) })
  prove b_left.is_all_set_aside()
    == (missed_nothing(b, noise)
      and every at, file in b.sightings { noise.leaves_out(file.path) or paired.has_b(at) })
  prove disagreeing.is_empty()
    == every pair in paired.all { not disagrees(pair, a, b, noise, differences) }
  Findings { verdict, matching, disagreeing, left_out, expected, a: a_left, b: b_left, idle }
}

pub fn Findings.set_aside(self) -> SetAside {
  SetAside {
    left_out: @left_out.size,
    expected: @expected.size,
    unseen: @a.unseen.set_aside_count() + @b.unseen.set_aside_count(),
    unpaired: @a.unpaired.set_aside_count() + @b.unpaired.set_aside_count(),
    blind_spots: @a.blind_spots.set_aside_count() + @b.blind_spots.set_aside_count(),
  }
}

// A pair dates from its earlier file. So a step that comes before another in both builds does so
// here too, however far one build is ahead.
pub fn time_of(pair: Pair, a: Build, b: Build) -> Int {
  min(a.sightings[pair.a].time, b.sightings[pair.b].time)
}

fn is_match(pair: Pair, a: Build, b: Build) -> Bool {
  a.sightings[pair.a].digest() is some(digest) and b.sightings[pair.b].digest() == digest
}

fn is_left_out(pair: Pair, a: Build, b: Build, noise: Noise) -> Bool {
  noise.leaves_out(a.sightings[pair.a].path) and noise.leaves_out(b.sightings[pair.b].path)
}

fn is_expected(pair: Pair, a: Build, b: Build, noise: Noise, found: Difference) -> Bool {
  noise.expects(found, a.sightings[pair.a].path) and noise.expects(found, b.sightings[pair.b].path)
}

fn leftovers(one: Build, noise: Noise, is_paired: fn(Size) -> Bool) -> Leftovers {
  var unpaired = List<Sighting>()
  for at, file in one.sightings {
    // With this, the verdict's proof needn't search for it.
    invariant unpaired.all(each => noise.leaves_out(each.path)) == every earlier in 0..at {
      one.sightings[earlier].fate is :unseen(_)
        or is_paired(earlier)
        or noise.leaves_out(one.sightings[earlier].path)
    }

    if not file.is_unseen() and not is_paired(at) { unpaired.push(file) }
  }

  Leftovers {
    unseen: sifted(
      one.sightings.filter(file => file.is_unseen()),
      file => noise.leaves_out(file.path),
    ),
    unpaired: sifted(unpaired, file => noise.leaves_out(file.path)),
    blind_spots: sifted(one.blind_spots, spot => noise.sets_aside(spot)),
  }
}

fn Leftovers.is_all_set_aside(self) -> Bool {
  @blind_spots.remaining.is_empty()
    and @unseen.remaining.is_empty()
    and @unpaired.remaining.is_empty()
}

fn sifted<T: Copy>(take all: List<T>, is_set_aside: fn(T) -> Bool) -> Sifted<T> {
  remaining = all.filter(item => not is_set_aside(item))
  Sifted { all, remaining }
}

fn Sifted.set_aside_count(self) -> Int { @all.size - @remaining.size }
