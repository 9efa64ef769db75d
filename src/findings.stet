// Decides what matches, what disagrees first, and what can't be told.
import ./build { Build, Sighting }
import ./pairs { Pair, Pairs }

// What one build has that wasn't compared with anything.
pub data Leftovers { unseen: List<Sighting>, unpaired: List<Sighting> }

pub table Verdict | exit_code: u8 {
  agree           | 0
  diverge         | 1
  inconclusive    | 3
}

// `disagreeing` has the earliest pair first.
pub data Findings {
  verdict: Verdict,
  matching: List<Pair>,
  disagreeing: List<Pair>,
  a: Leftovers,
  b: Leftovers,
}

pub spec fn is_alike(pair: Pair, a: Build, b: Build) -> Bool {
  a.sightings.get(pair.a)?.fate is some(:captured(x))
    and b.sightings.get(pair.b)?.fate is some(:captured(y))
    and x.digest == y.digest
}

spec fn first_close(pair: Pair, a: Build, b: Build) -> Int {
  min(a.sightings.get(pair.a)?.time else 0, b.sightings.get(pair.b)?.time else 0)
}

// The pair disagrees, and none of the pairs that disagree is earlier.
pub spec fn is_first_to_disagree(pair: Pair, a: Build, b: Build, pairs: [Pair]) -> Bool {
  not is_alike(pair, a, b) and every other in pairs {
    is_alike(other, a, b) or first_close(pair, a, b) <= first_close(other, a, b)
  }
}

spec fn missed_nothing(one: Build) -> Bool {
  one.blind_spots.is_empty() and every file in one.sightings { file.fate is :captured(_) }
}

// What exit code 0 promises: there are pairs, they all match, and they leave nothing out.
pub spec fn all_match(a: Build, b: Build, pairs: [Pair]) -> Bool {
  pairs.size > 0
    and (every pair in pairs { is_alike(pair, a, b) })
    and missed_nothing(a)
    and missed_nothing(b)
    and (every at in 0..a.sightings.size { pairs.any(pair => pair.a == at) })
    and (every at in 0..b.sightings.size { pairs.any(pair => pair.b == at) })
}

pub fn judge(a: Build, b: Build, paired: Pairs) -> Findings {
  require paired.all.all(pair => pair.a < a.sightings.size and pair.b < b.sightings.size)

  // Every unseen file is listed, and none is counted as matching.
  claim every file in a.sightings {
    if file.fate is :unseen(_) { result.a.unseen.has(file) }
  }

  claim every file in b.sightings {
    if file.fate is :unseen(_) { result.b.unseen.has(file) }
  }

  claim every pair in result.matching { is_alike(pair, a, b) }

  // A capture that's in no pair is listed too.
  claim every at, file in a.sightings {
    if file.fate is :captured(_) and not paired.all.any(pair => pair.a == at) {
      result.a.unpaired.has(file)
    }
  }

  claim every at, file in b.sightings {
    if file.fate is :captured(_) and not paired.all.any(pair => pair.b == at) {
      result.b.unpaired.has(file)
    }
  }

  // Each pair is counted once.
  claim is_permutation(result.matching + result.disagreeing, paired.all)

  // The first pair does disagree, and none that disagrees is earlier.
  claim every pair in result.disagreeing {
    not is_alike(pair, a, b) and first_close(result.disagreeing[0], a, b) <= first_close(pair, a, b)
  }

  claim if result.disagreeing.first() is some(first) {
    paired.all.has(first) and is_first_to_disagree(first, a, b, paired.all)
  }

  claim (result.verdict is :diverge) == (result.disagreeing.size > 0)
  claim (result.verdict is :diverge) == any pair in paired.all { not is_alike(pair, a, b) }

  // The builds are said to agree exactly when every file was captured, and matches its twin.
  claim (result.verdict is :agree) == all_match(a, b, paired.all)

  matching = paired.all.filter(pair => is_match(pair, a, b))
  disagreeing =
    paired.all.filter(pair => not is_match(pair, a, b)).sorted_by(pair => time_of(pair, a, b))
  a_left = leftovers(a, at => paired.has_a(at))
  b_left = leftovers(b, at => paired.has_b(at))
  verdict: Verdict = if not disagreeing.is_empty() {
    :diverge
  } else if not matching.is_empty() and is_all_compared(a, a_left) and is_all_compared(b, b_left) {
    :agree
  } else {
    :inconclusive
  }

  // These steps spare the proof of the verdict a long search.
  prove every at in 0..a.sightings.size { paired.has_a(at) == paired.all.any(pair => pair.a == at) }
  prove every at in 0..b.sightings.size { paired.has_b(at) == paired.all.any(pair => pair.b == at) }
  prove is_all_compared(a, a_left)
    == (missed_nothing(a) and every at in 0..a.sightings.size { paired.has_a(at) })
  prove is_all_compared(b, b_left)
    == (missed_nothing(b) and every at in 0..b.sightings.size { paired.has_b(at) })
  prove disagreeing.is_empty() == every pair in paired.all { is_alike(pair, a, b) }
  prove if disagreeing.is_empty() { matching.size == paired.all.size }
  Findings { verdict, matching, disagreeing, a: a_left, b: b_left }
}

// A pair dates from its earlier file. So a step that comes before another in both builds does so
// here too, however far one build is ahead.
pub fn time_of(pair: Pair, a: Build, b: Build) -> Int {
  min(a.sightings[pair.a].time, b.sightings[pair.b].time)
}

fn is_match(pair: Pair, a: Build, b: Build) -> Bool {
  a.sightings[pair.a].digest() is some(digest) and b.sightings[pair.b].digest() == digest
}

fn leftovers(one: Build, is_paired: fn(Size) -> Bool) -> Leftovers {
  var unpaired = List<Sighting>()
  for at, file in one.sightings {
    // With this, the verdict's proof needn't search for it.
    invariant unpaired.is_empty() == every earlier in 0..at {
      one.sightings[earlier].fate is :unseen(_) or is_paired(earlier)
    }

    if not file.is_unseen() and not is_paired(at) { unpaired.push(file) }
  }

  Leftovers { unseen: one.sightings.filter(file => file.is_unseen()), unpaired }
}

fn is_all_compared(one: Build, left: Leftovers) -> Bool {
  one.blind_spots.is_empty() and left.unseen.is_empty() and left.unpaired.is_empty()
}
