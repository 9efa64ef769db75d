// Decides what wasn't compared, and whether the builds agree.
import ./build { Build, DatedSpot, Sighting }
import ./noise { Noise, Rule }
import ./pairs { Pair, Pairs }
import ./standings { Differences, Standings, are_both_left_out, disagrees, is_alike }

// `remaining` has the items that aren't set aside.
pub data Sifted<T> { all: List<T>, remaining: List<T> }

// What one build has that wasn't compared with anything.
pub data Leftovers {
  unseen: Sifted<Sighting>,
  unpaired: Sifted<Sighting>,
  blind_spots: Sifted<DatedSpot>,
}

pub table Verdict | exit_code: u8 {
  agree           | 0
  diverge         | 1
  inconclusive    | 3
}

// `idle` has the rules that match no file.
pub data Findings {
  verdict: Verdict,
  pairs: Standings,
  a: Leftovers,
  b: Leftovers,
  idle: List<Rule>,
}

// How much was set aside, in both builds together.
pub data SetAside {
  left_out: Int = 0,
  expected: Int = 0,
  unseen: Int = 0,
  unpaired: Int = 0,
  blind_spots: Int = 0,
}

spec fn missed_nothing(one: Build, noise: Noise) -> Bool {
  (every dated in one.blind_spots { noise.sets_aside(dated.spot) })
    and every file in one.sightings { file.fate is :captured(_) or noise.leaves_out(file.path) }
}

// What exit code 0 promises: some pair isn't left out, no pair disagrees, every file that isn't
// left out is in a pair, no blind spot remains, and each --only matches a file.
pub spec fn all_match(
  a: Build,
  b: Build,
  pairs: [Pair],
  noise: Noise,
  differences: Differences,
) -> Bool {
  opaque
  (any pair in pairs { not are_both_left_out(pair, a, b, noise) })
    and (every pair in pairs { not disagrees(pair, a, b, noise, differences) })
    and missed_nothing(a, noise)
    and missed_nothing(b, noise)
    and (every at, file in a.sightings {
      noise.leaves_out(file.path) or pairs.any(pair => pair.a == at)
    })
    and (every at, file in b.sightings {
      noise.leaves_out(file.path) or pairs.any(pair => pair.b == at)
    })
    and (every rule in noise.rules {
      rule.effect is not :only or rule.matches_a_file(a) or rule.matches_a_file(b)
    })
}

// Every file was captured and matches its twin, and none of those pairs is left out.
pub spec fn agree_in_full(a: Build, b: Build, pairs: [Pair], noise: Noise) -> Bool {
  opaque
  (every pair in pairs {
    is_alike(pair, a, b) and not are_both_left_out(pair, a, b, noise)
  })
    and a.blind_spots.is_empty()
    and b.blind_spots.is_empty()
    and (every at, file in a.sightings {
      file.fate is :captured(_) and pairs.any(pair => pair.a == at)
    })
    and (every at, file in b.sightings {
      file.fate is :captured(_) and pairs.any(pair => pair.b == at)
    })
}

spec fn counts_match(left: Leftovers, one: Build, noise: Noise) -> Bool {
  left.unseen.set_aside_count()
      == one.sightings.count(file => file.fate is :unseen(_) and noise.leaves_out(file.path))
    and left.unpaired.set_aside_count()
      == left.unpaired.all.count(file => noise.leaves_out(file.path))
    and left.blind_spots.set_aside_count()
      == one.blind_spots.count(dated => noise.sets_aside(dated.spot))
}

pub fn judge(
  a: Build,
  b: Build,
  paired: Pairs,
  noise: Noise,
  differences: Differences,
) -> Findings {
  require paired.all.all(pair => pair.a < a.sightings.size and pair.b < b.sightings.size)

  claim identical(result.pairs, Standings.of(a, b, paired, noise, differences))

  // Every unseen file is listed.
  claim every file in a.sightings {
    if file.fate is :unseen(_) { result.a.unseen.all.has(file) }
  }

  claim every file in b.sightings {
    if file.fate is :unseen(_) { result.b.unseen.all.has(file) }
  }

  // A capture that's in no pair is listed too, unless it's left out.
  claim every at, file in a.sightings {
    if file.fate is :captured(_) and not paired.all.any(pair => pair.a == at) {
      result.a.unpaired.all.has(file)
        and result.a.unpaired.remaining.has(file) != noise.leaves_out(file.path)
    }
  }

  claim every at, file in b.sightings {
    if file.fate is :captured(_) and not paired.all.any(pair => pair.b == at) {
      result.b.unpaired.all.has(file)
        and result.b.unpaired.remaining.has(file) != noise.leaves_out(file.path)
    }
  }

  claim if result.pairs.disagreeing.first() is some(first) {
    paired.all.has(first)
      and standings.is_first_to_disagree(first, a, b, paired.all, noise, differences)
  }

  claim (result.verdict is :diverge) == (result.pairs.disagreeing.size > 0)
  claim (result.verdict is :diverge)
    == any pair in paired.all { disagrees(pair, a, b, noise, differences) }

  // The builds are said to agree exactly when every file that remains was captured, and matches its
  // twin.
  claim (result.verdict is :agree) == all_match(a, b, paired.all, noise, differences)
  claim if result.verdict is :agree {
    (result.set_aside() == SetAside {}) == agree_in_full(a, b, paired.all, noise)
  }

  // All else that's set aside is counted too.
  claim counts_match(result.a, a, noise) and counts_match(result.b, b, noise)

  sorted = Standings.of(a, b, paired, noise, differences)
  a_left = leftovers(a, noise, at => paired.has_a(at))
  b_left = leftovers(b, noise, at => paired.has_b(at))
  idle = noise.idle_rules(a, b)
  is_complete = a_left.is_all_set_aside()
    and b_left.is_all_set_aside()
    and not idle.any(rule => rule.effect is :only)
  verdict: Verdict = if not sorted.disagreeing.is_empty() {
    :diverge
  } else if sorted.has_agreement() and is_complete {
    :agree
  } else {
    :inconclusive
  }

  // These steps spare the proof of the verdict a long search.
  prove every at in 0..a.sightings.size { paired.has_a(at) == paired.all.any(pair => pair.a == at) }
  prove every at in 0..b.sightings.size { paired.has_b(at) == paired.all.any(pair => pair.b == at) }
  prove a_left.is_all_set_aside()
    == (missed_nothing(a, noise)
      and every at, file in a.sightings { noise.leaves_out(file.path) or paired.has_a(at) })
  prove b_left.is_all_set_aside()
    == (missed_nothing(b, noise)
      and every at, file in b.sightings { noise.leaves_out(file.path) or paired.has_b(at) })
  prove idle.any(rule => rule.effect is :only) != every rule in noise.rules {
    rule.effect is not :only or rule.matches_a_file(a) or rule.matches_a_file(b)
  }

  Findings { verdict, pairs: sorted, a: a_left, b: b_left, idle }
}

pub fn Findings.set_aside(self) -> SetAside {
  SetAside {
    left_out: @pairs.left_out.size,
    expected: @pairs.expected.size,
    unseen: @a.unseen.set_aside_count() + @b.unseen.set_aside_count(),
    unpaired: @a.unpaired.set_aside_count() + @b.unpaired.set_aside_count(),
    blind_spots: @a.blind_spots.set_aside_count() + @b.blind_spots.set_aside_count(),
  }
}

fn leftovers(one: Build, noise: Noise, is_paired: pure fn(Size) -> Bool) -> Leftovers {
  claim every file in one.sightings {
    if file.fate is :unseen(_) { result.unseen.all.has(file) }
  }

  claim every at, file in one.sightings {
    if file.fate is :captured(_) and not is_paired(at) {
      result.unpaired.all.has(file)
        and result.unpaired.remaining.has(file) != noise.leaves_out(file.path)
    }
  }

  claim counts_match(result, one, noise)
  claim result.unseen.all.is_empty() == every file in one.sightings { file.fate is :captured(_) }
  claim result.unpaired.all.is_empty()
    == every at, file in one.sightings { file.fate is :unseen(_) or is_paired(at) }
  claim result.blind_spots.all == one.blind_spots
  claim result.is_all_set_aside()
    == (missed_nothing(one, noise)
      and every at, file in one.sightings { noise.leaves_out(file.path) or is_paired(at) })

  var unpaired = List<Sighting>()
  for at, file in one.sightings {
    // With this, the verdict's proof needn't search for it.
    invariant unpaired.all(each => noise.leaves_out(each.path)) == every earlier in 0..at {
      one.sightings[earlier].fate is :unseen(_)
        or is_paired(earlier)
        or noise.leaves_out(one.sightings[earlier].path)
    }

    invariant unpaired.is_empty() == every earlier in 0..at {
      one.sightings[earlier].fate is :unseen(_) or is_paired(earlier)
    }

    if not file.is_unseen() and not is_paired(at) { unpaired.push(file) }
  }

  Leftovers {
    unseen: sifted(
      one.sightings.filter(file => file.is_unseen()),
      file => noise.leaves_out(file.path),
    ),
    unpaired: sifted(unpaired, file => noise.leaves_out(file.path)),
    blind_spots: sifted(one.blind_spots, dated => noise.sets_aside(dated.spot)),
  }
}

fn Leftovers.is_all_set_aside(self) -> Bool {
  @blind_spots.remaining.is_empty()
    and @unseen.remaining.is_empty()
    and @unpaired.remaining.is_empty()
}

fn sifted<T: Copy>(take all: List<T>, is_set_aside: fn(T) -> Bool) -> Sifted<T> {
  remaining = all.filter(item => not is_set_aside(item))
  Sifted { all, remaining }
}

fn Sifted.set_aside_count(self) -> Int { @all.size - @remaining.size }
