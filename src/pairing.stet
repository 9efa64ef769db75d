// Pairs the captures of two builds, in three steps. `matcher` finds each file's twin, `twins` lines
// up their versions, and `mispairs` picks the pairs to give up because something was hidden.
import system
import ./build { Build, Capture, Side }
import ./cover { Cover }
import ./likeness { Profile }
import ./matcher
import ./mispairs
import ./names { SharedWords }
import ./pairs { Pair, Pairs }
import ./pieces { Clues }
import ./twins { Twins }

pub fn clues_of(a: Build, b: Build) -> Clues {
  words = shared_words(a, b)
  temporary = (paths_of(a) + paths_of(b)).flat_map(path => words.temporary_names(path))
  Clues {
    watched_at: a.origin.watched_at,
    known_folders: (a.origin.folders + b.origin.folders).map(
      folder => system.raw_name_bytes(folder)
    ),
    temporary_names: Set.of(temporary.map(name => copy name.bytes)),
  }
}

spec fn is_of_captures(pair: Pair, a: Build, b: Build) -> Bool {
  a.sightings.get(pair.a)?.fate is some(:captured(_))
    and b.sightings.get(pair.b)?.fate is some(:captured(_))
}

// `profile_of` is only called for temporary files that digests alone can't pair.
pub fn pair_up<E>(a: Build, b: Build, profile_of: fn(Side, Capture) -> Profile fails E) -> Pairs {
  // A pair is of two captures, one from each build.
  claim if succeeds {
    every pair in result.all { is_of_captures(pair, a, b) }
  }

  words = shared_words(a, b)
  a_cover = Cover.of(a, words)
  b_cover = Cover.of(b, words)
  files = matcher.find_twins(a, a_cover, b, b_cover, words, profile_of)

  var lined_up = Pairs()
  for file in files { file.line_up(a, b, edit lined_up) }
  give_up(mispairs.among(lined_up.all, a, a_cover, b, b_cover), lined_up, files, a, b)
}

// Returns the other pairs. A file that loses one has its equal versions paired instead.
fn give_up(mispaired: Set<Pair>, lined_up: Pairs, files: [Twins], a: Build, b: Build) -> Pairs {
  claim every pair in result.all { is_of_captures(pair, a, b) }

  var kept = Pairs()
  for pair in lined_up.all {
    if not mispaired.has(pair) { twins.offer_captures(pair, a, b, edit kept) }
  }

  for file in files {
    if file.a.any(at => lined_up.has_a(at) and not kept.has_a(at)) {
      file.pair_equal_leftovers(a, b, edit kept)
    }
  }

  kept
}

fn paths_of(one: Build) -> List<Text> { one.sightings.map(sighting => sighting.path) }
fn shared_words(a: Build, b: Build) -> SharedWords { SharedWords(paths_of(a), paths_of(b)) }
