// Finds which files are most alike, where names say nothing and a parallel build has shuffled them.
import xxh
import ./names
import ./pieces { Clues }

// Hashes of a file without its dates and paths: one of the whole, and one of each distinct word.
pub data Profile { fingerprint: u64, words: List<u64> }

// Shorter words turn up by chance in any binary file.
const min_word_size = 4

pub fn Profile.of(file: [u8], clues: Clues) -> Profile {
  var whole = xxh.Xxh64.new(), words = Set<u64>()
  for piece in clues.cut(file) {
    if piece.kind is not :plain { continue }
    var rest = piece.of(file)
    whole.add(rest)
    while rest.find_in(names.word_bytes) is some(from) {
      to = rest.skip(from, names.word_bytes)
      if to - from >= min_word_size { words.add(xxh.xxh64(rest[from..to])) }
      rest = rest[to..]
    }
  }

  Profile { fingerprint: whole.digest(), words: words.keys() }
}

// A match is strong if most of each file's rare words are in the other, and one of them has a
// common word too. A file that's the only one of its sort has none, and its boilerplate looks rare.
pub data Match { a: Size, b: Size, is_strong: Bool }

// Returns the files that have more rare words in common with each other than with any other file. A
// word is rare if just one file of its build has it, as with the name of a source file.
pub fn best_matches(a: [Profile], b: [Profile]) -> List<Match> {
  a_owners = sole_owners(a)
  b_owners = sole_owners(b)
  var votes = Map<(Size, Size), Int>()
  for word, i in a_owners {
    if b_owners.get(word) is some(j) { votes.increment((i, j)) }
  }

  var a_tallies = tallies(a.size, a_owners), b_tallies = tallies(b.size, b_owners)
  for (i, j), count in votes {
    a_tallies[i].consider(j, count)
    b_tallies[j].consider(i, count)
  }

  var matches = List<Match>()
  for i, tally in a_tallies {
    if tally.leader is some(j) and b_tallies[j].leader == i {
      other = b_tallies[j]
      has_common_word = tally.rare_words < a[i].words.size or other.rare_words < b[j].words.size
      is_strong = has_common_word and tally.is_strong() and other.is_strong()
      matches.push(Match { a: i, b: j, is_strong })
    }
  }

  matches
}

// Maps each rare word to the file that has it.
fn sole_owners(profiles: [Profile]) -> Map<u64, Size> {
  var owners = Map<u64, Size>(), common = Set<u64>()
  for index, profile in profiles {
    for word in profile.words {
      if owners.has(word) { common.add(word) } else { owners[word] = index }
    }
  }

  owners.retain((word, _) => not common.has(word))
  owners
}

// Which file of the other build shares the most of one file's rare words. A tie has no leader.
type Tally { rare_words: Int = 0, leader: Size? = none, votes: Int = 0 }

fn tallies(file_count: Size, owners: Map<u64, Size>) -> List<Tally> {
  var all = List.filled(file_count, Tally {})
  for _, owner in owners { all[owner].rare_words += 1 }
  all
}

fn Tally.consider(edit self, candidate: Size, votes: Int) {
  if votes < @votes { return }
  @leader = if votes > @votes { candidate } else { none }
  @votes = votes
}

fn Tally.is_strong(self) -> Bool { @votes > @rare_words / 2 }
