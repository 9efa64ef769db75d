// A set of pairs in which nothing is used twice, whatever the code that proposes them does.

pub table Basis | text: Str {
  name          | "their names"
  contents      | "their contents"
  order         | "their order alone, so this is a guess"
}

// `a` is a position in a list of the first build's, and `b` in one of the second's.
pub data Pair { a: Size, b: Size, basis: Basis }

pub type Pairs { pub readonly all: List<Pair>, used_a: Set<Size>, used_b: Set<Size> }
  claim every i in 0..@all.size {
    every j in 0..i { @all[i].a != @all[j].a and @all[i].b != @all[j].b }
  }
  claim every pair in @all { @used_a.has(pair.a) and @used_b.has(pair.b) }
  claim every a in @used_a { @all.any(pair => pair.a == a) }
  claim every b in @used_b { @all.any(pair => pair.b == b) }

pub fn Pairs.new() -> Pairs { Pairs { all: [], used_a: Set(), used_b: Set() } }
pub fn Pairs.has_a(self, a: Size) -> Bool { @used_a.has(a) }
pub fn Pairs.has_b(self, b: Size) -> Bool { @used_b.has(b) }

// Adds the pair unless either of its halves is taken, so offer the surest pairs first.
pub fn Pairs.offer(edit self, pair: Pair) {
  claim @all == if old (@has_a(pair.a) or @has_b(pair.b)) { old @all } else { old @all + [pair] }

  if @has_a(pair.a) or @has_b(pair.b) { return }
  @all.push(pair)
  @used_a.add(pair.a)
  @used_b.add(pair.b)
}
