// Pairs the captures of two files that are twins. `versions` proposes how they line up, and this
// module keeps a truncation from shifting them.
import ./build { Build, Sighting }
import ./pairs { Basis, Pair, Pairs }
import ./versions

// The versions of two files that are paired, as positions in each build's list.
pub data Twins { a: List<Size>, b: List<Size>, basis: Basis }

// A change by name, such as a truncation, isn't closed. So a write that follows at once makes one
// version with it, and one build may have a version fewer than the other. Where that may be so, the
// file is lined up without its passing changes, and those only pair with their equals.
pub fn Twins.line_up(self, a: Build, b: Build, edit captures: Pairs) {
  in_a = sightings_at(@a, a)
  in_b = sightings_at(@b, b)
  proposed = versions.propose(in_a, in_b)
  if proposed.any(((i, j)) => may_be_merged(in_a, i, in_b[j]) or may_be_merged(in_b, j, in_a[i])) {
    rest = Twins { a: lasting(@a, in_a), b: lasting(@b, in_b), basis: @basis }
    realigned = versions.propose(sightings_at(rest.a, a), sightings_at(rest.b, b))
    rest.offer_all(realigned, a, b, edit captures)
    @pair_equal_leftovers(a, b, edit captures)
  } else {
    @offer_all(proposed, a, b, edit captures)
  }
}

fn sightings_at(positions: [Size], one: Build) -> List<Sighting> {
  positions.map(at => one.sightings[at])
}

// Whether the version at `at` is a passing change, and `other` may be that change and then a write.
fn may_be_merged(file: [Sighting], at: Size, other: Sighting) -> Bool {
  is_passing_change(file, at)
    and not other.is_by_name
    and not other.is_in_doubt()
    and other.digest() != file[at].digest()
}

// It's a change by name, and isn't what the file ended up with.
fn is_passing_change(file: [Sighting], at: Size) -> Bool {
  file[at].is_by_name and file[at + 1..].any(later => not later.is_in_doubt())
}

// Leaves out the passing changes.
fn lasting(positions: [Size], file: [Sighting]) -> List<Size> {
  var kept = List<Size>()
  for at, position in positions {
    if not is_passing_change(file, at) { kept.push(position) }
  }

  kept
}

// `proposed` has places among each file's own versions.
fn Twins.offer_all(self, proposed: [(Size, Size)], a: Build, b: Build, edit captures: Pairs) {
  for (i, j) in proposed {
    offer_captures(Pair { a: @a[i], b: @b[j], basis: @basis }, a, b, edit captures)
  }
}

// With as many versions in each build, only those in the same place are paired. Otherwise builds
// that made them in another order would agree.
pub fn Twins.pair_equal_leftovers(self, a: Build, b: Build, edit captures: Pairs) {
  goes_by_place = @a.size == @b.size
  var waiting = Map<(Text, Size), List<Size>>()
  for place, at in reverse @b {
    digest = b.sightings[at].digest() else continue
    if captures.has_b(at) { continue }
    waiting.get_or_insert((digest, if goes_by_place { place } else { 0 }), []).push(at)
  }

  for place, at in @a {
    digest = a.sightings[at].digest() else continue
    if captures.has_a(at) { continue }
    edit equals = waiting.get((digest, if goes_by_place { place } else { 0 })) else continue
    if equals.pop() is some(twin) {
      offer_captures(Pair { a: at, b: twin, basis: @basis }, a, b, edit captures)
    }
  }
}

// Offers the pair unless one of its versions is unseen.
pub fn offer_captures(pair: Pair, a: Build, b: Build, edit captures: Pairs) {
  if not a.sightings[pair.a].is_unseen() and not b.sightings[pair.b].is_unseen() {
    captures.offer(pair)
  }
}
