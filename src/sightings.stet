// One build's sightings by number, and which of them the journal hasn't been given yet.
import ./build { Fate, Sighting }

// A sighting that's dropped becomes none, so that the others keep their numbers.
pub type Sightings { pub readonly all: List<Sighting?> = [], unsaved: Set<Size> = Set() }
  // Whatever is added or changed is unsaved, until it's taken.
  claim every method except [take_unsaved] {
    old @all.size <= @all.size
      and (every number in old @unsaved { @unsaved.has(number) })
      and every number in 0..@all.size {
        @unsaved.has(number) or @all.get(number) == (old @all).get(number)
      }
  }

pub fn Sightings.new() -> Sightings { Sightings {} }

// Returns the sightings that have changed since the last call, with their numbers.
pub fn Sightings.take_unsaved(edit self) -> List<(Size, Sighting?)> {
  claim @all == old @all
  claim every number in old @unsaved { result.any(entry => entry.0 == number) }
  claim every (number, sighting) in result { number < @all.size and @all[number] == sighting }

  replace(edit @unsaved, Set()).keys().map(number => (number, @all[number]))
}

pub fn Sightings.at(self, number: Size) -> read Sighting {
  @all[number] else panic("a regular file's versions have their sightings")
}

// Returns its number.
pub fn Sightings.add(edit self, take sighting: Sighting) -> Size {
  number = @all.size
  @all.push(sighting)
  @unsaved.add(number)
  number
}

pub fn Sightings.drop(edit self, number: Size) {
  @all[number] = none
  @unsaved.add(number)
}

pub fn Sightings.set_path(edit self, number: Size, path: Str, named_at: Int) {
  if edit @all[number] is some(sighting) {
    sighting.path = path
    sighting.named_at = named_at
    sighting.is_moved_out = false
  }

  @unsaved.add(number)
}

pub fn Sightings.set_moved_out(edit self, number: Size) {
  if edit @all[number] is some(sighting) { sighting.is_moved_out = true }
  @unsaved.add(number)
}

pub fn Sightings.set_by_name(edit self, number: Size) {
  if edit @all[number] is some(sighting) { sighting.is_by_name = true }
  @unsaved.add(number)
}

pub fn Sightings.set_time(edit self, number: Size, time: Int) {
  if edit @all[number] is some(sighting) { sighting.time = time }
  @unsaved.add(number)
}

pub fn Sightings.set_fate(edit self, number: Size, fate: Fate) {
  if edit @all[number] is some(sighting) { sighting.fate = fate }
  @unsaved.add(number)
}

pub fn Sightings.set_may_be_touch(edit self, number: Size, may_be_touch: Bool) {
  if edit @all[number] is some(sighting) { sighting.may_be_touch = may_be_touch }
  @unsaved.add(number)
}
