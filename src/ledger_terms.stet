// The terms of the ledger's claims.
part of ledger

// It's none if there's no such version, or it has been dropped.
spec fn fate_at(all: [Sighting?], number: Int) -> Fate? {
  if 0 <= number < all.size and all[number] is some(sighting) { sighting.fate } else { none }
}

// The number of a file's version, counting back from the latest, or -1 if it has too few.
spec fn from_end(file: File, back: Int) -> Int {
  if 0 <= back < file.versions.size { file.versions[file.versions.size - 1 - back] } else { -1 }
}

spec fn is_pending(phase: Phase) -> Bool { phase is :appeared | :writing | :closed }

// The version is unseen, and its bytes may still be in the file.
spec fn is_open(fate: Fate?) -> Bool { fate is some(:unseen(miss)) and miss is not :overwritten }

spec fn is_empty_capture(fate: Fate?) -> Bool {
  fate is some(:captured(capture)) and capture.is_empty()
}

spec fn is_consistent(file: File, all: [Sighting?]) -> Bool {
  latest = fate_at(all, from_end(file, 0))
  (not is_pending(file.phase) or is_open(latest))
    and (not file.has_placeholder
      or (is_open(latest) and is_empty_capture(fate_at(all, from_end(file, 1)))))
}

// No capture is made or changed, and what's unseen stays unseen.
spec fn keeps_fate(before: Fate?, after: Fate?) -> Bool {
  match before {
    some(:captured(_) | :unseen(:overwritten)) => after == before
    some(:unseen(_)) => after is some(:unseen(_))
    none => after is not some(:captured(_))
  }
}

spec fn keeps_fates(before: [Sighting?], after: [Sighting?]) -> Bool {
  keeps_fates_but(before, after, -1, -1)
}

// Every version keeps its fate, apart from the two with these numbers, which may be the same.
spec fn keeps_fates_but(before: [Sighting?], after: [Sighting?], one: Int, other: Int) -> Bool {
  before.size <= after.size and every number in 0..after.size {
    number == one or number == other or keeps_fate(fate_at(before, number), fate_at(after, number))
  }
}

// The file's latest version was dropped, and the capture of no bytes before it took its place.
spec fn fills_placeholder(file: File, before: [Sighting?], after: [Sighting?]) -> Bool {
  is_open(fate_at(before, from_end(file, 0)))
    and is_empty_capture(fate_at(before, from_end(file, 1)))
    and fate_at(after, from_end(file, 0)) is none
    and keeps_fates_but(before, after, from_end(file, 0), from_end(file, 1))
}

// The same, and that version is now unseen.
spec fn reopens_placeholder(file: File, before: [Sighting?], after: [Sighting?]) -> Bool {
  fills_placeholder(file, before, after) and is_open(fate_at(after, from_end(file, 1)))
}

spec fn keeps_revisions(before: [File], after: [File]) -> Bool {
  before.size <= after.size
    and every id in 0..before.size { before[id].revision <= after[id].revision }
}

spec fn awaits_fresh_copy(id: Int, before: [File], after: [File], all: [Sighting?]) -> Bool {
  file = after.get(id) else return false
  was = before.get(id) else return is_open(fate_at(all, from_end(file, 0)))
  was.phase is :irregular
    or (is_open(fate_at(all, from_end(file, 0))) and file.revision > was.revision)
}

// `new_number` is the first that no version had before.
spec fn begins_version_if_due(id: Int, before: [File], after: [File], new_number: Int) -> Bool {
  was = before.get(id) else return false
  file = after.get(id) else return false
  was.phase is :irregular
    or (file.phase is :writing
      and (not was.is_complete or was.phase is :writing or from_end(file, 0) == new_number))
}

// A close after a write ends a version, and puts it beyond doubt.
spec fn ends_version_if_due(id: Int, before: [File], after: [File], all: [Sighting?]) -> Bool {
  was = before.get(id) else return false
  file = after.get(id) else return false
  was.phase is not :writing
    or (file.phase is :closed
      and file.is_complete
      and all.get(from_end(file, 0)) is some(some(sighting))
      and not sighting.may_be_touch)
}
