// A build's journal: a line of JSON for each thing that the watcher learned, so that a report can
// be made later, even if the watcher was killed.
import json { Json }
import ./build { BlindSpot, Build, Origin, Sighting }

// Sightings are numbered from 0, and a later entry for one replaces the earlier. One that turned
// out to be no regular file is replaced by none. A blind spot comes before the sightings of the
// files that were found with it.
pub type Entry = began(Origin) | sighting(Size, Sighting?) | blind_spot(BlindSpot) | finished

pub Entry is Json { is_saved = true }

pub data BadLine { number: Int }

pub fn encode(entries: [Entry]) -> Text { entries.map(entry => "{json.encode(entry)}\n").join("") }

pub fn decode(journal: [u8]) -> Build {
  var entries = journal.split('\n').map(line => json.try_decode<Entry>(try line.utf8()))
  _ = entries.pop()  // What follows the last LF is empty, or was torn by a crash.
  [some(:began(origin)), ..] = entries else fail BadLine { number: 1 }

  var sightings = List<Sighting?>(), blind_spots = List<BlindSpot>(), is_finished = false
  var named_before = Map<Text, Int>(), last_named = -1
  for index, entry in entries[1..] {
    if entry is some(:sighting(_, some(file))) { last_named = max(last_named, file.named_at) }
    if entry is some(:blind_spot(spot)) { named_before[spot.folder()] = last_named }
    match entry {
      some(:sighting(id, sighting)) if id < sightings.size => sightings[id] = sighting
      some(:sighting(id, sighting)) if id == sightings.size => sightings.push(sighting)
      some(:blind_spot(spot)) => blind_spots.push(spot)
      some(:finished) => is_finished = true
      else => fail BadLine { number: index + 2 }
    }
  }

  if not is_finished { blind_spots.push(:cut_short) }
  Build {
    origin,
    sightings: sightings.filter_map(each => each),
    blind_spots: Set.of(blind_spots).keys(),
    named_before,
  }
}
