// A build's journal: a line of JSON for each thing that the watcher learned, so that a report can
// be made later, even if the watcher was killed.
import json { Json }
import ./build { BlindSpot, Build, DatedSpot, Origin, Sighting }

// Sightings are numbered from 0, and a later entry for one replaces the earlier. One that turned
// out to be no regular file is replaced by none. A blind spot comes before the sightings of the
// files that were found with it.
pub type Entry = began(Origin) | sighting(Size, Sighting?) | blind_spot(BlindSpot) | finished

pub Entry is Json { is_saved = true }

pub data BadLine { number: Int }

pub fn encode(entries: [Entry]) -> Text { entries.map(entry => "{json.encode(entry)}\n").join("") }

pub fn decode(journal: [u8]) -> Build {
  var entries = journal.split('\n').map(line => json.try_decode<Entry>(try line.utf8()))
  _ = entries.pop()  // What follows the last LF is empty, or was torn by a crash.
  [some(:began(origin)), ..] = entries else fail BadLine { number: 1 }

  var sightings = List<Sighting?>(), is_finished = false
  var last_named_at: Int? = none
  var blind_spots = Map<BlindSpot, DatedSpot>()  // One that comes again takes its later date.
  for index, entry in entries[1..] {
    if entry is some(:sighting(_, some(file))) {
      last_named_at = max(last_named_at else file.named_at, file.named_at)
    }

    match entry {
      some(:sighting(id, sighting)) if id < sightings.size => sightings[id] = sighting
      some(:sighting(id, sighting)) if id == sightings.size => sightings.push(sighting)
      some(:blind_spot(spot)) => blind_spots[spot] = DatedSpot { spot, last_named_at }
      some(:finished) => is_finished = true
      else => fail BadLine { number: index + 2 }
    }
  }

  if not is_finished {
    blind_spots[:cut_short] = DatedSpot { spot: :cut_short, last_named_at }
  }

  Build { origin, sightings: sightings.filter_map(each => each), blind_spots: blind_spots.values() }
}
