// What the watcher saw of one build.
import json { Json }

pub table Side | label: Str {
  a            | "A"
  b            | "B"
}

// A copy in the store. `digest` is the SHA-256 of its bytes, in hex.
pub data Capture { number: Size, digest: Text }

const digest_of_nothing = "e3b0c44298fc1c149afbf4c8996fb92427ae41e4649b934ca495991b7852b855"

pub fn Capture.is_empty(self) -> Bool { @digest == digest_of_nothing }

pub table Miss | text: Str {
  vanished     | "it vanished before it could be copied"
  overwritten  | "it was written again before it could be copied"
  not_closed   | "it wasn't seen to close"
  unreadable   | "it couldn't be read"
  events_lost  | "the kernel dropped events before it was copied"
  stopped      | "the watch ended before it was copied"
}

pub type Fate = captured(Capture) | unseen(Miss)

// One version of one file. Its times are in microseconds since the watch of both builds began.
pub data Sighting is Json {
  // The last name that the file had, below the work folder.
  path: Text,
  // When this version closed.
  time: Int,
  fate: Fate,
  // It may be no version at all, since setting the file's time would have looked the same.
  may_be_touch: Bool = false,
  // When the file got its path.
  named_at: Int = 0,
  // The file left that path for somewhere that wasn't watched.
  is_moved_out: Bool = false,
  // The bytes were seen to change with no close, as in a truncation by name.
  is_by_name: Bool = false,
}

pub fn Sighting.digest(self) -> Str? {
  if @fate is :captured(capture) { capture.digest } else { none }
}

pub fn Sighting.is_unseen(self) -> Bool { @fate is :unseen(_) }

// It's listed as unseen, though there may have been nothing to see.
pub fn Sighting.is_in_doubt(self) -> Bool { @may_be_touch and @is_unseen() }

// A way in which files may have come and gone without even their names being seen.
pub type BlindSpot =
  | late_folder(Text)
  | unwatched_folder(path: Text, reason: Text)
  | events_lost
  | work_folder_gone
  | cut_short
  | swapped_names(Text, Text)

pub BlindSpot is Json

// Returns the folder below which files may have been missed, which is "" for the work folder.
pub fn BlindSpot.folder(self) -> Str {
  match self {
    :late_folder(path) | :unwatched_folder(path, _) => path
    :events_lost | :work_folder_gone | :cut_short | :swapped_names(_, _) => ""
  }
}

// The journal gives a blind spot no time, so it's dated by the files that were recorded before it.
// `last_named_at` is their latest `named_at`, or none if there were none.
pub data DatedSpot { spot: BlindSpot, last_named_at: Int? }

// `folders` has each known spelling of the work folder, beginning with its real path.
pub data Origin is Json { folders: List<Text>, watched_at: Moment }
  where folders.size > 0 and folders.all(folder => folder.starts_with("/"))

pub data Build { origin: Origin, sightings: List<Sighting> = [], blind_spots: List<DatedSpot> = [] }
