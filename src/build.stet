// What the watcher saw of one build.
import json { Json }

pub table Side | label: Str {
  a            | "A"
  b            | "B"
}

// A copy in the store. `digest` is the SHA-256 of its bytes, in hex.
pub data Capture { number: Size, digest: Text }

const digest_of_nothing = "e3b0c44298fc1c149afbf4c8996fb92427ae41e4649b934ca495991b7852b855"

pub fn Capture.is_empty(self) -> Bool { @digest == digest_of_nothing }

pub table Miss | text: Str {
  vanished     | "it vanished before it could be copied"
  overwritten  | "it was written again before it could be copied"
  not_closed   | "it wasn't seen to close"
  unreadable   | "it couldn't be read"
  events_lost  | "the kernel dropped events before it was copied"
  stopped      | "the watch ended before it was copied"
}

pub type Fate = captured(Capture) | unseen(Miss)

// One version of one file. `path` is the last name that the file had, below the work folder. `time`
// is when this version closed, in microseconds since the watch of both builds began.
// `may_be_touch` is set if it isn't known to be a version at all, since setting the file's time
// would have looked the same. `named_at` is when the file got its path. `is_moved_out` is set if it
// then went where it wasn't watched. `is_by_name` is set if the bytes
// were seen to change with no close, as in a truncation by name.
pub data Sighting is Json {
  path: Text,
  time: Int,
  fate: Fate,
  may_be_touch: Bool = false,
  named_at: Int = 0,
  is_moved_out: Bool = false,
  is_by_name: Bool = false,
}

pub fn Sighting.digest(self) -> Str? {
  if @fate is :captured(capture) { capture.digest } else { none }
}

pub fn Sighting.is_unseen(self) -> Bool { @fate is :unseen(_) }

// It's listed as unseen, though there may have been nothing to see.
pub fn Sighting.is_in_doubt(self) -> Bool { @may_be_touch and @is_unseen() }

// A way in which files may have come and gone without even their names being seen.
pub type BlindSpot =
  | late_folder(Text)
  | unwatched_folder(path: Text, reason: Text)
  | events_lost
  | work_folder_gone
  | cut_short
  | swapped_names(Text, Text)

pub BlindSpot is Json

// Returns the folder below which files may have been missed, which is "" for the work folder.
pub fn BlindSpot.folder(self) -> Str {
  match self {
    :late_folder(path) | :unwatched_folder(path, _) => path
    :events_lost | :work_folder_gone | :cut_short | :swapped_names(_, _) => ""
  }
}

// `folders` has each known spelling of the work folder, beginning with its real path.
pub data Origin is Json { folders: List<Text>, watched_at: Moment }
  where folders.size > 0 and folders.all(folder => folder.starts_with("/"))

// For each blind spot's folder, `named_before` has the latest `named_at` from before the spot.
pub data Build {
  origin: Origin,
  sightings: List<Sighting> = [],
  blind_spots: List<BlindSpot> = [],
  named_before: Map<Text, Int> = Map(),
}
