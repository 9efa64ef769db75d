// What several modules' tests share.
import grants
import ./alias { Alias }
import ./build { BlindSpot, Build, Capture, DatedSpot, Fate, Origin, Sighting }
import ./folders
import ./noise { Noise, Rule }
import ./pieces { Clues }
import ./quiet { Handle, Quiet, Refusal, Stamp }

pub fn clues() -> Clues {
  Clues {
    watched_at: Moment.from_seconds(1_799_386_811),
    known_folders: [copy "/srv/one".bytes, copy "/srv/second".bytes],
    temporary_names: Set.of([copy "ccA1b2C3.s".bytes, copy "ccZ9y8X7.s".bytes]),
  }
}

const marks = ascii_set("?>~!")

// Each file is "path=contents", or just a path if it's unseen. A capture's digest is its contents.
// One mark may come before the path:
//   ?  It may be just a touch.
//   >  It was then moved to where it wasn't watched.
//   ~  It was changed by name, as by a truncation.
//   !  It came and went before its folder was watched, which left only a blind spot.
// The blind spots come after all of the files.
pub fn build_of(files: [Str], start: Int = 0, spots: [BlindSpot] = []) -> Build {
  var made = Build { origin: Origin { folders: ["/srv/one"], watched_at: clues().watched_at } }
  var all_spots = copy spots
  for number, file in files {
    (path, contents) = file.trim_start_chars(marks).cut('=')
    if file.starts_with("!") {
      all_spots.push(:late_folder(folders.parent(path)))
      continue
    }

    fate: Fate = if contents is some(digest) {
      :captured(Capture { number, digest })
    } else {
      :unseen(:vanished)
    }

    made.sightings.push(Sighting {
      path,
      time: start + number * 1000,
      fate,
      may_be_touch: file.starts_with("?"),
      is_moved_out: file.starts_with(">"),
      is_by_name: file.starts_with("~"),
    })
  }

  made.blind_spots = all_spots.map(spot => DatedSpot { spot, last_named_at: 0 })
  made
}

// The same, for files that a test has worked out.
pub fn build_of_texts(files: [Text], spots: [BlindSpot] = []) -> Build {
  build_of(files.map(file => file[..]), spots: spots)
}

// Reads options such as "--ignore cache --only /app".
pub fn noise_of(options: Str) -> Noise {
  rules = options.words().list().chunks(2).map(option => {
    match option {
      ["--ignore", value] => Rule.ignore(value)
      ["--only", value] => Rule.only(value)
      ["--expect", value] => Rule.expected(value)
      else => panic("{option} is no option")
    }
  })

  Noise { rules }
}

// Reads paths such as "/work /src".
pub fn aliases_of(paths: Str) -> List<Alias> { paths.words().map(path => Alias.parse(path)) }

// Generated builds have few names and contents, so that they often meet.
pub table Name | path: Str {
  fixed        | "main.o"
  first        | "ccA1b2C3.s"
  second       | "ccZ9y8X7.s"
  third        | "ccQ5w6E7.s"
  fourth       | "ccM3n4B5.s"
}

pub table Contents | suffix: Str {
  unseen           | ""
  lexer            | "=lexer token 1"
  changed_lexer    | "=lexer token 2"
  parser           | "=parser tree"
}

pub fn generated_build(files: [(Name, Contents)]) -> Build {
  build_of_texts(files.map(((name, contents)) => "{name.path}{contents.suffix}"))
}

// C can't see a fake disk, so this has it read in the ordinary way. The scripts in test/ try the C.
pub data NoQuiet {}

pub NoQuiet is Quiet {
  fn open_top(self, _grant: grants.Readable, _path: [u8]) -> Handle { fail Refusal.not_allowed }
  fn list(self, _top: Handle, _path: [u8]) -> List<List<u8>> { fail Refusal.other }
  fn open(self, _top: Handle, _path: [u8]) -> Handle { fail Refusal.other }
  fn stamp(self, _file: Handle) -> Stamp { fail Refusal.other }
  fn read(self, _file: Handle, _at: Size, _max_bytes: Size) -> List<u8> { fail Refusal.other }
}
