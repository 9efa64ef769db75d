// What one build's blind spots may hide. Pairing asks two questions, whose rules differ because of
// what's known of the file.
//
// A file that was never seen has no name or time to go by, only the shape that its path would have.
// So any blind spot above that shape may hide one, whenever it came. Even a swap may hide one
// anywhere, since it names no folder.
//
// A file that was seen has both. So only a blind spot at its own path or above may hide more of it,
// and a folder's only does if the file was there before it.
import ./build { Build, Sighting }
import ./folders
import ./names { SharedWords }

pub type Cover {
  // The shape of each blind spot's folder.
  shapes: Set<Text> = Set(),
  // Any file at all may have changed unnoticed.
  is_whole: Bool = false,
  // Each folder that was watched late or never, with the date of the last blind spot there.
  late: Map<Text, Int> = Map(),
  swapped: Set<Text> = Set(),
}

pub fn Cover.of(one: Build, words: SharedWords) -> Cover {
  var cover = Cover {}, late_folders = Set<Text>()
  for dated in one.blind_spots {
    cover.shapes.add(words.shape(dated.spot.folder()))
    match dated.spot {
      :events_lost | :work_folder_gone | :cut_short => cover.is_whole = true
      :swapped_names(first, second) => cover.swapped.extend([first, second])
      :late_folder(path) | :unwatched_folder(path, _) => late_folders.add(path)
    }

    if dated.last_named_at is some(time) {
      edit latest = cover.late.get_or_insert(dated.spot.folder(), time)
      latest = max(latest, time)
    }
  }

  cover.late.retain((folder, _) => late_folders.has(folder))
  cover
}

// Whether a file whose path has this shape may have come and gone unnoticed.
pub fn Cover.may_hide_a_file(self, shape: Str) -> Bool {
  folders.any_at_or_above(folders.parent(shape), folder => @shapes.has(folder))
}

// Whether this file may have had a later version or name.
pub fn Cover.may_hide_more_of(self, file: Sighting) -> Bool {
  @is_whole or @may_have_swapped(file) or @was_in_late_folder(file)
}

pub fn Cover.may_have_swapped(self, file: Sighting) -> Bool {
  folders.any_at_or_above(file.path, path => @swapped.has(path))
}

// A file that came to a folder after its blind spot has been watched ever since.
fn Cover.was_in_late_folder(self, file: Sighting) -> Bool {
  folders.any_at_or_above(
    file.path,
    path => @late.get(path) is some(time) and file.named_at <= time,
  )
}
