// Cuts a file into its dates, its paths and the plain bytes between them.
import ./alias { Alias }
import ./dates
import ./names { name_bytes }

pub type PieceKind = plain | date | path
pub data Piece { kind: PieceKind, from: Size, to: Size } where from <= to

pub fn Piece.of(self, file: [u8]) -> [u8] { file[@from..@to] }

// What's left to compare once dates and paths are set aside.
pub fn Piece.masked(self, file: [u8]) -> (PieceKind, [u8]) {
  (@kind, if @kind is :plain { @of(file) } else { file[..0] })
}

// What the watch learned of both builds. Both files of a pair are cut with the same clues, so that
// equal bytes are cut in the same way.
pub data Clues {
  watched_at: Moment,
  // Each name that a work folder goes by: those that the watch recorded, and any aliases.
  known_folders: List<List<u8>> = [],
  temporary_names: Set<List<u8>> = Set(),
}

pub fn Clues.with_aliases(self, aliases: [Alias]) -> Clues {
  Clues { ..self, known_folders: @known_folders + aliases.map(each => each.path) }
}

// A name directly in one of these depends on who builds, or is random.
const personal_folders: List<Text> = ["/home/", "/tmp/", "/var/tmp/", "/build/"]

// The pieces cover the bytes before `end`, in order and with nothing left out.
pub spec fn covers(cut: [Piece], end: Int) -> Bool {
  (every i in 1..cut.size { cut[i - 1].to == cut[i].from })
    and if cut.size == 0 { end == 0 } else { cut[0].from == 0 and cut[cut.size - 1].to == end }
}

pub spec fn Piece.bytes_in(self, file: [u8]) -> [u8]? { file.slice(@from, @to) }

// Nothing is lost in cutting: if the pieces of two files are equal, so is all that they cover.
pub proof fn equal_by_pieces(
  a: [u8],
  a_cut: [Piece],
  a_end: Int,
  b: [u8],
  b_cut: [Piece],
  b_end: Int,
) {
  require covers(a_cut, a_end), 0 <= a_end <= a.size
  require covers(b_cut, b_end), 0 <= b_end <= b.size
  require a_cut.size == b_cut.size
  require every i in 0..a_cut.size { a_cut[i].bytes_in(a) == b_cut[i].bytes_in(b) }
  claim a[..a_end] == b[..b_end]

  if a_cut.size > 0 {
    last = a_cut.size - 1
    equal_by_pieces(a, a_cut[..last], a_cut[last].from, b, b_cut[..last], b_cut[last].from)
  }
}

// Plain pieces also end with each line, so that two files can be lined up again after a difference.
pub fn Clues.cut(self, file: [u8]) -> List<Piece> {
  claim covers(result, file.size)

  var pieces = List<Piece>(), from = 0, reader = dates.Reader(file, @watched_at)
  while from != file.size {
    invariant covers(pieces, from) and from <= reader.at

    at = reader.at
    kind = @step(file, edit reader)
    to = reader.at
    if kind is not :plain {
      if from < at { pieces.push(Piece { kind: :plain, from, to: at }) }
      pieces.push(Piece { kind, from: at, to })
      from = to
    } else if to == file.size or (file[to - 1] == '\n' and file[to] != '\n') {
      pieces.push(Piece { kind, from, to })
      from = to
    }
  }

  pieces
}

// Moves past a path, a date or some plain bytes, and says which. A call for each byte would slow
// `cut` by a tenth, so it's inline.
inline fn Clues.step(self, file: [u8], edit reader: dates.Reader) -> PieceKind {
  at = reader.at
  path_end = if file[at] == '/' { @folder_end(file, at) } else { @temporary_name_end(file, at) }
  if path_end is some(end) {
    reader.skip_to(end)
    return :path
  }

  if reader.step() { :date } else { :plain }
}

spec fn fits_at(folder: [u8], file: [u8], at: Size) -> Bool {
  file[at..].starts_with(folder) and not continues_name(file, at + folder.size)
}

// Only the folder is set aside, and not the rest of the path. Otherwise a list of other files, or
// of the same files in another order, would pass for a mere change of folder.
fn Clues.folder_end(self, file: [u8], at: Size) -> Size? {
  require at <= file.size

  // If work folders or aliases fit here, the path ends where the longest of them does.
  claim every folder in @known_folders {
    if fits_at(folder, file, at) {
      result is some(end) and end >= at + folder.size and any longest in @known_folders {
        fits_at(longest, file, at) and end == at + longest.size
      }
    }
  }

  known_end = @known_folders
    .filter_map(folder => {
      end = at + folder.size
      if file[at..].starts_with(folder) and not continues_name(file, end) { end } else { none }
    })
    .max()

  if known_end is some(end) { return end }
  follows_option = file.get(at - 2) == '-'  // as in -I/home/ann
  if is_name_byte_at(file, at - 1) and not follows_option { return none }
  parent = try personal_folders.first_where(folder => file[at..].starts_with(folder))
  file.skip(at + parent.size, name_bytes)
}

fn Clues.temporary_name_end(self, file: [u8], at: Size) -> Size? {
  if not is_name_byte_at(file, at) or is_name_byte_at(file, at - 1) { return none }
  name = file[at..file.skip(at, name_bytes)].trim_end_chars(".")  // A dot may just end a sentence.
  if @temporary_names.has(name) { at + name.size } else { none }
}

fn is_name_byte_at(file: [u8], at: Int) -> Bool {
  file.get(at) is some(byte) and name_bytes.has(byte)
}

// A dot may just end a sentence.
fn continues_name(file: [u8], at: Int) -> Bool {
  is_name_byte_at(file, if file.get(at) == '.' { at + 1 } else { at })
}
