// A work folder, which is read without moving its access times, since a build may record those.
// Where `quiet` isn't allowed to, as for another user's file, it's read in the ordinary way.
import file_details
import grants
import io
import system
import unix
import ./quiet { Handle, Inode, Quiet, Refusal, Stamp, Time }

// `folder` is for whatever needs no read or listing.
pub type Source { pub readonly top: Path, pub readonly folder: io.Folder, handle: Handle? }

pub type SourceFile { opened: Opened, name: Text }
type Opened = quietly(Handle) | plainly(io.File)

table reason_of(refusal: Refusal) -> system.FsError {
  :missing     => :missing
  :not_folder  => :not_folder
  :is_folder   => :is_folder
  :link        => :link
  :not_file    => :not_file
  :not_allowed => :denied
  :too_many    => :too_many
  :other       => :other
}

fn error_at(name: Str, refusal: Refusal) -> io.Error {
  io.Error { path: name, reason: reason_of(refusal) }
}

// Returns none if it isn't allowed.
fn if_allowed<T: Owned>(name: Str, call: fn() -> T fails Refusal) -> T? {
  some(call()) catch refusal {
    if refusal is not :not_allowed { fail error_at(name, refusal) }
    none
  }
}

pub fn Source.at(top: Path) -> Source {
  folder = io.Folder.open_to_read(top)
  path = system.raw_name_bytes(top.display())
  Source {
    top,
    folder,
    handle: if_allowed(folder.name, () => Quiet.open_top(grants.readable(top), path)),
  }
}

// Returns the names in a folder, sorted. The work folder itself is "".
pub fn Source.list_names(self, path: Str) -> List<Text> {
  if @handle is some(top)
      and if_allowed(path, () => Quiet.list(top, system.raw_name_bytes(path))) is some(names) {
    return names.map(name => system.decode_file_name(name)).sorted()
  }

  @folder.list_names(path)
}

// Opens a regular file, and fails as `io.Folder.open` does.
pub fn Source.open(self, path: Str) -> SourceFile {
  if @handle is some(top) {
    allowed = if_allowed(path, () => Quiet.open(top, system.raw_name_bytes(path)))
    if take allowed is some(file) { return SourceFile { opened: :quietly(file), name: path } }
  }

  SourceFile { opened: :plainly(@folder.open(path)), name: path }
}

// Describes a link itself. Returns none if there's nothing at `path`.
pub fn Source.stamp(self, path: Str) -> Stamp? {
  stamp_of(try file_details.metadata_in(@folder, path))
}

fn stamp_of(file: unix.Metadata) -> Stamp {
  Stamp {
    inode: Inode { device: file.device, number: file.inode },
    links: file.links,
    size: file.size,
    modified: Time { seconds: file.modified.seconds, nanos: file.modified.subsecond_nanos },
    changed: Time { seconds: file.changed.seconds, nanos: file.changed.subsecond_nanos },
  }
}

pub fn SourceFile.stamp(self) -> Stamp {
  match @opened {
    :quietly(file) => Quiet.stamp(file) catch refusal { fail error_at(@name, refusal) }
    :plainly(file) => stamp_of(file_details.metadata_of(file))
  }
}

// Returns fewer than `max_bytes` only at the file's end.
pub fn SourceFile.read(self, at: Size, max_bytes: Size) -> List<u8> {
  match @opened {
    :quietly(file) => Quiet.read(file, at, max_bytes) catch refusal {
      fail error_at(@name, refusal)
    }
    :plainly(file) => {
      var slice = List<u8>()
      file.read_with(at, max_bytes, bytes => slice.extend(bytes))
      slice
    }
  }
}
