// What a build does in the folder `work` of a fake disk, for the tests that record one.
import io
import system { Disks, FakeDisk }
import unix { FakeWatch }

with Fs, Disk, Disks, FileInfo, FileControl = FakeDisk.new(), Watch = FakeWatch.new()

pub fn write(name: Str, contents: Str) {
  work: Path = "work"
  write_at(work.inside(name) else panic("it's below the work folder"), contents)
}

pub fn write_at(path: Path, contents: Str) {
  file = io.open_to_write(path, durable: false)
  if file.size() > 0 { file.resize(0) }
  file.write_at(0, contents)
  file.close()  // The fake would report a drop late, after what `set_time` reports.
}

// Linux reports this as a write with no close, which the fake disk doesn't.
pub fn set_time(name: Str) { report(:written, name) }

pub fn report(kind: unix.ChangeKind, name: Str) {
  is_folder = Fs.is_folder("work/{name}")
  added = Watch.add.calls.last_where(call => "{call.args.path.display()}" == "work")
  some(:ok(work)) = added?.result else panic("the work folder is watched")
  Watch.emit(work, kind, is_folder, 0, name)
}

// Changes a file without opening it, as truncate(2) does. That's reported just as a time is.
pub fn change_by_name(name: Str, contents: Str) {
  Fs.files["work/{name}"] = copy contents.bytes
  set_time(name)
}

// A plain `touch`, which is reported as a close with no write.
pub fn touch(name: Str) { io.open_to_write("work/{name}", durable: false).close() }

// Of a write through mmap, only the close is reported.
pub fn write_through_mapping(name: Str, contents: Str) {
  Fs.files["work/{name}"] = copy contents.bytes
  touch(name)
}

pub type Name = x | y
pub type Act = write(Name) | remove(Name) | rename(Name)

pub fn Name.other(self) -> Name {
  if self is :x { :y } else { :x }
}

pub fn exists(name: Name) -> Bool { io.exists("work/{name.name}") }

// The versions that the build has closed. Each one's contents are its position in `paths`.
pub data Truth { paths: List<Name> = [], live: Map<Name, List<Size>> = Map() }

pub fn Truth.add_version(edit self, name: Name) {
  @live.get_or_insert(name, []).push(@paths.size)
  @paths.push(name)
}

pub fn Truth.perform(edit self, act: Act) {
  match act {
    :write(name) => {
      write(name.name, "{@paths.size}")
      @add_version(name)
    }
    :remove(name) => {
      io.remove("work/{name.name}")
      _ = @live.swap_remove(name)
    }
    :rename(name) => {
      moved = @live.swap_remove(name) else return
      other = name.other()
      io.rename("work/{name.name}", "work/{other.name}")
      for version in moved { @paths[version] = other }
      @live[other] = moved
    }
  }
}
