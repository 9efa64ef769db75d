// These tests play a build by hand on a fake disk, between the recorder's steps.
import file_details
import system { Disks, FakeDisk }
import unix { FakeWatch }

with Fs, Disk, Disks, FileInfo, FileControl = FakeDisk.new(), Watch = FakeWatch.new()

fn started(max_held: Size = 100) -> Recorder {
  io.make_folders("work")
  origin = Origin { folders: ["/work"], watched_at: Clock.now() }
  Recorder.start(Plan {
    work: "work",
    saved_in: "store/a",
    origin,
    started: Clock.monotonic(),
    max_held,
  })
}

fn write(name: Str, contents: Str) {
  file = io.open_to_write("work/{name}", durable: false)
  if file.size() > 0 { file.resize(0) }
  file.write_at(0, contents)
}

// Linux reports this as a write with no close, which the fake disk doesn't.
fn set_time(name: Str) {
  is_folder = Fs.is_folder("work/{name}")
  :ok(work) = Watch.add.calls[1].result else panic("the work folder is watched after the fence")
  Watch.emit(work, :written, is_folder, 0, name)
}

// Ends the watch, and returns "path=contents" for each capture, or the path and why it's unseen.
fn Recorder.outcome(edit self) -> List<Text> {
  @finish()
  saved = store.Store { top: "store" }
  saved.load(:a).sightings.map(file => match file.fate {
    :captured(capture) => "{file.path}={saved.contents(:a, capture).utf8_lossy()}"
    :unseen(miss) => "{file.path} {miss.name}"
  })
}

// Takes a turn in which the build acts after the events are read, and before they're acted on.
fn Recorder.overtaken_turn<E>(edit self, meanwhile: fn() fails E | io.Error) {
  @catch_up(takes_new_work: true)
  meanwhile()
  @work()
}

test "a file that was noticed while open is captured after its removal" {
  var recording = started()
  file = io.open_to_write("work/x")
  recording.turn(true)
  file.add("whole")
  file.close()
  io.remove("work/x")
  expect recording.outcome() == ["x=whole"]
}

test "a file that was gone before it was noticed is unseen" {
  var recording = started()
  write("x", "1")
  io.remove("work/x")
  expect recording.outcome() == ["x vanished"]
}

test "a file that's still open is unseen" {
  var recording = started()
  file = io.open_to_write("work/x")
  file.add("half")
  expect recording.outcome() == ["x not_closed"]
  file.close()
}

test "a file that may not be read is unseen" {
  var recording = started()
  write("x", "1")
  file_details.chmod("work/x", 0o200)
  expect recording.outcome() == ["x unreadable"]
}

test "a full store ends the watch with a failure" {
  var recording = started()
  write("x", "1".repeat(100_000))
  Fs.free_bytes = 10_000
  expect recording.finish() fails io.Error { reason: :full, .. }
}

test "a large file doesn't hold up a small one" {
  var recording = started()
  large = "0123456789".repeat(100_000)
  write("large", large)
  recording.turn(true)
  write("small", "1")
  for _ in 0..2 { recording.turn(true) }
  write("small", "2")
  expect recording.outcome() == ["large={large}", "small=1", "small=2"]
}

test "files wait their turn if few may be open at once" {
  var recording = started(max_held: 2)
  for number in 0..40 { write("{number}", "x") }
  expect recording.outcome() == List.filled_by(40, number => "{number}=x")
}

type Name = x | y
type Act = write(Name) | remove(Name) | rename(Name)
type Step = act(Act) | turn | overtaken_turn(List<Act>)

fn Name.other(self) -> Name {
  if self is :x { :y } else { :x }
}

fn exists(name: Name) -> Bool { io.exists("work/{name.name}") }

// The versions that the build has closed. Each one's contents are its position in `paths`.
type Truth { paths: List<Name> = [], live: Map<Name, List<Size>> = Map() }

fn Truth.perform(edit self, act: Act) {
  match act {
    :write(name) => {
      write(name.name, "{@paths.size}")
      @live.get_or_insert(name, []).push(@paths.size)
      @paths.push(name)
    }
    :remove(name) => {
      io.remove("work/{name.name}")
      _ = @live.swap_remove(name)
    }
    :rename(name) => {
      moved = @live.swap_remove(name) else return
      other = name.other()
      io.rename("work/{name.name}", "work/{other.name}")
      for version in moved { @paths[version] = other }
      @live[other] = moved
    }
  }
}

fn check_steps(steps: [Step]) -> List<Text> {
  var recording = started(), truth = Truth {}
  for step in steps {
    match step {
      :act(act) => truth.perform(act)
      :turn => recording.turn(true)
      :overtaken_turn(acts) =>
        recording.overtaken_turn(() => for act in acts { truth.perform(act) })
    }
  }

  seen = recording.outcome()
  expect seen.size == truth.paths.size
  for version, name in truth.paths {
    is_still_there = truth.live.get(name)?.last() == version
    expect seen[version] == "{name}={version}"
      or (not is_still_there and seen[version].starts_with("{name} "))
  }

  expect io.list_names("store/a").size == 1 + seen.count(file => file.contains("="))
  seen
}

test "each version is captured as it was or is unseen, however the build races" (
  steps: List<Step>,
) {
  _ = check_steps(steps)
}

test "a successor isn't taken for the file that had its name" {
  expect check_steps([:act(:write(:x)), :overtaken_turn([:remove(:x), :write(:x)])])
    == ["x vanished", "x=1"]
}

test "later contents aren't taken for earlier ones" {
  expect check_steps([:act(:write(:x)), :overtaken_turn([:write(:x)])]) == ["x overwritten", "x=1"]
}

type FolderStep = make(Name) | remove(Name) | rename(Name) | set_time(Name) | set_mode(Name) | turn

test "a folder is never a file, whatever is done to it" (steps: List<FolderStep>) {
  io.make_folders("work/x")
  var recording = started()
  for step in steps {
    match step {
      :make(name) => io.make_folders("work/{name.name}")
      :remove(name) => io.remove("work/{name.name}")
      :rename(name) => if exists(name) { io.rename("work/{name.name}", "work/{name.other().name}") }
      :set_time(name) => if exists(name) { set_time(name.name) }
      :set_mode(name) => if exists(name) { file_details.chmod("work/{name.name}", 0o700) }
      :turn => recording.turn(true)
    }
  }

  expect recording.outcome() == []
}

test "a folder is never a file, whatever the kernel says of it" {
  io.make_folders("work/x")
  var recording = started()
  kind = each(unix.ChangeKind.all)
  Watch.after(0s, kind, "work/x/")
  _ = tasks.sleep(1s)
  expect recording.outcome() == []
}
