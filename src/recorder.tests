// These tests play a build by hand on a fake disk, between the recorder's steps. Other test files
// drive the recorder with the `pub` helpers here.
import file_details
import system { Disks, FakeDisk }
import unix { FakeWatch }
import ./build { Build }
import ./fake_build {
  Act, Name, Truth, change_by_name, exists, set_time, touch, write, write_at, write_through_mapping,
}
import ./quiet { Quiet }
import ./samples

with Fs, Disk, Disks, FileInfo, FileControl = FakeDisk.new(), Watch = FakeWatch.new()
with Quiet = samples.NoQuiet {}

// A recorder that only takes a step when a test says so.
pub type Recording { recorder: Recorder }

pub fn started(max_held: Size = 100) -> Recording {
  io.make_folders("work")
  origin = Origin { folders: ["/work"], watched_at: Clock.now() }
  plan = Plan { saved_in: "store/a", origin, started: Clock.monotonic(), max_held }
  Recording { recorder: Recorder.start(Source.at("work"), plan) }
}

pub fn started_with_capture(contents: Str) -> Recording {
  var recording = started()
  write("x", contents)
  recording.keep_up()
  recording
}

pub fn saved_build() -> Build { store.Store { top: "store" }.load(:a) }

// Ends the watch, and returns "path=contents" for each capture, or the path and why it's unseen.
pub fn Recording.outcome(edit self) -> List<Text> {
  @recorder.finish()
  saved = store.Store { top: "store" }
  saved.load(:a).sightings.map(file => match file.fate {
    :captured(capture) => "{file.path}={saved.contents(:a, capture).utf8_lossy()}"
    :unseen(miss) => "{file.path} {miss.name}"
  })
}

pub fn Recording.take_turn(edit self) { @recorder.turn(takes_new_work: true) }

pub fn Recording.keep_up(edit self) {
  for _ in 0..2 { @take_turn() }
  while @recorder.copies.is_busy() { @take_turn() }
}

// Takes a turn in which the build acts after the events are read, and before they're acted on.
pub fn Recording.overtaken_turn<E>(edit self, meanwhile: fn() fails E | io.Error) {
  @recorder.catch_up(takes_new_work: true)
  meanwhile()
  @recorder.work()
}

// The kernel drops all the events that haven't been read.
pub fn Recording.lose_events(edit self) {
  _ = @recorder.watched.catch_up()
  Watch.emit(-1, :events_lost, false, 0, "")
}

// Ends the watch, and clears the disk for the other build.
pub fn Recording.into_build(edit self) -> Build {
  @recorder.finish()
  seen = saved_build()
  for folder in ["work", "store"] { io.remove_tree("./{folder}") }
  seen
}

// One step of a race: an act of the build's, or some of the recorder's work.
pub type Step<A> = act(A) | turn | keep_up | overtaken_turn(List<A>)

pub fn Recording.race<A>(edit self, steps: [Step<A>], perform: fn(A) fails io.Error) {
  for step in steps {
    match step {
      :act(act) => perform(act)
      :turn => @take_turn()
      :keep_up => @keep_up()
      :overtaken_turn(acts) => @overtaken_turn(() => for act in acts { perform(act) })
    }
  }
}

test "a file that was noticed while open is captured after its removal" {
  var recording = started()
  file = io.open_to_write("work/x")
  recording.take_turn()
  file.add("whole")
  file.close()
  io.remove("work/x")
  expect recording.outcome() == ["x=whole"]
}

test "a file that was gone before it was noticed is unseen" {
  var recording = started()
  write("x", "1")
  io.remove("work/x")
  expect recording.outcome() == ["x vanished"]
}

test "a file that's still open is unseen" {
  var recording = started()
  file = io.open_to_write("work/x")
  file.add("half")
  expect recording.outcome() == ["x not_closed"]
  file.close()
}

test "a file that may not be read is unseen" {
  var recording = started()
  write("x", "1")
  file_details.chmod("work/x", 0o200)
  expect recording.outcome() == ["x unreadable"]
}

test "a version that couldn't be read stays unseen when the next one can be" {
  var recording = started()
  file = io.open_to_write("work/x")
  file.add("1")
  file_details.chmod("work/x", 0o200)
  recording.keep_up()
  file.close()
  recording.keep_up()
  file_details.chmod("work/x", 0o600)
  write("x", "2")
  expect recording.outcome() == ["x unreadable", "x=2"]
}

test "a file that can be read by the time it closes is captured" {
  var recording = started()
  file = io.open_to_write("work/x")
  file_details.chmod("work/x", 0o200)
  for part in ["1", "2"] {
    file.add(part)
    recording.keep_up()
  }

  file_details.chmod("work/x", 0o600)
  file.close()
  expect recording.outcome() == ["x=12"]
}

test "a full store ends the watch with a failure" {
  var recording = started()
  write("x", "1".repeat(100_000))
  Fs.free_bytes = 10_000
  expect recording.recorder.finish() fails io.Error { reason: :full, .. }
}

test "a large file doesn't hold up a small one" {
  var recording = started()
  large = "0123456789".repeat(100_000)
  write("large", large)
  recording.take_turn()
  write("small", "1")
  for _ in 0..2 { recording.take_turn() }
  write("small", "2")
  expect recording.outcome() == ["large={large}", "small=1", "small=2"]
}

test "files wait their turn if few may be open at once" {
  var recording = started(max_held: 2)
  for number in 0..40 { write("{number}", "x") }
  expect recording.outcome() == List.filled_by(40, number => "{number}=x")
}

fn check_steps(steps: [Step<Act>]) -> List<Text> {
  var recording = started(), truth = Truth {}
  recording.race(steps, act => truth.perform(act))
  seen = recording.outcome()
  expect seen.size == truth.paths.size
  for version, name in truth.paths {
    is_still_there = truth.live.get(name)?.last() == version
    expect seen[version] == "{name}={version}"
      or (not is_still_there and seen[version].starts_with("{name} "))
  }

  expect io.list_names("store/a").size == 1 + seen.count(file => file.contains("="))
  seen
}

test "each version is captured as it was or is unseen, however the build races" (
  steps: List<Step<Act>>,
) {
  _ = check_steps(steps)
}

test "a successor isn't taken for the file that had its name" {
  expect check_steps([:act(:write(:x)), :overtaken_turn([:remove(:x), :write(:x)])])
    == ["x vanished", "x=1"]
}

test "later contents aren't taken for earlier ones" {
  expect check_steps([:act(:write(:x)), :overtaken_turn([:write(:x)])]) == ["x overwritten", "x=1"]
}

test "a write that can be read before it's reported isn't taken for the earlier version" {
  var recording = started()
  write("x", "1")
  file = io.open_to_write("work/x")
  Fs.files["work/x"] = ['2']
  recording.keep_up()
  file.write_at(0, "2")
  file.close()
  expect recording.outcome() == ["x overwritten", "x=2"]
}

// Opens a file for writing and then links it in, as with O_TMPFILE. Nothing more is reported of it.
fn linked_while_open(contents: Str) -> io.File {
  file = io.open_to_write("outside")
  file.add(contents)
  file_details.make_hard_link("outside", "work/x")
  file
}

test "a file that's linked in while open is captured as it closes" {
  var recording = started()
  file = linked_while_open("head? body")
  recording.keep_up()
  file.write_at(0, "head!")
  file.close()
  expect recording.outcome() == ["x=head! body"]
}

type UnreportedStep = patch_start | append | cut | turn
type UnreportedSteps = List<UnreportedStep> where it.size <= 8

test "whatever an unreported writer does, and whenever it lets go, the capture is what it left" (
  steps: UnreportedSteps,
  takes_two_slices: Bool,
) {
  var recording = started()
  file = linked_while_open("-".repeat(if takes_two_slices { 300_000 } else { 20 }))
  for number, step in steps {
    match step {
      :patch_start => file.write_at(0, "{number}")
      :append => file.add("{number}")
      :cut => file.resize(file.size() - 1)
      :turn => recording.take_turn()
    }
  }

  file.close()
  is_as_left = recording.outcome() == ["x={io.read_text("work/x")}"]
  expect is_as_left  // The two sides may be too long to print.
}

test "a file that's moved out before it's copied isn't captured with what's written there" {
  var recording = started()
  file = io.open_to_write("work/x")
  recording.keep_up()
  file.add("1")
  file.close()
  io.rename("work/x", "outside")
  write_at("outside", "2")
  expect recording.outcome() == ["x vanished"]
}

test "nothing is left of a longer copy that was given up" {
  var recording = started()
  write("x", "0123456789".repeat(100_000))
  recording.take_turn()
  write("x", "1")
  expect recording.outcome() == ["x overwritten", "x=1"]
}

test "a link that takes a file's name unnoticed doesn't wipe out its versions" {
  var recording = started_with_capture("1")
  write("x", "2")
  recording.overtaken_turn(() => {
    io.remove("work/x")
    file_details.make_symlink("y", "work/x")
  })

  recording.lose_events()
  expect recording.outcome() == ["x=1", "x events_lost"]
}

test "a link is no file, even if it's renamed as it's looked at" {
  var recording = started()
  file_details.make_symlink("z", "work/x")
  recording.take_turn()
  if each(true, false) { io.rename("work/x", "work/y") }
  expect recording.outcome() == []
}

// Here x and y are folders, and each act but the last is on the name f in one of them.
type NestedAct =
  | write(Name)
  | write_unreadable(Name)
  | remove(Name)
  | link_over(Name)
  | swap_folders

type NestedTruth { versions: Truth = Truth {}, unreadable: Set<Size> = Set(), links: Size = 0 }

fn NestedTruth.perform(edit self, act: NestedAct) {
  match act {
    :write(folder) | :write_unreadable(folder) => {
      path: Path = "work/{folder.name}/f"
      if @versions.live.has(folder) { file_details.chmod(path, 0o600) } else { io.remove(path) }
      write_at(path, "{@versions.paths.size}")
      if act is :write_unreadable(_) {
        file_details.chmod(path, 0o200)
        @unreadable.add(@versions.paths.size)
      }

      @versions.add_version(folder)
    }
    :remove(folder) => {
      io.remove("work/{folder.name}/f")
      _ = @versions.live.swap_remove(folder)
    }
    :link_over(folder) => {
      file_details.make_symlink("nowhere", "link")
      io.rename("link", "work/{folder.name}/f")
      _ = @versions.live.swap_remove(folder)
      @links += 1
    }
    :swap_folders => {
      for (from, to) in [("x", "aside"), ("y", "x"), ("aside", "y")] {
        io.rename("work/{from}", "work/{to}")
      }

      @versions.live = Map.of_pairs(@versions.live.map((folder, moved) => (folder.other(), moved)))
      for folder, moved in @versions.live {
        for version in moved { @versions.paths[version] = folder }
      }
    }
  }
}

fn check_nested_steps(steps: [Step<NestedAct>]) -> List<Text> {
  for folder in Name.all { io.make_folders("work/{folder.name}") }
  var recording = started(), truth = NestedTruth {}
  recording.race(steps, act => truth.perform(act))
  seen = recording.outcome()
  var rest = copy seen
  for version, folder in truth.versions.paths {
    can_be_copied =
      truth.versions.live.get(folder)?.last() == version and not truth.unreadable.has(version)
    found = rest.find("{folder}/f={version}")
      else if can_be_copied {
        none
      } else {
        rest.find_where(file => file.starts_with("{folder}/f "))
      }

    at = found else panic("version {version} of {folder}/f isn't in {seen}")
    _ = rest.remove(at)
  }

  // A link that was gone before it was looked at can't be told from a file.
  expect rest.size <= truth.links and rest.all(file => not file.contains("="))
  seen
}

test "each version is captured or unseen, however folders, links and permissions race" (
  steps: List<Step<NestedAct>>,
) {
  _ = check_nested_steps(steps)
}

test "a file isn't also seen in the folder that had its folder's name" {
  expect check_nested_steps([
    :overtaken_turn([:swap_folders, :swap_folders, :write_unreadable(:x)]),
  ]) == ["x/f unreadable"]
}

test "a file that comes to a renamed folder isn't seen before it's there" {
  expect check_nested_steps([:overtaken_turn([:swap_folders, :link_over(:x), :write(:x)])])
    == ["x/f vanished", "x/f=0"]
}

test "a file isn't given up because its successor can't be read" {
  expect check_nested_steps([
    :act(:write(:y)),
    :overtaken_turn([:swap_folders, :write_unreadable(:y)]),
  ]) == ["x/f=0", "y/f unreadable"]
}

test "a file isn't said to have changed because its successor was opened for it" {
  expect check_nested_steps([
    :overtaken_turn([:write_unreadable(:y)]),
    :overtaken_turn([:write(:x), :swap_folders]),
  ]) == ["x/f unreadable", "y/f=1"]
}

// Here the folders x and y come and go. A write is to the name f, and makes its folder if need be.
type TreeAct = write(Name) | remove_file(Name) | rename(Name) | remove(Name) | move_in(Name)

fn Truth.change_tree(edit self, act: TreeAct) {
  match act {
    :write(folder) => {
      io.make_folders("work/{folder.name}")
      write("{folder.name}/f", "{@paths.size}")
      @add_version(folder)
    }
    :remove_file(folder) => if @live.swap_remove(folder) is not none {
      io.remove("work/{folder.name}/f")
    }
    :rename(folder) => if exists(folder) {
      other = folder.other()
      @change_tree(:remove(other))
      io.rename("work/{folder.name}", "work/{other.name}")
      moved = @live.swap_remove(folder) else return
      for version in moved { @paths[version] = other }
      @live[other] = moved
    }
    :remove(folder) => {
      io.remove_tree("work/{folder.name}")
      _ = @live.swap_remove(folder)
    }
    :move_in(folder) => {
      @change_tree(:remove(folder))
      io.make_folders("outside")
      io.rename("outside", "work/{folder.name}")
    }
  }
}

fn check_tree_steps(steps: [Step<TreeAct>]) {
  for folder in Name.all { io.make_folders("work/{folder.name}") }
  var recording = started(), truth = Truth {}
  recording.race(steps, act => truth.change_tree(act))
  seen = recording.outcome()
  versions = List.filled_by(truth.paths.size, at => "{truth.paths[at]}/f={at}")
  for file in seen.filter(each => each.contains("=")) {
    expect versions.has(file) and seen.count(each => each == file) == 1
  }

  for _, live in truth.live { expect seen.has(versions[live[live.size - 1]]) }
  expect seen.size == versions.size or not saved_build().blind_spots.is_empty()
}

test "no file is mistaken, or lost without a word, however folders come and go" (
  steps: List<Step<TreeAct>>,
) {
  check_tree_steps(steps)
}

test "a folder that's looked at late isn't taken for the one that had its name" {
  check_tree_steps(
    each(
      [
        :overtaken_turn([:rename(:y)]),
        :overtaken_turn([:remove(:x)]),
        :act(:write(:x)),
        :overtaken_turn([:write(:y)]),
        :act(:remove_file(:x)),
        :act(:rename(:x)),
      ],
      [
        :overtaken_turn([:rename(:y), :rename(:x), :remove(:y), :write(:x)]),
        :keep_up,
        :act(:write(:y)),
      ],
    )
  )
}

test "a file isn't taken for one in a new folder that has its folder's name" {
  io.make_folders("work/draft")
  var recording = started()
  write("draft/f", "1")
  recording.overtaken_turn(() => {
    io.rename("work/draft", "work/first")
    io.make_folders("work/draft")
    write("draft/f", "2")
  })

  io.rename("work/draft", "work/second")
  expect recording.outcome() == ["first/f=1", "second/f=2"]
}

type FolderStep = make(Name) | remove(Name) | rename(Name) | set_time(Name) | set_mode(Name) | turn

test "a folder is never a file, whatever is done to it" (steps: List<FolderStep>) {
  io.make_folders("work/x")
  var recording = started()
  for step in steps {
    match step {
      :make(name) => io.make_folders("work/{name.name}")
      :remove(name) => io.remove("work/{name.name}")
      :rename(name) => if exists(name) { io.rename("work/{name.name}", "work/{name.other().name}") }
      :set_time(name) => if exists(name) { set_time(name.name) }
      :set_mode(name) => if exists(name) { file_details.chmod("work/{name.name}", 0o700) }
      :turn => recording.take_turn()
    }
  }

  expect recording.outcome() == []
}

test "a folder is never a file, whatever the kernel says of it" {
  io.make_folders("work/x")
  var recording = started()
  kind = each(unix.ChangeKind.all)
  Watch.after(0s, kind, "work/x/")
  _ = tasks.sleep(1s)
  expect recording.outcome() == []
}

test "a time that's set on another user's file is unseen" {
  var recording = started_with_capture("1")
  set_time("x")
  file_details.chown("work/x", user: 1000, group: none)
  Fs.user = 2000
  expect recording.outcome() == ["x=1", "x not_closed"]
}

test "a time that's set on an open file is unseen" {
  contents = each("", "1")
  var recording = started_with_capture(contents)
  file = io.open_to_write("work/x")
  set_time("x")
  expect recording.outcome() == ["x={contents}", "x not_closed"]
  file.close()
}

test "a file that's removed just as it's asked about may still have had a writer" {
  var recording = started_with_capture("1")
  file = io.open_to_write("work/x")
  file.add("half")
  recording.take_turn()
  recording.overtaken_turn(() => io.remove("work/x"))
  expect recording.outcome() == ["x=1", "x vanished"]
  file.close()
}

test "a writer that's slow to let go is asked about again" {
  var recording = started_with_capture("1")
  change_by_name("x", "2")
  FileInfo.has_writer_in.answer_next(:yes)
  for _ in 0..2 { recording.keep_up() }
  io.remove("work/x")
  expect recording.outcome() == ["x=1", "x=2"]
}

test "an empty file keeps its capture when its time is set, but not once it's filled" {
  var recording = started_with_capture("")
  set_time("x")
  if each(true, false) {
    expect recording.outcome() == ["x="]
  } else {
    recording.keep_up()
    file = io.open_to_write("work/x")
    file.add("half")
    expect recording.outcome() == ["x not_closed"]
    file.close()
  }
}

test "a file that's emptied by name is a version, and no placeholder" {
  var recording = started_with_capture("1")
  change_by_name("x", "")
  recording.keep_up()
  set_time("x")
  recording.keep_up()
  write("x", "2")
  expect recording.outcome() == ["x=1", "x=", "x=2"]
}

test "a truncated file doesn't stand in for the bytes that were missed" {
  var recording = started()
  write("x", "1234")
  change_by_name("x", "12")
  expect recording.outcome() == ["x overwritten", "x=12"]
}

test "a write through a mapping makes a version, and leaves the earlier capture alone" {
  var recording = started_with_capture("1")
  write_through_mapping("x", "2")
  expect recording.outcome() == ["x=1", "x=2"]
}

test "a version that was overwritten isn't revived by a later close" {
  var recording = started_with_capture("1")
  write_through_mapping("x", "2")
  change_by_name("x", "1")
  recording.keep_up()
  touch("x")
  expect recording.outcome() == ["x=1", "x overwritten"]
}

test "a version dates from its change of bytes, and not from a change of time" {
  var recording = started_with_capture("1")
  write("y", "1")
  recording.keep_up()
  change_by_name("y", "2")
  write("z", "1")
  set_time("x")
  seen = recording.into_build().sightings
  expect seen.sorted_by(file => file.time).map(file => file.path) == ["x", "y", "y", "z"]
}

test "a version dates from its close, and not from its first write" {
  var recording = started()
  file = io.open_to_write("work/slow")
  file.add("1")
  write("quick", "1")
  file.close()
  seen = recording.into_build().sightings
  expect seen.sorted_by(each => each.time).map(each => each.path) == ["quick", "slow"]
}

test "dropped events and a work folder that's moved away are blind spots" {
  var recording = started()
  recording.lose_events()
  recording.keep_up()
  io.rename("work", "elsewhere")
  recording.recorder.finish()
  expect saved_build().blind_spots == [:events_lost, :work_folder_gone]
}

test "many files may be open, or have their times set, at once" {
  var recording = started()
  files = List.filled_by(40, number => io.open_to_write("work/open{number}"))
  for file in files { file.add("half") }
  for number in 0..40 { write("{number}", "x") }
  recording.keep_up()
  for number in 0..40 { set_time("{number}") }
  expect recording.outcome()
    == List.filled_by(files.size, number => "open{number} not_closed")
      + List.filled_by(40, number => "{number}=x")
}

type CalmStep =
  | act(Act)
  | set_time(Name)
  | touch(Name)
  | change_by_name(Name)
  | write_through_mapping(Name)

test "a watcher that keeps up has one capture for each change of bytes, and nothing else" (
  steps: List<CalmStep>,
) {
  var recording = started(), truth = Truth {}
  for step in steps {
    match step {
      :act(act) => truth.perform(act)
      :set_time(name) => if exists(name) { set_time(name.name) }
      :touch(name) => if exists(name) { touch(name.name) }
      :change_by_name(name) => if exists(name) {
        change_by_name(name.name, "{truth.paths.size}")
        truth.add_version(name)
      }
      :write_through_mapping(name) => if exists(name) {
        write_through_mapping(name.name, "{truth.paths.size}")
        truth.add_version(name)
      }
    }

    recording.keep_up()
  }

  expect recording.outcome() == List.filled_by(truth.paths.size, at => "{truth.paths[at]}={at}")
  expect io.list_names("store/a").size == 1 + truth.paths.size
}
