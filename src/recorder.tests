// These tests play a build by hand on a fake disk, between the recorder's steps. Other test files
// drive the recorder with the `pub` helpers here.
import file_details
import system { Disks, FakeDisk }
import unix { FakeWatch }
import ./build { Build }
import ./fake_build { Act, Truth, write, write_at }
import ./quiet { Quiet }
import ./samples

with Fs, Disk, Disks, FileInfo, FileControl = FakeDisk.new(), Watch = FakeWatch.new()
with Quiet = samples.NoQuiet {}

// A recorder that only takes a step when a test says so.
pub type Recording { recorder: Recorder }

pub fn started(max_held: Size = 100) -> Recording {
  io.make_folders("work")
  origin = Origin { folders: ["/work"], watched_at: Clock.now() }
  plan = Plan { saved_in: "store/a", origin, started: Clock.monotonic(), max_held }
  Recording { recorder: Recorder.start(Source.at("work"), plan) }
}

pub fn started_with_capture(contents: Str) -> Recording {
  var recording = started()
  write("x", contents)
  recording.keep_up()
  recording
}

pub fn saved_build() -> Build { store.Store { top: "store" }.load(:a) }

// Ends the watch, and returns "path=contents" for each capture, or the path and why it's unseen.
pub fn Recording.outcome(edit self) -> List<Text> {
  @recorder.finish()
  saved = store.Store { top: "store" }
  saved.load(:a).sightings.map(file => match file.fate {
    :captured(capture) => "{file.path}={saved.contents(:a, capture).utf8_lossy()}"
    :unseen(miss) => "{file.path} {miss.name}"
  })
}

pub fn Recording.take_turn(edit self) { @recorder.turn(takes_new_work: true) }

pub fn Recording.keep_up(edit self) {
  for _ in 0..2 { @take_turn() }
  while @recorder.is_busy() { @take_turn() }
}

// Takes a turn in which the build acts after the events are read, and before they're acted on.
pub fn Recording.overtaken_turn<E>(edit self, meanwhile: fn() fails E | io.Error) {
  @recorder.catch_up(takes_new_work: true)
  meanwhile()
  @recorder.work()
}

// The kernel drops all the events that haven't been read.
pub fn Recording.lose_events(edit self) {
  _ = @recorder.watched.catch_up()
  Watch.emit(-1, :events_lost, false, 0, "")
}

// Ends the watch, and clears the disk for the other build.
pub fn Recording.into_build(edit self) -> Build {
  @recorder.finish()
  seen = saved_build()
  for folder in ["work", "store"] { io.remove_tree("./{folder}") }
  seen
}

// One step of a race: an act of the build's, or some of the recorder's work.
pub type Step<A> = act(A) | turn | keep_up | overtaken_turn(List<A>)

pub fn Recording.race<A>(edit self, steps: [Step<A>], perform: fn(A) fails io.Error) {
  for step in steps {
    match step {
      :act(act) => perform(act)
      :turn => @take_turn()
      :keep_up => @keep_up()
      :overtaken_turn(acts) => @overtaken_turn(() => for act in acts { perform(act) })
    }
  }
}

test "a file that was noticed while open is captured after its removal" {
  var recording = started()
  file = io.open_to_write("work/x")
  recording.take_turn()
  file.add("whole")
  file.close()
  io.remove("work/x")
  expect recording.outcome() == ["x=whole"]
}

test "a file that was gone before it was noticed is unseen" {
  var recording = started()
  write("x", "1")
  io.remove("work/x")
  expect recording.outcome() == ["x vanished"]
}

test "a file that's still open is unseen" {
  var recording = started()
  file = io.open_to_write("work/x")
  file.add("half")
  expect recording.outcome() == ["x not_closed"]
  file.close()
}

test "a file that may not be read is unseen" {
  var recording = started()
  write("x", "1")
  file_details.chmod("work/x", 0o200)
  expect recording.outcome() == ["x unreadable"]
}

test "a version that couldn't be read stays unseen when the next one can be" {
  var recording = started()
  file = io.open_to_write("work/x")
  file.add("1")
  file_details.chmod("work/x", 0o200)
  recording.keep_up()
  file.close()
  recording.keep_up()
  file_details.chmod("work/x", 0o600)
  write("x", "2")
  expect recording.outcome() == ["x unreadable", "x=2"]
}

test "a file that can be read by the time it closes is captured" {
  var recording = started()
  file = io.open_to_write("work/x")
  file_details.chmod("work/x", 0o200)
  for part in ["1", "2"] {
    file.add(part)
    recording.keep_up()
  }

  file_details.chmod("work/x", 0o600)
  file.close()
  expect recording.outcome() == ["x=12"]
}

test "a full store ends the watch with a failure" {
  var recording = started()
  write("x", "1".repeat(100_000))
  Fs.free_bytes = 10_000
  expect recording.recorder.finish() fails io.Error { reason: :full, .. }
}

test "a large file doesn't hold up a small one" {
  var recording = started()
  large = "0123456789".repeat(100_000)
  write("large", large)
  recording.take_turn()
  write("small", "1")
  for _ in 0..2 { recording.take_turn() }
  write("small", "2")
  expect recording.outcome() == ["large={large}", "small=1", "small=2"]
}

test "files wait their turn if few may be open at once" {
  var recording = started(max_held: 2)
  for number in 0..40 { write("{number}", "x") }
  expect recording.outcome() == List.filled_by(40, number => "{number}=x")
}

fn check_steps(steps: [Step<Act>]) -> List<Text> {
  var recording = started(), truth = Truth {}
  recording.race(steps, act => truth.perform(act))
  seen = recording.outcome()
  expect seen.size == truth.paths.size
  for version, name in truth.paths {
    is_still_there = truth.live.get(name)?.last() == version
    expect seen[version] == "{name}={version}"
      or (not is_still_there and seen[version].starts_with("{name} "))
  }

  expect io.list_names("store/a").size == 1 + seen.count(file => file.contains("="))
  seen
}

test "each version is captured as it was or is unseen, however the build races" (
  steps: List<Step<Act>>,
) {
  _ = check_steps(steps)
}

test "a successor isn't taken for the file that had its name" {
  expect check_steps([:act(:write(:x)), :overtaken_turn([:remove(:x), :write(:x)])])
    == ["x vanished", "x=1"]
}

test "later contents aren't taken for earlier ones" {
  expect check_steps([:act(:write(:x)), :overtaken_turn([:write(:x)])]) == ["x overwritten", "x=1"]
}

test "a write that can be read before it's reported isn't taken for the earlier version" {
  var recording = started()
  write("x", "1")
  file = io.open_to_write("work/x")
  Fs.files["work/x"] = ['2']
  recording.keep_up()
  file.write_at(0, "2")
  file.close()
  expect recording.outcome() == ["x overwritten", "x=2"]
}

// Opens a file for writing and then links it in, as with O_TMPFILE. Nothing more is reported of it.
fn linked_while_open(contents: Str) -> io.File {
  file = io.open_to_write("outside")
  file.add(contents)
  file_details.make_hard_link("outside", "work/x")
  file
}

test "a file that's linked in while open is captured as it closes" {
  var recording = started()
  file = linked_while_open("head? body")
  recording.keep_up()
  file.write_at(0, "head!")
  file.close()
  expect recording.outcome() == ["x=head! body"]
}

type UnreportedStep = patch_start | append | cut | turn
type UnreportedSteps = List<UnreportedStep> where it.size <= 8

test "whatever an unreported writer does, and whenever it lets go, the capture is what it left" (
  steps: UnreportedSteps,
  takes_two_slices: Bool,
) {
  var recording = started()
  file = linked_while_open("-".repeat(if takes_two_slices { 300_000 } else { 20 }))
  for number, step in steps {
    match step {
      :patch_start => file.write_at(0, "{number}")
      :append => file.add("{number}")
      :cut => file.resize(file.size() - 1)
      :turn => recording.take_turn()
    }
  }

  file.close()
  is_as_left = recording.outcome() == ["x={io.read_text("work/x")}"]
  expect is_as_left  // The two sides may be too long to print.
}

test "a file that's moved out before it's copied isn't captured with what's written there" {
  var recording = started()
  file = io.open_to_write("work/x")
  recording.keep_up()
  file.add("1")
  file.close()
  io.rename("work/x", "outside")
  write_at("outside", "2")
  expect recording.outcome() == ["x vanished"]
}

test "nothing is left of a longer copy that was given up" {
  var recording = started()
  write("x", "0123456789".repeat(100_000))
  recording.take_turn()
  write("x", "1")
  expect recording.outcome() == ["x overwritten", "x=1"]
}

test "a link that takes a file's name unnoticed doesn't wipe out its versions" {
  var recording = started_with_capture("1")
  write("x", "2")
  recording.overtaken_turn(() => {
    io.remove("work/x")
    file_details.make_symlink("y", "work/x")
  })

  recording.lose_events()
  expect recording.outcome() == ["x=1", "x events_lost"]
}

test "a link is no file, even if it's renamed as it's looked at" {
  var recording = started()
  file_details.make_symlink("z", "work/x")
  recording.take_turn()
  if each(true, false) { io.rename("work/x", "work/y") }
  expect recording.outcome() == []
}

test "dropped events and a work folder that's moved away are blind spots" {
  var recording = started()
  recording.lose_events()
  recording.keep_up()
  io.rename("work", "elsewhere")
  recording.recorder.finish()
  expect saved_build().blind_spots.map(dated => dated.spot) == [:events_lost, :work_folder_gone]
}
