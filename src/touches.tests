// These tests change a file's time, or its bytes with no write and close, on a fake disk.
import file_details
import io
import system { Disks, FakeDisk }
import unix { FakeWatch }
import ./fake_build {
  Act, Name, Truth, change_by_name, exists, set_time, touch, write, write_through_mapping,
}
import ./quiet { Quiet }
import ./recorder { started, started_with_capture }
import ./samples

with Fs, Disk, Disks, FileInfo, FileControl = FakeDisk.new(), Watch = FakeWatch.new()
with Quiet = samples.NoQuiet {}

test "a time that's set on another user's file is unseen" {
  var recording = started_with_capture("1")
  set_time("x")
  file_details.chown("work/x", user: 1000, group: none)
  Fs.user = 2000
  expect recording.outcome() == ["x=1", "x not_closed"]
}

test "a time that's set on an open file is unseen" {
  contents = each("", "1")
  var recording = started_with_capture(contents)
  file = io.open_to_write("work/x")
  set_time("x")
  expect recording.outcome() == ["x={contents}", "x not_closed"]
  file.close()
}

test "a file that's removed just as it's asked about may still have had a writer" {
  var recording = started_with_capture("1")
  file = io.open_to_write("work/x")
  file.add("half")
  recording.take_turn()
  recording.overtaken_turn(() => io.remove("work/x"))
  expect recording.outcome() == ["x=1", "x vanished"]
  file.close()
}

test "a writer that's slow to let go is asked about again" {
  var recording = started_with_capture("1")
  change_by_name("x", "2")
  FileInfo.has_writer_in.answer_next(:yes)
  for _ in 0..2 { recording.keep_up() }
  io.remove("work/x")
  expect recording.outcome() == ["x=1", "x=2"]
}

test "an empty file keeps its capture when its time is set, but not once it's filled" {
  var recording = started_with_capture("")
  set_time("x")
  if each(true, false) {
    expect recording.outcome() == ["x="]
  } else {
    recording.keep_up()
    file = io.open_to_write("work/x")
    file.add("half")
    expect recording.outcome() == ["x not_closed"]
    file.close()
  }
}

test "a file that's emptied by name is a version, and no placeholder" {
  var recording = started_with_capture("1")
  change_by_name("x", "")
  recording.keep_up()
  set_time("x")
  recording.keep_up()
  write("x", "2")
  expect recording.outcome() == ["x=1", "x=", "x=2"]
}

test "a truncated file doesn't stand in for the bytes that were missed" {
  var recording = started()
  write("x", "1234")
  change_by_name("x", "12")
  expect recording.outcome() == ["x overwritten", "x=12"]
}

test "a write through a mapping makes a version, and leaves the earlier capture alone" {
  var recording = started_with_capture("1")
  write_through_mapping("x", "2")
  expect recording.outcome() == ["x=1", "x=2"]
}

test "a version that was overwritten isn't revived by a later close" {
  var recording = started_with_capture("1")
  write_through_mapping("x", "2")
  change_by_name("x", "1")
  recording.keep_up()
  touch("x")
  expect recording.outcome() == ["x=1", "x overwritten"]
}

test "a version dates from its change of bytes, and not from a change of time" {
  var recording = started_with_capture("1")
  write("y", "1")
  recording.keep_up()
  change_by_name("y", "2")
  write("z", "1")
  set_time("x")
  seen = recording.into_build().sightings
  expect seen.sorted_by(file => file.time).map(file => file.path) == ["x", "y", "y", "z"]
}

test "a version dates from its close, and not from its first write" {
  var recording = started()
  file = io.open_to_write("work/slow")
  file.add("1")
  write("quick", "1")
  file.close()
  seen = recording.into_build().sightings
  expect seen.sorted_by(each => each.time).map(each => each.path) == ["quick", "slow"]
}

test "many files may be open, or have their times set, at once" {
  var recording = started()
  files = List.filled_by(40, number => io.open_to_write("work/open{number}"))
  for file in files { file.add("half") }
  for number in 0..40 { write("{number}", "x") }
  recording.keep_up()
  for number in 0..40 { set_time("{number}") }
  expect recording.outcome()
    == List.filled_by(files.size, number => "open{number} not_closed")
      + List.filled_by(40, number => "{number}=x")
}

type CalmStep =
  | act(Act)
  | set_time(Name)
  | touch(Name)
  | change_by_name(Name)
  | write_through_mapping(Name)

test "a watcher that keeps up has one capture for each change of bytes, and nothing else" (
  steps: List<CalmStep>,
) {
  var recording = started(), truth = Truth {}
  for step in steps {
    match step {
      :act(act) => truth.perform(act)
      :set_time(name) => if exists(name) { set_time(name.name) }
      :touch(name) => if exists(name) { touch(name.name) }
      :change_by_name(name) => if exists(name) {
        change_by_name(name.name, "{truth.paths.size}")
        truth.add_version(name)
      }
      :write_through_mapping(name) => if exists(name) {
        write_through_mapping(name.name, "{truth.paths.size}")
        truth.add_version(name)
      }
    }

    recording.keep_up()
  }

  expect recording.outcome() == List.filled_by(truth.paths.size, at => "{truth.paths[at]}={at}")
  expect io.list_names("store/a").size == 1 + truth.paths.size
}
