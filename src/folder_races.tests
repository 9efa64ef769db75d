// These tests make, move and remove folders on a fake disk, between the recorder's steps.
import file_details
import io
import system { Disks, FakeDisk }
import tasks
import unix { FakeWatch }
import ./fake_build { Name, Truth, exists, set_time, write, write_at }
import ./quiet { Quiet }
import ./recorder { Step, saved_build, started }
import ./samples

with Fs, Disk, Disks, FileInfo, FileControl = FakeDisk.new(), Watch = FakeWatch.new()
with Quiet = samples.NoQuiet {}

// Here x and y are folders, and each act but the last is on the name f in one of them.
type NestedAct =
  | write(Name)
  | write_unreadable(Name)
  | remove(Name)
  | link_over(Name)
  | swap_folders

type NestedTruth { versions: Truth = Truth {}, unreadable: Set<Size> = Set(), links: Size = 0 }

fn NestedTruth.perform(edit self, act: NestedAct) {
  match act {
    :write(folder) | :write_unreadable(folder) => {
      path: Path = "work/{folder.name}/f"
      if @versions.live.has(folder) { file_details.chmod(path, 0o600) } else { io.remove(path) }
      write_at(path, "{@versions.paths.size}")
      if act is :write_unreadable(_) {
        file_details.chmod(path, 0o200)
        @unreadable.add(@versions.paths.size)
      }

      @versions.add_version(folder)
    }
    :remove(folder) => {
      io.remove("work/{folder.name}/f")
      _ = @versions.live.swap_remove(folder)
    }
    :link_over(folder) => {
      file_details.make_symlink("nowhere", "link")
      io.rename("link", "work/{folder.name}/f")
      _ = @versions.live.swap_remove(folder)
      @links += 1
    }
    :swap_folders => {
      for (from, to) in [("x", "aside"), ("y", "x"), ("aside", "y")] {
        io.rename("work/{from}", "work/{to}")
      }

      @versions.live = Map.of_pairs(@versions.live.map((folder, moved) => (folder.other(), moved)))
      for folder, moved in @versions.live {
        for version in moved { @versions.paths[version] = folder }
      }
    }
  }
}

fn check_nested_steps(steps: [Step<NestedAct>]) -> List<Text> {
  for folder in Name.all { io.make_folders("work/{folder.name}") }
  var recording = started(), truth = NestedTruth {}
  recording.race(steps, act => truth.perform(act))
  seen = recording.outcome()
  var rest = copy seen
  for version, folder in truth.versions.paths {
    can_be_copied =
      truth.versions.live.get(folder)?.last() == version and not truth.unreadable.has(version)
    found = rest.find("{folder}/f={version}")
      else if can_be_copied {
        none
      } else {
        rest.find_where(file => file.starts_with("{folder}/f "))
      }

    at = found else panic("version {version} of {folder}/f isn't in {seen}")
    _ = rest.remove(at)
  }

  // A link that was gone before it was looked at can't be told from a file.
  expect rest.size <= truth.links and rest.all(file => not file.contains("="))
  seen
}

test "each version is captured or unseen, however folders, links and permissions race" (
  steps: List<Step<NestedAct>>,
) {
  _ = check_nested_steps(steps)
}

test "a file isn't also seen in the folder that had its folder's name" {
  expect check_nested_steps([
    :overtaken_turn([:swap_folders, :swap_folders, :write_unreadable(:x)]),
  ]) == ["x/f unreadable"]
}

test "a file that comes to a renamed folder isn't seen before it's there" {
  expect check_nested_steps([:overtaken_turn([:swap_folders, :link_over(:x), :write(:x)])])
    == ["x/f vanished", "x/f=0"]
}

test "a file isn't given up because its successor can't be read" {
  expect check_nested_steps([
    :act(:write(:y)),
    :overtaken_turn([:swap_folders, :write_unreadable(:y)]),
  ]) == ["x/f=0", "y/f unreadable"]
}

test "a file isn't said to have changed because its successor was opened for it" {
  expect check_nested_steps([
    :overtaken_turn([:write_unreadable(:y)]),
    :overtaken_turn([:write(:x), :swap_folders]),
  ]) == ["x/f unreadable", "y/f=1"]
}

// Here the folders x and y come and go. A write is to the name f, and makes its folder if need be.
type TreeAct = write(Name) | remove_file(Name) | rename(Name) | remove(Name) | move_in(Name)

fn Truth.change_tree(edit self, act: TreeAct) {
  match act {
    :write(folder) => {
      io.make_folders("work/{folder.name}")
      write("{folder.name}/f", "{@paths.size}")
      @add_version(folder)
    }
    :remove_file(folder) => if @live.swap_remove(folder) is not none {
      io.remove("work/{folder.name}/f")
    }
    :rename(folder) => if exists(folder) {
      other = folder.other()
      @change_tree(:remove(other))
      io.rename("work/{folder.name}", "work/{other.name}")
      moved = @live.swap_remove(folder) else return
      for version in moved { @paths[version] = other }
      @live[other] = moved
    }
    :remove(folder) => {
      io.remove_tree("work/{folder.name}")
      _ = @live.swap_remove(folder)
    }
    :move_in(folder) => {
      @change_tree(:remove(folder))
      io.make_folders("outside")
      io.rename("outside", "work/{folder.name}")
    }
  }
}

fn check_tree_steps(steps: [Step<TreeAct>]) {
  for folder in Name.all { io.make_folders("work/{folder.name}") }
  var recording = started(), truth = Truth {}
  recording.race(steps, act => truth.change_tree(act))
  seen = recording.outcome()
  versions = List.filled_by(truth.paths.size, at => "{truth.paths[at]}/f={at}")
  for file in seen.filter(each => each.contains("=")) {
    expect versions.has(file) and seen.count(each => each == file) == 1
  }

  for _, live in truth.live { expect seen.has(versions[live[live.size - 1]]) }
  expect seen.size == versions.size or not saved_build().blind_spots.is_empty()
}

test "no file is mistaken, or lost without a word, however folders come and go" (
  steps: List<Step<TreeAct>>,
) {
  check_tree_steps(steps)
}

test "a folder that's looked at late isn't taken for the one that had its name" {
  check_tree_steps(
    each(
      [
        :overtaken_turn([:rename(:y)]),
        :overtaken_turn([:remove(:x)]),
        :act(:write(:x)),
        :overtaken_turn([:write(:y)]),
        :act(:remove_file(:x)),
        :act(:rename(:x)),
      ],
      [
        :overtaken_turn([:rename(:y), :rename(:x), :remove(:y), :write(:x)]),
        :keep_up,
        :act(:write(:y)),
      ],
    )
  )
}

test "a file isn't taken for one in a new folder that has its folder's name" {
  io.make_folders("work/draft")
  var recording = started()
  write("draft/f", "1")
  recording.overtaken_turn(() => {
    io.rename("work/draft", "work/first")
    io.make_folders("work/draft")
    write("draft/f", "2")
  })

  io.rename("work/draft", "work/second")
  expect recording.outcome() == ["first/f=1", "second/f=2"]
}

type FolderStep = make(Name) | remove(Name) | rename(Name) | set_time(Name) | set_mode(Name) | turn

test "a folder is never a file, whatever is done to it" (steps: List<FolderStep>) {
  io.make_folders("work/x")
  var recording = started()
  for step in steps {
    match step {
      :make(name) => io.make_folders("work/{name.name}")
      :remove(name) => io.remove("work/{name.name}")
      :rename(name) => if exists(name) { io.rename("work/{name.name}", "work/{name.other().name}") }
      :set_time(name) => if exists(name) { set_time(name.name) }
      :set_mode(name) => if exists(name) { file_details.chmod("work/{name.name}", 0o700) }
      :turn => recording.take_turn()
    }
  }

  expect recording.outcome() == []
}

test "a folder is never a file, whatever the kernel says of it" {
  io.make_folders("work/x")
  var recording = started()
  kind = each(unix.ChangeKind.all)
  Watch.after(0s, kind, "work/x/")
  _ = tasks.sleep(1s)
  expect recording.outcome() == []
}
