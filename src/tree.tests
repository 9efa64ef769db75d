import file_details
import system { Disks, FakeDisk }
import tasks
import unix { FakeWatch }
import ./quiet { Quiet }
import ./samples

with Fs, Disk, Disks, FileInfo, FileControl = FakeDisk.new(), Watch = FakeWatch.new()
with Quiet = samples.NoQuiet {}

fn started() -> Tree {
  io.make_folders("work/old")
  Tree.start(Source.at("work"), "fence")
}

fn write(path: Path) { io.open_to_write(path).add("x") }

// The fake disk keeps no birth times, so the next folder that's asked gives this one's time as its.
fn answer_birth_time(just_made: Path) {
  created = io.stat(just_made)?.modified.to_nanos()
  FileInfo.id_of.answer_next(:ok(unix.FileIdentity { mount: 1, created }))
}

test "catching up returns at once, with all that has happened" {
  var tree = started()
  expect tree.catch_up() == News {}
  write("work/old/x")
  io.remove("work/old/x")
  expect tree.catch_up().events
    == [:appeared("old/x"), :written("old/x"), :closed("old/x"), :removed("old/x")]
}

test "new and renamed folders are followed" {
  var tree = started()
  io.make_folders("work/new/deep")
  for _ in 0..2 { answer_birth_time("work/new") }
  expect tree.catch_up() == News { new_names: Set.of(["new"]) }
  io.rename("work/new", "work/old/moved")
  write("work/old/moved/deep/x")
  expect tree.catch_up().events.last() == :closed("old/moved/deep/x")
}

test "a folder that's moved out is no longer followed" {
  var tree = started()
  io.rename("work/old", "outside")
  write("outside/x")
  expect tree.catch_up().events is [:moved_away(_)]
}

test "a folder that was used before it was watched is a blind spot" {
  var tree = started()
  for name in ["full", "emptied", "gone"] { io.make_folders("work/{name}") }
  if each(true, false) { answer_birth_time("work/emptied") }
  _ = tasks.sleep(1s)
  write("work/full/x")
  write("work/emptied/x")
  io.remove("work/emptied/x")
  io.remove("work/gone")
  expect tree.catch_up() == News {
    events: [:appeared("full/x"), :removed("gone")],
    blind_spots: [:late_folder("full"), :late_folder("emptied"), :late_folder("gone")],
    new_names: Set.of(["full", "emptied", "gone"]),
  }
}

test "a folder that was moved in, and used before it was watched, is a blind spot" {
  var tree = started()
  io.make_folders("outside")
  io.rename("outside", "work/new")
  write("work/new/x")
  io.remove("work/new/x")
  expect tree.catch_up().blind_spots == [:late_folder("new")]
}

test "setting a new folder's time back doesn't hide that it was used" {
  var tree = started()
  io.make_folders("work/new")
  answer_birth_time("work/new")
  _ = tasks.sleep(1s)
  write("work/new/x")
  io.remove("work/new/x")
  long_ago = system.FileTime.from_nanos(-1)
  file_details.set_times("work/new", long_ago, long_ago)
  expect tree.catch_up().blind_spots == [:late_folder("new")]
}

test "the files that a new folder already has are in the order that they were written" {
  var tree = started()
  io.make_folders("work/new")
  for name in ["source", "object"] {
    write("work/new/{name}")
    _ = tasks.sleep(1s)
  }

  expect tree.catch_up().events == [:appeared("new/source"), :appeared("new/object")]
}

type Depth = top | middle | bottom

test "a new tree's files are in the order that they were written, whatever their names" (
  files: List<(Depth, u8)>,
) {
  var tree = started()
  io.make_folders("work/new/middle/bottom")
  paths = Set.of(files.map(((depth, name)) => match depth {
    :top => "new/{name}"
    :middle => "new/middle/{name}"
    :bottom => "new/middle/bottom/{name}"
  })).keys()

  for path in paths {
    io.Folder.open_to_edit("work").open_to_write(path).add("x")
    _ = tasks.sleep(1s)
  }

  expect tree.catch_up().events == paths.map(path => Event.appeared(path))
}

test "a work folder that was replaced is noticed" {
  tree = started()
  expect not tree.is_gone()
  io.remove_tree("work")
  io.make_folders("work")
  expect tree.is_gone()
}

test "a folder keeps its old name for the events before its move, and is followed after it" {
  var tree = started()
  io.make_folders("work/new")
  write("work/old/x")
  io.rename("work/old", "work/new/moved")
  news = tree.catch_up()
  expect news.events.has(:closed("old/x")) and news.events.last() == :appeared("new/moved/x")
  expect news.blind_spots.has(:late_folder("new/moved"))
  write("work/new/moved/y")
  expect tree.catch_up().events.last() == :closed("new/moved/y")
}

test "a new folder isn't confused with an earlier one that was renamed from its name" {
  var tree = started()
  io.make_folders("work/draft")
  io.rename("work/draft", "work/done")
  io.make_folders("work/draft")
  _ = tree.catch_up()
  for folder in ["draft", "done"] {
    write("work/{folder}/x")
    expect tree.catch_up().events.last() == :closed("{folder}/x")
  }
}

test "a link that takes a new folder's name doesn't rename the folder that it leads to" {
  var tree = started()
  io.make_folders("work/new")
  io.remove("work/new")
  file_details.make_symlink("old", "work/new")
  _ = tree.catch_up()
  write("work/old/x")
  expect tree.catch_up().events.last() == :closed("old/x")
}

test "a rename that's undone at once may have been a swap, unless the fence came between" {
  var tree = started()
  write("work/x")
  io.rename("work/x", "work/y")
  is_at_once = each(true, false)
  if not is_at_once { _ = tree.catch_up() }
  io.rename("work/y", "work/x")
  expect tree.catch_up().blind_spots == if is_at_once { [:swapped_names("x", "y")] } else { [] }
}

fn swap(one: Str, other: Str) { _ = io.Folder.open_to_edit(".").swap(one, other) }

test "folders that swap names are a blind spot, and are then followed" {
  io.make_folders("work/x")
  io.make_folders("outside")
  var tree = started()
  swap(each("work/x", "outside"), "work/old")
  expect not tree.catch_up().blind_spots.is_empty()
  write("work/old/f")
  write("work/x/f")
  expect tree.catch_up().closed_paths() == ["old/f", "x/f"]
}

test "a swap is noticed though another program's event comes between its moves" {
  var tree = started()
  added = Watch.add.calls.last_where(call => "{call.args.path.display()}" == "work")
  some(:ok(work)) = added?.result else panic("the work folder is watched")
  Watch.emit(work, :moved_away, false, 1, "x")
  Watch.emit(work, :moved_here, false, 1, "y")
  between = each(unix.ChangeKind.written, :created, :moved_away)
  Watch.emit(work, between, false, 2, "other")
  Watch.emit(work, :moved_away, false, 3, "y")
  Watch.emit(work, :moved_here, false, 3, "x")
  expect tree.catch_up().blind_spots == [:swapped_names("x", "y")]
}

// `use` writes a file in a folder, and removes it again.
type Name = old | x | y

type Act =
  | make(Name)
  | move_in(Name)
  | rename(Name, Name)
  | remove(Name)
  | link(Name, Name)
  | swap(Name, Name)
  | swap_in(Name)
  | use(Name)

type Acts = List<Act> where it.size <= 6
type Rounds = List<Acts> where it.size <= 4

fn Name.path(self) -> Path { "work/{@name}" }

fn Name.is_folder(self) -> Bool {
  file_details.metadata(@path(), follow: false)?.kind == :folder
}

// Returns whether it wrote a file.
fn Act.perform(self) -> Bool {
  match self {
    :make(name) => if not name.is_folder() {
      io.remove(name.path())
      io.make_folders(name.path())
    }
    :move_in(name) => {
      io.remove(name.path())
      io.make_folders("outside")
      io.rename("outside", name.path())
    }
    :rename(from, to) => if from.is_folder() and from != to {
      io.remove(to.path())
      io.rename(from.path(), to.path())
    }
    :remove(name) => io.remove(name.path())
    :link(name, target) => {
      io.remove(name.path())
      file_details.make_symlink_below(io.Folder.open_to_edit("work"), name.name, target.name)
    }
    :swap(one, other) => if one.is_folder() and other.is_folder() and one != other {
      swap("work/{one.name}", "work/{other.name}")
    }
    :swap_in(name) => if name.is_folder() {
      io.make_folders("outside")
      swap("outside", "work/{name.name}")
    }
    :use(name) => if name.is_folder() {
      write("{name.path()}/f")
      io.remove("{name.path()}/f")
      return true
    }
  }

  false
}

fn News.closed_paths(self) -> List<Text> {
  @events.filter_map(event => if event is :closed(path) { path } else { none })
}

test "no file goes unnoticed, and each folder ends up watched under its own name" (rounds: Rounds) {
  var tree = started()
  for acts in rounds {
    written = acts.map(act => act.perform()).count(wrote => wrote)
    news = tree.catch_up()
    expect news.closed_paths().size == written or not news.blind_spots.is_empty()

    folders = Name.all.filter(name => name.is_folder())
    for name in folders { _ = Act.use(name).perform() }
    expect tree.catch_up().closed_paths() == folders.map(name => "{name}/f")
  }
}
