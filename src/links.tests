// These tests write through hard links on a fake disk, between the recorder's steps.
import file_details
import io
import system { Disks, FakeDisk }
import unix { FakeWatch }
import ./fake_build { report, write }
import ./quiet { Quiet }
import ./recorder { Step, saved_build, started }
import ./samples

with Fs, Disk, Disks, FileInfo, FileControl = FakeDisk.new(), Watch = FakeWatch.new()
with Quiet = samples.NoQuiet {}

// Here any two of the names p, q and r may be one file. Each write has bytes of its own.
type LinkName = p | q | r

type LinkAct =
  | write(LinkName)
  | link(LinkName, LinkName)
  | remove(LinkName)
  | rename(LinkName, LinkName)
  | write_through_brief_link(LinkName)

// `held` has all that each name that still exists has held, and `gone` has the same for the others.
type LinkTruth {
  held: Map<LinkName, List<Text>> = Map(),
  gone: List<(LinkName, List<Text>)> = [],
  writes: Size = 0,
}

fn LinkName.path(self) -> Path { "work/{@name}" }

fn LinkTruth.perform(edit self, act: LinkAct) {
  match act {
    :write(name) => {
      _ = @held.get_or_insert(name, [])
      @write(name.name)
    }
    :link(from, to) => if @held.has(from) and not @held.has(to) {
      file_details.make_hard_link(from.path(), to.path())
      @held[to] = [io.read_text(to.path())]
    }
    :remove(name) => if @held.swap_remove(name) is some(versions) {
      io.remove(name.path())
      @gone.push((name, versions))
    }
    :rename(from, to) => if not @held.has(to) and @held.swap_remove(from) is some(versions) {
      io.rename(from.path(), to.path())
      @held[to] = versions
    }
    :write_through_brief_link(name) => if @held.has(name) {
      file_details.make_hard_link(name.path(), "work/brief")
      @write("brief")
      io.remove("work/brief")
    }
  }
}

// Linux reports a write under the name that it came through, and the fake disk under the first.
fn write_through(name: Str, contents: Str) {
  file = io.stat("work/{name}") else return write(name, contents)
  first = ["p", "q", "r", "brief"].first_where(other => {
    Fs.files.has("work/{other}") and io.stat("work/{other}")?.inode == file.inode
  }) else panic("the fake keeps a file under one of its names")

  Fs.files["work/{first}"] = copy contents.bytes
  report(:written, name)
  report(:closed_after_write, name)
}

// The fake disk's clock stands still, so each write has a size of its own too.
fn LinkTruth.write(edit self, through: Str) {
  @writes += 1
  contents = "#".repeat(@writes)
  write_through(through, contents)
  for name in @held.keys() {
    if io.read_text(name.path()) == contents { @held[name].push(contents) }
  }
}

fn check_link_steps(steps: [Step<LinkAct>]) -> List<Text> {
  var recording = started(), truth = LinkTruth {}
  recording.race(steps, act => truth.perform(act))
  seen = recording.outcome()
  named_at = saved_build().sightings.map(file => file.named_at)
  in_order = List.filled_by(seen.size, at => at).sorted_by(at => named_at[at]).map(at => seen[at])
  for name, _ in truth.held {
    expect in_order.last_where(file => file.starts_with(name.name))
      == "{name}={io.read_text(name.path())}"
  }

  seen
}

test "each name's last capture is what it ends up holding, however writes through links race" (
  steps: List<Step<LinkAct>>,
) {
  _ = check_link_steps(steps)
}

test "a watcher that keeps up has one capture for all that each name held, and no other" (
  acts: List<LinkAct>,
) {
  var recording = started(), truth = LinkTruth {}
  for act in acts {
    truth.perform(act)
    for _ in 0..3 { recording.keep_up() }
  }

  all = truth.gone + truth.held.map((name, versions) => (name, versions))
  expect recording.outcome().filter(file => file != "brief vanished").sorted()
    == all.flat_map(((name, versions)) => versions.map(contents => "{name}={contents}")).sorted()
}

test "a write through a link is unseen under a name that's gone before it's copied" {
  var steps: List<Step<LinkAct>> = [:act(:write(:p)), :keep_up, :act(:link(:p, :q))]
  if each(true, false) { steps.push(:keep_up) }
  seen = check_link_steps(steps + [:act(:write(:q)), :act(:remove(:p))])
  expect seen.filter(file => file.starts_with("p")) == ["p=#", "p vanished"]
}

test "each of several writes through a new link is a version" {
  seen = check_link_steps([
    :act(:write(:p)),
    :keep_up,
    :act(:link(:p, :q)),
    :act(:write(:q)),
    :act(:write(:q)),
  ])
  expect seen.filter(file => file.starts_with("p")) == ["p=#", "p overwritten", "p=###"]
}

test "a write through a link that overtakes a copy isn't taken for the earlier version" {
  expect check_link_steps([:act(:write(:p)), :overtaken_turn([:link(:p, :q), :write(:q)])])
    == ["p overwritten", "q=##", "p=##"]
}
