// These tests record two builds on a fake disk, one after the other, and pair their captures.
import codec
import io
import sha256
import system { Disks, FakeDisk }
import unix { FakeWatch }
import ./build { Build, Side }
import ./fake_build { Act, Name, Truth, change_by_name, exists, set_time, touch, write }
import ./likeness { Profile }
import ./pairing
import ./quiet { Quiet }
import ./recorder { started }
import ./samples

with Fs, Disk, Disks, FileInfo, FileControl = FakeDisk.new(), Watch = FakeWatch.new()
with Quiet = samples.NoQuiet {}

// What happens in one build after it has written a file. None of it changes any bytes.
type Aside = set_time | overtaken_by_time | touch | turn | keep_up
type Asides = List<Aside> where it.size <= 5
data Round { differs: Bool, in_a: Asides, in_b: Asides, is_removed: Bool }
type Rounds = List<Round> where it.size <= 5

// Each round writes its number to x, and the build's name too if the round differs.
fn recorded(rounds: [Round], side: Side) -> Build {
  var recording = started()
  for number, round in rounds {
    write("x", if round.differs { "{number}{side}" } else { "{number}" })
    for aside in if side is :a { round.in_a } else { round.in_b } {
      match aside {
        :set_time => set_time("x")
        :overtaken_by_time => recording.overtaken_turn(() => set_time("x"))
        :touch => {
          recording.keep_up()  // Straight after a time is set, it would look like a real write.
          touch("x")
        }
        :turn => recording.take_turn()
        :keep_up => recording.keep_up()
      }
    }

    if round.is_removed { io.remove("work/x") }
  }

  recording.into_build()
}

fn digest_of(contents: Str) -> Text { codec.hex(sha256.sha256(contents)) }

test "changes of time neither hide a difference nor make one up, however they race" (
  rounds: Rounds,
) {
  a = recorded(rounds, :a)
  b = recorded(rounds, :b)
  compared = compared_digests(a, b)
  var expected = 0
  for number, round in rounds {
    in_a = digest_of(if round.differs { "{number}a" } else { "{number}" })
    in_b = digest_of(if round.differs { "{number}b" } else { "{number}" })
    is_in_a = round.in_a.has(:keep_up) or a.sightings.any(file => file.digest() == in_a)
    is_in_b = round.in_b.has(:keep_up) or b.sightings.any(file => file.digest() == in_b)
    if is_in_a and is_in_b {
      expect compared.any(((x, y)) => x == in_a and y == in_b)
      expected += 1
    }
  }

  expect compared.size == expected
}

fn compared_digests(a: Build, b: Build) -> List<(Text, Text)> {
  paired = pairing.pair_up(a, b, (_, _) => Profile.of("", pairing.clues_of(a, b)))
  paired.all.filter_map(pair => {
    (copy try a.sightings[pair.a].digest(), copy try b.sightings[pair.b].digest())
  })
}

// Writes the drafts 1 and 2, and then renames each to x in this order.
fn renamed_in_order(drafts: [Str]) -> Build {
  var recording = started()
  for draft in ["1", "2"] { write(draft, draft) }
  recording.keep_up()
  for draft in drafts { io.rename("work/{draft}", "work/x") }
  recording.into_build()
}

test "files that are renamed to one name are compared in the order that they got it" {
  (one, two) = (digest_of("1"), digest_of("2"))
  expect compared_digests(renamed_in_order(["1", "2"]), renamed_in_order(["2", "1"]))
    == [(one, two), (two, one)]
}

test "what a name ends up holding is compared with what it does in the other build" (
  acts: List<Act>,
) {
  var recording = started(), truth = Truth {}
  for act in acts {
    truth.perform(act)
    recording.keep_up()
  }

  left = Name.all.filter(name => exists(name)).map(name => (name, io.read_text("work/{name.name}")))
  a = recording.into_build()

  recording = started()
  for (name, contents) in left { write(name.name, contents) }
  expect compared_digests(a, recording.into_build()).sorted()
    == left.map(((_, contents)) => (digest_of(contents), digest_of(contents))).sorted()
}

// Both builds take the same steps. d is a folder, which is made when it's first needed.
type TwinAct =
  | write(Name)
  | remove(Name)
  | rename(Name)
  | move_in(Name)
  | write_inside
  | remove_folder
  | swap
  | truncate_and_append(Name)

// What the watcher does after a step in the build where it's slow.
type Lag = keeps_up | sleeps | loses_events
type TwinSteps = List<(TwinAct, Lag)> where it.size <= 10

// `pause` comes between the parts of a step.
fn TwinAct.perform(self, number: Int, pause: fn() fails io.Error) {
  match self {
    :write(name) => write(name.name, "written {number}")
    :remove(name) => io.remove("work/{name.name}")
    :rename(name) => if exists(name) { io.rename("work/{name.name}", "work/{name.other().name}") }
    :move_in(name) => if exists(name) {
      io.make_folders("work/d")
      pause()
      io.rename("work/{name.name}", "work/d/f")
    }
    :write_inside => {
      io.make_folders("work/d")
      pause()
      write("d/f", "written {number}")
    }
    :remove_folder => io.remove_tree("work/d")
    :swap => if exists(:x) and exists(:y) { _ = io.Folder.open_to_edit("work").swap("x", "y") }
    :truncate_and_append(name) => if exists(name) {
      change_by_name(name.name, "cut {number}")
      pause()
      write(name.name, "cut {number} and more")
    }
  }
}

fn twin_build(steps: [(TwinAct, Lag)], is_slow: Bool) -> Build {
  var recording = started()
  for number, (act, lag) in steps {
    is_behind = is_slow and lag is not :keeps_up
    act.perform(number, () => if not is_behind { recording.keep_up() })
    if not is_behind {
      recording.keep_up()
    } else if lag is :loses_events {
      recording.lose_events()
    }
  }

  recording.into_build()
}

test "identical builds never disagree, however far the watcher falls behind in one" (
  steps: TwinSteps,
) {
  check_twin_steps(steps)
}

test "identical builds don't disagree if dropped events hide a rename" {
  check_twin_steps(
    each(
      [
        (:write(:y), :keeps_up),
        (:rename(:y), :loses_events),
        (:move_in(:x), :keeps_up),
        (:write(:y), :loses_events),
      ],
      [
        (:write(:y), :keeps_up),
        (:rename(:y), :loses_events),
        (:write(:y), :keeps_up),
        (:rename(:x), :loses_events),
      ],
      [
        (:write(:x), :keeps_up),
        (:rename(:x), :loses_events),
        (:rename(:y), :keeps_up),
        (:write(:x), :loses_events),
      ],
    )
  )
}

test "identical builds don't disagree if a move and a truncation cancel out in the count" {
  check_twin_steps([
    (:write(:x), :keeps_up),
    (:move_in(:x), :sleeps),
    (:write(:x), :keeps_up),
    (:write(:x), each(Lag.keeps_up, :sleeps)),
    (:truncate_and_append(:x), each(Lag.keeps_up, :sleeps)),
  ])
}

fn check_twin_steps(steps: [(TwinAct, Lag)]) {
  a = twin_build(steps, is_slow: false)
  b = twin_build(steps, is_slow: true)
  for (x, y) in compared_digests(a, b) + compared_digests(b, a) { expect x == y }
}
