import codec
import sha256

// Plays steps such as "write x, close x, copy x", and returns each sighting's path and fate.
fn played(steps: Str) -> Text {
  var book = Ledger()
  for step in steps.split(',') { book.play(step) }
  book.sightings.all
    .filter_map(each => each)
    .map(sighting => match sighting.fate {
      :captured(_) => "{sighting.path} captured"
      :unseen(miss) => "{sighting.path} {miss.name}"
    })
    .join(", ")
}

fn copy_of(contents: Str) -> Capture {
  Capture { number: 0, digest: codec.hex(sha256.sha256(contents)) }
}

expect copy_of("").is_empty() and not copy_of("x").is_empty()

fn Ledger.play(edit self, step: Str) {
  match step.words().list() {
    ["create", path] => @apply(:appeared(path), 0)
    ["write", path] => @apply(:written(path), 0)
    ["close", path] => @apply(:closed(path), 0)
    ["remove", path] => @apply(:removed(path), 0)
    ["from", path] => @apply(:moved_away(move_of(path)), 0)
    ["to", path] => @apply(:moved_here(move_of(path)), 0)
    ["overflow"] => @apply(:events_lost, 0)
    ["pipe", path] => @mark_irregular(@file_at(path))
    ["copy", path] => {
      id = @file_at(path)
      _ = @accept(id, @revision(id), copy_of(if @files[id].is_complete { "x" } else { "" }))
    }
    else => panic("an unknown step")
  }
}

fn move_of(path: Str) -> Move {
  Move { path: path.trim_suffix("/"), id: 1, is_folder: path.ends_with("/") }
}

test "a version is unseen until it's copied" {
  expect played("create x, write x") == "x not_closed"
  expect played("create x, write x, close x") == "x stopped"
  expect played("create x, write x, close x, remove x") == "x vanished"
  expect played("create x, write x, close x, copy x, remove x") == "x captured"
}

test "a later version doesn't stand in for one that was missed" {
  expect played("write x, close x, write x, close x, copy x") == "x overwritten, x captured"
  expect played("write x, close x, remove x, create x, close x, copy x") == "x vanished, x captured"
  expect played("write x, close x, to x, copy x") == "x vanished, x captured"
}

test "an empty placeholder is no version, whether or not it was copied in time" {
  expect played("create x, close x, write x, close x, copy x") == "x captured"
  expect played("create x, close x, copy x, write x, close x, remove x") == "x vanished"
}

test "a file takes its versions along when it or its folder is renamed" {
  expect played("write t, close t, copy t, write t, from t, to x, close x, copy x")
    == "x captured, x captured"
  expect played("close d/x, copy d/x, close dd/x, from d/, to e/") == "e/x captured, dd/x stopped"
  expect played("write d/x, close d/x, from d/") == "d/x vanished"
}

test "lost events spoil what wasn't copied yet" {
  expect played("close x, copy x, close y, overflow") == "x captured, y events_lost"
}

test "a pipe is no sighting" {
  expect played("create p, pipe p, write p, close p, remove p") == ""
}

test "a file that has been copied is never taken for a pipe" {
  expect played("write x, close x, copy x, write x, close x, pipe x") == "x captured, x unreadable"
}

test "a copy is refused if the file may have changed while it was made" {
  (before, meanwhile, is_accepted) = each(
    ("write x", "from y", false),
    ("close x", "write x", false),
    ("close x", "close x", false),
    ("close x", "overflow", false),
    ("create x", "remove x", false),
    ("close x", "remove x", true),
    ("close x", "from x", false),
    ("close x", "from x, to y", true),
  )

  var book = Ledger()
  book.play(before)
  revision = book.revision(0)
  for step in meanwhile.split(',') { book.play(step) }
  expect book.accept(0, revision, copy_of("x")) == is_accepted
}
