// These tests run the real main on a simulated machine.
import codec
import io
import sha256
import tasks
import server/scenarios {
  CommandResult, HostProcess, becomes_true, main_host, read_file, run_command, start_command,
  write_file,
}
import ./journal
import ./quiet { Quiet }
import ./samples

with Quiet = samples.NoQuiet {}

fn save_build(folder: Str, contents: Str) {
  made = samples.build_of(["x={codec.hex(sha256.sha256(contents))}"])
  write_file("{folder}/0", contents)
  write_file("{folder}/journal", journal.encode([
    :began(made.origin),
    :sighting(0, made.sightings[0]),
    :finished,
  ]))
}

fn refusal(message: Str) -> CommandResult {
  CommandResult { exit_code: 2, stderr: "twins: {message}\n" }
}

test "a saved watch is reported, unless it's damaged" with scenarios {
  scenarios.run(main, autostart: false, () => {
    expect run_command("report s") == refusal("s/a/journal: no such file or folder")
    save_build("s/a", "1\n2\n")
    save_build("s/b", "1\n2\n")
    expect run_command("report s").exit_code == 0

    save_build("s/b", "2\n1\n")
    result = run_command("report s")
    expect result.exit_code == 1 and result.stdout.contains("x: reordered lines")

    write_file("s/b/0", "")
    expect run_command("report s") == refusal("s/b/0: this copy has changed since it was made")
    write_file("s/b/journal", "?\n")
    expect run_command("report s") == refusal("s/b/journal: line 1 is damaged")
  })
}

fn with_work_folders(scene: fn()) {
  scenarios.run(main, autostart: false, files: [("one/source", "1"), ("two/source", "2")], scene)
}

fn start_watching(options: Str = "") -> HostProcess {
  watcher = start_command("watch one two s {options}")
  expect becomes_true(1m, () => watcher.stderr().contains("watching"))
  watcher
}

// Plays a build that writes each file, and removes it a second later.
fn play_build(folder: Path, files: [(Str, Str)]) {
  main_host().run_function(() => {
    for (name, contents) in files {
      io.open_to_write("{folder}/{name}").add(contents) catch e { panic("{e}") }
      _ = tasks.sleep(1s)
      io.remove("{folder}/{name}") catch e { panic("{e}") }
    }
  })
}

fn play_both_builds() {
  _ = tasks.all(
    () => play_build("one", [("same", "x"), ("ccA1b2C3.s", "Jan  8 2027"), ("out", "1")]),
    () => play_build("two", [("same", "x"), ("ccZ9y8X7.s", "Jan  9 2027"), ("out", "2")]),
  )
}

test "two builds at once are watched until a signal" with scenarios {
  with_work_folders(() => {
    watcher = start_watching()
    play_both_builds()
    watcher.signal(each(:int, :term, :hup))
    expect watcher.wait_for_exit(1m) == 1
    expect watcher.stdout().starts_with("The builds first diverge at ccA1b2C3.s ~ ccZ9y8X7.s\n")
    expect watcher.stdout().contains("Pairs: 1 matching, 2 disagreeing")
    expect run_command("report s") == CommandResult { exit_code: 1, stdout: watcher.stdout() }
  })
}

test "both commands take options, which aren't saved" with scenarios {
  with_work_folders(() => {
    options = "--expect dates:cc*.s --ignore -x --only * --ignore out"
    watcher = start_watching(options)
    play_both_builds()
    watcher.signal(:term)
    expect watcher.wait_for_exit(1m) == 0
    expect watcher.stdout().contains("left out 1, pairs expected 1")
      and watcher.stdout().contains("-x matches no file")
    expect run_command("report s {options}")
      == CommandResult { exit_code: 0, stdout: watcher.stdout() }
    plain = run_command("report s")
    expect plain.exit_code == 1 and not plain.stdout.contains("Set aside")
  })
}

test "both commands take aliases among the other options, and don't save them" with scenarios {
  with_work_folders(() => {
    options = "--alias /work --expect paths:f --alias /src/"
    watcher = start_watching(options)
    play_build("one", [("f", "cc /work/m.c")])
    play_build("two", [("f", "cc /src/m.c")])
    watcher.signal(:term)
    expect watcher.wait_for_exit(1m) == 0 and watcher.stdout().contains("pairs expected 1")
    expect run_command("report s {options}")
      == CommandResult { exit_code: 0, stdout: watcher.stdout() }
    expect run_command("report s").stdout.contains("f: unexplained bytes\n")
  })
}

test "a bad option is refused before the store is touched" with scenarios {
  with_work_folders(() => {
    command = each("watch one two s", "report s")
    expect run_command("{command} --only app --ignore a//b")
      == refusal("--ignore a//b: a name in a pattern can't be empty, . or ..")
    for value in ["bytes:f", "dates", ":f", "Dates:f"] {
      expect run_command("{command} --expect {value}")
        == refusal("--expect {value}: it has to begin with dates:, paths: or order:")
    }

    for (value, reason) in [
      ("-x", "it has to begin with /"),
      ("/", "it has to have a name"),
      ("/a/../b", "a name in it can't be empty, . or .."),
    ] {
      expect run_command("{command} --alias /work --alias {value}")
        == refusal("--alias {value}: {reason}")
    }

    expect read_file("s/a/journal") is none
  })
}

test "the earliest pair is found by one clock for both builds" with scenarios {
  with_work_folders(() => {
    watcher = start_watching()
    (one, two) = each(("one", "two"), ("two", "one"))
    first: Path = "./{one}"
    second: Path = "./{two}"
    play_build(first, [("same", "x"), ("early", "1")])
    play_build(second, [("late", "2"), ("early", "2"), ("same", "x")])
    play_build(first, [("late", "1")])
    watcher.signal(:term)
    expect watcher.wait_for_exit(1m) == 1
    expect watcher.stdout().starts_with("The builds first diverge at early\n")
  })
}

test "what a killed watcher had captured can still be reported" with scenarios {
  with_work_folders(() => {
    watcher = start_watching()
    play_both_builds()
    watcher.signal(:kill)
    text = run_command("report s").stdout
    expect text.contains("Pairs: 1 matching, 2 disagreeing")
      and text.contains("the watcher didn't finish")
  })
}

test "a store that fills up gives exit code 2, even after the signal" with scenarios {
  with_work_folders(() => {
    watcher = start_watching()
    main_host().edit_disk(disk => { disk.free_bytes = 0 })
    watcher.signal(each(:int, :term, :hup))
    expect watcher.wait_for_exit(1m) == 2
    expect watcher.stderr().contains("the disk is full")
  })
}

test "folders that overlap, are missing or are in use are refused" with scenarios {
  with_work_folders(() => {
    write_file("one/inner/source", "")
    for folders in ["one one", "one one/inner", "one/inner one"] {
      expect run_command("watch {folders} s") == refusal("the two work folders have to be apart")
    }

    for operands in ["one two one/s", "one two two/s", "one two two", "one/inner two one"] {
      expect run_command("watch {operands}")
        == refusal("the store has to be outside both work folders")
    }

    expect run_command("watch one three s") == refusal("three: no such file or folder")
    write_file("s/mine", "")
    expect run_command("watch one two s") == refusal("the store has to be a new or empty folder")
  })
}
