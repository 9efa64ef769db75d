// These tests run the real main on a simulated machine.
import codec
import sha256
import server/scenarios { CommandResult, run_command, write_file }
import ./journal
import ./samples

fn save_build(folder: Str, contents: Str) {
  made = samples.build_of(["x={codec.hex(sha256.sha256(contents))}"])
  write_file("{folder}/0", contents)
  write_file("{folder}/journal", journal.encode([
    :began(made.origin),
    :sighting(0, made.sightings[0]),
    :finished,
  ]))
}

fn refusal(message: Str) -> CommandResult {
  CommandResult { exit_code: 2, stderr: "twins: {message}\n" }
}

test "a saved watch is reported, unless it's damaged" with scenarios {
  scenarios.run(main, autostart: false, () => {
    expect run_command("report s") == refusal("s/a/journal: no such file or folder")
    save_build("s/a", "1\n2\n")
    save_build("s/b", "1\n2\n")
    expect run_command("report s").exit_code == 0

    save_build("s/b", "2\n1\n")
    result = run_command("report s")
    expect result.exit_code == 1 and result.stdout.contains("x: reordered lines")

    write_file("s/b/0", "")
    expect run_command("report s") == refusal("s/b/0: this copy has changed since it was made")
    write_file("s/b/journal", "?\n")
    expect run_command("report s") == refusal("s/b/journal: line 1 is damaged")
  })
}
