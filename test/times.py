#!/usr/bin/env python3
"""Sets modification times under the built program, $PROGRAM. Linux reports that as a write."""
import hashlib
import re
import subprocess
import time
from pathlib import Path

from harness import paused, watching


def run(command, sides="ab"):
    for side in sides:
        subprocess.run(command, shell=True, cwd=side, check=True)


def write(name, in_a, in_b):
    """Writes a new file in both builds, and waits for its captures."""
    for side, text in zip("ab", (in_a, in_b)):
        Path(f"{side}/{name}").write_text(text)
        wait_for_capture(side, text)


def wait_for_capture(side, text):
    digest, deadline = hashlib.sha256(text.encode()).hexdigest(), time.monotonic() + 60
    while digest not in Path(f"store/{side}/journal").read_text():
        assert time.monotonic() < deadline, f"{text} wasn't captured"
        time.sleep(0.01)


def expect(watcher, code, matching=0, disagreeing=0, unseen=()):
    """`unseen` has the build and the path of each unseen file. No capture may lack a twin."""
    report = watcher.report
    assert watcher.returncode == code, report
    assert f"Pairs: {matching} matching, {disagreeing} disagreeing\n" in report, report
    assert re.findall(r"^  ([AB])  \S+s  (.*): (?!copied to)", report, re.M) == list(unseen), report
    counts = [str(sum(side == build for side, _ in unseen)) for build in "AB"]
    assert re.findall(r": (\d+) unseen, 0 with no twin\n", report) == counts, report


def a_touched_folder_is_no_file():
    with watching("folder", ["d"]) as watcher:
        write("f", "x", "x")
        run("touch -m d")
    expect(watcher, 0, matching=1)


def an_unpacked_archive_has_only_its_files():
    run("mkdir -p s/a s/b && echo 1 > s/a/x && echo 2 > s/b/y && tar cf s.tar s", sides=".")
    with watching("archive", ["s/a", "s/b"]) as watcher:
        run("tar xf ../../s.tar")
    expect(watcher, 0, matching=2)


def a_file_may_take_a_touched_folders_name():
    with watching("successor", ["d"]) as watcher:
        run("touch -m d && rmdir d")
        write("d", "x", "x")
    expect(watcher, 0, matching=1)


def a_touched_folder_still_shows_what_vanished_in_it():
    with watching("vanished", ["d"]) as watcher:
        write("f", "x", "x")
        with paused(watcher):
            run("echo y > d/gone && rm d/gone && touch -m d")
    expect(watcher, 3, matching=1, unseen=[("A", "d/gone"), ("B", "d/gone")])


a_touched_folder_is_no_file()
an_unpacked_archive_has_only_its_files()
a_file_may_take_a_touched_folders_name()
a_touched_folder_still_shows_what_vanished_in_it()
