#!/usr/bin/env python3
"""Gives the built program, $PROGRAM, many temporary files and a large one. SCALE multiplies both."""
import os
import random
import shlex
import time
from pathlib import Path

from harness import journal, reported, watching

scale = int(os.environ.get("SCALE", 1))


def shuffled_temporary_files_find_their_twins(count):
    with watching("many") as watcher:
        for side in "ab":
            for done, unit in enumerate(random.sample(range(count), count)):
                text = f"unit{unit} {side}\n" + "boilerplate\n" * 100
                Path(f"{side}/cc{side}{unit}.s").write_text(text)
                # This keeps the kernel's queue from overflowing, however busy the machine is.
                while done % 1000 == 0 and f"cc{side}{unit}.s" not in journal(side):
                    assert watcher.poll() is None
                    time.sleep(0.01)
    assert f"0 matching, {count} disagreeing" in watcher.report, watcher.report[:2000]
    rows = {line.split("s  ")[-1] for line in watcher.report.splitlines()}
    assert all(f"cca{unit}.s ~ ccb{unit}.s: unexplained bytes" in rows for unit in range(count))


def most_of_many_pairs_can_be_set_aside(count):
    options = [f"--ignore=*.{unit}" for unit in range(100)] + ["--only=cc*7.s", "--expect=dates:*"]
    report = reported("many", shlex.join(options)).report
    assert f"0 matching, {count // 10} disagreeing" in report, report[:2000]
    assert f"pairs left out {count - count // 10}, pairs expected 0" in report, report[:2000]
    assert report.count(" matches no file\n") == 100, report[:2000]


def many_aliases_are_found_on_every_line(lines):
    with watching("paths"):
        for side in "ab":
            Path(f"{side}/log").write_text("".join(f"cc /{side}/{at % 100}/m.c\n" for at in range(lines)))
    options = [f"--alias=/{side}/{number}" for side in "ab" for number in range(100)]
    report = reported("paths", shlex.join(options)).report
    assert "log: embedded paths\n" in report, report


def a_date_is_found_in_a_large_file(megabytes):
    half = os.urandom(megabytes << 19)
    with watching("large") as watcher:
        Path("a/image").write_bytes(half + b"\0Jan  8 2027\0" + half)
        Path("b/image").write_bytes(half + b"\0Jan  9 2027\0" + half)
    assert "image: embedded dates\n" in watcher.report, watcher.report


shuffled_temporary_files_find_their_twins(10_000 * scale)
most_of_many_pairs_can_be_set_aside(10_000 * scale)
many_aliases_are_found_on_every_line(100_000 * scale)
a_date_is_found_in_a_large_file(30 * scale)
