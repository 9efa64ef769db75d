#!/usr/bin/env python3
"""Sets modification times under the built program, $PROGRAM. Linux reports that as a write."""
import mmap
import os

from harness import capture_both, paused, shell, wait_for_capture, watching
from reports import expect, expect_lead


def a_touched_folder_is_no_file():
    with watching("folder", ["d"]) as watcher:
        capture_both("f", "x", "x")
        shell("ab", "touch -m d")
    expect(watcher, 0, matching=1)


def an_unpacked_archive_has_only_its_files():
    shell(".", "mkdir -p s/a s/b && echo 1 > s/a/x && echo 2 > s/b/y && tar cf s.tar s")
    with watching("archive", ["s/a", "s/b"]) as watcher:
        shell("ab", "tar xf ../../s.tar")
    expect(watcher, 0, matching=2)


def a_file_may_take_a_touched_folders_name():
    with watching("successor", ["d"]) as watcher:
        shell("ab", "touch -m d && rmdir d")
        capture_both("d", "x", "x")
    expect(watcher, 0, matching=1)


def a_touched_folder_still_shows_what_vanished_in_it():
    with watching("vanished", ["d"]) as watcher:
        capture_both("f", "x", "x")
        with paused(watcher):
            shell("ab", "echo y > d/gone && rm d/gone && touch -m d")
    expect(watcher, 3, matching=1, unseen=["a/d/gone", "b/d/gone"])


def a_time_hides_no_difference():
    with watching("differs") as watcher:
        capture_both("f", "a", "b")
        shell("a", "touch -c -m f")
    expect(watcher, 1, disagreeing=1)
    expect_lead(watcher, "f")


def a_time_adds_no_version():
    with watching("agrees") as watcher:
        capture_both("f", "x", "x")
        shell("a", "touch -c -m f")
    expect(watcher, 0, matching=1)


def truncating_by_name_adds_a_version():
    with watching("truncated") as watcher:
        capture_both("f", "xxxx", "xxxx")
        for side, size in zip("ab", (2, 3)):
            os.truncate(f"{side}/f", size)
            wait_for_capture(side, "x" * size)
    expect(watcher, 1, matching=1, disagreeing=1)
    expect_lead(watcher, "f")


def a_write_through_a_mapping_hides_no_earlier_difference():
    """Linux reports only its close, just as for a plain touch."""
    with watching("mapped") as watcher:
        capture_both("f", "a", "b")
        for side in "ab":
            with open(f"{side}/f", "r+b") as file, mmap.mmap(file.fileno(), 0) as mapping:
                mapping[:] = b"z\n"
    expect(watcher, 1, matching=1, disagreeing=1)
    expect_lead(watcher, "f")


def a_touched_file_that_stays_open_is_unseen():
    with watching("open") as watcher:
        capture_both("f", "x", "x")
        files = [open(f"{side}/g", "wb", 0) for side in "ab"]
        for file in files:
            file.write(b"y")
        shell("ab", "touch -c -m g")
    expect(watcher, 3, matching=1, unseen=["a/g", "b/g"])


def a_touched_file_that_is_gone_is_unseen_and_hides_no_difference():
    with watching("gone") as watcher:
        capture_both("f", "a", "b")
        capture_both("g", "c", "d")
        with paused(watcher):
            shell("a", "touch -c -m f && touch g && rm f g")
    expect(watcher, 1, disagreeing=2, unseen=["a/f", "a/g"])
    expect_lead(watcher, "f")


a_touched_folder_is_no_file()
an_unpacked_archive_has_only_its_files()
a_file_may_take_a_touched_folders_name()
a_touched_folder_still_shows_what_vanished_in_it()
a_time_hides_no_difference()
a_time_adds_no_version()
truncating_by_name_adds_a_version()
a_write_through_a_mapping_hides_no_earlier_difference()
a_touched_file_that_stays_open_is_unseen()
a_touched_file_that_is_gone_is_unseen_and_hides_no_difference()
