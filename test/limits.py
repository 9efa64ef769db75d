#!/usr/bin/env python3
"""Checks that the built program, $PROGRAM, gives the wrong answers that README.md warns of."""
import os

from harness import capture, capture_both, watching, write
from reports import disagreements, expect


def neither_names_nor_what_is_left_are_compared():
    with watching("names") as watcher:
        capture({"a/libfoo-1.2.so": "x", "b/libfoo-1.3.so": "x"})
        capture_both("f", "y", "y")
        os.remove("b/f")
    expect(watcher, 0, matching=2)


def a_folder_that_is_a_link_to_outside_is_not_watched():
    for side in "ab":
        os.makedirs(f"outside/{side}")
        os.mkdir(f"outside/out_{side}")
        os.symlink(f"../out_{side}", f"outside/{side}/out")
    with watching("outside") as watcher:
        capture_both("log", "x", "x")
        write({"a/out/app": "a", "b/out/app": "b"})
    expect(watcher, 0, matching=1)


def identical_builds_disagree_if_their_process_ids_overlap():
    with watching("overlap") as watcher:
        capture({"a/t.100": "one", "a/t.101": "two"})
        capture({"b/t.101": "one", "b/t.102": "two"})
    expect(watcher, 1, disagreeing=2)
    assert [names for names, _ in disagreements(watcher)] == ["t.100 ~ t.102", "t.101"], watcher.report


neither_names_nor_what_is_left_are_compared()
a_folder_that_is_a_link_to_outside_is_not_watched()
identical_builds_disagree_if_their_process_ids_overlap()
