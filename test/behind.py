#!/usr/bin/env python3
"""Has the built program, $PROGRAM, fall behind in one of two builds, on the real kernel."""
import os

from harness import paused, shell, swap_names, wait_for_captures, wait_for_journal, watching
from reports import expect, expect_lead


def play(side, steps):
    """Each step is a command, and how many captures the build has after it."""
    for command, captures in steps:
        shell(side, command)
        wait_for_captures(side, captures)


def move_into_new_folder(name, in_b):
    with watching(name) as watcher:
        for side, text in (("a", "two"), ("b", in_b)):
            play(side, [("echo one > f", 1), ("rm f", 1), (f"echo {text} > f", 2)])
        shell("a", "mkdir d")
        play("a", [("echo x > ready", 3)])  # After this, the folder is watched.
        play("b", [("echo x > ready", 3)])
        shell("a", "mv f d/")
        with paused(watcher):
            shell("b", "mkdir d; mv f d/")
    return watcher


def a_move_into_a_new_folder_makes_up_no_difference():
    expect(move_into_new_folder("moved", "two"), 3, matching=3, twinless=["b/f"], blind=["b/d/"])
    watcher = move_into_new_folder("changed", "three")
    expect(watcher, 1, matching=2, disagreeing=1, twinless=["b/f"], blind=["b/d/"])
    expect_lead(watcher, "d/f", holding=["two", "three"])


def swap_and_remove(side):
    swap_names(f"{side}/f", f"{side}/g")
    os.remove(f"{side}/g")


def a_swap_makes_up_no_difference():
    with watching("swapped") as watcher:
        play("a", [("echo a > f", 1), ("echo z > g", 2)])
        # A watcher that's running may catch up halfway through a swap, and take it for two renames.
        with paused(watcher):
            swap_and_remove("a")
            shell("b", "echo a > f; echo z > g")
            swap_and_remove("b")
    expect(watcher, 3, matching=1, unseen=["b/g"], twinless=["a/f", "a/g"], blind=["a/f", "b/f"])


def a_last_version_disagrees_if_nothing_was_hidden():
    with watching("ends") as watcher:
        play("a", [("echo one > f", 1)])
        play("b", [("echo one > f", 1), ("echo two > f", 2)])
    expect(watcher, 1, disagreeing=1, twinless=["b/f"])
    expect_lead(watcher, "f", holding=["one", "two"])


def a_last_version_disagrees_in_a_folder_that_was_watched_late():
    with watching("late") as watcher:
        with paused(watcher):
            shell("ab", "mkdir d; echo one > d/f")
        wait_for_captures("b", 1)
        play("b", [("echo two > d/f", 2)])
        wait_for_journal("a", "late_folder")
    expect(watcher, 1, disagreeing=1, twinless=["b/d/f"], blind=["a/d/", "b/d/"])
    expect_lead(watcher, "d/f", holding=["one", "two"])


def a_truncation_is_not_compared_with_what_was_appended_to_it():
    with watching("truncated") as watcher:
        for side in "ab":
            play(side, [("printf abcd > f", 1)])
        os.truncate("a/f", 3)
        wait_for_captures("a", 2)
        with paused(watcher):
            shell("a", "printf X >> f")
            os.truncate("a/f", 1)
            os.truncate("b/f", 3)
            shell("b", "printf X >> f")
        wait_for_captures("b", 2)
        os.truncate("b/f", 1)
    expect(watcher, 3, matching=2, unseen=["a/f"], twinless=["a/f", "b/f"])


a_move_into_a_new_folder_makes_up_no_difference()
a_swap_makes_up_no_difference()
a_last_version_disagrees_if_nothing_was_hidden()
a_last_version_disagrees_in_a_folder_that_was_watched_late()
a_truncation_is_not_compared_with_what_was_appended_to_it()
