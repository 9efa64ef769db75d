#!/usr/bin/env python3
"""Has the built program, $PROGRAM, miss temporary files in one build or in both."""
import os

from harness import capture, paused, shell, watching, write, write_and_remove
from reports import disagreements, expect, expect_lead

M = "text main start"
P = "text lexer token scan shared"
Q = "text lexer token scan static"
OTHER = "text parser tree"


def watch(name, captured, missed):
    with watching(name) as watcher:
        capture(captured)
        with paused(watcher):
            write_and_remove(missed)
    return watcher


def watch_new_folders(name, kept, missed={}):
    """Each build makes d, and does all of its work there, before the watcher can look."""
    with watching(name) as watcher, paused(watcher):
        os.mkdir("a/d")
        os.mkdir("b/d")
        write(kept)
        write_and_remove(missed)
    return watcher


def the_twins_of_missed_files_are_not_paired():
    captured = {"a/t1.s": M, "a/t2.s": P, "b/t4.s": M, "b/t6.s": Q}
    watcher = watch("strangers", captured, {"a/t3.s": Q, "b/t5.s": P})
    expect(watcher, 3, matching=1, unseen=["a/t3.s", "b/t5.s"], twinless=["a/t2.s", "b/t6.s"])


def the_twins_of_missed_files_are_not_paired_in_a_large_group():
    captured = {"a/t21.s": P, "b/t44.s": Q}
    for unit in range(20):
        captured[f"a/t{1 + unit}.s"] = captured[f"b/t{23 + unit}.s"] = f"text unit{unit}"
    watcher = watch("large_group", captured, {"a/t22.s": Q, "b/t43.s": P})
    expect(watcher, 3, matching=20, unseen=["a/t22.s", "b/t43.s"], twinless=["a/t21.s", "b/t44.s"])


def the_twins_of_files_in_blind_spots_are_not_paired():
    kept = {"a/d/t1.s": M, "a/d/t2.s": P, "b/d/t4.s": M, "b/d/t6.s": Q}
    watcher = watch_new_folders("hidden", kept, {"a/d/t3.s": Q, "b/d/t5.s": P})
    expect(watcher, 3, matching=1, twinless=["a/d/t2.s", "b/d/t6.s"], blind=["a/d/", "b/d/"])


def a_real_difference_may_go_unpaired_if_both_builds_missed_a_file():
    captured = {"a/t1.s": M, "a/t2.s": P, "b/t4.s": M, "b/t5.s": Q}
    watcher = watch("real", captured, {"a/t3.s": OTHER, "b/t6.s": OTHER})
    expect(watcher, 3, matching=1, unseen=["a/t3.s", "b/t6.s"], twinless=["a/t2.s", "b/t5.s"])


def a_real_difference_is_found_if_only_one_build_missed_a_file():
    captured = {"a/t1.s": M, "a/t2.s": P, "b/t4.s": M, "b/t5.s": Q, "b/t6.s": OTHER}
    watcher = watch("one_gap", captured, {"a/t3.s": OTHER})
    expect(watcher, 1, matching=1, disagreeing=1, unseen=["a/t3.s"], twinless=["b/t6.s"])
    expect_lead(watcher, "t2.s ~ t5.s")


def a_date_is_found_even_if_both_builds_missed_a_file():
    dated = {"a/t2.s": "text built 2024-01-02", "b/t5.s": "text built 2025-03-04"}
    watcher = watch("dates", {"a/t1.s": M, "b/t4.s": M, **dated}, {"a/t3.s": OTHER, "b/t6.s": OTHER})
    expect(watcher, 1, matching=1, disagreeing=1, unseen=["a/t3.s", "b/t6.s"])
    expect_lead(watcher, "t2.s ~ t5.s", "embedded dates")


def a_blind_spot_is_only_its_own_builds_gap():
    with watching("one_blind_spot") as watcher:
        with paused(watcher):
            os.mkdir("a/d")
            os.mkdir("b/d")
            write({"a/d/t1.s": M, "a/d/t2.s": P})
        capture({"a/ready": "", "b/ready": ""})  # After this, both folders are watched.
        capture({"b/d/t3.s": M, "b/d/t4.s": Q})
    expect(watcher, 1, matching=2, disagreeing=1, blind=["a/d/"])
    expect_lead(watcher, "d/t2.s ~ d/t4.s")


def lone_candidates_are_paired_even_in_blind_spots():
    watcher = watch_new_folders("lone", {"a/d/t1.s": P, "b/d/t2.s": Q})
    expect(watcher, 1, disagreeing=1, blind=["a/d/", "b/d/"])
    expect_lead(watcher, "d/t1.s ~ d/t2.s")


def a_blind_spot_is_no_gap_in_a_folder_whose_name_begins_alike():
    with watching("alike", ["dd"]) as watcher:
        with paused(watcher):
            shell("ab", "mkdir d; echo x > d/f")
        capture({"a/dd/t1.s": "p", "a/dd/t2.s": "q", "b/dd/t3.s": "r", "b/dd/t4.s": "s"})
    expect(watcher, 1, matching=1, disagreeing=2, blind=["a/d/", "b/d/"])
    expect_lead(watcher, "dd/t1.s ~ dd/t3.s")
    assert disagreements(watcher)[1] == ("dd/t2.s ~ dd/t4.s", "unexplained bytes"), watcher.report
    assert "so this is a guess" in watcher.report, watcher.report


the_twins_of_missed_files_are_not_paired()
the_twins_of_missed_files_are_not_paired_in_a_large_group()
the_twins_of_files_in_blind_spots_are_not_paired()
a_real_difference_may_go_unpaired_if_both_builds_missed_a_file()
a_real_difference_is_found_if_only_one_build_missed_a_file()
a_date_is_found_even_if_both_builds_missed_a_file()
a_blind_spot_is_only_its_own_builds_gap()
lone_candidates_are_paired_even_in_blind_spots()
a_blind_spot_is_no_gap_in_a_folder_whose_name_begins_alike()
