#!/usr/bin/env python3
"""Has the built program, $PROGRAM, set noise aside in reports of real watches."""
import os
from pathlib import Path

from harness import capture, capture_both, expect_refusal, paused, reported, watching, write_and_remove
from reports import expect_pairs, expect_set_aside

AGREE = "The builds agree, apart from what was set aside."
INCOMPLETE = "Inconclusive: no pair disagrees, but not everything could be compared."
NO_PAIR = "Inconclusive: there was no pair to compare."
TEMPORARY = "The builds first diverge at tmp/cc1A.s ~ tmp/cc2B.s"
FOLDERS = ["cache", "tmp"]


def try_options(name, options, code, lead, pairs, set_aside, idle=()):
    """`lead` is the report's first line, and `pairs` has how many match and disagree."""
    result = reported(name, options)
    assert result.report.splitlines()[0] == lead, result
    expect_pairs(result, code, *pairs)
    expect_set_aside(result, set_aside, idle)
    return result.report


def watch_noisy_builds(name, options):
    with watching(name, FOLDERS, options.split()) as watcher:
        capture_both("cache/k", "at 2024-01-02", "at 2025-03-04")
        capture_both("Makefile", "top = {}", "top = {}")
        capture({"a/tmp/cc1A.s": "mov one"})
        capture({"b/tmp/cc2B.s": "mov two"})
        capture_both("app", "same", "same")
        with paused(watcher):
            write_and_remove({"a/tmp/lock": "held"})
    return watcher


def options_change_only_the_report(name):
    options = "--ignore cache/ --expect paths:Makefile"
    watcher = watch_noisy_builds(name, options)
    report = try_options(name, options, 1, TEMPORARY, (1, 1), (1, 1, 0, 0, 0))
    assert (watcher.returncode, watcher.report) == (1, report), watcher.report
    try_options(name, "", 1, "The builds first diverge at cache/k", (1, 3), None)


def only_leaves_out_the_rest(name):
    report = try_options(name, "--only /app", 0, AGREE, (1, 0), (3, 0, 1, 0, 0))
    assert "/a: 0 unseen, 0 with no twin\n" in report, report
    assert "  tmp/lock: it vanished before it could be copied (set aside)\n" in report, report
    try_options(name, "--only /app --only /ap", 3, INCOMPLETE, (1, 0), (3, 0, 1, 0, 0), ["--only /ap"])
    try_options(name, "--only /app --ignore app", 3, NO_PAIR, (0, 0), (4, 0, 1, 0, 0))


def a_pair_needs_both_files_left_out(name):
    also = "--ignore cache --ignore Makefile --ignore"
    try_options(name, f"{also} cc1A.s", 1, TEMPORARY, (1, 1), (2, 0, 0, 0, 0))
    try_options(name, f"{also} '/cc*.s'", 1, TEMPORARY, (1, 1), (2, 0, 0, 0, 0), ["--ignore /cc*.s"])
    try_options(name, f"{also} 'tmp/cc*.s'", 3, INCOMPLETE, (1, 0), (3, 0, 0, 0, 0))
    try_options(name, f"{also} 't*'", 0, AGREE, (1, 0), (3, 0, 1, 0, 0))


def every_kind_has_to_be_expected():
    for name in ["explained", "unexplained"]:
        with watching(name, FOLDERS):
            capture_both("f", "2024-01-02 in {}", "2025-03-04 in {}")
            capture_both("g", "x\ny", "y\nx")
            if name == "unexplained":
                capture_both("h", "2024-01-02 one", "2025-03-04 two")
    dates = "--expect 'dates:*'"
    report = try_options("explained", dates, 1, "The builds first diverge at f", (0, 2), (0, 0, 0, 0, 0))
    assert "  f: embedded dates, embedded paths\n" in report, report
    options = f"{dates} --expect paths:f --expect order:g"
    try_options("explained", options, 0, AGREE, (0, 0), (0, 2, 0, 0, 0))
    try_options("unexplained", options, 1, "The builds first diverge at h", (0, 1), (0, 2, 0, 0, 0))


def a_renamed_file_goes_by_its_last_name():
    with watching("renamed", FOLDERS):
        capture_both("tmp/x", "one", "two")
        for side in "ab":
            os.rename(f"{side}/tmp/x", f"{side}/app")
        capture_both("app", "same", "same")
    lead = "The builds first diverge at app"
    try_options("renamed", "--ignore tmp", 1, lead, (1, 1), (0, 0, 0, 0, 0), ["--ignore tmp"])


def a_blind_spot_stays_if_it_may_hide_a_file_that_matters():
    with watching("blind", FOLDERS) as watcher:
        with paused(watcher):
            for side in "ab":
                os.mkdir(f"{side}/d")
                Path(side, "d/f").write_text("same\n")
        capture_both("app", "same", "same")
    for options in ["--ignore d", "--only /app"]:
        assert "Blind spots" not in try_options("blind", options, 0, AGREE, (1, 0), (1, 0, 0, 0, 2))
    for options in ["--only app", "--ignore f"]:
        report = try_options("blind", options, 3, INCOMPLETE, (1, 0), (1, 0, 0, 0, 0))
        assert all(f"  {side}  d/ was in use" in report for side in "AB"), report


def watch_with_log(name, in_a, in_b, is_killed=False):
    with watching(name, FOLDERS) as watcher:
        capture({"a/tmp/run.log": "started"})
        capture_both("app", in_a, in_b)
        if is_killed:
            watcher.kill()
            watcher.wait()


def a_capture_with_no_twin_can_be_left_out():
    watch_with_log("log", "same", "same")
    assert "run.log" not in try_options("log", "--ignore '*.log'", 0, AGREE, (1, 0), (0, 0, 0, 1, 0))

    watch_with_log("killed", "same", "same", is_killed=True)
    report = try_options("killed", "--only /app", 3, INCOMPLETE, (1, 0), (0, 0, 0, 1, 0))
    assert all(f"  {side}  the watcher didn't finish\n" in report for side in "AB"), report

    watch_with_log("differs", "one", "two")
    lead = "The builds first diverge at app"
    assert "sooner" in try_options("differs", "", 1, lead, (0, 1), None)
    assert "sooner" not in try_options("differs", "--ignore '*.log'", 1, lead, (0, 1), (0, 0, 0, 1, 0))


def a_bad_option_is_refused(name):
    patterns = ["--ignore ''", "--ignore /", "--ignore a//b", "--only ./app", "--only ../app"]
    for option in [*patterns, "--expect bytes:f", "--expect dates", "--expect dates:"]:
        expect_refusal(name, option)


options_change_only_the_report("noisy")
only_leaves_out_the_rest("noisy")
a_pair_needs_both_files_left_out("noisy")
every_kind_has_to_be_expected()
a_renamed_file_goes_by_its_last_name()
a_blind_spot_stays_if_it_may_hide_a_file_that_matters()
a_capture_with_no_twin_can_be_left_out()
a_bad_option_is_refused("noisy")
