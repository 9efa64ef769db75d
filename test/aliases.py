#!/usr/bin/env python3
"""Gives the built program, $PROGRAM, other names for the work folders of real watches."""
import itertools
import os
import shlex

from harness import capture_both, expect_refusal, reported, watching
from reports import disagreements

PATHS = "embedded paths"
UNEXPLAINED = "unexplained bytes"


def watch(name, files, options=""):
    with watching(name, options=shlex.split(options)) as watcher:
        for path, (in_a, in_b) in files.items():
            capture_both(path, in_a, in_b)
    return watcher


def expect_kinds(name, options, **kinds):
    """`kinds` has the kinds of difference in each file that disagrees, earliest first."""
    result = reported(name, options)
    assert result.returncode == (1 if kinds else 0), result
    assert disagreements(result) == list(kinds.items()), result
    assert ("Set aside:" in result.report) == ("--expect" in options), result
    return result.report


def aliases_are_paths_and_can_be_expected():
    options = "--alias /usr/src/one --alias /usr/src/second/"
    watcher = watch("both", {"f": ("cc /usr/src/one/m.c", "cc /usr/src/second/m.c")}, options)
    report = expect_kinds("both", options, f=PATHS)
    assert report.startswith("The builds first diverge at f\n"), report
    assert '    A  byte 3  "/usr/src/one"\n    B  byte 3  "/usr/src/second"\n' in report, report
    assert (watcher.returncode, watcher.report) == (1, report), watcher.report
    expect_kinds("both", "", f=UNEXPLAINED)

    report = expect_kinds("both", f"{options} --alias /nowhere --expect paths:f")
    assert report.startswith("The builds agree, apart from what was set aside.\n"), report
    assert "Pairs: 0 matching" in report and "pairs expected 1," in report, report
    assert "matches no file" not in report, report
    expect_kinds("both", "--alias /usr/src/one --expect paths:f", f=UNEXPLAINED)


def an_alias_can_stand_against_a_work_folder():
    watch("one", {"f": ("in /work", "in {}")})
    expect_kinds("one", "--alias /work", f=PATHS)


def an_alias_hides_no_other_difference():
    options = "--alias /work --alias /src --expect 'paths:*'"
    watch("rest", {"f": ("/work/a.c", "/src/b.c"), "g": ("/work2/a.c", "/src2/a.c")})
    expect_kinds("rest", options, f=f"{PATHS}, {UNEXPLAINED}", g=UNEXPLAINED)
    watch("kinds", {"f": ("2024-01-02 /work", "2025-03-04 /src"), "g": ("/work\n/src", "/src\n/work")})
    expect_kinds("kinds", options, f=f"embedded dates, {PATHS}", g="reordered lines")


def the_longest_alias_counts():
    watch("longest", {"f": ("/src/one/m.c", "/src/two/m.c")})
    for aliases in itertools.permutations(["/src", "/src/one", "/src/two"]):
        expect_kinds("longest", " ".join(f"--alias {alias}" for alias in aliases), f=PATHS)
    expect_kinds("longest", "--alias /src", f=UNEXPLAINED)
    expect_kinds("longest", "--alias '/src/*'", f=UNEXPLAINED)


def builds_that_agree_get_the_same_report():
    watch("same", {"app": ("/work", "/work")})
    assert expect_kinds("same", "--alias /work --alias /nowhere") == expect_kinds("same", "")


def an_alias_need_not_be_utf8():
    alias = os.fsdecode(b"/caf\xe9")
    with watching("latin") as watcher:
        with open("a/f", "wb") as a, open("b/f", "wb") as b:
            a.write(b"in /caf\xe9/m.c\n")
            b.write(b"in /src/m.c\n")
    assert f"f: {UNEXPLAINED}\n" in watcher.report, watcher.report
    expect_kinds("latin", f"--alias {alias} --alias /src", f=PATHS)


def a_bad_alias_is_refused(name):
    for alias in ["''", "/", "src", "/a//b", "/a/../b", "/a/."]:
        expect_refusal(name, f"--alias {alias}")


aliases_are_paths_and_can_be_expected()
an_alias_can_stand_against_a_work_folder()
an_alias_hides_no_other_difference()
the_longest_alias_counts()
builds_that_agree_get_the_same_report()
an_alias_need_not_be_utf8()
a_bad_alias_is_refused("same")
