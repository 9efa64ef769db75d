#!/usr/bin/env python3
"""Gives the built program, $PROGRAM, other names for the work folders of real watches."""
import itertools
import os
import re
import shlex

from harness import capture_both, twins, watching

PATHS = "embedded paths"
UNEXPLAINED = "unexplained bytes"


def watch(name, files, options=""):
    with watching(name, options=shlex.split(options)) as watcher:
        for path, (in_a, in_b) in files.items():
            capture_both(path, in_a, in_b)
    return watcher


def expect(name, options, **kinds):
    """`kinds` has the kinds of difference in each file that disagrees, earliest first."""
    result = twins(f"report {name}/store {options}")
    assert (result.returncode, result.stderr) == (1 if kinds else 0, ""), result
    assert re.findall(r"^  \S+s  (\w+): (.*)", result.stdout, re.M) == list(kinds.items()), result
    assert ("Set aside:" in result.stdout) == ("--expect" in options), result
    return result.stdout


def aliases_are_paths_and_can_be_expected():
    options = "--alias /usr/src/one --alias /usr/src/second/"
    watcher = watch("both", {"f": ("cc /usr/src/one/m.c", "cc /usr/src/second/m.c")}, options)
    report = expect("both", options, f=PATHS)
    assert report.startswith("The builds first diverge at f\n"), report
    assert '    A  byte 3  "/usr/src/one"\n    B  byte 3  "/usr/src/second"\n' in report, report
    assert (watcher.returncode, watcher.report) == (1, report), watcher.report
    expect("both", "", f=UNEXPLAINED)

    report = expect("both", f"{options} --alias /nowhere --expect paths:f")
    assert report.startswith("The builds agree, apart from what was set aside.\n"), report
    assert "Pairs: 0 matching" in report and "pairs expected 1," in report, report
    assert "matches no file" not in report, report
    expect("both", "--alias /usr/src/one --expect paths:f", f=UNEXPLAINED)


def an_alias_can_stand_against_a_work_folder():
    watch("one", {"f": ("in /work", "in {}")})
    expect("one", "--alias /work", f=PATHS)


def an_alias_hides_no_other_difference():
    options = "--alias /work --alias /src --expect 'paths:*'"
    watch("rest", {"f": ("/work/a.c", "/src/b.c"), "g": ("/work2/a.c", "/src2/a.c")})
    expect("rest", options, f=f"{PATHS}, {UNEXPLAINED}", g=UNEXPLAINED)
    watch("kinds", {"f": ("2024-01-02 /work", "2025-03-04 /src"), "g": ("/work\n/src", "/src\n/work")})
    expect("kinds", options, f=f"embedded dates, {PATHS}", g="reordered lines")


def the_longest_alias_counts():
    watch("longest", {"f": ("/src/one/m.c", "/src/two/m.c")})
    for aliases in itertools.permutations(["/src", "/src/one", "/src/two"]):
        expect("longest", " ".join(f"--alias {alias}" for alias in aliases), f=PATHS)
    expect("longest", "--alias /src", f=UNEXPLAINED)
    expect("longest", "--alias '/src/*'", f=UNEXPLAINED)


def builds_that_agree_get_the_same_report():
    watch("same", {"app": ("/work", "/work")})
    assert expect("same", "--alias /work --alias /nowhere") == expect("same", "")


def an_alias_need_not_be_utf8():
    alias = os.fsdecode(b"/caf\xe9")
    with watching("latin") as watcher:
        with open("a/f", "wb") as a, open("b/f", "wb") as b:
            a.write(b"in /caf\xe9/m.c\n")
            b.write(b"in /src/m.c\n")
    assert f"f: {UNEXPLAINED}\n" in watcher.report, watcher.report
    expect("latin", f"--alias {alias} --alias /src", f=PATHS)


def a_bad_alias_is_refused(name):
    for alias in ["''", "/", "src", "/a//b", "/a/../b", "/a/."]:
        for command in [f"report {name}/store", f"watch {name}/a {name}/b new"]:
            result = twins(f"{command} --alias {alias}")
            assert (result.returncode, result.stdout) == (2, ""), result
            assert result.stderr.startswith("twins: --alias "), result
            assert not os.path.exists("new")


aliases_are_paths_and_can_be_expected()
an_alias_can_stand_against_a_work_folder()
an_alias_hides_no_other_difference()
the_longest_alias_counts()
builds_that_agree_get_the_same_report()
an_alias_need_not_be_utf8()
a_bad_alias_is_refused("same")
