#!/usr/bin/env python3
"""Has the built program, $PROGRAM, report on a store that has been moved, and then damaged."""
import os
import re
import shutil

from harness import capture_both, reported, twins, watching, write
from reports import expect


def a_store_needs_only_the_copies_that_are_compared():
    with watching("first") as watcher:
        capture_both("app", "x", "x")
        capture_both("log", "a", "b")
    os.renames("first/store", "moved/store")
    shutil.rmtree("first")
    result = reported("moved")
    assert (result.returncode, result.report) == (1, watcher.report), result

    copy = re.search(r"log: copied to (a/\d+)", result.report)[1]
    write({f"moved/store/{copy}": "z"})
    refused = twins("report moved/store")
    assert (refused.returncode, refused.stdout) == (2, ""), refused
    expect(reported("moved", "--ignore log"), 0, matching=1)


a_store_needs_only_the_copies_that_are_compared()
