#!/usr/bin/env python3
"""Has the built program, $PROGRAM, tell dates and paths from other differences."""
import os
import shlex
from pathlib import Path

from harness import capture, capture_both, reported, shell, watching
from reports import disagreements, expect, expect_lead, expect_set_aside


def an_address_is_no_date():
    with watching("addresses"):
        capture_both("f", "0x20000104 counter", "0x20000108 counter")
        capture_both("g", "mac 00:11:22:33:44:55", "mac 00:11:23:33:44:55")
        capture_both("h", "built 20240101 at 11:22:33", "built 20250101 at 11:23:33")
    result = reported("addresses", "--expect 'dates:*'")
    expect(result, 1, disagreeing=2)
    expect_lead(result, "f")
    expect_set_aside(result, (0, 1, 0, 0, 0))
    assert disagreements(result) == [("f", "unexplained bytes"), ("g", "unexplained bytes")], result


def a_uuid_with_no_digit_is_a_path_and_a_capital_x_makes_an_address():
    in_a = "aaaaaaaa-bbbb-cccc-dddd-eeeeeeeeeeee.tmp"
    in_b = "ffffffff-bbbb-cccc-dddd-aaaaaaaaaaaa.tmp"
    with watching("letters") as watcher:
        capture({f"a/{in_a}": "x", f"b/{in_b}": "x"})
        capture_both("cmd", f"cc {in_a}", f"cc {in_b}")
        capture_both("map", "0X20000104", "0X20000108")
    expect(watcher, 1, matching=1, disagreeing=2)
    assert disagreements(watcher) == [("cmd", "embedded paths"), ("map", "unexplained bytes")], watcher.report


def a_work_folder_that_is_a_link_is_a_path_by_both_names():
    links = [os.path.abspath(f"linked/{side}") for side in "ab"]
    for link, target in zip(links, ["real/x", "real/y"]):
        os.makedirs(f"linked/{target}")
        os.symlink(target, link)
    with watching("linked", given_as=links) as watcher:
        for side, link in zip("ab", links):
            shell(side, f"cd {shlex.quote(link)}; pwd -L > f; pwd -P > g")
    assert Path("linked/a/f").read_text() != Path("linked/a/g").read_text()
    expect(watcher, 1, disagreeing=2)
    assert disagreements(watcher) == [("f", "embedded paths"), ("g", "embedded paths")], watcher.report


an_address_is_no_date()
a_uuid_with_no_digit_is_a_path_and_a_capital_x_makes_an_address()
a_work_folder_that_is_a_link_is_a_path_by_both_names()
