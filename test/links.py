#!/usr/bin/env python3
"""Writes through hard links under the built program, $PROGRAM, on the real kernel."""
from harness import capture_both, paused, shell, wait_for_captures, watching
from reports import expect, expect_lead, expect_pairs, listed

ONLY_APP = ["--only", "/app"]


def link_in_both():
    for side in "ab":
        shell(side, "echo x > app")
        wait_for_captures(side, 1)
        shell(side, "ln app tmp/st")
        wait_for_captures(side, 2)


def append_through_links(name, in_a, in_b):
    with watching(name, ["tmp"], ONLY_APP) as watcher:
        link_in_both()
        shell("a", f"echo {in_a} >> tmp/st")
        shell("b", f"echo {in_b} >> tmp/st")
    return watcher


def a_write_through_a_link_is_a_version():
    watcher = append_through_links("differs", "a", "b")
    expect(watcher, 1, matching=1, disagreeing=1)
    expect_lead(watcher, "app")
    assert "unexplained bytes, first at\n    A  byte 2 " in watcher.report, watcher.report
    expect(append_through_links("agrees", "a", "a"), 0, matching=2)


def making_and_removing_a_link_adds_no_version():
    with watching("removed", ["tmp"], ONLY_APP) as watcher:
        link_in_both()
        shell("ab", "rm tmp/st")
    expect(watcher, 0, matching=1)


def a_link_is_told_from_a_copy():
    with watching("copy") as watcher:
        for side, command in (("a", "ln"), ("b", "cp")):
            for count, step in enumerate(["echo x > app", f"{command} app st"], 1):
                shell(side, step)
                wait_for_captures(side, count)
            shell(side, "echo y >> st")
    expect_pairs(watcher, 1, matching=2, disagreeing=1)
    expect_lead(watcher, "app")


def a_write_counts_though_the_watcher_never_saw_the_link(name, steps):
    with watching(name, ["tmp"], ONLY_APP) as watcher:
        for side in "ab":
            shell(side, "echo x > app")
            wait_for_captures(side, 1)
        with paused(watcher):
            for side in "ab":
                shell(side, steps.format(side))
    expect_pairs(watcher, 1, matching=1, disagreeing=1)


def a_later_file_with_the_same_inode_is_no_link():
    with watching("reused") as watcher:
        for number in range(20):
            for side in "ab":
                shell(side, f"rm -f f{number - 1}; echo {number} > f{number}")
                wait_for_captures(side, number + 1)
    expect(watcher, 0, matching=20)


def the_search_for_a_link_adds_no_version_for_a_change_of_mode():
    with watching("mode", options=ONLY_APP) as watcher:
        capture_both("app", "x", "x")
        shell("a", "chmod 755 app")
        with paused(watcher):
            shell("a", "echo y > lock; rm lock")
    expect_pairs(watcher, 0, matching=1, disagreeing=0)
    assert listed(watcher.report, "Unseen") == ["a/lock"], watcher.report


a_write_through_a_link_is_a_version()
making_and_removing_a_link_adds_no_version()
a_link_is_told_from_a_copy()
a_later_file_with_the_same_inode_is_no_link()
the_search_for_a_link_adds_no_version_for_a_change_of_mode()
for number, steps in enumerate([
    "ln app st; echo {} >> st",
    "ln app st; echo {} >> st; rm st",
    "ln app st; echo {} >> st; mv st ../outside",
    "ln app st; touch -r app ../time; echo {} > st; touch -r ../time st; rm st",
    "mkdir new; ln app new/st; echo {} >> new/st",
]):
    a_write_counts_though_the_watcher_never_saw_the_link(f"unseen{number}", steps)
