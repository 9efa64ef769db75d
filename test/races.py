#!/usr/bin/env python3
"""Races the built program, $PROGRAM, on the real kernel. It runs in an empty folder."""
import os
import random
import shutil
import time
from pathlib import Path

from harness import fates, paths_in, paused, snapshot, swap_names, twins, wait_for_capture, wait_for_journal, watching


def versions(name):
    """Returns the contents of each version that was sighted in a/, or None if it's unseen."""
    captures = [fate.get("captured") for fate in fates("a", f"{name}/store")]
    return [each and Path(f"{name}/store/a/{each['number']}").read_text() for each in captures]


def overwrite(text):
    Path("a/x").write_text(text)


def recreate(text):
    Path("a/x").unlink(missing_ok=True)
    overwrite(text)


def rename_over(text):
    Path("a/draft").write_text(text)
    os.rename("a/draft", "a/x")


def linger():
    """A copy takes about this long, so the next change lands at every point in one."""
    until = time.perf_counter() + random.uniform(0, 0.0005)
    while time.perf_counter() < until:
        pass


def no_version_is_lost_or_mistaken(replace):
    texts = [f"version {number}\n" * 50 for number in range(3000)]
    with watching(replace.__name__):
        for text in texts:
            replace(text)
            linger()
    seen = versions(replace.__name__)
    assert len(seen) == len(texts), len(seen)
    assert seen[-1] == texts[-1]
    for captured, text in zip(seen, texts):
        assert captured in (None, text), (captured[:20], text[:20])
    print(f"{replace.__name__}: {seen.count(None)} of {len(seen)} unseen")


def changes_by_name_are_never_repeated_or_mistaken():
    text = "0123456789" * 200
    with watching("by_name"):
        overwrite(text)
        for size in range(len(text) - 1, 0, -1):
            for _ in range(2):  # The second changes only the time.
                os.truncate("a/x", size)
                linger()
    captured = [each for each in versions("by_name") if each is not None]
    assert captured[-1] == "0"
    assert all(text.startswith(each) for each in captured)
    assert all(len(one) > len(later) for one, later in zip(captured, captured[1:]))
    assert None not in versions("by_name")[1:]
    assert len(os.listdir("by_name/store/a")) == 1 + len(captured)


def a_remade_folder_is_never_mistaken():
    rounds = 2000
    with watching("remade") as watcher:
        for side in "ab":
            for number in range(rounds):
                os.mkdir(f"{side}/draft")
                linger()
                Path(f"{side}/draft/x").write_text(f"{number}")
                linger()
                os.rename(f"{side}/draft", f"{side}/{number}")
                if number % 500 == 499:  # This keeps the kernel's queue from overflowing.
                    wait_for_capture(side, f"{number}")
    assert f"Pairs: {rounds} matching, 0 disagreeing" in watcher.report, watcher.report[:2000]


def what_a_paused_watcher_missed_is_listed():
    with watching("paused") as watcher, paused(watcher):
        for side in "ab":
            Path(f"{side}/kept").write_text("same")
            Path(f"{side}/gone").write_text("same")
            os.remove(f"{side}/gone")
            os.mkdir(f"{side}/new")
            time.sleep(0.05)
            Path(f"{side}/new/gone").write_text("same")
            os.remove(f"{side}/new/gone")
    assert watcher.returncode == 3 and "1 matching" in watcher.report, watcher.report
    assert watcher.report.count("gone: it vanished") == 2, watcher.report
    assert watcher.report.count("new/ was in use") == 2, watcher.report


def inotify_limit(name):
    return int(Path(f"/proc/sys/fs/inotify/{name}").read_text())


def an_overflow_is_admitted_and_survived():
    """Starting over mustn't overflow the queue again, even with more folders than that holds."""
    queue_size = inotify_limit("max_queued_events")
    folders = min(queue_size + 100, inotify_limit("max_user_watches") // 4, 20_000)
    with watching("overflow", range(folders)) as watcher:
        with paused(watcher), open("a/p", "wb", 0) as p, open("a/q", "wb", 0) as q:
            for _ in range(queue_size):
                p.write(b"x")
                q.write(b"x")
        wait_for_journal("a", "events_lost")
        for side in "ab":
            Path(f"{side}/later").write_text("same")
    assert watcher.returncode == 3 and "1 matching" in watcher.report, watcher.report
    assert "the kernel dropped events (see" in watcher.report, watcher.report


def odd_files_are_handled():
    with watching("odd") as watcher:
        for side in "ab":
            Path(os.fsdecode(side.encode() + b"/\xff\n")).write_text("odd name")
            Path(f"{side}/empty").touch()
            Path("outside").write_text("moved in")
            os.rename("outside", f"{side}/moved")
            os.link(f"{side}/moved", f"{side}/linked")
            os.symlink("../store", f"{side}/link")
            os.mkfifo(f"{side}/pipe")
    assert watcher.returncode == 0 and "4 matching" in watcher.report, watcher.report
    assert len(os.listdir("odd/a")) == 6


def a_removed_work_folder_is_a_blind_spot():
    with watching("removed") as watcher:
        for side in "ab":
            Path(f"{side}/x").write_text("same")
            wait_for_capture(side, "same")
        shutil.rmtree("a")
    assert watcher.returncode == 3, watcher.report
    assert "A  the work folder was removed" in watcher.report, watcher.report


def swapped_names_are_a_blind_spot():
    with watching("swapped") as watcher:
        for side in "ab":
            Path(f"{side}/y").write_text("same")
            wait_for_capture(side, "same")
            with paused(watcher):
                Path(f"{side}/x").write_text(side)
                swap_names(f"{side}/x", f"{side}/y")
    assert watcher.returncode == 3, watcher.report
    assert watcher.report.count("x and y may have swapped names") == 2, watcher.report


def the_work_folders_are_left_alone_and_the_copies_are_private():
    """access.py checks the access times."""
    with watching("alone", ["d"]) as watcher:
        with paused(watcher):
            for side in "ab":
                Path(f"{side}/d/x").write_text(side)
                os.symlink("d", f"{side}/link")
            before = snapshot(paths_in("ab"))
            time.sleep(0.05)  # A change in the same tick of the clock would leave the same times.
    os.chdir("alone")
    assert watcher.returncode == 1 and snapshot(paths_in("ab")) == before
    assert all(os.stat(path).st_mode & 0o077 == 0 for path in ("store", "store/a", "store/b"))

    os.symlink("a/d", "inside")
    refused = twins("watch a b inside/store")
    assert refused.returncode == 2 and "outside both" in refused.stderr, refused
    assert snapshot(paths_in("ab")) == before
    os.chdir("..")


for way in (overwrite, recreate, rename_over):
    no_version_is_lost_or_mistaken(way)
changes_by_name_are_never_repeated_or_mistaken()
a_remade_folder_is_never_mistaken()
what_a_paused_watcher_missed_is_listed()
an_overflow_is_admitted_and_survived()
odd_files_are_handled()
a_removed_work_folder_is_a_blind_spot()
swapped_names_are_a_blind_spot()
the_work_folders_are_left_alone_and_the_copies_are_private()
