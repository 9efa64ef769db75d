#!/usr/bin/env python3
"""Gives the built program, $PROGRAM, files that belong to another user, on the real kernel.

Every process here stays root. The files are given away, and the watcher starts without the
capabilities that let root read or lease them, so the kernel answers it as it would a stranger.
"""
import ctypes
import os
from pathlib import Path

from harness import paused, shell, skip, wait_for_capture, wait_for_journal, watching
from reports import expect

PR_CAPBSET_DROP = 24
CAP_DAC_OVERRIDE, CAP_DAC_READ_SEARCH, CAP_LEASE = 1, 2, 28
OWNER = 54321
libc = ctypes.CDLL(None, use_errno=True)


def give_up_rights_of_programs_started_from_here():
    for capability in (CAP_DAC_OVERRIDE, CAP_DAC_READ_SEARCH, CAP_LEASE):
        if libc.prctl(PR_CAPBSET_DROP, capability, 0, 0, 0) != 0:
            raise OSError(ctypes.get_errno(), "a capability couldn't be dropped")


def create(watcher, path, text, mode=0o644):
    """Writes a new file and leaves it open. It's the other user's before the watcher sees it."""
    with paused(watcher):
        file = open(path, "xb", 0)
        os.fchmod(file.fileno(), mode)
        os.fchown(file.fileno(), OWNER, OWNER)
        file.write(text.encode())
    return file


def capture_theirs(watcher, name, in_a, in_b):
    for side, text in zip("ab", (in_a, in_b)):
        create(watcher, f"{side}/{name}", text).close()
        wait_for_capture(side, text)


def files_are_captured_and_compared():
    with watching("compared") as watcher:
        capture_theirs(watcher, "same", "x", "x")
        capture_theirs(watcher, "differs", "a", "b")
    expect(watcher, 1, matching=1, disagreeing=1)


def files_in_another_users_folder_are_compared():
    with watching("their_folder") as watcher:
        with paused(watcher):
            for side in "ab":
                os.mkdir(f"{side}/d")
                Path(f"{side}/d/f").write_text(side)
                os.chown(f"{side}/d", OWNER, OWNER)
    expect(watcher, 1, disagreeing=1, blind=["a/d/", "b/d/"])


def root_still_reads_their_private_files():
    with watching("root") as watcher:
        for side in "ab":
            create(watcher, f"{side}/f", side, 0o600).close()
    expect(watcher, 1, disagreeing=1)


def a_time_is_unseen_and_hides_no_difference():
    """With a lease the watcher would see that nothing changed, so this shows that it gets none."""
    with watching("time") as watcher:
        capture_theirs(watcher, "f", "a", "b")
        shell("a", "touch -c -m f")
    expect(watcher, 1, disagreeing=1, unseen=["a/f"])


def a_truncation_by_name_never_counts_as_matching():
    with watching("truncated") as watcher:
        capture_theirs(watcher, "f", "xxxx", "xxxx")
        os.truncate("a/f", 2)
    expect(watcher, 3, matching=1, unseen=["a/f"])


def a_file_that_is_still_open_is_unseen():
    with watching("open") as watcher:
        file = create(watcher, "a/f", "half")
    file.close()
    expect(watcher, 3, unseen=["a/f"])


def a_private_version_stays_unseen_when_the_next_is_not():
    with watching("private") as watcher:
        for side in "ab":
            with create(watcher, f"{side}/f", side, 0o600):
                wait_for_journal(side, "unreadable")
            with paused(watcher):
                os.chmod(f"{side}/f", 0o644)
                Path(f"{side}/f").write_text("same")
    expect(watcher, 3, matching=1, unseen=["a/f", "b/f"])


def a_private_folder_is_a_blind_spot():
    with watching("folder") as watcher:
        capture_theirs(watcher, "f", "x", "x")
        with paused(watcher):
            os.mkdir("a/d", 0o700)
            os.chown("a/d", OWNER, OWNER)
    expect(watcher, 3, matching=1, blind=["a/d/"])
    assert "A  d/ couldn't be watched" in watcher.report, watcher.report


try:
    Path("probe").touch()
    os.chown("probe", OWNER, OWNER)
    root_still_reads_their_private_files()
    give_up_rights_of_programs_started_from_here()
except OSError as error:
    skip(f"this needs root: {error}")

files_are_captured_and_compared()
files_in_another_users_folder_are_compared()
a_time_is_unseen_and_hides_no_difference()
a_truncation_by_name_never_counts_as_matching()
a_file_that_is_still_open_is_unseen()
a_private_version_stays_unseen_when_the_next_is_not()
a_private_folder_is_a_blind_spot()
