#!/usr/bin/env python3
"""Checks that the built program, $PROGRAM, leaves access times alone, on the real kernel."""
import os
import random
import shutil
import subprocess
from pathlib import Path

from harness import paths_in, paused, shell, skip, snapshot, wait_for_capture, watching
from reports import expect

PINNED = 1_600_000_000


def pin(*paths):
    for path in paths:
        os.utime(path, (PINNED, PINNED), follow_symlinks=False)


def zip_in_both(name, command):
    for side in "ab":
        os.makedirs(f"{name}/{side}/src")
        pin(f"{name}/{side}/src")
    with watching(name) as watcher:
        for side in "ab":
            shell(side, f"echo hello > m.txt; touch -d @{PINNED} m.txt; sleep 1")
            with paused(watcher):
                shell(side, command)
    assert Path(f"{name}/a/z.zip").read_bytes() == Path(f"{name}/b/z.zip").read_bytes()
    assert all(os.stat(f"{name}/{side}/src").st_atime == PINNED for side in "ab")
    return watcher


def a_reproducible_zip_stays_so():
    expect(zip_in_both("redirected", "zip -q - m.txt > z.zip"), 0, matching=2)

    # Given a name, zip first makes an empty file there and removes it at once, which is unseen.
    watcher = zip_in_both("named", "zip -q z.zip m.txt")
    expect(watcher, 3, matching=2, unseen=["a/z.zip", "b/z.zip"])


def a_work_folder_may_have_any_name():
    folders = [b"odd\xff", b"linked"]
    os.mkdir(folders[0])
    os.mkdir("real")
    os.symlink("real", folders[1])
    pin(folders[0], "real")
    command = [os.environ["PROGRAM"], "watch", *folders, "store"]
    with subprocess.Popen(command, stdout=subprocess.DEVNULL, stderr=subprocess.PIPE) as watcher:
        started = watcher.stderr.readline()
        watcher.terminate()
    assert b"watching" in started and watcher.returncode == 3, started
    assert all(os.stat(folder).st_atime == PINNED for folder in folders)


STEPS = [
    "echo {n} > {x}",
    "echo {n} >> {x}",
    "head -c 600000 /dev/zero > {x}",
    "touch -c -m {x}",
    "mkdir -p {x}/d && echo {n} > {x}/d/f",
    "mkdir {x} && rmdir {x} && ln -s old {x}",
    "mkdir -p ../out{n}/d && echo {n} > ../out{n}/d/f && mv -T ../out{n} {x}",
    "mkfifo {x}",
    "ln {x} {y}",
    "mv -T {x} {y}",
    "rm -r {x}",
]


def nothing_changes_whatever_a_build_did(seed):
    """Each round's access times are old, so that any read by the watcher would move them."""
    draw = random.Random(seed)
    with watching(f"drawn{seed}", ["old"]) as watcher:
        for turn in range(10):
            with paused(watcher):
                for number in range(turn * 6, turn * 6 + 6):
                    x, y = draw.sample(["p", "q", "r", "old/p", "old/q"], 2)
                    step = draw.choice(STEPS).format(n=number, x=x, y=y)
                    if os.path.isfile(f"a/{x}") or not os.path.lexists(f"a/{x}") or ">" not in step:
                        subprocess.run(step, shell=True, cwd="a", stderr=subprocess.DEVNULL)
                Path(f"a/done{turn}").write_text(f"done {turn}")
                paths = paths_in("a")
                pin(*paths)
                before = snapshot(paths, with_access_times=True)
            wait_for_capture("a", f"done {turn}")
            after = snapshot(paths, with_access_times=True)
            assert after == before, (seed, [path for path in paths if after[path] != before[path]])


Path("probe").write_text("x")
pin("probe")
Path("probe").read_text()
if os.stat("probe").st_atime == PINNED or not shutil.which("zip"):
    skip("this needs zip, and a disk that keeps access times")

a_reproducible_zip_stays_so()
a_work_folder_may_have_any_name()
for seed in range(10):
    nothing_changes_whatever_a_build_did(seed)
