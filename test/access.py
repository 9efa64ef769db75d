#!/usr/bin/env python3
"""Checks that the built program, $PROGRAM, leaves access times alone, on the real kernel."""
import os
import shutil
import subprocess
import sys
from pathlib import Path

from harness import watching

PINNED = 1_600_000_000


def pin(*paths):
    for path in paths:
        os.utime(path, (PINNED, PINNED))


def a_reproducible_zip_stays_so():
    for side in "ab":
        os.makedirs(f"zip/{side}/src")
        pin(f"zip/{side}/src")
    build = f"echo hello > m.txt; touch -d @{PINNED} m.txt; sleep 1; zip -q z.zip m.txt"
    with watching("zip") as watcher:
        for side in "ab":
            subprocess.run(build, shell=True, cwd=side, check=True)
    assert Path("zip/a/z.zip").read_bytes() == Path("zip/b/z.zip").read_bytes()
    assert watcher.returncode == 0 and "Pairs: 2 matching" in watcher.report, watcher.report
    assert all(os.stat(f"zip/{side}/src").st_atime == PINNED for side in "ab")


Path("probe").write_text("x")
pin("probe")
Path("probe").read_text()
if os.stat("probe").st_atime == PINNED or not shutil.which("zip"):
    Path(os.environ["SKIP_FILE"]).write_text("this needs zip, and a disk that keeps access times")
    sys.exit()

a_reproducible_zip_stays_so()
