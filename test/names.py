#!/usr/bin/env python3
"""Has the built program, $PROGRAM, pair files whose names are random. SCALE multiplies them."""
import os
import uuid
from pathlib import Path

from harness import watching
from reports import expect


def files_that_are_named_by_uuids_find_their_twins(count):
    with watching("uuids") as watcher:
        for side in "ab":
            for unit in range(count):
                Path(f"{side}/{uuid.uuid4()}.tmp").write_text(f"unit {unit}\n")
    expect(watcher, 0, matching=count)


files_that_are_named_by_uuids_find_their_twins(100 * int(os.environ.get("SCALE", 1)))
