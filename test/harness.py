"""Runs the built program, $PROGRAM, and plays builds under it, for the scripts beside this one.

A side is "a" or "b", which is also the name of its work folder.
"""
import contextlib
import ctypes
import hashlib
import json
import os
import shlex
import signal
import subprocess
import sys
import time
from pathlib import Path


@contextlib.contextmanager
def watching(name, folders=(), options=(), given_as=("a", "b")):
    """Watches a new a/ and b/, each with these folders. Afterward the watcher has its `report`."""
    for side in "ab":
        for folder in ("", *folders):
            os.makedirs(f"{name}/{side}/{folder}", exist_ok=True)
    os.chdir(name)
    command = [os.environ["PROGRAM"], "watch", *given_as, "store", *options]
    watcher = subprocess.Popen(command, stdout=subprocess.PIPE, stderr=subprocess.PIPE, text=True)
    watcher.store = os.path.abspath("store")
    try:
        assert "watching" in watcher.stderr.readline()
        yield watcher
        watcher.terminate()
        watcher.report, errors = watcher.communicate(timeout=300)
        assert errors == "", errors
    finally:
        watcher.kill()
        os.chdir("..")


@contextlib.contextmanager
def paused(watcher):
    watcher.send_signal(signal.SIGSTOP)
    os.waitpid(watcher.pid, os.WUNTRACED)
    yield
    watcher.send_signal(signal.SIGCONT)


def twins(arguments):
    """Runs the program to its end."""
    command = [os.environ["PROGRAM"], *shlex.split(arguments)]
    return subprocess.run(command, capture_output=True, text=True, timeout=60)


def reported(name, options=""):
    """Reports again on the watch with this name. The result has a `report`, as a watcher does."""
    result = twins(f"report {name}/store {options}")
    assert result.stderr == "", result
    result.report, result.store = result.stdout, f"{name}/store"
    return result


def expect_refusal(name, option):
    """Checks that both commands refuse the option, on the folders of the watch with this name."""
    for command in [f"report {name}/store", f"watch {name}/a {name}/b new"]:
        result = twins(f"{command} {option}")
        assert (result.returncode, result.stdout) == (2, ""), result
        assert result.stderr.startswith(f"twins: {option.split()[0]} "), result
        assert not os.path.exists("new")


def skip(reason):
    Path(os.environ["SKIP_FILE"]).write_text(reason)
    sys.exit()


def journal(side, store="store"):
    return Path(store, side, "journal").read_text()


def fates(side, store="store"):
    """Returns what the journal last said of each version. Its last line may still be unfinished."""
    lines = journal(side, store).split("\n")[:-1]
    latest = dict(entry["sighting"] for entry in map(json.loads, lines) if "sighting" in entry)
    return [sighting["fate"] for sighting in latest.values() if sighting]


def wait_until(is_done, complaint):
    deadline = time.monotonic() + 60
    while not is_done():
        assert time.monotonic() < deadline, complaint
        time.sleep(0.01)


def wait_for_journal(side, text):
    wait_until(lambda: text in journal(side), f"{text} wasn't recorded")


def wait_for_capture(side, text):
    wait_for_journal(side, hashlib.sha256(text.encode()).hexdigest())


def wait_for_captures(side, count):
    wait_until(
        lambda: sum("captured" in fate for fate in fates(side)) >= count,
        f"there weren't {count} captures",
    )


def shell(sides, command):
    """Runs the command in the work folder of each side, as in "a" or "ab"."""
    for side in sides:
        subprocess.run(command, shell=True, cwd=side, check=True)


def write(files):
    """`files` maps each path, such as a/f, to its contents without the final LF."""
    for path, text in files.items():
        Path(path).write_text(f"{text}\n")


def write_and_remove(files):
    write(files)
    for path in files:
        os.remove(path)


def capture(files):
    """Writes the files, and waits until their contents have been captured."""
    write(files)
    for path, text in files.items():
        wait_for_capture(path[0], f"{text}\n")


def capture_both(path, in_a, in_b):
    """In the contents, {} stands for the build's own work folder."""
    for side, text in zip("ab", (in_a, in_b)):
        capture({f"{side}/{path}": text.format(os.path.abspath(side))})


def swap_names(one, other):
    at_cwd, rename_exchange = -100, 2
    names = (at_cwd, one.encode(), at_cwd, other.encode())
    assert ctypes.CDLL(None).renameat2(*names, rename_exchange) == 0


def paths_in(sides):
    """Lists each side's work folder and all that's below it, which moves the folders' access times."""
    return [path for side in sides for path in (Path(side), *Path(side).rglob("*"))]


def snapshot(paths, with_access_times=False):
    """Returns all that a write to each path would change."""
    fields = ["st_mode", "st_size", "st_mtime_ns", "st_ctime_ns"]
    if with_access_times:
        fields.append("st_atime_ns")
    stats = {path: os.lstat(path) for path in paths}
    return {path: [getattr(stat, field) for field in fields] for path, stat in stats.items()}
