"""Starts and stops the built program, $PROGRAM, for the scripts beside this one."""
import contextlib
import hashlib
import json
import os
import re
import shlex
import signal
import subprocess
import time
from pathlib import Path


@contextlib.contextmanager
def watching(name, folders=(), options=()):
    """Watches a new a/ and b/, each with these folders. Afterward the watcher has its `report`."""
    for side in "ab":
        for folder in ("", *folders):
            os.makedirs(f"{name}/{side}/{folder}", exist_ok=True)
    os.chdir(name)
    command = [os.environ["PROGRAM"], "watch", "a", "b", "store", *options]
    watcher = subprocess.Popen(command, stdout=subprocess.PIPE, stderr=subprocess.PIPE, text=True)
    watcher.store = os.path.abspath("store")
    try:
        assert "watching" in watcher.stderr.readline()
        yield watcher
        watcher.terminate()
        watcher.report, errors = watcher.communicate(timeout=300)
        assert errors == "", errors
    finally:
        watcher.kill()
        os.chdir("..")


@contextlib.contextmanager
def paused(watcher):
    watcher.send_signal(signal.SIGSTOP)
    os.waitpid(watcher.pid, os.WUNTRACED)
    yield
    watcher.send_signal(signal.SIGCONT)


def wait_for_journal(side, text):
    deadline = time.monotonic() + 60
    while text not in Path(f"store/{side}/journal").read_text():
        assert time.monotonic() < deadline, f"{text} wasn't recorded"
        time.sleep(0.01)


def wait_for_capture(side, text):
    wait_for_journal(side, hashlib.sha256(text.encode()).hexdigest())


def wait_for_captures(side, count):
    deadline = time.monotonic() + 60
    while True:
        lines = Path(f"store/{side}/journal").read_text().split("\n")[:-1]
        latest = dict(json.loads(line)["sighting"] for line in lines if line.startswith('{"sighting"'))
        if sum("captured" in each["fate"] for each in latest.values() if each) >= count:
            return
        assert time.monotonic() < deadline, f"there weren't {count} captures"
        time.sleep(0.01)


def shell(side, command):
    subprocess.run(command, shell=True, cwd=side, check=True)


def capture(side, path, text):
    Path(side, path).write_text(f"{text}\n")
    wait_for_capture(side, f"{text}\n")


def capture_both(path, in_a, in_b):
    capture("a", path, in_a.format(os.path.abspath("a")))
    capture("b", path, in_b.format(os.path.abspath("b")))


def run(command):
    words = [os.environ["PROGRAM"], *shlex.split(command)]
    return subprocess.run(words, capture_output=True, text=True, timeout=60)


def expect(watcher, code, matching=0, disagreeing=0, unseen=()):
    """`unseen` has the build and the path of each unseen file. No capture may lack a twin."""
    report = watcher.report
    assert watcher.returncode == code, report
    assert f"Pairs: {matching} matching, {disagreeing} disagreeing\n" in report, report
    assert re.findall(r"^  ([AB])  \S+s  (.*): (?!copied to)", report, re.M) == list(unseen), report
    counts = [str(sum(side == build for side, _ in unseen)) for build in "AB"]
    assert re.findall(r": (\d+) unseen, 0 with no twin\n", report) == counts, report
