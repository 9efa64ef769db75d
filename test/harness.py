"""Starts and stops the built program, $PROGRAM, for the scripts beside this one."""
import contextlib
import os
import signal
import subprocess


@contextlib.contextmanager
def watching(name, folders=()):
    """Watches a new a/ and b/, each with these folders. Afterward the watcher has its `report`."""
    for side in "ab":
        for folder in ("", *folders):
            os.makedirs(f"{name}/{side}/{folder}")
    os.chdir(name)
    command = [os.environ["PROGRAM"], "watch", "a", "b", "store"]
    watcher = subprocess.Popen(command, stdout=subprocess.PIPE, stderr=subprocess.PIPE, text=True)
    try:
        assert "watching" in watcher.stderr.readline()
        yield watcher
        watcher.terminate()
        watcher.report, errors = watcher.communicate(timeout=300)
        assert errors == "", errors
    finally:
        watcher.kill()
        os.chdir("..")


@contextlib.contextmanager
def paused(watcher):
    watcher.send_signal(signal.SIGSTOP)
    os.waitpid(watcher.pid, os.WUNTRACED)
    yield
    watcher.send_signal(signal.SIGCONT)
