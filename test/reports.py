"""Reads and checks reports, for the scripts beside this one.

An `outcome` is a watcher that has ended, or what `harness.reported` returns.
"""
import re
from pathlib import Path

SET_ASIDE = "Set aside: pairs left out {}, pairs expected {}, unseen {}, no twin {}, blind spots {}"


def section(report, title):
    """Returns the paragraph that begins with `title`, or nothing."""
    _, found, rest = report.partition(f"\n{title}")
    return (found[1:] + rest).partition("\n\n")[0]


def listed(report, title):
    """Returns the files or folders in a section, each with its build's folder in front."""
    rows = re.findall(r"^  ([AB])  (?:\S+s  )?([^: ]+)", section(report, title), re.M)
    return [f"{side.lower()}/{path}" for side, path in rows]


def disagreements(outcome):
    """Returns the names and the kinds of difference of each pair that disagrees, earliest first."""
    return re.findall(r"^  \S+s  (.*): (.*)", outcome.report, re.M)


def expect_pairs(outcome, code, matching, disagreeing):
    assert outcome.returncode == code, outcome.report
    assert f"\nPairs: {matching} matching, {disagreeing} disagreeing\n" in outcome.report, outcome.report


def expect(outcome, code, matching=0, disagreeing=0, unseen=(), twinless=(), blind=()):
    """Checks the exit code, the counts and each list of what wasn't compared, by paths such as a/f."""
    expect_pairs(outcome, code, matching, disagreeing)
    report = outcome.report
    assert listed(report, "Unseen") == list(unseen), report
    assert ": copied to" not in section(report, "Unseen"), report
    assert listed(report, "Captured, but with no twin") == list(twinless), report
    assert listed(report, "Blind spots") == list(blind), report
    totals = [
        tuple(str(sum(path[0] == side for path in paths)) for paths in (unseen, twinless))
        for side in "ab"
    ]
    assert re.findall(r": (\d+) unseen, (\d+) with no twin\n", report) == totals, report


def expect_lead(outcome, names, kinds="unexplained bytes", holding=None):
    """Checks the pair that the report leads with. `holding` has the line in each of its copies."""
    report = outcome.report
    assert report.startswith(f"The builds first diverge at {names}\n"), report
    assert disagreements(outcome)[0] == (names, kinds), report
    if holding:
        copies = re.findall(r"copied to (\S+)", report)[:2]
        assert [Path(outcome.store, copy).read_text().strip() for copy in copies] == holding, report


def expect_set_aside(outcome, counts, idle=()):
    """`counts` is None if there's no such paragraph. `idle` has the options that match no file."""
    rows = [f"  {option} matches no file" for option in idle]
    expected = [SET_ASIDE.format(*counts), *rows] if counts else []
    assert section(outcome.report, "Set aside:").splitlines() == expected, outcome.report
