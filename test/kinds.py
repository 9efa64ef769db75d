#!/usr/bin/env python3
"""Has the built program, $PROGRAM, tell dates and paths from other differences."""
from harness import capture_both, reported, watching
from reports import disagreements, expect, expect_lead, expect_set_aside


def an_address_is_no_date():
    with watching("addresses"):
        capture_both("f", "0x20000104 counter", "0x20000108 counter")
        capture_both("g", "mac 00:11:22:33:44:55", "mac 00:11:23:33:44:55")
        capture_both("h", "built 20240101 at 11:22:33", "built 20250101 at 11:23:33")
    result = reported("addresses", "--expect 'dates:*'")
    expect(result, 1, disagreeing=2)
    expect_lead(result, "f")
    expect_set_aside(result, (0, 1, 0, 0, 0))
    assert disagreements(result) == [("f", "unexplained bytes"), ("g", "unexplained bytes")], result


an_address_is_no_date()
