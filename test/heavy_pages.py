#!/usr/bin/env python3
"""Lists matches that have 10,000 likenesses each, so that a page ends before its limit."""
from firm import call, open_intake, record_matter, running

with running() as (officer, lawyer):
    for _ in range(5):
        record_matter([f"Acme {number}" for number in range(10_000)])
    intake = open_intake("Acme")

    first = call(officer, "GET", intake + "/matches")
    assert (first["total"], len(first["items"])) == (5, 3)
    second = call(officer, "GET", f"{intake}/matches?from={first['next']}")
    assert (second["total"], len(second["items"])) == (5, 2) and "next" not in second
    assert len({each["matter"]["id"] for each in first["items"] + second["items"]}) == 5
