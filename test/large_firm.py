#!/usr/bin/env python3
"""Clears 1,000 names against a register of 100,000, and kills the server to see what it kept."""
from firm import answer, call, company, every_item, open_intake, record_matter, restart, running


def a_large_firm():
    names = [company() for _ in range(1_000)]
    for _ in range(9):
        record_matter([company() for _ in range(10_000)])
    for name in names:
        record_matter([name.replace("Ltd", "Inc")] + [company() for _ in range(9)])

    intake = open_intake(names[0])
    answer(intake, "subsidiaries", names[0], [(name, "10%") for name in names[1:]])
    assert answer(intake, "owners", names[0], [(company(), "1")], 422)["error"] == "too_large"
    answer(intake, "owners", names[0], [])
    call(lawyer, "POST", intake + "/answers", {"topic": "former_names", "about": names[0], "names": []})

    found = [item["id"] for item in every_item(officer, intake + "/matches", limit=200)]
    assert len(set(found)) == 1_000

    clear = {"outcome": "cleared"}
    review = {"verdict": "no_conflict", "note": "n" * 2_000}
    call(officer, "POST", intake + "/reviews", dict(review, matches=found[1:]), 204)
    assert call(officer, "POST", intake + "/decision", clear, 409)["error"] == "unreviewed"
    call(officer, "POST", intake + "/reviews", dict(review, matches=found[:1]), 204)
    call(officer, "POST", intake + "/decision", clear)
    return intake


with running() as (officer, lawyer):
    cleared = a_large_firm()
    restart()
    assert call(lawyer, "GET", cleared)["status"] == "cleared"
    assert len(call(lawyer, "GET", cleared.replace("intakes", "matters"))["parties"]) == 1_000
