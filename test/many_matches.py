#!/usr/bin/env python3
"""Screens a group of 1,000 companies that share their name with the client in 500 matters, and then
in 500 prospects too."""
from firm import answer, call, open_intake, record_matter, running, word

with running() as (officer, lawyer):
    for _ in range(500):
        record_matter(["Acme"])
    intake = open_intake("Acme")
    answer(intake, "subsidiaries", "Acme", [(f"Acme {word(9)}", "10%") for _ in range(999)])
    answer(intake, "owners", "Acme", [])
    call(lawyer, "POST", intake + "/answers", {"topic": "former_names", "about": "Acme", "names": []})

    page = call(officer, "GET", intake + "/matches?limit=200")
    ids = [item["id"] for item in page["items"]]
    call(officer, "POST", intake + "/reviews", {"matches": ids, "verdict": "waived", "note": "Ours."}, 204)

    rest = call(officer, "GET", intake + "/matches?unreviewed=true")
    assert (rest["total"], rest["unreviewed"]) == (500_000, 499_800)
    assert rest["items"] == call(officer, "GET", f"{intake}/matches?from={page['next']}")["items"]
    assert call(officer, "POST", intake + "/decision", {"outcome": "cleared"}, 409)["error"] == "unreviewed"

    for _ in range(500):
        open_intake("Acme")
    doubled = call(officer, "GET", intake + "/matches?limit=200")
    assert (doubled["total"], doubled["unreviewed"]) == (1_000_000, 999_800)
    assert call(officer, "POST", intake + "/decision", {"outcome": "cleared"}, 409)["error"] == "unreviewed"
