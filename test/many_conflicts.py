#!/usr/bin/env python3
"""Finds a conflict in each of 1,000 parties, takes them out, and withdraws the conflicts at once."""
from firm import call, every_item, open_intake, record_matter, restart, running, word


def set_clients(names):
    call(lawyer, "PUT", intake + "/parties", {"parties": [{"name": name, "side": "client"} for name in names]})


def counts():
    page = call(officer, "GET", intake + "/matches")
    return page["total"], page["unreviewed"], page["standing_conflicts"]


with running() as (officer, lawyer):
    record_matter(["Acme"])
    names = [f"Acme {word(195)}" for _ in range(1_000)]
    intake = open_intake(*names)
    matches = every_item(officer, intake + "/matches", limit=200)
    review = {"matches": [each["id"] for each in matches], "note": "𠀀" * 2_000}
    call(officer, "POST", intake + "/reviews", dict(review, verdict="conflict"), 204)

    set_clients(reversed(names))
    assert counts() == (1_000, 0, 1_000)
    set_clients(["Zenith"])
    restart()
    assert counts() == (0, 0, 1_000)
    assert len(every_item(officer, intake + "/reviews", limit=200, standing="true")) == 1_000

    call(officer, "POST", intake + "/reviews", dict(review, verdict="waived", withdraws=True), 204)
    assert counts() == (0, 0, 0)
    reviews = every_item(officer, intake + "/reviews", limit=200)
    assert [each["verdict"] for each in reviews] == ["conflict", "waived"] * 1_000
    set_clients(names)
    assert counts() == (1_000, 1_000, 0)
