#!/usr/bin/env python3
"""Clears intakes in a firm that has 100,000 names in 5,000 prospects, while a lawyer keeps working."""
import itertools
from concurrent.futures import ThreadPoolExecutor

from firm import answer, call, company, open_intake, running


def finished(client, opponent, subsidiaries=()):
    parties = [{"name": client, "side": "client"}, {"name": opponent, "side": "opponent"}]
    intake = "/intakes/" + call(lawyer, "POST", "/intakes", {"title": "New", "parties": parties}, 201)["id"]
    for name, owned in [(client, subsidiaries), (opponent, ())]:
        call(lawyer, "POST", intake + "/answers", {"topic": "former_names", "about": name, "names": []})
        answer(intake, "owners", name, [])
        answer(intake, "subsidiaries", name, [(each, "10%") for each in owned])
    return intake


def keep_correcting(intake, client):
    for owner in itertools.cycle([company() for _ in range(100)]):
        answer(intake, "owners", client, [(owner, "10%")])
        if is_done:
            return


def clear(intake, status=200):
    return call(officer, "POST", intake + "/decision", {"outcome": "cleared"}, status)


with running() as (officer, lawyer), ThreadPoolExecutor(8) as pool:
    rosters = [[company() for _ in range(20)] for _ in range(5_000)]
    prospects = list(pool.map(lambda names: open_intake(*names), rosters))
    ready = [finished(company(), company()) for _ in range(18)]
    ready.append(finished(company(), company(), [company() for _ in range(998)]))
    last_opponent = company()
    last = finished(company(), last_opponent)

    is_done = False
    correcting = pool.submit(keep_correcting, prospects[0], rosters[0][0])
    try:
        for intake in ready:
            clear(intake)
    finally:
        is_done = True
    correcting.result()

    answer(prospects[0], "owners", rosters[0][0], [(last_opponent, "10%")])
    assert clear(last, 409)["error"] == "unreviewed"
