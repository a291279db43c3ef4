#!/usr/bin/env python3
"""Reuses the answers of the largest intakes."""
from firm import answer, call, running


def against(client, *opponents):
    parties = [{"name": client, "side": "client"}] + [{"name": name, "side": "opponent"} for name in opponents]
    return {"title": "New", "parties": parties, "reuse_answers": True}


def clear(client, opponent, stakes):
    """`stakes` goes by topic and name, and every other answer is "none"."""
    reply = call(lawyer, "POST", "/intakes", against(client, opponent), 201)
    intake = "/intakes/" + reply["id"]
    while reply["questions"]:
        topic, about = reply["questions"][0]["topic"], reply["questions"][0]["about"]
        if topic == "former_names":
            reply = call(lawyer, "POST", intake + "/answers", {"topic": topic, "about": about, "names": []})
        else:
            reply = answer(intake, topic, about, stakes.get((topic, about), []))
    call(officer, "POST", intake + "/decision", {"outcome": "cleared"})


def count_reused(client, *opponents):
    opened = call(lawyer, "POST", "/intakes", against(client, *opponents), 201)
    assert len(opened["questions"]) == 3 * len(opponents)
    return len(call(lawyer, "GET", "/intakes/" + opened["id"])["answers"])


def a_wide_group():
    clear("Top", "Rival", {("subsidiaries", "Top"): [(f"Unit {number}", "100%") for number in range(997)]})
    assert count_reused("Top", "Hooli", "Stark") == 1_997
    before = call(lawyer, "GET", "/intakes")
    assert call(lawyer, "POST", "/intakes", against("Top", "Hooli", "Stark", "Initech"), 422)["error"] == "too_large"
    assert call(lawyer, "GET", "/intakes") == before


def a_long_chain():
    """Finding these answers takes longer than a change to the store may."""
    names = [f"Holder {number}" for number in range(130)]
    clear(names[0], "Tailspin", {("owners", held): [(owner, "99.9%")] for held, owner in zip(names, names[1:])})
    assert count_reused(names[0], "Wingtip") == 390


with running() as (officer, lawyer):
    a_wide_group()
    a_long_chain()
