#!/usr/bin/env python3
"""Starts the server on data that was saved before conflicts stood until they were withdrawn,
and before a match's id covered the named parties.

It has finished intakes with one verdict each, which are found here by their titles.
The undecided ones share a client, so they're each other's prospects too.
"""
from firm import call, upgraded_from


def matches(title):
    return call(officer, "GET", intakes[title] + "/matches")


def with_matters(title):
    return [each for each in matches(title)["items"] if each["source"] == "matter"]


def waive(title, match_id, status=204, **more):
    body = dict(more, matches=[match_id], verdict="waived", note="Asked again.")
    return call(officer, "POST", intakes[title] + "/reviews", body, status)


def reviews(title):
    return call(officer, "GET", intakes[title] + "/reviews")["items"]


def decide(title, outcome, status=200):
    return call(officer, "POST", intakes[title] + "/decision", {"outcome": outcome}, status)


def a_cleared_intake_shows_its_waiver():
    shown = matches("cleared")["items"][0]["review"]
    assert (shown["verdict"], shown["note"]) == ("waived", "From before.")


def declining_revives_no_waiver():
    decide("to decline", "declined")
    assert ["review" in each for each in with_matters("to decline")] == [False]


def an_undecided_intakes_waiver_lapses():
    saved_id = reviews("waived")[0]["match_id"]
    for each in matches("waived")["items"]:
        if each["source"] != "matter":
            waive("waived", each["id"])
    assert decide("waived", "cleared", 409)["error"] == "unreviewed"
    assert waive("waived", saved_id, 409)["error"] == "changed"
    waive("waived", with_matters("waived")[0]["id"])
    decide("waived", "cleared")


def a_saved_conflict_stands(title):
    assert decide(title, "cleared", 409)["error"] == "conflict"
    assert matches(title)["standing_conflicts"] == 1
    waive(title, reviews(title)[0]["match_id"], withdraws=True)
    assert matches(title)["standing_conflicts"] == 0
    assert [each["note"] for each in reviews(title)] == ["From before.", "Asked again."]


with upgraded_from("data_before_withdrawals.tar.gz", "olga") as officer:
    intakes = {each["title"]: "/intakes/" + each["id"] for each in call(officer, "GET", "/intakes")["items"]}
    a_cleared_intake_shows_its_waiver()
    declining_revives_no_waiver()
    an_undecided_intakes_waiver_lapses()
    a_saved_conflict_stands("conflict")
    a_saved_conflict_stands("corrected")
