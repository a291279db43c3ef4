#!/usr/bin/env python3
"""Starts the server on data that was saved under version 1 of likeness.

It has two finished intakes, against the clients Globex and Wonka. Each has one match, which was
reviewed as no conflict, and the first was cleared. Their answers write "Fabrikam Ltd" as
"FABRIKAM, Ltd." and so on, which mustn't make their maps outdated.
"""
from firm import call, upgraded_from


def match_and_review(intake):
    [match] = call(officer, "GET", intake + "/matches")["items"]
    [review] = call(officer, "GET", intake + "/reviews")["items"]
    return match, review


with upgraded_from("data_before_split_words.tar.gz", "olga") as officer:
    globex, wonka = ["/intakes/" + each["id"] for each in call(officer, "GET", "/intakes")["items"]]

    match, review = match_and_review(globex)
    assert (match["id"], match["review"]["verdict"]) == (review["match_id"], "no_conflict")

    match, review = match_and_review(wonka)
    assert match["id"] != review["match_id"] and "review" not in match
    assert call(officer, "POST", wonka + "/decision", {"outcome": "cleared"}, 409)["error"] == "unreviewed"
    call(officer, "POST", wonka + "/reviews", {"matches": [match["id"]], "verdict": "no_conflict", "note": "Again."}, 204)
    call(officer, "POST", wonka + "/decision", {"outcome": "cleared"})
