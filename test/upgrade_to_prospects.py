#!/usr/bin/env python3
"""Starts the server on data that was saved before intakes were compared with each other.

It has Acme against Globex and Fabrikam, whose one match was waived, and Fabrikam against Tailspin,
which was declined. Likeness has widened since, so the waiver lapses.
"""
from firm import call, upgraded_from

WAIVED_ID = "418200ba0878ff35afac643db05ee9e6-96b2d7142dc7cc2538c4def99b0a8cd0"

with upgraded_from("data_before_prospects.tar.gz", "olga") as officer:
    acme, fabrikam = ["/intakes/" + each["id"] for each in call(officer, "GET", "/intakes")["items"]]
    assert call(officer, "GET", fabrikam)["decision"]["keep_prospect"] is True

    matches = call(officer, "GET", acme + "/matches")["items"]
    declined, lapsed = sorted(matches, key=lambda each: each["entity"]["name"])
    [waiver] = call(officer, "GET", acme + "/reviews")["items"]
    assert (waiver["match_id"], waiver["source"], waiver["verdict"]) == (WAIVED_ID, "matter", "waived")
    assert (lapsed["matter"]["id"], lapsed["source"]) == (waiver["matter_id"], "matter")
    assert lapsed["id"] != WAIVED_ID and "review" not in lapsed
    assert (declined["entity"]["name"], declined["source"]) == ("Fabrikam", "declined")
    assert "review" not in declined
    assert call(officer, "POST", acme + "/decision", {"outcome": "cleared"}, 409)["error"] == "unreviewed"
