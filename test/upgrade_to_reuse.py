#!/usr/bin/env python3
"""Starts the server on data that was saved before answers could be reused.

It has Ann's cleared Northwind against Contoso, with 14 answers.
"""
from firm import call, upgraded_from

with upgraded_from("data_before_reuse.tar.gz", "ann") as ann:
    [first] = [each["id"] for each in call(ann, "GET", "/intakes")["items"]]
    assert "reused_from" not in call(ann, "GET", "/intakes/" + first)

    parties = [{"name": "Northwind", "side": "client"}, {"name": "Hooli", "side": "opponent"}]
    opened = call(ann, "POST", "/intakes", {"title": "Again", "parties": parties, "reuse_answers": True}, 201)
    assert opened["reused_from"] == first
    assert [each["about"] for each in opened["questions"]] == ["Hooli"] * 3

    shown = call(ann, "GET", "/intakes/" + opened["id"])
    assert [each["about"] for each in shown["answers"]] == ["Northwind"] * 3 + ["Umbrella"] * 3 + ["Fabrikam"] * 2
    assert [(each["name"], each["former_names"], each["ties"][0]["stake"]) for each in shown["entities"]] == [
        ("Northwind", ["Litware"], "1"), ("Hooli", [], "1"), ("Umbrella", [], "3/5"), ("Fabrikam", [], "1"),
    ]
