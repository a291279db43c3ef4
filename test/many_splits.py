#!/usr/bin/env python3
"""Screens a group of 1,000 companies against 10,000 that write its name as one word."""
from firm import answer, call, open_intake, record_matter, running, word

with running() as (officer, lawyer):
    units = [f"{word(8)} {word(7)}" for _ in range(10_500)]
    record_matter([f"{unit} Sunfield Sp. z o.o." for unit in units[500:]])
    ours = [f"Sun Field {unit} Sp. z o.o." for unit in units[:1_000]]
    intake = open_intake(ours[0])
    answer(intake, "subsidiaries", ours[0], [(name, "10%") for name in ours[1:]])
    assert call(officer, "GET", intake + "/matches?limit=1")["total"] == 500
