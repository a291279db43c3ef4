#!/usr/bin/env python3
"""Sends the built server the largest inputs that it allows, and kills it to see what it kept."""
import http.client
import json
import os
import random
import subprocess
import time
from fractions import Fraction

rng = random.Random(1)


def start():
    settings = dict(os.environ, ADMIN_NAME="root", ADMIN_PASSWORD="a long password")
    server = subprocess.Popen([os.environ["PROGRAM"]], env=settings, stdout=subprocess.PIPE)
    assert server.stdout.readline(), "the server didn't start"
    return server


def call(token, method, path, body=None, status=200):
    connection = http.client.HTTPConnection("127.0.0.1", int(os.environ["PORT"]), timeout=90)
    headers = {"content-type": "application/json"}
    if token:
        headers["authorization"] = "Bearer " + token
    text = None if body is None else json.dumps(body, ensure_ascii=False).encode()
    began = time.monotonic()
    connection.request(method, path, text, headers)
    response = connection.getresponse()
    reply = response.read()
    connection.close()
    if time.monotonic() - began > 0.1:
        print(f"  {time.monotonic() - began:.2f} s, {len(reply):,} bytes: {method} {path}")
    assert response.status == status, (method, path, response.status, reply[:300])
    return json.loads(reply) if reply else None


def hire(admin, name, post):
    person = call(None, "POST", "/join", {"name": name, "password": "a long password"})
    call(admin, "PUT", "/staff/" + person["id"], post, 204)
    return person["token"]


def word(size):
    return "".join(rng.choice("abcdefghijklmnopqrstuvwxyz") for _ in range(size))


def company():
    return f"{word(8)} {word(7)} Ltd"


def record_matter(names):
    parties = [{"name": name, "role": "client"} for name in names]
    call(officer, "POST", "/matters", {"title": "Old", "team": "ip", "parties": parties}, 201)


def open_intake(*clients):
    parties = [{"name": name, "side": "client"} for name in clients]
    return "/intakes/" + call(lawyer, "POST", "/intakes", {"title": "New", "parties": parties}, 201)["id"]


def answer(intake, topic, about, shares, status=200):
    stakes = [{"name": name, "share": share} for name, share in shares]
    body = {"topic": topic, "about": about, "stakes": stakes}
    return call(lawyer, "POST", intake + "/answers", body, status)


def a_long_chain():
    names = [company() for _ in range(101)]
    intake = open_intake(names[0])
    for held, owner in zip(names, names[1:]):
        answer(intake, "owners", held, [(owner, "99.9%")])
    top = call(lawyer, "GET", intake)["entities"][-1]
    assert Fraction(top["ties"][0]["stake"]) == Fraction(999, 1000) ** 100
    record_matter([names[-1]])
    assert len(call(officer, "GET", intake + "/matches")["items"][0]["paths"][0]["steps"]) == 100


def too_tangled():
    names = [company() for _ in range(60)]
    intake = open_intake(*names)
    for held in names:
        shares = [(owner, f"1/{rng.randrange(2**63, 2**64)}") for owner in names]
        try:
            answer(intake, "owners", held, shares)
        except AssertionError:
            assert answer(intake, "owners", held, shares, 422)["error"] == "too_tangled"
            return
    raise AssertionError("it was never refused")


def many_stakes():
    def long_names(count):
        return [word(8) + "𠀀" * 192 for _ in range(count)]

    parties, owners = long_names(40), long_names(100)
    intake = open_intake(*parties)
    for party in parties:
        answer(intake, "owners", party, [(owner, "1%") for owner in owners])
    assert answer(intake, "subsidiaries", parties[0], [(company(), "1")], 422)["error"] == "too_large"
    assert len(call(lawyer, "GET", intake)["holdings"]) == 4_000


def many_spellings():
    parties = [company() for _ in range(40)]
    owners = [word(8) + " 0" + "(Я.Ю.)" * 25 for _ in range(100)]
    intake = open_intake(*parties)
    for commas, party in enumerate(parties):
        answer(intake, "owners", party, [(owner + "," * commas, "1%") for owner in owners])
    assert len(call(lawyer, "GET", intake)["entities"]) == 140


def a_wide_group():
    parent = company()
    intake = open_intake(parent)
    answer(intake, "subsidiaries", parent, [(company(), "51%") for _ in range(499)])
    answer(intake, "owners", parent, [(company(), "0.2%") for _ in range(250)])
    crowd = [(company(), "0.2%") for _ in range(500)]
    assert answer(intake, "owners", parent, crowd, 422)["error"] == "too_tangled"


def alike_names():
    names = [f"{'Ünique Fünd ' * 16}{number:04}" for number in range(1_000)]
    record_matter(names)
    intake = open_intake(names[0])
    answer(intake, "subsidiaries", names[0], [(name, "1") for name in names[1:]])
    assert call(officer, "GET", intake + "/matches?limit=200")["total"] == 1_000


def many_readings():
    def crowded(number, name):
        return [
            "Dr " * 61 + name,
            name + "".join(f"({digit % 10})" for digit in range(61)),
            name + " ApS Jr." * 23,
            name + " 0" + "(Я.Ю.)" * 30,
        ][number % 4]

    names = [f"{word(8)} {word(7)}" for _ in range(7_000)]
    record_matter([crowded(number, name) for number, name in enumerate(names[500:])])
    ours = [crowded(number // 4, name) for number, name in enumerate(names[:1_000])]
    intake = open_intake(ours[0])
    answer(intake, "subsidiaries", ours[0], [(name, "10%") for name in ours[1:]])
    assert call(officer, "GET", intake + "/matches?limit=1")["total"] == 500


def a_large_firm():
    names = [company() for _ in range(1_000)]
    for _ in range(9):
        record_matter([company() for _ in range(10_000)])
    for name in names:
        record_matter([name.replace("Ltd", "Inc")] + [company() for _ in range(9)])

    intake = open_intake(names[0])
    answer(intake, "subsidiaries", names[0], [(name, "10%") for name in names[1:]])
    assert answer(intake, "owners", names[0], [(company(), "1")], 422)["error"] == "too_large"
    answer(intake, "owners", names[0], [])
    call(lawyer, "POST", intake + "/answers", {"topic": "former_names", "about": names[0], "names": []})

    found, cursor = [], ""
    while cursor is not None:
        page = call(officer, "GET", f"{intake}/matches?limit=200&from={cursor}")
        found += [item["id"] for item in page["items"]]
        cursor = page.get("next")
    assert len(set(found)) == 1_000

    clear = {"outcome": "cleared"}
    review = {"verdict": "no_conflict", "note": "n" * 2_000}
    call(officer, "POST", intake + "/reviews", dict(review, matches=found[1:]), 204)
    assert call(officer, "POST", intake + "/decision", clear, 409)["error"] == "unreviewed"
    call(officer, "POST", intake + "/reviews", dict(review, matches=found[:1]), 204)
    call(officer, "POST", intake + "/decision", clear)
    return intake


server = start()
try:
    admin = call(None, "POST", "/login", {"name": "root", "password": "a long password"})["token"]
    officer = hire(admin, "olga", {"role": "officer"})
    lawyer = hire(admin, "ann", {"role": "lawyer", "team": "tax"})
    cases = [a_long_chain, too_tangled, many_stakes, many_spellings, a_wide_group, alike_names]
    for case in cases + [many_readings, a_large_firm]:
        print(case.__name__)
        cleared = case()

    server.kill()
    server.wait()
    server = start()
    assert call(lawyer, "GET", cleared)["status"] == "cleared"
    assert len(call(lawyer, "GET", cleared.replace("intakes", "matters"))["parties"]) == 1_000
    server.terminate()
    assert server.wait(30) == 0
finally:
    server.kill()
