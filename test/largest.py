#!/usr/bin/env python3
"""Sends the built server the largest intakes that it allows, and kills it to see what it kept."""
from fractions import Fraction

from firm import answer, call, company, every_item, open_intake, record_matter, restart, rng, running, word


def a_long_chain():
    names = [company() for _ in range(101)]
    intake = open_intake(names[0])
    for held, owner in zip(names, names[1:]):
        answer(intake, "owners", held, [(owner, "99.9%")])
    top = call(lawyer, "GET", intake)["entities"][-1]
    assert Fraction(top["ties"][0]["stake"]) == Fraction(999, 1000) ** 100
    record_matter([names[-1]])
    assert len(call(officer, "GET", intake + "/matches")["items"][0]["paths"][0]["steps"]) == 100


def too_tangled():
    names = [company() for _ in range(60)]
    intake = open_intake(*names)
    for held in names:
        shares = [(owner, f"1/{rng.randrange(2**63, 2**64)}") for owner in names]
        try:
            answer(intake, "owners", held, shares)
        except AssertionError:
            assert answer(intake, "owners", held, shares, 422)["error"] == "too_tangled"
            return
    raise AssertionError("it was never refused")


def many_stakes():
    def long_names(count):
        return [word(8) + "𠀀" * 192 for _ in range(count)]

    parties, owners = long_names(40), long_names(100)
    intake = open_intake(*parties)
    for party in parties:
        answer(intake, "owners", party, [(owner, "1%") for owner in owners])
    assert answer(intake, "subsidiaries", parties[0], [(company(), "1")], 422)["error"] == "too_large"
    assert len(call(lawyer, "GET", intake)["holdings"]) == 4_000


def many_spellings():
    parties = [company() for _ in range(40)]
    owners = [word(8) + " 0" + "(Я.Ю.)" * 25 for _ in range(100)]
    intake = open_intake(*parties)
    for commas, party in enumerate(parties):
        answer(intake, "owners", party, [(owner + "," * commas, "1%") for owner in owners])
    assert len(call(lawyer, "GET", intake)["entities"]) == 140


def a_wide_group():
    parent = company()
    intake = open_intake(parent)
    answer(intake, "subsidiaries", parent, [(company(), "51%") for _ in range(499)])
    answer(intake, "owners", parent, [(company(), "0.2%") for _ in range(250)])
    crowd = [(company(), "0.2%") for _ in range(500)]
    assert answer(intake, "owners", parent, crowd, 422)["error"] == "too_tangled"


def alike_names():
    names = [f"{'Ünique Fünd ' * 16}{number:04}" for number in range(1_000)]
    record_matter(names)
    intake = open_intake(names[0])
    answer(intake, "subsidiaries", names[0], [(name, "1") for name in names[1:]])
    assert call(officer, "GET", intake + "/matches?limit=200")["total"] == 1_000


def many_readings():
    def crowded(number, name):
        return [
            "Dr " * 61 + name,
            name + "".join(f"({digit % 10})" for digit in range(61)),
            name + " ApS Jr." * 23,
            name + " 0" + "(Я.Ю.)" * 30,
        ][number % 4]

    names = [f"{word(8)} {word(7)}" for _ in range(7_000)]
    record_matter([crowded(number, name) for number, name in enumerate(names[500:])])
    ours = [crowded(number // 4, name) for number, name in enumerate(names[:1_000])]
    intake = open_intake(ours[0])
    answer(intake, "subsidiaries", ours[0], [(name, "10%") for name in ours[1:]])
    assert call(officer, "GET", intake + "/matches?limit=1")["total"] == 500


with running() as (officer, lawyer):
    cases = [
        a_long_chain, too_tangled, many_stakes, many_spellings, a_wide_group, alike_names, many_readings,
    ]
    for case in cases:
        print(case.__name__)
        case()

    restart()
    assert len(every_item(lawyer, "/intakes")) == len(cases)
