#!/usr/bin/env python3
"""Checks that the built server lists the rings among 20,000 members and 500,000 votes in 10 s.

Ten popular members get most of the votes, and each returns 5,000. Signing everyone up takes
minutes, so run this by hand: stet build && PROGRAM=tmp/main PORT=8091 slow/rings.py
"""
import pathlib, random, sys, tempfile, time

sys.path.insert(0, str(pathlib.Path(__file__).resolve().parent.parent / "test"))
from harness import ADMIN, add_topic, answer, ask, call, each, join, log_in, server, vote

MEMBERS, VOTES, POPULAR, CLUBS = 20_000, 500_000, 10, 40


def address_of(member):
    """Sign-ups are limited by address, so this stands in for a proxy with many clients."""
    return f"192.0.2.{member % 250}"


def draw_votes():
    """Returns the clubs, and each vote's voter, author and which of the author's answers it's for."""
    rng, clubs, ballots, ordinary = random.Random(1), [], set(), MEMBERS
    for number in range(CLUBS):
        club = range(ordinary - rng.randint(11, 50), ordinary)
        clubs.append(club)
        ordinary = club.start
        for voter in club:
            others = [member for member in club if member != voter]
            authors = rng.sample(others, len(others) * 3 // 4) if number % 2 else others
            outsider = rng.randrange(POPULAR, MEMBERS // 2)
            ballots.update((voter, author, 0) for author in [*authors, outsider, 0, 1])
            ballots.add((outsider, voter, 0))

    for voter in range(POPULAR):
        ballots.update((voter, fan, 0) for fan in rng.sample(range(POPULAR, ordinary), 5_000))
    while len(ballots) < VOTES:
        voter, author = rng.sample(range(POPULAR, ordinary), 2)
        for_popular = (voter, rng.randrange(POPULAR), rng.randrange(3))
        ballots.add(for_popular if rng.random() < 0.8 else (voter, author, 0))
    return clubs, sorted(ballots)


def check_rings():
    admin = log_in("admin", address=address_of(0))
    question = ask(admin, [add_topic(admin, "数学")])

    def admit(member):
        person = join(f"成员{member}", address=address_of(member))
        answers = [answer(person, question) for _ in range(3 if member < POPULAR else 1)]
        return dict(person, answers=answers)

    def cast(voter, author, which):
        vote(people[voter], people[author]["answers"][which])

    people = each(admit, range(MEMBERS), workers=4)
    clubs, ballots = draw_votes()
    each(lambda ballot: cast(*ballot), ballots)

    began = time.monotonic()
    rings = call(admin, "/rings")["rings"]
    seconds = time.monotonic() - began
    print(f"finding {len(rings)} rings: {seconds:.3f} s")
    flagged = [[member["id"] for member in ring["members"]] for ring in rings]
    assert sorted(flagged) == sorted(sorted(people[i]["id"] for i in club) for club in clubs)
    assert seconds < 10


with tempfile.TemporaryDirectory() as folder, server(folder, **ADMIN, STET_BEHIND_PROXY="https"):
    check_rings()
