#!/usr/bin/env python3
"""Checks that the built server lists the rings among 20,000 members and 500,000 votes in 10 s.

Ten popular members get most of the votes, and each returns 5,000. Signing everyone up takes
minutes, so run this by hand: stet build && PROGRAM=tmp/main PORT=8091 slow/rings.py
"""
import http.client, json, os, random, subprocess, tempfile, threading, time
from concurrent.futures import ThreadPoolExecutor

MEMBERS, VOTES, POPULAR, CLUBS = 20_000, 500_000, 10, 40
PASSWORD = "a long password"
local = threading.local()


def call(member, token, path, body=None):
    if not hasattr(local, "link"):
        local.link = http.client.HTTPConnection("127.0.0.1", int(os.environ["PORT"]), timeout=120)

    # Sign-ups are limited by address, so this stands in for a proxy with many clients.
    headers = {"content-type": "application/json", "x-forwarded-for": f"192.0.2.{member % 250}"}
    if token:
        headers["authorization"] = "Bearer " + token
    if body is None:
        local.link.request("GET", path, headers=headers)
    else:
        local.link.request("POST", path, json.dumps(body).encode(), headers)
    reply = local.link.getresponse()
    text = reply.read()
    assert reply.status in [200, 201], (path, reply.status, text[:300])
    return json.loads(text)


def each(function, items, workers):
    local.link.close()  # Otherwise the server may close it as idle. It reopens when it's next used.
    with ThreadPoolExecutor(workers) as pool:
        return list(pool.map(function, items))


def draw_votes():
    """Returns the clubs, and each vote's voter, author and which of the author's answers it's for."""
    rng, clubs, ballots, ordinary = random.Random(1), [], set(), MEMBERS
    for number in range(CLUBS):
        club = range(ordinary - rng.randint(11, 50), ordinary)
        clubs.append(club)
        ordinary = club.start
        for voter in club:
            others = [member for member in club if member != voter]
            authors = rng.sample(others, len(others) * 3 // 4) if number % 2 else others
            outsider = rng.randrange(POPULAR, MEMBERS // 2)
            ballots.update((voter, author, 0) for author in [*authors, outsider, 0, 1])
            ballots.add((outsider, voter, 0))

    for voter in range(POPULAR):
        ballots.update((voter, fan, 0) for fan in rng.sample(range(POPULAR, ordinary), 5_000))
    while len(ballots) < VOTES:
        voter, author = rng.sample(range(POPULAR, ordinary), 2)
        for_popular = (voter, rng.randrange(POPULAR), rng.randrange(3))
        ballots.add(for_popular if rng.random() < 0.8 else (voter, author, 0))
    return clubs, sorted(ballots)


def check_rings():
    admin = call(0, None, "/login", {"name": "admin", "password": PASSWORD})["token"]
    topic = call(0, admin, "/topics", {"name": "数学"})["id"]
    question = call(0, admin, "/questions", {"title": "问", "body": "问", "tags": [topic]})["id"]

    def join(member):
        person = call(member, None, "/join", {"name": f"成员{member}", "password": PASSWORD})
        answers = [
            call(member, person["token"], f"/questions/{question}/answers", {"body": "答"})["id"]
            for _ in range(3 if member < POPULAR else 1)
        ]
        return dict(person, answers=answers)

    def vote(voter, author, which):
        path = f"/answers/{people[author]['answers'][which]}/votes"
        call(voter, people[voter]["token"], path, {"direction": "up"})

    people = each(join, range(MEMBERS), workers=4)
    clubs, ballots = draw_votes()
    each(lambda ballot: vote(*ballot), ballots, workers=16)

    began = time.monotonic()
    rings = call(0, admin, "/rings")["rings"]
    seconds = time.monotonic() - began
    print(f"finding {len(rings)} rings: {seconds:.3f} s")
    flagged = [[member["id"] for member in ring["members"]] for ring in rings]
    assert sorted(flagged) == sorted(sorted(people[i]["id"] for i in club) for club in clubs)
    assert seconds < 10


with tempfile.TemporaryDirectory() as folder, open(f"{folder}/server.log", "w") as log:
    env = dict(os.environ, ADMIN_NAME="admin", ADMIN_PASSWORD=PASSWORD, STET_BEHIND_PROXY="https")
    program = os.path.abspath(env["PROGRAM"])
    server = subprocess.Popen([program], cwd=folder, env=env, stdout=subprocess.PIPE, stderr=log)
    try:
        assert server.stdout.readline(), "the server didn't start"
        check_rings()
    finally:
        server.kill()
        server.wait()
