#!/usr/bin/env python3
"""Checks that the built server reviews each merge of unused topics in a large community within 1 s.

It has 5,055 topics, 30,000 questions, 540,000 votes and 28,500 edits. Making those takes minutes,
so run this by hand: stet build && PROGRAM=tmp/main PORT=8091 slow/merges.py
"""
import http.client, json, os, random, subprocess, tempfile, threading, time
from concurrent.futures import ThreadPoolExecutor

MEMBERS, EDITORS, QUESTIONS, ANSWERS, EDITS = 500, 300, 30_000, 135_000, 28_500
PASSWORD = "a long password"
local, rng = threading.local(), random.Random(1)


def call(who, path, body=None):
    if not hasattr(local, "link"):
        local.link = http.client.HTTPConnection("127.0.0.1", int(os.environ["PORT"]), timeout=120)
    headers = {"content-type": "application/json"}
    if who:
        headers["authorization"] = "Bearer " + who["token"]
    if body is None:
        local.link.request("GET", path, headers=headers)
    else:
        local.link.request("POST", path, json.dumps(body).encode(), headers)
    reply = local.link.getresponse()
    text = reply.read()
    assert reply.status in [200, 201], (path, reply.status, text[:300])
    return json.loads(text)


def each(function, items, workers=16):
    local.link.close()  # Otherwise the server may close it as idle. It reopens when it's next used.
    with ThreadPoolExecutor(workers) as pool:
        return list(pool.map(lambda arguments: function(*arguments), items))


def add_topic(admin, name, parent=None):
    return call(admin, "/topics", {"name": name, "parent": parent})["id"]


def unsupported_after(admin, correction):
    deadline = time.monotonic() + 120
    while not call(admin, f"/corrections/{correction['id']}")["is_reviewed"]:
        assert time.monotonic() < deadline, "the review didn't finish"
        time.sleep(0.01)
    listed = call(admin, f"/corrections/{correction['id']}/unsupported-decisions")
    return [item["proposal"] for item in listed["items"]]


def make_community(admin):
    """Returns the topics of each level, and the one edit that a strike has listed."""
    levels = [[add_topic(admin, f"话题{i}") for i in range(5)]]
    for count in [50, 500, 4_500]:
        parents = levels[-1]
        topics = [(admin, f"话题{count}-{i}", parents[i % len(parents)]) for i in range(count)]
        levels.append(each(add_topic, topics))

    def join(name):
        return call(None, "/join", {"name": name, "password": PASSWORD})

    def ask(asker, tags):
        return call(asker, "/questions", {"title": "问", "body": "问", "tags": tags})["id"]

    def answer(author, question, voters):
        path = "/answers/" + call(author, f"/questions/{question}/answers", {"body": "答"})["id"]
        return [call(voter, f"{path}/votes", {"direction": "up"})["id"] for voter in voters]

    def edit(question, proposer, supporter):
        change = {"action": {"type": "edit", "title": "新"}, "reason": "改"}
        proposal = call(proposer, f"/questions/{question}/proposals", change)["id"]
        assert call(supporter, f"/proposals/{proposal}/support", {})["status"] == "decided"
        return proposal

    def some_tags():
        return [rng.choice(levels[0]), *rng.sample(levels[3], 3)]

    def some_voters(author):
        return [voter for voter in rng.sample(people, 5) if voter is not author][:4]

    people = each(join, [[f"成员{i}"] for i in range(MEMBERS)], workers=2)
    questions = each(ask, [(rng.choice(people), some_tags()) for _ in range(QUESTIONS)])
    authors = rng.choices(people, [1 / (i + 20) for i in range(MEMBERS)], k=ANSWERS)
    votes = each(answer, [(it, rng.choice(questions), some_voters(it)) for it in authors])
    each(edit, [(id, *rng.sample(people[:EDITORS], 2)) for id in questions[:EDITS]], workers=4)

    listed = edit(questions[-1], people[-1], people[-2])
    struck = [id for author, ids in zip(authors, votes) if author is people[-1] for id in ids]
    strike = call(admin, "/strikes", {"votes": struck, "reason": "刷票"})
    assert unsupported_after(admin, strike) == [listed]
    return levels, listed


def timed_merge(admin, label, source, target):
    """Returns how long its review took, and what that listed."""
    began = time.monotonic()
    merge = call(admin, "/merges", {"source": source, "target": target, "reason": "同义"})
    listed = unsupported_after(admin, merge)
    seconds = time.monotonic() - began
    print(f"merging {label}: {seconds:.3f} s", flush=True)
    return seconds, listed


def check_merges():
    admin = call(None, "/login", {"name": "admin", "password": PASSWORD})
    levels, listed = make_community(admin)
    spare = [add_topic(admin, f"新话题{i}") for i in range(21)]

    began = time.monotonic()
    pairs = [*zip(spare[:10], spare[10:20]), (spare[20], levels[0][0])]
    reviews = [timed_merge(admin, "an unused topic", *pair) for pair in pairs]
    call(admin, "/rulings", {"decisions": [listed], "verdict": "uphold", "reason": "裁定"})
    assert time.monotonic() - began < 11
    assert all(seconds < 1 and found == [] for seconds, found in reviews)

    timed_merge(admin, "two of the narrowest topics", *levels[3][:2])
    timed_merge(admin, "two roots", *levels[0][:2])


with tempfile.TemporaryDirectory() as folder, open(f"{folder}/server.log", "w") as log:
    env = dict(os.environ, ADMIN_NAME="admin", ADMIN_PASSWORD=PASSWORD)
    program = os.path.abspath(env["PROGRAM"])
    server = subprocess.Popen([program], cwd=folder, env=env, stdout=subprocess.PIPE, stderr=log)
    try:
        assert server.stdout.readline(), "the server didn't start"
        check_merges()
    finally:
        server.kill()
        server.wait()
