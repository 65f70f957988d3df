#!/usr/bin/env python3
"""Sends the built server the largest requests that it allows, and prints how long each takes.

Three experts get ANSWERS x 50 votes each, on questions with five tags that are eight levels deep.
"""
import http.client, json, os, subprocess, threading, time
from concurrent.futures import ThreadPoolExecutor

ANSWERS = int(os.environ.get("ANSWERS", 100))
PASSWORD = "a long password"
local = threading.local()


def start():
    env = dict(os.environ, ADMIN_NAME="admin", ADMIN_PASSWORD=PASSWORD)
    with open("server.log", "a") as log:
        server = subprocess.Popen([env["PROGRAM"]], env=env, stdout=subprocess.PIPE, stderr=log)
    assert server.stdout.readline(), "the server didn't start"
    return server


def call(who, path, body=None, statuses=(200, 201), method="GET"):
    if not hasattr(local, "link"):
        local.link = http.client.HTTPConnection("127.0.0.1", int(os.environ["PORT"]), timeout=120)
    headers = {"content-type": "application/json"}
    if who:
        headers["authorization"] = "Bearer " + who["token"]
    if body is None:
        local.link.request(method, path, headers=headers)
    else:
        local.link.request("POST", path, json.dumps(body).encode(), headers)
    reply = local.link.getresponse()
    text = reply.read()
    assert reply.status in statuses, (path, reply.status, text[:300])
    return json.loads(text) if text else None


def each(function, items, workers=16):
    local.link.close()  # Otherwise the server may close it as idle. It reopens when it's next used.
    with ThreadPoolExecutor(workers) as pool:
        return list(pool.map(function, items))


def timed(label, work):
    began = time.monotonic()
    result = work()
    print(f"{label}: {time.monotonic() - began:.3f} s", flush=True)
    return result


def all_pages(who, path):
    items, cursor = [], ""
    while cursor is not None:
        page = call(who, f"{path}?limit=200&from={cursor}")
        items += page["items"]
        cursor = page.get("next")
    return items


def unsupported_after(admin, correction):
    deadline = time.monotonic() + 120
    while not call(admin, f"/corrections/{correction['id']}")["is_reviewed"]:
        assert time.monotonic() < deadline, "the review didn't finish"
        time.sleep(0.01)
    path = f"/corrections/{correction['id']}/unsupported-decisions"
    return [item["proposal"] for item in all_pages(admin, path)]


def add_branch(admin, name):
    parent = None
    for level in range(8):
        parent = call(admin, "/topics", {"name": f"{name}-{level}", "parent": parent})["id"]
    return parent


def vote(voter, answer):
    return call(voter, f"/answers/{answer}/votes", {"direction": "up"})["id"]


def join(name):
    return call(None, "/join", {"name": name, "password": PASSWORD})


def answer(author, question):
    return call(author, f"/questions/{question}/answers", {"body": "答"})["id"]


def check_ring(admin, question):
    ring = each(join, [f"同伙{i}" for i in range(50)], workers=2)
    answers = [(author, answer(author, question)) for author in ring for _ in range(3)]
    ballots = [(voter, id) for author, id in answers for voter in ring if voter is not author]
    votes = each(lambda ballot: vote(*ballot), ballots)
    members = sorted(member["id"] for member in ring)
    flagged = timed("finding rings", lambda: call(admin, "/rings"))["rings"]
    assert [[member["id"] for member in it["members"]] for it in flagged] == [members]
    check_clearances(admin, question, members)

    order = {"members": members, "reason": "互赞"}
    assert call(admin, "/strikes/ring", order, statuses=[409])["error"] == "too_many_votes"
    call(admin, "/strikes", {"votes": votes[5_000:], "reason": "互赞"})
    strike = timed("striking a ring", lambda: call(admin, "/strikes/ring", order))
    assert strike["effect"]["vote_count"] == 5_000


def check_clearances(admin, question, club):
    """200 of the largest clearances each lack one of a ring, and then one has them all.

    The club is certain to be flagged, so it stays listed though they all have it.
    """
    people = each(join, [f"路人{i}" for i in range(151)], workers=2)
    for voter, author in zip(people[:50], people[1:50] + people[:1]):
        for _ in range(5):
            vote(voter, answer(author, question))
    ids = [member["id"] for member in people]
    ring, others = sorted(ids[:50]), ids[50:] + club
    rings = lambda: call(admin, "/rings")["rings"]
    shown = lambda: sorted([member["id"] for member in it["members"]] for it in rings())
    clear = lambda members: call(admin, "/clearances", {"members": members, "reason": "𠮷" * 500})
    made = each(clear, [ring[:-1] + others] * 200)
    listed = timed("listing 200 clearances", lambda: all_pages(admin, "/clearances"))
    assert listed == sorted(made, key=lambda it: it["id"], reverse=True)
    assert timed("finding rings past them", shown) == sorted([ring, club])

    whole = timed("clearing 200 members", lambda: clear(others[1:] + ring))["id"]
    assert shown() == [club]
    withdraw = lambda: call(admin, f"/clearances/{whole}", statuses=[204], method="DELETE")
    timed("withdrawing that", withdraw)
    assert shown() == sorted([ring, club])


def check_long_review(admin, tags):
    """A review takes 10,000 decisions at a time, so this one needs a second batch."""
    editors = each(join, ["编辑甲", "编辑乙"], workers=2)
    asking = {"title": "问", "body": "问", "tags": tags}
    questions = [call(editors[1], "/questions", asking)["id"] for _ in range(20)]
    votes = [vote(admin, answer(editor, questions[0])) for editor in editors for _ in range(6)]

    def edit(question, number):
        change = {"action": {"type": "edit", "title": str(number)}, "reason": "改"}
        proposal = call(editors[0], f"/questions/{question}/proposals", change)["id"]
        assert call(editors[1], f"/proposals/{proposal}/support", {})["status"] == "decided"
        return proposal

    made = each(lambda question: [edit(question, number) for number in range(501)], questions)
    strike = call(admin, "/strikes", {"votes": votes, "reason": "刷票"})
    listed = timed("reviewing 10,020 edits", lambda: unsupported_after(admin, strike))
    assert sorted(listed) == sorted(sum(made, []))

    # Newest first, so that each undo has to look past all the earlier ones.
    listed.sort(reverse=True)
    batches = [listed[first:first + 200] for first in range(0, len(listed), 200)]
    timed("undoing them in 51 rulings", lambda: [undo(admin, batch) for batch in batches])
    assert all(call(admin, f"/questions/{id}")["title"] == "问" for id in questions)
    timed("listing what's left", lambda: call(admin, "/unsupported-decisions?limit=200"))
    assert len(timed("listing the rulings", lambda: call(admin, "/rulings?limit=200"))["items"]) == 51


def undo(admin, decisions):
    call(admin, "/rulings", {"decisions": decisions, "verdict": "undo", "reason": "𠮷" * 500})


def check_largest_undo(admin, tags):
    """One ruling brings back 200 questions, which are as long as they can be before and after."""
    asker, editor = each(join, ["提问者", "广告商"], workers=2)
    asked = {"title": "𠮷" * 150, "body": "𠮷" * 20_000, "tags": tags}
    questions = each(lambda _: call(asker, "/questions", asked)["id"], range(200))
    votes = [vote(admin, answer(who, questions[0])) for who in [asker, editor] for _ in range(6)]

    def edit(question):
        action = {"type": "edit", "title": "😀" * 150, "body": "😀" * 20_000, "tags": tags[::-1]}
        change = {"action": action, "reason": "改"}
        proposal = call(editor, f"/questions/{question}/proposals", change)["id"]
        assert call(asker, f"/proposals/{proposal}/support", {})["status"] == "decided"
        return proposal

    made = each(edit, questions)
    strike = call(admin, "/strikes", {"votes": votes, "reason": "刷票"})
    assert sorted(unsupported_after(admin, strike)) == sorted(made)
    timed("listing 200 long edits", lambda: call(admin, "/unsupported-decisions?limit=200"))
    preview = timed("a preview", lambda: call(admin, f"/proposals/{made[0]}/if-undone"))
    timed("undoing 200 long edits", lambda: undo(admin, made))
    shown = each(lambda question: call(admin, f"/questions/{question}"), questions)
    assert shown[0] == preview and all(question["body"] == asked["body"] for question in shown)


def check_text_quota(question):
    """Sixteen callers post for one member at once, and just 20,000,000 bytes get through."""
    author, path = join("话痨"), f"/questions/{question}/answers"
    post = lambda _: call(author, path, {"body": "𠮷" * 20_000}, statuses=[201, 409])
    replies = timed("posting 24 MB", lambda: each(post, range(300)))
    assert sum("id" in reply for reply in replies) == 250


def check_community():
    """Returns an expert who still has all of their votes."""
    admin = call(None, "/login", {"name": "admin", "password": PASSWORD})
    people = each(join, [f"成员{i}" for i in range(53)], workers=2)
    experts, voters = people[:3], people[3:]
    tags = [add_branch(admin, f"话题{i}") for i in range(5)]

    # JSON's longest way to write a character is the 12 bytes that this one takes.
    longest = {"title": "𠮷" * 150, "body": "𠮷" * 20_000, "tags": tags}
    question = call(admin, "/questions", longest)["id"]
    authors = [expert for expert in experts for _ in range(ANSWERS)]
    answers = each(lambda author: answer(author, question), authors)
    ballots = [(voter, id) for id in answers for voter in voters]
    votes = timed(f"{len(ballots)} votes", lambda: each(lambda ballot: vote(*ballot), ballots))
    check_ring(admin, question)
    check_text_quota(question)

    closing = {"action": {"type": "close"}, "reason": "理" * 500}
    proposal = call(experts[0], f"/questions/{question}/proposals", closing)["id"]
    call(experts[1], f"/proposals/{proposal}/support", {})
    decided = timed("deciding", lambda: call(experts[2], f"/proposals/{proposal}/support", {}))
    assert decided["status"] == "decided"

    merge = call(admin, "/merges", {"source": tags[0], "target": tags[1], "reason": "同义"})
    assert timed("reviewing a merge", lambda: unsupported_after(admin, merge)) == []

    received = votes[:ANSWERS * 50]
    listed = []
    for first in range(0, len(received), 5_000):
        order = {"votes": received[first:first + 5_000], "reason": "理" * 500}
        listed += unsupported_after(admin, call(admin, "/strikes", order))
    assert listed == [proposal]
    check_long_review(admin, tags)
    check_largest_undo(admin, tags)

    profile = timed("a profile", lambda: call(admin, f"/members/{experts[1]['id']}"))
    assert len(profile["topics"]) == 32
    return experts[1]


server = start()
try:
    expert = check_community()
    server.kill()
    server.wait()
    local.link.close()
    server = timed("restarting", start)
    assert len(call(expert, f"/members/{expert['id']}")["topics"][0]["privileges"]) == 3
finally:
    server.kill()
    server.wait()
