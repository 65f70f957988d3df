#!/usr/bin/env python3
"""Sends the built server the largest requests that it allows, and prints how long each takes.

Three experts get ANSWERS x 50 votes each, on questions with five tags that are eight levels deep.
"""
import os, time
from harness import (
    ADMIN, add_topic, all_pages, answer, ask, call, each, edit, join, log_in, merge, server, strike,
    support, unsupported_after, vote,
)

ANSWERS = int(os.environ.get("ANSWERS", 100))


def timed(label, work):
    began = time.monotonic()
    result = work()
    print(f"{label}: {time.monotonic() - began:.3f} s", flush=True)
    return result


def add_branch(admin, name):
    parent = None
    for level in range(8):
        parent = add_topic(admin, f"{name}-{level}", parent)
    return parent


def check_ring(admin, question):
    ring = each(join, [f"同伙{i}" for i in range(50)], workers=2)
    answers = [(author, answer(author, question)) for author in ring for _ in range(3)]
    ballots = [(voter, id) for author, id in answers for voter in ring if voter is not author]
    votes = each(lambda ballot: vote(*ballot), ballots)
    members = sorted(member["id"] for member in ring)
    flagged = timed("finding rings", lambda: call(admin, "/rings"))["rings"]
    assert [[member["id"] for member in it["members"]] for it in flagged] == [members]
    check_clearances(admin, question, members)

    order = {"members": members, "reason": "互赞"}
    assert call(admin, "/strikes/ring", order, statuses=[409])["error"] == "too_many_votes"
    strike(admin, votes[5_000:])
    struck = timed("striking a ring", lambda: call(admin, "/strikes/ring", order))
    assert struck["effect"]["vote_count"] == 5_000


def check_clearances(admin, question, club):
    """200 of the largest clearances each lack one of a ring, and then one has them all.

    The club is certain to be flagged, so it stays listed though they all have it.
    """
    people = each(join, [f"路人{i}" for i in range(151)], workers=2)
    for voter, author in zip(people[:50], people[1:50] + people[:1]):
        for _ in range(5):
            vote(voter, answer(author, question))
    ids = [member["id"] for member in people]
    ring, others = sorted(ids[:50]), ids[50:] + club
    rings = lambda: call(admin, "/rings")["rings"]
    shown = lambda: sorted([member["id"] for member in it["members"]] for it in rings())
    clear = lambda members: call(admin, "/clearances", {"members": members, "reason": "𠮷" * 500})
    made = each(clear, [ring[:-1] + others] * 200)
    listed = timed("listing 200 clearances", lambda: all_pages(admin, "/clearances"))
    assert listed == sorted(made, key=lambda it: it["id"], reverse=True)
    assert timed("finding rings past them", shown) == sorted([ring, club])

    whole = timed("clearing 200 members", lambda: clear(others[1:] + ring))["id"]
    assert shown() == [club]
    withdraw = lambda: call(admin, f"/clearances/{whole}", statuses=[204], method="DELETE")
    timed("withdrawing that", withdraw)
    assert shown() == sorted([ring, club])


def check_long_review(admin, tags):
    """A review takes 10,000 decisions at a time, so this one needs a second batch."""
    editors = each(join, ["编辑甲", "编辑乙"], workers=2)
    questions = [ask(editors[1], tags) for _ in range(20)]
    votes = [vote(admin, answer(editor, questions[0])) for editor in editors for _ in range(6)]

    made = each(lambda id: [edit(*editors, id, title=str(i)) for i in range(501)], questions)
    struck = strike(admin, votes)
    listed = timed("reviewing 10,020 edits", lambda: unsupported_after(admin, struck))
    assert sorted(listed) == sorted(sum(made, []))

    # Newest first, so that each undo has to look past all the earlier ones.
    listed.sort(reverse=True)
    batches = [listed[first:first + 200] for first in range(0, len(listed), 200)]
    timed("undoing them in 51 rulings", lambda: [undo(admin, batch) for batch in batches])
    assert all(call(admin, f"/questions/{id}")["title"] == "问" for id in questions)
    timed("listing what's left", lambda: call(admin, "/unsupported-decisions?limit=200"))
    assert len(timed("listing the rulings", lambda: call(admin, "/rulings?limit=200"))["items"]) == 51


def undo(admin, decisions):
    call(admin, "/rulings", {"decisions": decisions, "verdict": "undo", "reason": "𠮷" * 500})


def check_largest_undo(admin, tags):
    """One ruling brings back 200 questions, which are as long as they can be before and after."""
    asker, editor = each(join, ["提问者", "广告商"], workers=2)
    asked = {"title": "𠮷" * 150, "body": "𠮷" * 20_000, "tags": tags}
    questions = each(lambda _: ask(asker, **asked), range(200))
    votes = [vote(admin, answer(who, questions[0])) for who in [asker, editor] for _ in range(6)]

    parts = {"title": "😀" * 150, "body": "😀" * 20_000, "tags": tags[::-1]}
    made = each(lambda question: edit(editor, asker, question, **parts), questions)
    assert sorted(unsupported_after(admin, strike(admin, votes))) == sorted(made)
    timed("listing 200 long edits", lambda: call(admin, "/unsupported-decisions?limit=200"))
    preview = timed("a preview", lambda: call(admin, f"/proposals/{made[0]}/if-undone"))
    timed("undoing 200 long edits", lambda: undo(admin, made))
    shown = each(lambda question: call(admin, f"/questions/{question}"), questions)
    assert shown[0] == preview and all(question["body"] == asked["body"] for question in shown)


def check_text_quota(question):
    """Sixteen callers post for one member at once, and just 20,000,000 bytes get through."""
    author, path = join("话痨"), f"/questions/{question}/answers"
    post = lambda _: call(author, path, {"body": "𠮷" * 20_000}, statuses=[201, 409])
    replies = timed("posting 24 MB", lambda: each(post, range(300)))
    assert sum("id" in reply for reply in replies) == 250


def check_community():
    """Returns an expert who still has all of their votes."""
    admin = log_in("admin")
    people = each(join, [f"成员{i}" for i in range(53)], workers=2)
    experts, voters = people[:3], people[3:]
    tags = [add_branch(admin, f"话题{i}") for i in range(5)]

    # JSON's longest way to write a character is the 12 bytes that this one takes.
    question = ask(admin, tags, title="𠮷" * 150, body="𠮷" * 20_000)
    authors = [expert for expert in experts for _ in range(ANSWERS)]
    answers = each(lambda author: answer(author, question), authors)
    ballots = [(voter, id) for id in answers for voter in voters]
    votes = timed(f"{len(ballots)} votes", lambda: each(lambda ballot: vote(*ballot), ballots))
    check_ring(admin, question)
    check_text_quota(question)

    closing = {"action": {"type": "close"}, "reason": "理" * 500}
    proposal = call(experts[0], f"/questions/{question}/proposals", closing)["id"]
    support(experts[1], proposal)
    assert timed("deciding", lambda: support(experts[2], proposal)) == "decided"

    merged = merge(admin, tags[0], tags[1])
    assert timed("reviewing a merge", lambda: unsupported_after(admin, merged)) == []

    received = votes[:ANSWERS * 50]
    listed = []
    for first in range(0, len(received), 5_000):
        struck = strike(admin, received[first:first + 5_000], "理" * 500)
        listed += unsupported_after(admin, struck)
    assert listed == [proposal]
    check_long_review(admin, tags)
    check_largest_undo(admin, tags)

    profile = timed("a profile", lambda: call(admin, f"/members/{experts[1]['id']}"))
    assert len(profile["topics"]) == 32
    return experts[1]


with server(**ADMIN):
    expert = check_community()

killed = time.monotonic()
with server(**ADMIN):
    print(f"restarting: {time.monotonic() - killed:.3f} s")
    assert len(call(expert, f"/members/{expert['id']}")["topics"][0]["privileges"]) == 3
