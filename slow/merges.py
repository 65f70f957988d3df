#!/usr/bin/env python3
"""Checks that the built server reviews each merge of unused topics in a large community within 1 s.

It has 5,055 topics, 30,000 questions, 540,000 votes and 28,500 edits. Making those takes minutes,
so run this by hand: stet build && PROGRAM=tmp/main PORT=8091 slow/merges.py
"""
import pathlib, random, sys, tempfile, time

sys.path.insert(0, str(pathlib.Path(__file__).resolve().parent.parent / "test"))
from harness import (
    ADMIN, add_topic, answer, ask, call, each, edit, join, log_in, merge, server, strike,
    unsupported_after, vote,
)

MEMBERS, EDITORS, QUESTIONS, ANSWERS, EDITS = 500, 300, 30_000, 135_000, 28_500
rng = random.Random(1)


def make_community(admin):
    """Returns the topics of each level, and the one edit that a strike has listed."""
    levels = [[add_topic(admin, f"话题{i}") for i in range(5)]]
    for count in [50, 500, 4_500]:
        parents = levels[-1]
        add = lambda i: add_topic(admin, f"话题{count}-{i}", parents[i % len(parents)])
        levels.append(each(add, range(count)))

    def answer_and_vote(author, question, voters):
        id = answer(author, question)
        return [vote(voter, id) for voter in voters]

    def some_tags():
        return [rng.choice(levels[0]), *rng.sample(levels[3], 3)]

    def some_voters(author):
        return [voter for voter in rng.sample(people, 5) if voter is not author][:4]

    people = each(join, [f"成员{i}" for i in range(MEMBERS)], workers=2)
    to_ask = [(rng.choice(people), some_tags()) for _ in range(QUESTIONS)]
    questions = each(lambda it: ask(*it), to_ask)
    authors = rng.choices(people, [1 / (i + 20) for i in range(MEMBERS)], k=ANSWERS)
    to_answer = [(author, rng.choice(questions), some_voters(author)) for author in authors]
    votes = each(lambda it: answer_and_vote(*it), to_answer)
    to_edit = [(*rng.sample(people[:EDITORS], 2), id) for id in questions[:EDITS]]
    each(lambda it: edit(*it, title="新"), to_edit, workers=4)

    listed = edit(people[-1], people[-2], questions[-1], title="新")
    struck = [id for author, ids in zip(authors, votes) if author is people[-1] for id in ids]
    assert unsupported_after(admin, strike(admin, struck)) == [listed]
    return levels, listed


def timed_merge(admin, label, source, target):
    """Returns how long its review took, and what that listed."""
    began = time.monotonic()
    listed = unsupported_after(admin, merge(admin, source, target))
    seconds = time.monotonic() - began
    print(f"merging {label}: {seconds:.3f} s", flush=True)
    return seconds, listed


def check_merges():
    admin = log_in("admin")
    levels, listed = make_community(admin)
    spare = [add_topic(admin, f"新话题{i}") for i in range(21)]

    began = time.monotonic()
    pairs = [*zip(spare[:10], spare[10:20]), (spare[20], levels[0][0])]
    reviews = [timed_merge(admin, "an unused topic", *pair) for pair in pairs]
    call(admin, "/rulings", {"decisions": [listed], "verdict": "uphold", "reason": "裁定"})
    assert time.monotonic() - began < 11
    assert all(seconds < 1 and found == [] for seconds, found in reviews)

    timed_merge(admin, "two of the narrowest topics", *levels[3][:2])
    timed_merge(admin, "two roots", *levels[0][:2])


with tempfile.TemporaryDirectory() as folder, server(folder, **ADMIN):
    check_merges()
