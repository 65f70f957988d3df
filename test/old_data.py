#!/usr/bin/env python3
"""Opens data that older builds saved.

In each archive, six members have 15 up votes each in 数学, and Wu has asked "原题" there with the
body "原文".
"""
import pathlib, tarfile
from harness import answer, call, edit, log_in, server, strike, unsupported_after, vote


def praise(admin, author, question):
    """The saved votes fade as this test gets older, so an editor is given new ones."""
    for _ in range(5):
        vote(admin, answer(author, question))


def votes_received(admin, member):
    return [item["id"] for item in call(admin, f"/members/{member['id']}/votes-received")["items"]]


def check_before_rulings():
    """That build had no rulings or clearances.

    An and Bo edited the title to "甲" and then to "乙", closed the question with Cy, and moved it to
    园艺. Then all of An's votes were struck.
    """
    admin, an, di, en = map(log_in, ["admin", "an", "di", "en"])
    listed = lambda: call(admin, "/unsupported-decisions")["items"]
    assert [item["type"] for item in listed()] == ["edit", "close", "edit", "edit"]
    moving, closing, second, first = [item["proposal"] for item in listed()]
    question = listed()[0]["question"]
    path = f"/questions/{question}"
    math = call(admin, "/topics/named/%E6%95%B0%E5%AD%A6")["id"]
    assert call(an, f"/members/{an['id']}/topics/{math}")["score"] == 0

    def rule(verdict, decisions, status=201):
        order = {"decisions": decisions, "verdict": verdict, "reason": "裁定"}
        return call(admin, "/rulings", order, [status])

    def shown(*fields):
        return [call(admin, path)[field] for field in fields]

    before = call(admin, path), listed()
    assert rule("undo", [first, second], 409)["error"] == "text_lost"
    assert (call(admin, path), listed()) == before and call(admin, "/rulings")["items"] == []

    rule("undo", [second, closing, moving])
    assert shown("title", "tags", "is_closed") == ["甲", [math], False]
    assert rule("undo", [first], 409)["error"] == "text_lost"
    assert call(admin, f"/proposals/{first}/if-undone", statuses=[409])["error"] == "text_lost"
    rule("uphold", [first])

    for editor in [di, en]:
        praise(admin, editor, question)

    spam = edit(di, en, question, body="广告")
    unsupported_after(admin, strike(admin, votes_received(admin, di)))
    rule("undo", [spam])
    assert shown("title", "body") == ["甲", "原文"]

    assert call(admin, "/clearances")["items"] == []
    clearance = call(admin, "/clearances", {"members": [di["id"], en["id"]], "reason": "已核实"})
    assert call(admin, "/clearances")["items"] == [clearance]


def check_before_asked_tags():
    """That build judged a proposal by its question's present tags alone, and saved edits whole.

    An and Bo moved the question to 园艺. Gu and Hu got 5 votes each there, and then Gu got 5 on
    another question in 数学. Those two retitled it "甲", and Hu's proposal of "乙" is pending.
    En and Fu retitled the other "广告", and Cy and Di sent that title back with a new body.
    """
    admin, cy, en, gu = map(log_in, ["admin", "cy", "en", "gu"])
    listed = lambda: [item["proposal"] for item in call(admin, "/unsupported-decisions")["items"]]
    moved, other = [question["id"] for question in call(admin, "/questions")["items"]]
    proposals = f"/questions/{moved}/proposals"
    _, retitling, pending = [proposal["id"] for proposal in call(admin, proposals)["items"]]
    assert listed() == []

    praise(admin, cy, other)
    call(cy, proposals, {"action": {"type": "edit", "title": "丙"}, "reason": "改"})
    assert call(cy, f"/proposals/{pending}/support", {}, [403])["error"] == "not_qualified"

    in_garden = sorted(votes_received(admin, gu))[:5]
    unsupported_after(admin, strike(admin, in_garden))
    assert listed() == [retitling]

    spam, form = call(admin, f"/questions/{other}/proposals")["items"]
    assert set(form["action"]) == {"type", "title", "body", "tags"}
    unsupported_after(admin, strike(admin, votes_received(admin, en)))
    assert call(admin, f"/proposals/{spam['id']}/if-undone")["title"] == "广告"


def open_and_check(name, check):
    with tarfile.open(pathlib.Path(__file__).with_name(f"{name}.tar.xz")) as archive:
        archive.extractall(name)
    with server(name):
        check()


open_and_check("before_rulings", check_before_rulings)
open_and_check("before_asked_tags", check_before_asked_tags)
