#!/usr/bin/env python3
"""Rules on the decisions in before_rulings.tar.xz, which the last build without rulings saved.

There, six members have 15 up votes each in 数学, and Wu has asked "原题" with the body "原文". An and
Bo edited the title to "甲" and then to "乙", closed the question with Cy, and moved it to 园艺. Then
all of An's votes were struck. That build had no clearances either.
"""
import http.client, json, os, pathlib, subprocess, tarfile, time


def call(who, path, body=None, status=None):
    link = http.client.HTTPConnection("127.0.0.1", int(os.environ["PORT"]), timeout=60)
    headers = {"content-type": "application/json"}
    if who:
        headers["authorization"] = "Bearer " + who["token"]
    if body is None:
        link.request("GET", path, headers=headers)
    else:
        link.request("POST", path, json.dumps(body).encode(), headers)
    reply = link.getresponse()
    text = reply.read()
    assert reply.status == (status or (200 if body is None else 201)), (path, reply.status, text)
    return json.loads(text)


def log_in(name):
    return call(None, "/login", {"name": name, "password": f"{name} password"}, 200)


def check():
    admin, an, di, en = map(log_in, ["admin", "an", "di", "en"])
    listed = lambda: call(admin, "/unsupported-decisions")["items"]
    assert [item["type"] for item in listed()] == ["edit", "close", "edit", "edit"]
    moving, closing, second, first = [item["proposal"] for item in listed()]
    path = "/questions/" + listed()[0]["question"]
    math = call(admin, "/topics/named/%E6%95%B0%E5%AD%A6")["id"]
    assert call(an, f"/members/{an['id']}/topics/{math}")["score"] == 0

    def rule(verdict, decisions, status=201):
        order = {"decisions": decisions, "verdict": verdict, "reason": "裁定"}
        return call(admin, "/rulings", order, status)

    def shown(*fields):
        return [call(admin, path)[field] for field in fields]

    before = call(admin, path), listed()
    assert rule("undo", [first, second], 409)["error"] == "text_lost"
    assert (call(admin, path), listed()) == before and call(admin, "/rulings")["items"] == []

    rule("undo", [second, closing, moving])
    assert shown("title", "tags", "is_closed") == ["甲", [math], False]
    assert rule("undo", [first], 409)["error"] == "text_lost"
    assert call(admin, f"/proposals/{first}/if-undone", status=409)["error"] == "text_lost"
    rule("uphold", [first])

    # The saved votes fade as this test gets older, so the editors are given new ones.
    for editor in [di, en] * 5:
        answer = call(editor, f"{path}/answers", {"body": "答"})["id"]
        call(admin, f"/answers/{answer}/votes", {"direction": "up"})

    change = {"action": {"type": "edit", "body": "广告"}, "reason": "改"}
    spam = call(di, f"{path}/proposals", change)["id"]
    assert call(en, f"/proposals/{spam}/support", {}, 200)["status"] == "decided"
    votes = [vote["id"] for vote in call(admin, f"/members/{di['id']}/votes-received")["items"]]
    strike = call(admin, "/strikes", {"votes": votes, "reason": "刷票"})["id"]
    deadline = time.monotonic() + 60
    while not call(admin, f"/corrections/{strike}")["is_reviewed"]:
        assert time.monotonic() < deadline, "the review didn't finish"
        time.sleep(0.01)

    rule("undo", [spam])
    assert shown("title", "body") == ["甲", "原文"]

    assert call(admin, "/clearances")["items"] == []
    clearance = call(admin, "/clearances", {"members": [di["id"], en["id"]], "reason": "已核实"})
    assert call(admin, "/clearances")["items"] == [clearance]


with tarfile.open(pathlib.Path(__file__).with_name("before_rulings.tar.xz")) as archive:
    archive.extractall()
with open("server.log", "a") as log:
    server = subprocess.Popen([os.environ["PROGRAM"]], stdout=subprocess.PIPE, stderr=log)
try:
    assert server.stdout.readline(), "the server didn't start"
    check()
finally:
    server.kill()
    server.wait()
