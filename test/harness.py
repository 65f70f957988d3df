"""What the scripts here and in slow/ share. It runs $PROGRAM on $PORT, and calls it over HTTP.

A member is the reply to `/join` or `/login`. If it has an "address", its calls come from there.
"""
import contextlib, http.client, json, os, subprocess, threading, time
from concurrent.futures import ThreadPoolExecutor

# The settings that give a new server its admin.
ADMIN = {"ADMIN_NAME": "admin", "ADMIN_PASSWORD": "admin password"}

local = threading.local()


@contextlib.contextmanager
def server(folder=".", **settings):
    """Runs the server in a folder, and kills it afterward."""
    command, env = [os.path.abspath(os.environ["PROGRAM"])], dict(os.environ, **settings)
    with open(os.path.join(folder, "server.log"), "a") as log:
        process = subprocess.Popen(command, cwd=folder, env=env, stdout=subprocess.PIPE, stderr=log)
    try:
        assert process.stdout.readline(), "the server didn't start"
        yield
    finally:
        process.kill()
        process.wait()
        link().close()


def link():
    """Returns this thread's connection. Once it's closed, it reopens when it's next used."""
    if not hasattr(local, "link"):
        local.link = http.client.HTTPConnection("127.0.0.1", int(os.environ["PORT"]), timeout=120)
    return local.link


def call(who, path, body=None, statuses=None, method=None):
    """Unless told otherwise, this expects 200 of a GET, or 201 of a POST of the body."""
    headers = {"content-type": "application/json"}
    if "token" in who:
        headers["authorization"] = "Bearer " + who["token"]
    if "address" in who:
        headers["x-forwarded-for"] = who["address"]
    if body is None:
        link().request(method or "GET", path, headers=headers)
    else:
        link().request("POST", path, json.dumps(body).encode(), headers)
    reply = link().getresponse()
    text = reply.read()
    expected = statuses or [200 if body is None else 201]
    assert reply.status in expected, (path, reply.status, text[:300])
    return json.loads(text) if text else None


def each(function, items, workers=16):
    link().close()  # Otherwise the server may close it as idle.
    with ThreadPoolExecutor(workers) as pool:
        return list(pool.map(function, items))


def all_pages(who, path):
    items, cursor = [], ""
    while cursor is not None:
        page = call(who, f"{path}?limit=200&from={cursor}")
        items += page["items"]
        cursor = page.get("next")
    return items


def enter(path, name, **caller):
    return dict(call(caller, path, {"name": name, "password": f"{name} password"}, [200]), **caller)


def join(name, **caller):
    return enter("/join", name, **caller)


def log_in(name, **caller):
    return enter("/login", name, **caller)


def add_topic(admin, name, parent=None):
    return call(admin, "/topics", {"name": name, "parent": parent})["id"]


def ask(asker, tags, title="问", body="问"):
    return call(asker, "/questions", {"title": title, "body": body, "tags": tags})["id"]


def answer(author, question):
    return call(author, f"/questions/{question}/answers", {"body": "答"})["id"]


def vote(voter, answer):
    return call(voter, f"/answers/{answer}/votes", {"direction": "up"})["id"]


def support(member, proposal):
    """Returns the proposal's status afterward."""
    return call(member, f"/proposals/{proposal}/support", {}, [200])["status"]


def edit(proposer, supporter, question, **parts):
    """Returns the decision."""
    change = {"action": {"type": "edit", **parts}, "reason": "改"}
    proposal = call(proposer, f"/questions/{question}/proposals", change)["id"]
    assert support(supporter, proposal) == "decided"
    return proposal


def strike(admin, votes, reason="刷票"):
    return call(admin, "/strikes", {"votes": votes, "reason": reason})


def merge(admin, source, target):
    return call(admin, "/merges", {"source": source, "target": target, "reason": "同义"})


def unsupported_after(admin, correction):
    """Waits for a correction's review, and returns the proposals that it lists."""
    path, deadline = f"/corrections/{correction['id']}", time.monotonic() + 120
    while not call(admin, path)["is_reviewed"]:
        assert time.monotonic() < deadline, "the review didn't finish"
        time.sleep(0.01)
    return [item["proposal"] for item in all_pages(admin, f"{path}/unsupported-decisions")]
