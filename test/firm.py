"""The built server, and the people and requests that the scripts share."""
import contextlib
import http.client
import json
import os
import random
import subprocess
import tarfile
import time
import urllib.parse

rng = random.Random(1)


def start():
    settings = dict(os.environ, ADMIN_NAME="root", ADMIN_PASSWORD="a long password")
    server = subprocess.Popen([os.environ["PROGRAM"]], env=settings, stdout=subprocess.PIPE)
    assert server.stdout.readline(), "the server didn't start"
    return server


def call(token, method, path, body=None, status=200):
    connection = http.client.HTTPConnection("127.0.0.1", int(os.environ["PORT"]), timeout=90)
    headers = {"content-type": "application/json"}
    if token:
        headers["authorization"] = "Bearer " + token
    text = None if body is None else json.dumps(body, ensure_ascii=False).encode()
    began = time.monotonic()
    connection.request(method, path, text, headers)
    response = connection.getresponse()
    reply = response.read()
    connection.close()
    if time.monotonic() - began > 0.1:
        print(f"  {time.monotonic() - began:.2f} s, {len(reply):,} bytes: {method} {path}")
    assert response.status == status, (method, path, response.status, reply[:300])
    return json.loads(reply) if reply else None


def every_item(token, path, **query):
    """Reads each page of a list."""
    items, cursor = [], ""
    while cursor is not None:
        page = call(token, "GET", path + "?" + urllib.parse.urlencode({**query, "from": cursor}))
        items += page["items"]
        cursor = page.get("next")
    return items


def log_in(name):
    return call(None, "POST", "/login", {"name": name, "password": "a long password"})["token"]


def hire(admin, name, post):
    person = call(None, "POST", "/join", {"name": name, "password": "a long password"})
    call(admin, "PUT", "/staff/" + person["id"], post, 204)
    return person["token"]


def word(size):
    return "".join(rng.choice("abcdefghijklmnopqrstuvwxyz") for _ in range(size))


def company():
    return f"{word(8)} {word(7)} Ltd"


def record_matter(names):
    parties = [{"name": name, "role": "client"} for name in names]
    call(officer, "POST", "/matters", {"title": "Old", "team": "ip", "parties": parties}, 201)


def open_intake(*clients):
    parties = [{"name": name, "side": "client"} for name in clients]
    return "/intakes/" + call(lawyer, "POST", "/intakes", {"title": "New", "parties": parties}, 201)["id"]


def answer(intake, topic, about, shares, status=200):
    stakes = [{"name": name, "share": share} for name, share in shares]
    body = {"topic": topic, "about": about, "stakes": stakes}
    return call(lawyer, "POST", intake + "/answers", body, status)


def restart():
    global server
    server.kill()
    server.wait()
    server = start()


@contextlib.contextmanager
def serving():
    global server
    server = start()
    try:
        yield
        server.terminate()
        assert server.wait(30) == 0
    finally:
        server.kill()


@contextlib.contextmanager
def running():
    """Starts the server with no data, and gives the tokens of an officer and a lawyer."""
    global officer, lawyer
    with serving():
        admin = log_in("root")
        officer = hire(admin, "olga", {"role": "officer"})
        lawyer = hire(admin, "ann", {"role": "lawyer", "team": "tax"})
        yield officer, lawyer


@contextlib.contextmanager
def upgraded_from(archive, user):
    """Starts the server on data that an earlier release saved, and gives this user's token."""
    with tarfile.open(os.path.join(os.path.dirname(__file__), archive)) as saved:
        saved.extractall(os.environ.get("DATA", "data"))
    with serving():
        yield log_in(user)
