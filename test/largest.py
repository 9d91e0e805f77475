#!/usr/bin/env python3
"""Runs the built server on its largest inputs, with real sockets, files and processor time."""
import http.cookiejar
import itertools
import json
import os
import subprocess
import time
import urllib.error
import urllib.request
from concurrent.futures import ThreadPoolExecutor

URL = os.environ["URL"]

# All 48 rotations of the cube, and centering that makes every twelfth a lattice vector.
CUBIC = [
    {"rotation": [[sign * (axis == column) for column in range(3)] for axis, sign in zip(axes, signs)]}
    for axes in itertools.permutations(range(3))
    for signs in itertools.product([1, -1], repeat=3)
]
FINEST = [[1, 0, 0], [0, 1, 0], [0, 0, 1]]
LARGEST = {"name": "é" * 200, "generators": (CUBIC * 6)[:256], "centering": (FINEST * 86)[:256]}
FM3M = {"name": "Fm-3m", "generators": CUBIC, "centering": [[0, 6, 6], [6, 0, 6]]}


class Member:
    def __init__(self, name):
        self.opener = urllib.request.build_opener(
            urllib.request.ProxyHandler({}),
            urllib.request.HTTPCookieProcessor(http.cookiejar.CookieJar()),
        )
        self.json("/join", {"name": name, "password": "a long password"})

    def text(self, path, body=None):
        data = None if body is None else json.dumps(body).encode()
        request = urllib.request.Request(URL + path, data, {"content-type": "application/json"})
        return self.opener.open(request, timeout=60).read().decode()

    def json(self, path, body=None):
        return json.loads(self.text(path, body))

    def post(self, body, count=1):
        with ThreadPoolExecutor(16) as pool:
            return list(pool.map(lambda _: self.json("/sets", body)["id"], range(count)))

    def wait_for(self, text, path):
        deadline = time.monotonic() + 120
        while text not in self.text(path):
            assert time.monotonic() < deadline, f"{path} never had {text}"
            time.sleep(0.05)

    def group(self, id):
        self.wait_for('"status":"closed"', f"/sets/{id}")
        return self.json(f"/sets/{id}")["group"]


def start():
    server = subprocess.Popen([os.environ["PROGRAM"]], stdout=subprocess.PIPE)
    assert server.stdout.readline(), "the server didn't start"
    return server


server = start()
try:
    teacher, researcher = Member("teacher"), Member("researcher")

    # A researcher's set gets ahead of a class's backlog of the slowest sets there are.
    largest = teacher.post(LARGEST, 100)
    [own] = researcher.post(FM3M)
    assert [orbit["multiplicity"] for orbit in researcher.group(own)["orbits"]] == [
        192, 96, 96, 48, 48, 48, 32, 24, 24, 8, 4, 4,
    ]
    assert any(s["status"] == "queued" for s in teacher.json("/sets?limit=200")["sets"])

    # The backlog is really on the disk.
    server.kill()
    server.wait()
    server = start()
    teacher.wait_for("100 of 100 done", "/")
    assert teacher.group(largest[-1])["order"] == 48 * 12**3
    assert len(teacher.text(f"/sets/{largest[0]}/orbits.csv").splitlines()) == 1 + 14
    assert "order 82944" in teacher.text(f"/app/sets/{largest[0]}")
    assert teacher.json(f"/compare?left={largest[0]}&right={largest[1]}")["relation"] == "same"
    assert "the same group" in teacher.text(f"/app/compare?left={largest[0]}&right={largest[1]}")

    # A member's page shows a full quota, and one more set is refused.
    teacher.post(FM3M, 900)
    teacher.wait_for("1000 of 1000 done", "/")
    assert "failed</td>" not in teacher.text("/")
    try:
        teacher.post(FM3M)
        raise AssertionError("the quota wasn't enforced")
    except urllib.error.HTTPError as refusal:
        assert refusal.code == 409

    server.terminate()
    assert server.wait(30) == 0, "the server didn't stop cleanly"
finally:
    server.kill()
