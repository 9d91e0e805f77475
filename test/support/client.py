"""What the scripts share: the largest sets, a member's client, and starting the built server."""
import http.cookiejar
import itertools
import json
import os
import subprocess
import time
import urllib.error
import urllib.parse
import urllib.request
from concurrent.futures import ThreadPoolExecutor

URL = os.environ["URL"]

# All 48 rotations of the cube, and centering that makes every twelfth a lattice vector.
CUBIC = [
    {"rotation": [[sign * (axis == column) for column in range(3)] for axis, sign in zip(axes, signs)]}
    for axes in itertools.permutations(range(3))
    for signs in itertools.product([1, -1], repeat=3)
]
FINEST = [[1, 0, 0], [0, 1, 0], [0, 0, 1]]
LARGEST = {"name": "é" * 200, "generators": (CUBIC * 6)[:256], "centering": (FINEST * 86)[:256]}
FM3M = {"name": "Fm-3m", "generators": CUBIC, "centering": [[0, 6, 6], [6, 0, 6]]}


class Member:
    def __init__(self, name, **fields):
        self.cookies = http.cookiejar.CookieJar()
        self.opener = urllib.request.build_opener(
            urllib.request.ProxyHandler({}),
            urllib.request.HTTPCookieProcessor(self.cookies),
        )
        self.json("/join", {"name": name, "password": "a long password"} | fields)

    def cookie(self):
        return "; ".join(f"{cookie.name}={cookie.value}" for cookie in self.cookies)

    def text(self, path, body=None, method=None):
        data = None if body is None else json.dumps(body).encode()
        headers = {"content-type": "application/json"}
        request = urllib.request.Request(URL + path, data, headers, method=method)
        return self.opener.open(request, timeout=60).read().decode()

    def json(self, path, body=None):
        return json.loads(self.text(path, body))

    def form(self, path, **fields):
        return self.opener.open(URL + path, urllib.parse.urlencode(fields).encode(), timeout=60).read().decode()

    def paste(self, **fields):
        """Posts the form for a set, and returns its id."""
        page = self.opener.open(URL + "/app/sets", urllib.parse.urlencode(fields).encode(), timeout=60)
        return page.url.rpartition("/")[2]

    def post(self, body, count=1):
        with ThreadPoolExecutor(16) as pool:
            return list(pool.map(lambda _: self.json("/sets", body)["id"], range(count)))

    def wait_for(self, text, path):
        deadline = time.monotonic() + 120
        while text not in self.text(path):
            assert time.monotonic() < deadline, f"{path} never had {text}"
            time.sleep(0.05)

    def group(self, id):
        self.wait_for('"status":"closed"', f"/sets/{id}")
        return self.json(f"/sets/{id}")["group"]


def refusal_of(send):
    try:
        send()
    except urllib.error.HTTPError as refusal:
        return refusal.code, refusal.read().decode()
    raise AssertionError("it wasn't refused")


def start(log=None, **settings):
    server = subprocess.Popen([os.environ["PROGRAM"]], stdout=subprocess.PIPE, stderr=log, env=os.environ | settings)
    assert server.stdout.readline(), "the server didn't start"
    return server
