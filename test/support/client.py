"""What the scripts share: the largest sets and atoms, a member's client, and starting the built server."""
import contextlib
import http.cookiejar
import itertools
import json
import os
import random
import subprocess
import tempfile
import time
import urllib.error
import urllib.parse
import urllib.request
from concurrent.futures import ThreadPoolExecutor

URL = os.environ["URL"]

# All 48 rotations of the cube, and centering that makes every twelfth a lattice vector.
CUBIC = [
    {"rotation": [[sign * (axis == column) for column in range(3)] for axis, sign in zip(axes, signs)]}
    for axes in itertools.permutations(range(3))
    for signs in itertools.product([1, -1], repeat=3)
]
FINEST = [[1, 0, 0], [0, 1, 0], [0, 0, 1]]
LARGEST = {"name": "é" * 200, "generators": (CUBIC * 6)[:256], "centering": (FINEST * 86)[:256]}
FM3M = {"name": "Fm-3m", "generators": CUBIC, "centering": [[0, 6, 6], [6, 0, 6]]}

HEADER = "loop_ _atom_site_label _atom_site_type_symbol _atom_site_fract_x _atom_site_fract_y _atom_site_fract_z\n"


def general_atoms(count):
    """Has the longest labels and elements, at points that are far from any mirror or axis."""
    rng = random.Random(1)
    rows = [
        f"A{'𝛂' * 19} {'E' * 20} " + " ".join(f"{rng.uniform(low, low + 0.009):.16f}(1)" for low in [0.002, 0.015, 0.03])
        for _ in range(count)
    ]
    return {"atoms": HEADER + "\n".join(rows)}


class Member:
    def __init__(self, name, **fields):
        self.cookies = http.cookiejar.CookieJar()
        self.opener = urllib.request.build_opener(
            urllib.request.ProxyHandler({}),
            urllib.request.HTTPCookieProcessor(self.cookies),
        )
        self.json("/join", {"name": name, "password": "a long password"} | fields)

    def cookie(self):
        return "; ".join(f"{cookie.name}={cookie.value}" for cookie in self.cookies)

    def text(self, path, body=None, method=None):
        data = None if body is None else json.dumps(body).encode()
        headers = {"content-type": "application/json"}
        request = urllib.request.Request(URL + path, data, headers, method=method)
        return self.opener.open(request, timeout=60).read().decode()

    def json(self, path, body=None):
        return json.loads(self.text(path, body))

    def form(self, path, **fields):
        return self.opener.open(URL + path, urllib.parse.urlencode(fields).encode(), timeout=60).read().decode()

    def paste(self, **fields):
        """Posts the form for a set, and returns its id."""
        page = self.opener.open(URL + "/app/sets", urllib.parse.urlencode(fields).encode(), timeout=60)
        return page.url.rpartition("/")[2]

    def post(self, body, count=1):
        with ThreadPoolExecutor(16) as pool:
            return list(pool.map(lambda _: self.json("/sets", body)["id"], range(count)))

    def wait_for(self, text, path):
        deadline = time.monotonic() + 120
        while text not in self.text(path):
            assert time.monotonic() < deadline, f"{path} never had {text}"
            time.sleep(0.05)

    def group(self, id):
        self.wait_for('"status":"closed"', f"/sets/{id}")
        return self.json(f"/sets/{id}")["group"]


def refusal_of(send):
    try:
        send()
    except urllib.error.HTTPError as refusal:
        return refusal.code, refusal.read().decode()
    raise AssertionError("it wasn't refused")


def start(log=None, **settings):
    server = subprocess.Popen([os.environ["PROGRAM"]], stdout=subprocess.PIPE, stderr=log, env=os.environ | settings)
    assert server.stdout.readline(), "the server didn't start"
    return server


@contextlib.contextmanager
def server_in_little_memory():
    """Has no data, and room for only a few of the largest cells at once. No request may run out."""
    with tempfile.TemporaryFile() as log, tempfile.TemporaryDirectory() as data:
        server = start(log, STET_MEMORY="256M", DATA=data)
        try:
            yield
        finally:
            server.kill()
            server.wait()

        log.seek(0)
        stops = [line for line in log if b"task stopped" in line]
        assert not stops, f"a request ran out of memory or time: {stops[0]}"
