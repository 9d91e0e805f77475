#!/usr/bin/env python3
"""Runs the largest checks through the built server, and times one lab while another sends them."""
import json
import random
import socket
import tempfile
import threading
import time
import urllib.parse
from concurrent.futures import ThreadPoolExecutor

from support.client import FM3M, LARGEST, URL, Member, refusal_of, start

HEADER = "loop_ _atom_site_label _atom_site_type_symbol _atom_site_fract_x _atom_site_fract_y _atom_site_fract_z\n"


def general_atoms(count):
    """Has the longest labels and elements, at points that are far from any mirror or axis."""
    rng = random.Random(1)
    rows = [
        f"A{'𝛂' * 19} {'E' * 20} " + " ".join(f"{rng.uniform(low, low + 0.009):.16f}(1)" for low in [0.002, 0.015, 0.03])
        for _ in range(count)
    ]
    return {"atoms": HEADER + "\n".join(rows)}


def scattered_atoms(count):
    """Hardly any of these share a site, so each is compared with all that come before it."""
    rng = random.Random(2)
    return {"atoms": "\n".join(f"A {rng.random():.9f} {rng.random():.9f} {rng.random():.9f}" for _ in range(count))}


def start_download(member, id, body):
    """Asks for a cell, and never reads it."""
    address, data = urllib.parse.urlsplit(URL), json.dumps(body).encode()
    connection = socket.create_connection((address.hostname, address.port))
    head = f"POST /sets/{id}/cell.csv HTTP/1.1\r\nhost: {address.netloc}\r\ncookie: {member.cookie()}\r\n"
    connection.sendall(f"{head}content-type: application/json\r\ncontent-length: {len(data)}\r\n\r\n".encode() + data)
    return connection


def longest_wait(member, seconds):
    """Closes sets, opens pages and checks a small structure, and returns the slowest round's time."""
    longest, end = 0, time.monotonic() + seconds
    while (began := time.monotonic()) < end:
        [id] = member.post(FM3M)
        member.group(id)
        assert "order 192" in member.text(f"/app/sets/{id}") and "Your sets" in member.text("/")
        assert member.json(f"/sets/{id}/check", {"atoms": "Na 0 0 0"})["contents"][0]["count"] == "4"
        assert member.text(f"/sets/{id}/cell.csv", {"atoms": "Na 0 0 0"}).count("\n") == 1 + 4
        longest = max(longest, time.monotonic() - began)
        time.sleep(0.05)
    return longest


# There's room for only a few of the largest cells at once.
log = tempfile.TemporaryFile()
server = start(log, STET_MEMORY="256M")
try:
    teacher, researcher = Member("teacher"), Member("researcher")
    students = [Member(f"student{i}", lab_code=teacher.json("/lab")["code"]) for i in range(3)]
    members = [(member, *member.post(FM3M)) for member in [teacher, *students]]
    for member, id in members:
        member.group(id)

    general, scattered = general_atoms(1000), scattered_atoms(1000)
    cubic = members[0][1]
    assert teacher.json(f"/sets/{cubic}/check", general)["contents"] == [{"element": "E" * 20, "count": "192000"}]
    assert teacher.text(f"/sets/{cubic}/cell.csv", general).count("\n") == 1 + 192_000

    # The form takes them too, in a body that's nearly 1 MiB.
    padded = general["atoms"] + "\n#" + "x" * 690_000
    page = teacher.form(f"/app/sets/{cubic}", atoms=padded)
    assert padded in page and "<td>192000</td>" in page
    assert teacher.form(f"/app/sets/{cubic}", atoms=padded, download="true").count("\n") == 1 + 192_000

    # A body that's nearly 1 MiB has the most lines that it can, or far too many dummies.
    for ending in ["\r", "\r\n"]:
        atoms = ending * (1_040_000 // (2 * len(ending))) + "Na 0 0 0"
        assert teacher.json(f"/sets/{cubic}/check", {"atoms": atoms})["contents"] == [{"element": "Na", "count": "4"}]
    flagged = "loop_ _atom_site_label _atom_site_fract_x _atom_site_fract_y _atom_site_fract_z _atom_site_calc_flag\r"
    code, body = refusal_of(
        lambda: teacher.json(f"/sets/{cubic}/check", {"atoms": flagged + "H ? ? ? dum\r" * 80_000 + "A 0 0 0 d"})
    )
    assert code == 400 and '"too_many_atoms"' in body

    # The page names the most dummies, and points out the most atoms.
    page = teacher.form(f"/app/sets/{cubic}", atoms=flagged + f"H{'𝛂' * 19} ? ? ? dum\r" * 999 + "A 0 0 0 d")
    assert page.count(f"<code>H{'𝛂' * 19}</code>") == 999
    assert teacher.form(f"/app/sets/{cubic}", atoms="A 0.001 0.1 0.2\r" * 1000).count("Near its own image") == 1000

    # The group of the largest order has room for two atoms.
    [finest] = teacher.post(LARGEST)
    teacher.group(finest)
    assert teacher.text(f"/sets/{finest}/cell.csv", general_atoms(2)).count("\n") == 1 + 2 * 82_944

    # Each of the class's requests gets its answer too.
    is_done = threading.Event()

    def send_without_pause(number):
        member, id = members[number % len(members)]
        while not is_done.is_set():
            member.text(f"/sets/{id}/{['check', 'cell.csv'][number // len(members) % 2]}", scattered)

    with ThreadPoolExecutor(48) as pool:
        senders = [pool.submit(send_without_pause, number) for number in range(48)]
        try:
            waited = longest_wait(researcher, 5)
        finally:
            is_done.set()
        for sender in senders:
            sender.result()
    print(f"while a lab sent checks without pause, another waited {waited:.2f} s")
    assert waited < 3

    unread = [start_download(*members[number % len(members)], general) for number in range(100)]
    waited = longest_wait(researcher, 5)
    print(f"while a lab left its downloads unread, another waited {waited:.2f} s")
    assert waited < 3

    # Hanging up gives the lab its turns back.
    for connection in unread:
        connection.close()
    assert longest_wait(teacher, 0.1) < 10

    log.seek(0)
    stops = [line for line in log if b"task stopped" in line]
    assert not stops, f"a request ran out of memory or time: {stops[0]}"
finally:
    server.kill()
