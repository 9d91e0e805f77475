#!/usr/bin/env python3
"""Times one lab on the built server, while another sends the largest checks and downloads."""
import json
import random
import socket
import threading
import time
import urllib.parse
from concurrent.futures import ThreadPoolExecutor

from support.client import FM3M, URL, Member, general_atoms, server_in_little_memory


def scattered_atoms(count):
    """Hardly any of these share a site, so each is compared with all that come before it."""
    rng = random.Random(2)
    return {"atoms": "\n".join(f"A {rng.random():.9f} {rng.random():.9f} {rng.random():.9f}" for _ in range(count))}


def start_download(member, id, body):
    """Asks for a cell, and never reads it."""
    address, data = urllib.parse.urlsplit(URL), json.dumps(body).encode()
    connection = socket.create_connection((address.hostname, address.port))
    head = f"POST /sets/{id}/cell.csv HTTP/1.1\r\nhost: {address.netloc}\r\ncookie: {member.cookie()}\r\n"
    connection.sendall(f"{head}content-type: application/json\r\ncontent-length: {len(data)}\r\n\r\n".encode() + data)
    return connection


def longest_wait(member, seconds):
    """Closes sets, opens pages and checks a small structure, and returns the slowest round's time."""
    longest, end = 0, time.monotonic() + seconds
    while (began := time.monotonic()) < end:
        [id] = member.post(FM3M)
        member.group(id)
        assert "order 192" in member.text(f"/app/sets/{id}") and "Your sets" in member.text("/")
        assert member.json(f"/sets/{id}/check", {"atoms": "Na 0 0 0"})["contents"][0]["count"] == "4"
        assert member.text(f"/sets/{id}/cell.csv", {"atoms": "Na 0 0 0"}).count("\n") == 1 + 4
        longest = max(longest, time.monotonic() - began)
        time.sleep(0.05)
    return longest


with server_in_little_memory():
    teacher, researcher = Member("teacher"), Member("researcher")
    students = [Member(f"student{i}", lab_code=teacher.json("/lab")["code"]) for i in range(3)]
    members = [(member, *member.post(FM3M)) for member in [teacher, *students]]
    for member, id in members:
        member.group(id)

    general, scattered = general_atoms(1000), scattered_atoms(1000)

    # Each of the class's requests gets its answer too.
    is_done = threading.Event()

    def send_without_pause(number):
        member, id = members[number % len(members)]
        while not is_done.is_set():
            member.text(f"/sets/{id}/{['check', 'cell.csv'][number // len(members) % 2]}", scattered)

    with ThreadPoolExecutor(48) as pool:
        senders = [pool.submit(send_without_pause, number) for number in range(48)]
        try:
            waited = longest_wait(researcher, 5)
        finally:
            is_done.set()
        for sender in senders:
            sender.result()
    print(f"while a lab sent checks without pause, another waited {waited:.2f} s")
    assert waited < 3

    unread = [start_download(*members[number % len(members)], general) for number in range(100)]
    waited = longest_wait(researcher, 5)
    print(f"while a lab left its downloads unread, another waited {waited:.2f} s")
    assert waited < 3

    # Hanging up gives the lab its turns back.
    for connection in unread:
        connection.close()
    assert longest_wait(teacher, 0.1) < 10
