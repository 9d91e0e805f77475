#!/usr/bin/env python3
"""Fills the built server's memory while it has a backlog, and measures what waiting costs it.

This takes about a minute, so the gate leaves it out. Run it after `stet build`.
"""
import os
import sys
import tempfile
import time
import urllib.error
from pathlib import Path

PROJECT = Path(__file__).resolve().parent.parent
os.environ.setdefault("PROGRAM", str(PROJECT / "tmp/main"))
os.environ["URL"] = "http://127.0.0.1:" + os.environ.setdefault("PORT", "8097")
sys.path.append(str(PROJECT / "test"))

from support.client import FM3M, LARGEST, Member, start


def processor_seconds(server):
    fields = Path(f"/proc/{server.pid}/stat").read_text().rpartition(")")[2].split()
    return (int(fields[11]) + int(fields[12])) / os.sysconf("SC_CLK_TCK")


def fill(members):
    """Posts until a set is refused, and then leaves no room for even a small answer."""
    for body in [LARGEST, FM3M]:
        try:
            for member in members * 900:
                member.json("/sets", body)
        except urllib.error.HTTPError as refusal:
            assert refusal.code == 507
        else:
            raise AssertionError("the store never filled")


def queued_count(members):
    """Reads short pages, since a server that's this full refuses a request that needs much memory."""
    count = 0
    for member in members:
        cursor = ""
        while cursor is not None:
            page = member.json(f"/sets?from={cursor}")
            count += sum(found["status"] == "queued" for found in page["sets"])
            cursor = page["next"]
    return count


data = tempfile.TemporaryDirectory()
server = start(STET_MEMORY="80M", DATA=data.name)
try:
    researcher, *others = members = [Member(f"member{i}") for i in range(6)]
    researcher.post(LARGEST, 20)

    # Room may come free, so this looks for ten seconds in which no answer was saved.
    for _ in range(10):
        fill(others)
        queued, before = queued_count(members), processor_seconds(server)
        time.sleep(10)
        spent = processor_seconds(server) - before
        if queued_count(members) == queued:
            break
    else:
        raise AssertionError("the store never stayed full")
    assert queued > 500
    assert spent < 4, f"the workers were busy for {spent:.1f} s in 10, and saved nothing"

    # Once there's room, the work goes on.
    for member in others:
        member.text("/me", method="DELETE")
    researcher.wait_for("20 of 20 done", "/")
    assert researcher.text("/").count(">closed<") == 20
finally:
    server.kill()
    server.wait()
    data.cleanup()
