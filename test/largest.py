#!/usr/bin/env python3
"""Runs the built server on its largest inputs, with real sockets, files and processor time."""
import urllib.error

from support.client import FM3M, LARGEST, Member, start

server = start()
try:
    teacher, researcher = Member("teacher"), Member("researcher")

    # A researcher's set gets ahead of a class's backlog of the slowest sets there are.
    largest = teacher.post(LARGEST, 100)
    [own] = researcher.post(FM3M)
    assert [orbit["multiplicity"] for orbit in researcher.group(own)["orbits"]] == [
        192, 96, 96, 48, 48, 48, 32, 24, 24, 8, 4, 4,
    ]
    assert any(s["status"] == "queued" for s in teacher.json("/sets?limit=200")["sets"])

    # The backlog is really on the disk.
    server.kill()
    server.wait()
    server = start()
    teacher.wait_for("100 of 100 done", "/")
    assert teacher.group(largest[-1])["order"] == 48 * 12**3
    assert len(teacher.text(f"/sets/{largest[0]}/orbits.csv").splitlines()) == 1 + 14
    assert "order 82944" in teacher.text(f"/app/sets/{largest[0]}")
    assert teacher.json(f"/compare?left={largest[0]}&right={largest[1]}")["relation"] == "same"
    assert "the same group" in teacher.text(f"/app/compare?left={largest[0]}&right={largest[1]}")

    # A member's page shows a full quota, and one more set is refused.
    teacher.post(FM3M, 900)
    teacher.wait_for("1000 of 1000 done", "/")
    assert "failed</td>" not in teacher.text("/")
    try:
        teacher.post(FM3M)
        raise AssertionError("the quota wasn't enforced")
    except urllib.error.HTTPError as refusal:
        assert refusal.code == 409

    # The form takes its longest list, and its longest decimal, in a body that's nearly 256 KB.
    for count, places in [(256, 950), (1, 260_000)]:
        lines = [f'{row} "-y, x-y, z+0.{"3" * places}"' for row in range(count)]
        pasted = researcher.paste(name="é" * 200, generators="\r\n".join(lines))
        generators = researcher.json(f"/sets/{pasted}")["generators"]
        assert [op["translation"] for op in generators] == [[0, 0, 4]] * count

    server.terminate()
    assert server.wait(30) == 0, "the server didn't stop cleanly"
finally:
    server.kill()
