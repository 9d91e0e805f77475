#!/usr/bin/env python3
"""Runs the built server on its largest inputs, with real sockets, files and processor time."""
from support.client import FM3M, LARGEST, Member, refusal_of, start


def sites(group):
    return sorted((orbit["multiplicity"], orbit["site_symmetry"]) for orbit in group["orbits"])


server = start()
try:
    teacher, researcher = Member("teacher"), Member("researcher")

    # A researcher's set gets ahead of a class's backlog of the slowest sets there are.
    largest = teacher.post(LARGEST, 100)
    [own] = researcher.post(FM3M)
    assert [orbit["multiplicity"] for orbit in researcher.group(own)["orbits"]] == [
        192, 96, 96, 48, 48, 48, 32, 24, 24, 8, 4, 4,
    ]
    assert any(s["status"] == "queued" for s in teacher.json("/sets?limit=200")["sets"])

    # The backlog is really on the disk.
    server.kill()
    server.wait()
    server = start()
    teacher.wait_for("100 of 100 done", "/")
    assert teacher.group(largest[-1])["order"] == 48 * 12**3
    assert len(teacher.text(f"/sets/{largest[0]}/orbits.csv").splitlines()) == 1 + 14
    assert "order 82944" in teacher.text(f"/app/sets/{largest[0]}")
    assert teacher.json(f"/compare?left={largest[0]}&right={largest[1]}")["relation"] == "same"
    assert "the same group" in teacher.text(f"/app/compare?left={largest[0]}&right={largest[1]}")

    # The largest set is copied by the route and by the form, in bodies that are nearly 256 KB.
    route, fields = f"/sets/{largest[0]}/copy", {"name": "é" * 200}
    origin = f"{' ' * 130_000}-{'0' * 130_000}1000/960,1000/960,875/1000"
    copied = teacher.json(route, fields | {"origin": origin})["id"]
    assert sites(teacher.group(copied)) == sites(teacher.group(largest[0]))
    assert f"<h1>{fields['name']}</h1>" in teacher.form("/app" + route, origin=origin, **fields)
    for origin in ["1000/997,-1000/999,999/1000", "9" * 260_000 + ",0,0", "," * 260_000, [0] * 86_000]:
        code, body = refusal_of(lambda: teacher.json(route, fields | {"origin": origin}))
        assert code == 400 and '"bad_origin"' in body
    code, page = refusal_of(lambda: teacher.form("/app" + route, origin="x" * 260_000, **fields))
    assert code == 400 and f'value="{"x" * 260_000}"' in page

    # A member's page shows a full quota, and one more set is refused.
    teacher.post(FM3M, 898)
    teacher.wait_for("1000 of 1000 done", "/")
    assert "failed</td>" not in teacher.text("/")
    assert refusal_of(lambda: teacher.post(FM3M))[0] == 409
    code, page = refusal_of(lambda: teacher.form("/app" + route, name="one more", origin="0,0,0"))
    assert code == 409 and "1,000 sets already" in page and 'value="one more"' in page

    # The form takes its longest list, and its longest decimal, in a body that's nearly 256 KB.
    for count, places in [(256, 950), (1, 260_000)]:
        lines = [f'{row} "-y, x-y, z+0.{"3" * places}"' for row in range(count)]
        pasted = researcher.paste(name="é" * 200, generators="\r\n".join(lines))
        generators = researcher.json(f"/sets/{pasted}")["generators"]
        assert [op["translation"] for op in generators] == [[0, 0, 4]] * count

    server.terminate()
    assert server.wait(30) == 0, "the server didn't stop cleanly"
finally:
    server.kill()
