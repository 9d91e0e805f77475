#!/usr/bin/env python3
"""Runs the built server on its largest inputs, with real sockets, files and processor time."""
from support.client import FM3M, LARGEST, Member, general_atoms, refusal_of, server_in_little_memory, start


def sites(group):
    return sorted((orbit["multiplicity"], orbit["site_symmetry"]) for orbit in group["orbits"])


server = start()
try:
    teacher, researcher = Member("teacher"), Member("researcher")

    # A researcher's set gets ahead of a class's backlog of the slowest sets there are.
    largest = teacher.post(LARGEST, 100)
    [own] = researcher.post(FM3M)
    assert [orbit["multiplicity"] for orbit in researcher.group(own)["orbits"]] == [
        192, 96, 96, 48, 48, 48, 32, 24, 24, 8, 4, 4,
    ]
    assert any(s["status"] == "queued" for s in teacher.json("/sets?limit=200")["sets"])

    # The backlog is really on the disk.
    server.kill()
    server.wait()
    server = start()
    teacher.wait_for("100 of 100 done", "/")
    assert teacher.group(largest[-1])["order"] == 48 * 12**3
    assert len(teacher.text(f"/sets/{largest[0]}/orbits.csv").splitlines()) == 1 + 14
    assert "order 82944" in teacher.text(f"/app/sets/{largest[0]}")
    assert teacher.json(f"/compare?left={largest[0]}&right={largest[1]}")["relation"] == "same"
    assert "the same group" in teacher.text(f"/app/compare?left={largest[0]}&right={largest[1]}")

    # The largest set is copied by the route and by the form, in bodies that are nearly 256 KB.
    route, fields = f"/sets/{largest[0]}/copy", {"name": "é" * 200}
    origin = f"{' ' * 130_000}-{'0' * 130_000}1000/960,1000/960,875/1000"
    copied = teacher.json(route, fields | {"origin": origin})["id"]
    assert sites(teacher.group(copied)) == sites(teacher.group(largest[0]))
    assert f"<h1>{fields['name']}</h1>" in teacher.form("/app" + route, origin=origin, **fields)
    for origin in ["1000/997,-1000/999,999/1000", "9" * 260_000 + ",0,0", "," * 260_000, [0] * 86_000]:
        code, body = refusal_of(lambda: teacher.json(route, fields | {"origin": origin}))
        assert code == 400 and '"bad_origin"' in body
    code, page = refusal_of(lambda: teacher.form("/app" + route, origin="x" * 260_000, **fields))
    assert code == 400 and f'value="{"x" * 260_000}"' in page

    # A member's page shows a full quota, and one more set is refused.
    teacher.post(FM3M, 898)
    teacher.wait_for("1000 of 1000 done", "/")
    assert "failed</td>" not in teacher.text("/")
    assert refusal_of(lambda: teacher.post(FM3M))[0] == 409
    code, page = refusal_of(lambda: teacher.form("/app" + route, name="one more", origin="0,0,0"))
    assert code == 409 and "1,000 sets already" in page and 'value="one more"' in page

    # The form takes its longest list, and its longest decimal, in a body that's nearly 256 KB.
    for count, places in [(256, 950), (1, 260_000)]:
        lines = [f'{row} "-y, x-y, z+0.{"3" * places}"' for row in range(count)]
        pasted = researcher.paste(name="é" * 200, generators="\r\n".join(lines))
        generators = researcher.json(f"/sets/{pasted}")["generators"]
        assert [op["translation"] for op in generators] == [[0, 0, 4]] * count

    server.terminate()
    assert server.wait(30) == 0, "the server didn't stop cleanly"
finally:
    server.kill()

with server_in_little_memory():
    teacher = Member("teacher")
    [cubic] = teacher.post(FM3M)
    teacher.group(cubic)

    # The most atoms, with the longest labels, are checked and downloaded.
    general = general_atoms(1000)
    assert teacher.json(f"/sets/{cubic}/check", general)["contents"] == [{"element": "E" * 20, "count": "192000"}]
    assert teacher.text(f"/sets/{cubic}/cell.csv", general).count("\n") == 1 + 192_000

    # The form takes them too, in a body that's nearly 1 MiB.
    padded = general["atoms"] + "\n#" + "x" * 690_000
    page = teacher.form(f"/app/sets/{cubic}", atoms=padded)
    assert padded in page and "<td>192000</td>" in page
    assert teacher.form(f"/app/sets/{cubic}", atoms=padded, download="true").count("\n") == 1 + 192_000

    # A body that's nearly 1 MiB has the most lines that it can, or far too many dummies.
    for ending in ["\r", "\r\n"]:
        atoms = ending * (1_040_000 // (2 * len(ending))) + "Na 0 0 0"
        assert teacher.json(f"/sets/{cubic}/check", {"atoms": atoms})["contents"] == [{"element": "Na", "count": "4"}]
    flagged = "loop_ _atom_site_label _atom_site_fract_x _atom_site_fract_y _atom_site_fract_z _atom_site_calc_flag\r"
    code, body = refusal_of(
        lambda: teacher.json(f"/sets/{cubic}/check", {"atoms": flagged + "H ? ? ? dum\r" * 80_000 + "A 0 0 0 d"})
    )
    assert code == 400 and '"too_many_atoms"' in body

    # The page names the most dummies, and points out the most atoms.
    page = teacher.form(f"/app/sets/{cubic}", atoms=flagged + f"H{'𝛂' * 19} ? ? ? dum\r" * 999 + "A 0 0 0 d")
    assert page.count(f"<code>H{'𝛂' * 19}</code>") == 999
    assert teacher.form(f"/app/sets/{cubic}", atoms="A 0.001 0.1 0.2\r" * 1000).count("Near its own image") == 1000

    # The group of the largest order has room for two atoms.
    [finest] = teacher.post(LARGEST)
    teacher.group(finest)
    assert teacher.text(f"/sets/{finest}/cell.csv", general_atoms(2)).count("\n") == 1 + 2 * 82_944
