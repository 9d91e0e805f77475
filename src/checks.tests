import json
import tasks
import server/scenarios { Reply, TestClient, anonymous, set_disk_fault }
import ./sample_texts {
  bad_atom_texts, flagged_loop, loop_head, mixed_site, quartz, spinel, split_oxygen,
}
import ./samples {
  face_centered, finest_centering, quartz_group, rock_salt_group, spinel_group, two_faces,
}
import ./scenes {
  atoms_body, c2_over_c, is_refused, lab_code_of, post_and_wait, post_triplets, sign_up,
  stray_glide, with_server,
}

with scenarios

const routes = ["check", "cell.csv"]

fn send(member: TestClient, id: Str, text: Str, route: Str = "check") -> Reply {
  member.post("/sets/{id}/{route}", atoms_body(text))
}

// Each atom's placed point, multiplicity and site symmetry, and whose site it shares.
fn sites(reply: Reply) -> List<Text> {
  List.filled_by(reply.int_at("atoms.size"), at => {
    var words = ["placed", "multiplicity", "site_symmetry"].map(field => {
      Text(reply.json_at("atoms.{at}.{field}").trim_chars(`"`))
    })

    if reply.json_at("atoms.{at}").contains("same_site_as") {
      words.push("as {reply.int_at("atoms.{at}.same_site_as")}")
    }

    words.join(" ")
  })
}

fn orbits(reply: Reply) -> List<Int> {
  List.filled_by(reply.int_at("atoms.size"), at => reply.int_at("atoms.{at}.orbit"))
}

test "each of spinel's atoms gets its orbit" {
  with_server(() => {
    ann = sign_up("ann")
    reply = send(ann, post_triplets(ann, spinel_group, face_centered), spinel)
    expect reply.status() == 200
    expect reply.body
      == `{"atoms":[`
        + `{"label":"Mg1","element":"Mg","placed":"0.125000,0.125000,0.125000","orbit":8,`
        + `"representative":"1/8,1/8,1/8","multiplicity":8,"site_symmetry":"-43m"},`
        + `{"label":"Al1","element":"Al","placed":"0.500000,0.500000,0.500000","orbit":7,`
        + `"representative":"0,0,1/2","multiplicity":16,"site_symmetry":"-3m"},`
        + `{"label":"O1","element":"O","placed":"0.262400,0.262400,0.262400","orbit":5,`
        + `"representative":"x,x,x","multiplicity":32,"site_symmetry":"3m"}],`
        + `"contents":[{"element":"Mg","count":"8"},{"element":"Al","count":"16"},`
        + `{"element":"O","count":"32"}]}`
  })
}

test "thirds that were rounded find their site, and an atom that's on another's is pointed out" {
  with_server(() => {
    ann = sign_up("ann")
    id = post_triplets(ann, "x-y,x,z+1/2 -y,-x,-z+1/2 -x,-y,-z")
    reply = send(ann, id, """
      Mg1 0.333 0.667 0.25
      Mg2 0.33 0.67 0.25
      Mg3 -0.3333333333333333 1.3333333333333333 .75
      """)

    expect sites(reply) == [
      "0.333333,0.666667,0.250000 2 -6m2",
      "0.330000,0.670000,0.250000 6 mm2",
      "0.666667,0.333333,0.750000 2 -6m2 as 1",
    ]
    expect orbits(reply) == [11, 5, 11]
    expect reply.json_at("contents") == `[{"element":"Mg","count":"10"}]`
  })
}

const near_misses = """
  A 0.0005 0 0
  B 0.0006 0.5 0
  C 0.9999996 0.2 0.3
  D 0.1234565 0.2 0.3
  E -0.0009 0.8 0.7
  G 0.0011 0.8 0.7
  """

test "a site is special, or is shared, only within 0.001" {
  with_server(() => {
    ann = sign_up("ann")
    expect sites(send(ann, post_triplets(ann, "-x,-y,-z"), near_misses)) == [
      "0.000000,0.000000,0.000000 1 -1",
      "0.000600,0.500000,0.000000 2 1",
      "0.000000,0.200000,0.300000 2 1",
      "0.123457,0.200000,0.300000 2 1",
      "0.999100,0.800000,0.700000 2 1 as 3",
      "0.001100,0.800000,0.700000 2 1",
    ]
  })
}

// A threefold axis takes a step of (0.001, -0.001) to (0.001, 0.002).
test "a shared site is the first earlier atom's, and is measured at the later atom" {
  with_server(() => {
    ann = sign_up("ann")
    id = post_triplets(ann, "-y,x-y,z", "0,0,1/2")
    (a, b) = ("A 0.1 0.3 0\n", "B 0.701 0.799 0.5\n")
    expect sites(send(ann, id, a + b + a + b)).map(site => site.cut_text(" as ").1 else "")
      == ["", "1", "1", "1"]
    expect not send(ann, id, b + a).contains("same_site_as")
  })
}

test "an atom is averaged over products too, and is refused if that's too far" {
  with_server(() => {
    ann = sign_up("ann")
    expect sites(send(ann, post_triplets(ann, "-y,x,z"), "K1 0.001 0 0.3\nK2 0.0011 0 0.6"))
      == ["0.000000,0.000000,0.300000 1 4", "0.001100,0.000000,0.600000 4 1"]

    id = post_triplets(ann, "9x-82y,x-9y,z")
    expect sites(send(ann, id, "A1 0 0 0.3")) == ["0.000000,0.000000,0.300000 1 4"]

    since = scenarios.checkpoint()
    reply = send(ann, id, "Ok 0 0 0\nXe1 0.041 0.004 0.3\nXe2 0.041 0.004 0.3", each(routes))
    expect is_refused(reply, 409, "unclear_site")
    expect reply.text_at("message").starts_with("The site of Xe1 (atom 2) is unclear.")
    expect not since.log_lines().any(line => line.contains("Xe1"))
  })
}

// The labels of the atoms that have `near_own_image`, which is never there as false.
fn near_own_images(reply: Reply) -> List<Text> {
  var labels = List<Text>()
  for at in 0..reply.int_at("atoms.size") {
    if not reply.json_at("atoms.{at}").contains("near_own_image") { continue }
    expect reply.json_at("atoms.{at}.near_own_image") == "true"
    labels.push(reply.text_at("atoms.{at}.label"))
  }

  labels
}

test "an atom that just misses a special site is pointed out, and still counts in full" {
  with_server(() => {
    ann = sign_up("ann")
    id = post_triplets(ann, quartz_group)
    for (z, count, is_near) in [
      ("0.666", 6, true),
      ("0.67", 6, true),
      ("0.66", 6, true),
      ("0.667", 3, false),
      ("0.65", 6, false),
    ] {
      reply = send(ann, id, quartz(z))
      expect reply.text_at("contents.0.count") == "{count}"
        and reply.text_at("contents.1.count") == "6"
      expect near_own_images(reply).join(" ") == if is_near { "Si1" } else { "" }
      expect cell_rows(ann, id, quartz(z)).size == count + 6
    }
  })
}

test "an atom is near its own image within 0.02, across a cell's edge or by centering" {
  with_server(() => {
    ann = sign_up("ann")
    id = post_triplets(ann, "-x,-y,-z")
    reply = send(ann, id, """
      A 0.01 0 0
      B 0.0101 0.5 0
      C 0.0005 0 0.5
      D 0.995 0.5 0.5
      E 0.01 0.3 0
      """)

    expect near_own_images(reply) == ["A", "D"]
    expect List.filled_by(5, at => reply.int_at("atoms.{at}.multiplicity")) == [2, 2, 1, 2, 2]
    expect near_own_images(send(ann, id, "F 0.01 -0.01 0.51\nH 0 0 -0.010000001")) == ["F"]

    centered = send(ann, post_triplets(ann, "-x,-y,-z", "1/2,1/2,0"), "G 0.255 0.25 0")
    expect near_own_images(centered) == ["G"] and centered.int_at("atoms.0.multiplicity") == 4
  })
}

test "the atoms of a mixed site both count, by their occupancies" {
  with_server(() => {
    ann = sign_up("ann")
    id = post_triplets(ann, rock_salt_group, face_centered)
    reply = send(ann, id, mixed_site)
    expect sites(reply) == [
      "0.000000,0.000000,0.000000 4 m-3m",
      "0.500000,0.500000,0.000000 4 m-3m as 1",
      "0.500000,0.500000,0.500000 4 m-3m",
    ]
    expect orbits(reply) == [11, 11, 12]
    expect reply.json_at("contents")
      == `[{"element":"Na","count":"2.6"},`
        + `{"element":"K","count":"1.4"},{"element":"Cl","count":"4"}]`

    expect send(ann, id, "O1 0 0 0 0.000000001\no 0 0 0 0\nO2 .25 0 0").json_at("contents")
      == `[{"element":"O","count":"24.000000004"},{"element":"o","count":"0"}]`
  })
}

fn cell_rows(member: TestClient, id: Str, text: Str) -> List<Text> {
  file = send(member, id, text, "cell.csv")
  expect file.status() == 200 and file.header("content-type").starts_with("text/csv")
  expect file.header("content-disposition").starts_with("attachment")

  lines = file.body.lines()
  expect lines[0] == "label,element,x,y,z,occupancy"
  lines[1..].map(line => Text(line))
}

test "the whole cell has a row for each position, by atom and then by x, y and z" {
  with_server(() => {
    ann = sign_up("ann")
    rows = cell_rows(ann, post_triplets(ann, spinel_group, face_centered), spinel)
    expect rows[..2]
      == ["Mg1,Mg,0.125000,0.125000,0.125000,1", "Mg1,Mg,0.125000,0.625000,0.625000,1"]
    expect rows.size == 56 and Set.of(rows).size == 56
    for (label, part) in [("Mg1,", rows[..8]), ("Al1,", rows[8..24]), ("O1,", rows[24..])] {
      expect part.is_sorted() and part.all(row => row.starts_with(label))
    }

    mixed = cell_rows(ann, post_triplets(ann, rock_salt_group, face_centered), mixed_site)
    expect mixed.size == 12 and mixed[0] == "M1,Na,0.000000,0.000000,0.000000,0.65"
  })
}

test "each position is rounded by itself, and is sorted as it's written" {
  with_server(() => {
    ann = sign_up("ann")
    id = post_triplets(ann, "-x,-y,-z")
    expect cell_rows(ann, id, near_misses)[3..7] == [
      "C,C,0.000000,0.200000,0.300000,1",
      "C,C,0.000000,0.800000,0.700000,1",
      "D,D,0.123457,0.200000,0.300000,1",
      "D,D,0.876544,0.800000,0.700000,1",
    ]

    expect cell_rows(ann, id, `H,"1 0 0 0 0.10`) == [`"H,""1",H,0.000000,0.000000,0.000000,0.1`]
  })
}

test "an atom that's pointed out twice still counts, and one with no occupancy still has its row" {
  with_server(() => {
    ann = sign_up("ann")
    id = post_triplets(ann, "-x,-y,-z")
    reply = send(ann, id, split_oxygen)
    expect reply.json_at("contents")
      == `[{"element":"O","count":"1.5"},{"element":"Na","count":"0"}]`
    expect near_own_images(reply) == ["O1", "O2"] and reply.int_at("atoms.2.same_site_as") == 1

    rows = cell_rows(ann, id, split_oxygen)
    expect rows.size == 5 and rows[2] == "Na1,Na,0.500000,0.500000,0.500000,0"
  })
}

test "a coordinate may have an uncertainty, but can't be a fraction" {
  with_server(() => {
    ann = sign_up("ann")
    id = post_triplets(ann, "-x,-y,-z")
    expect send(ann, id, "A 0 0 0.5(1)").int_at("atoms.0.multiplicity") == 1
    expect is_refused(send(ann, id, "A 0 0 1/2"), 400, "bad_atoms")
  })
}

const salt_contents = `[{"element":"Na","count":"4"},{"element":"Cl","count":"4"}]`

test "a comment ends with its line, whether that's at CR, LF or CR LF" {
  ending = each("\r", "\n", "\r\n")
  with_server(() => {
    ann = sign_up("ann")
    id = post_triplets(ann, rock_salt_group, two_faces)
    texts: List<Text> = [
      "{loop_head}Na1 0 0 0\n# anions\nCl1 0.5 0.5 0.5",
      "{loop_head}Na1 0 0 0 # cation\nCl1 0.5 0.5 0.5",
      "# salt\nNa1 0 0 0\nCl1 .5 .5 .5",
    ]

    for text in texts.map(text => text.replace("\n", ending)) {
      expect send(ann, id, text).json_at("contents") == salt_contents
      expect cell_rows(ann, id, text).size == 8
    }
  })
}

test "a text may mix its line ends, and each counts as one line" {
  with_server(() => {
    ann = sign_up("ann")
    id = post_triplets(ann, rock_salt_group, two_faces)
    expect send(ann, id, "Na1 0 0 0\n# anions\rCl1 .5 .5 .5\n").json_at("contents") == salt_contents
    for text in ["# salt\r\rNa1 0 0 0\rCl1 .5 .5", "# salt\r\n\rNa1 0 0 0\nCl1 .5 .5"] {
      reply = send(ann, id, text)
      expect is_refused(reply, 400, "bad_atoms") and reply.text_at("message").contains("line 4 ")
    }
  })
}

test "text that isn't atoms is refused, with the line that's at fault" {
  with_server(() => {
    ann = sign_up("ann")
    id = post_and_wait(ann, c2_over_c)
    for route in routes {
      for text in bad_atom_texts {
        expect is_refused(send(ann, id, text, route), 400, "bad_atoms")
      }

      expect is_refused(ann.post("/sets/{id}/{route}", `{}`), 400, "bad_atoms")
      expect send(ann, id, "# salt\n\nNa1 0 0 0\nCl1 0.5 0.5", route)
        .text_at("message")
        .contains("line 4 ")
    }
  })
}

test "there may be 1,000 atoms, or fewer in a group of a large order" {
  (centering, limit) = each(("", 1_000), (finest_centering, 115))
  with_server(() => {
    ann = sign_up("ann")
    id = post_triplets(ann, "", centering)
    for route in routes {
      expect send(ann, id, "A 0 0 0\n".repeat(limit), route).status() == 200
      expect is_refused(send(ann, id, "A 0 0 0\n".repeat(limit + 1), route), 400, "too_many_atoms")
    }
  })
}

test "a loop's dummy atoms are named, and aren't counted" {
  with_server(() => {
    ann = sign_up("ann")
    id = post_triplets(ann, "-x,y+1/2,-z+1/2 -x,-y,-z")
    (h1, c1) = ("H1 -1 -1 -1 dum", "C1 0.1 0.2 0.3 d")
    (h2, n1) = ("H2 ? ? ? DUM", "N1 0.1 0.2 0.3 calc")
    expect send(ann, id, flagged_loop([h1, c1])).json_at("contents")
      == `[{"element":"C","count":"4"}]`

    text = flagged_loop([h1, c1, h2, n1])
    reply = send(ann, id, text)
    expect reply.text_at("atoms.0.label") == "C1" and reply.text_at("atoms.1.label") == "N1"
    expect reply.int_at("atoms.size") == 2 and reply.int_at("atoms.1.same_site_as") == 1
    expect reply.json_at("contents") == `[{"element":"C","count":"4"},{"element":"N","count":"4"}]`
    expect reply.json_at("dummies") == `["H1","H2"]`

    rows = cell_rows(ann, id, text)
    expect rows.size == 8 and not rows.any(row => row.starts_with("H"))
    expect not send(ann, id, flagged_loop([c1, n1])).contains("dummies")
    for route in routes {
      expect is_refused(send(ann, id, flagged_loop([h1, h2]), route), 400, "bad_atoms")
    }
  })
}

test "a dummy takes no number in a refusal, and is named as often as it comes" {
  with_server(() => {
    ann = sign_up("ann")
    id = post_triplets(ann, "9x-82y,x-9y,z")
    rows: [Str] = ["Q1 ? ? ? dum", "A1 0 0 0.3 d", "Q1 ? ? ? dum", "B1 0.041 0.004 0.3 d"]
    reply = send(ann, id, flagged_loop(rows), each(routes))
    expect is_refused(reply, 409, "unclear_site") and reply.contains("B1 (atom 2)")
    expect send(ann, id, flagged_loop(rows[..3])).json_at("dummies") == `["Q1","Q1"]`
  })
}

table Flag   | text: Str | is_dummy: Bool {
  dummy      | "dum"     | true
  mixed_case | "dUM"     | true
  quoted     | "'Dum'"   | true
  measured   | "d"       | false
  calculated | "calc"    | false
  unknown    | "?"       | false
  longer     | "dummy"   | false
}

// A row's x, y, z, occupancy and type symbol.
table Values | text: Str {
  general    | "0.1 0.2 0.3 0.5 C"
  special    | "0 0 0.3 1 H"
  unclear    | "0.041 0.004 0.3 1 H"
  unreadable | "? 101 x 2 H12345678901234567890"
}

type Rows = List<(Flag, Values)> where it.size <= 8

test "a loop is answered as if its dummies weren't there, except that it names them" (rows: Rows) {
  columns = "{loop_head}_atom_site_occupancy _atom_site_type_symbol"
  var flagged = "{columns} _ATOM_SITE_CALC_FLAG\n", plain = "{columns}\n", dummies = List<Text>()
  for at, (flag, values) in rows {
    flagged.add("A{at} {values.text} {flag.text}\n")
    plain.add(if flag.is_dummy { "\n" } else { "A{at} {values.text}\n" })
    if flag.is_dummy { dummies.push("A{at}") }
  }

  with_server(() => {
    ann = sign_up("ann")
    id = post_triplets(ann, "9x-82y,x-9y,z")
    for route in routes {
      (reply, expected) = (send(ann, id, flagged, route), send(ann, id, plain, route))
      expect reply.status() == expected.status()
      if route == "check" and expected.status() == 200 and not dummies.is_empty() {
        expect reply.body
          == expected.body.trim_suffix("}") + `,"dummies":` + json.encode(dummies) + "}"
      } else {
        expect reply.body == expected.body
      }
    }
  })
}

test "a dummy needs a label, a whole row and one flag, and counts toward the limits" {
  (centering, limit) = each(("", 1_000), (finest_centering, 115))
  with_server(() => {
    ann = sign_up("ann")
    id = post_triplets(ann, "", centering)
    (atom, dummy) = ("A 0 0 0 d", "H ? ? ? dum\n")
    for route in routes {
      expect send(ann, id, flagged_loop([atom, dummy.repeat(limit - 1)]), route).status() == 200
      too_many = send(ann, id, flagged_loop([atom, dummy.repeat(limit)]), route)
      expect is_refused(too_many, 400, "too_many_atoms")

      for (rows, reason) in [
        (["1H 0 0 0 dum", atom], "label on line 7 "),
        ([atom, "H12345678901234567890 0 0 0 dum"], "label on line 8 "),
        ([atom, "H 0 0 dum"], "atom on line 8 "),
        (["_atom_site_calc_flag", "A 0 0 0 d dum"], "again on line 7."),
      ] {
        reply = send(ann, id, flagged_loop(rows), route)
        expect is_refused(reply, 400, "bad_atoms") and reply.text_at("message").contains(reason)
      }
    }
  })
}

test "only a set's owner may check against it, and only once it's closed" {
  with_server(() => {
    ann = sign_up("ann")
    bo = sign_up("bo", lab_code_of(ann))
    (closed, rejected) = (post_and_wait(ann, c2_over_c), post_and_wait(ann, stray_glide))
    set_disk_fault(:slow(3s))
    queued = ann.post("/sets", c2_over_c).text_at("id")
    for route in routes {
      for text in ["A 0 0 0", "A"] {
        for id in [closed, rejected, "missing"] {
          expect is_refused(send(bo, id, text, route), 404, "not_found")
          expect send(anonymous(), id, text, route).status() == 401
        }

        for id in [rejected, queued] {
          expect is_refused(send(ann, id, text, route), 409, "not_closed")
        }
      }
    }
  })
}

test "a check stores nothing and sends no event, and works while the disk is full" {
  with_server(() => {
    ann = sign_up("ann")
    id = post_and_wait(ann, c2_over_c)
    events = ann.stream("/events")
    expect events.read_for(1s).size == 1

    before = (ann.get("/sets").body, ann.get("/sets/{id}").body)
    set_disk_fault(each(:ok, :full), optional: true)  // A check never reaches the disk.
    for route in routes {
      expect send(ann, id, spinel, route).status() == 200
        and send(ann, id, "A", route).status() == 400
    }

    expect events.read_for(5s).is_empty()
    expect (ann.get("/sets").body, ann.get("/sets/{id}").body) == before
  })
}

// test/busy_lab.py times this on the built server.
test "checks that come at once each get their own answer, and a refused one gives its turn back" {
  with_server(() => {
    ann = sign_up("ann")
    members = [ann, sign_up("bo", lab_code_of(ann)), sign_up("cy")]
    ids = members.map(member => post_and_wait(member, c2_over_c))
    replies = simulate(only: [], () => tasks.map_index(12, at => {
      text = if at < 6 { "Atom{at} 0 0" } else { "Atom{at} 0 0 0" }
      send(members[at % 3], ids[at % 3], text, routes[at % 2])
    }))

    expect replies[..6].all(reply => is_refused(reply, 400, "bad_atoms"))
    for at in 6..12 {
      expect replies[at].status() == 200 and replies[at].contains("Atom{at}")
    }
  })
}

test "a cell that's sent in several batches has each atom's rows once, in order" {
  with_server(() => {
    ann = sign_up("ann")
    id = post_triplets(ann, "", finest_centering)
    rows = cell_rows(ann, id, List.filled_by(7, at => "A{at} 0 0 0").join("\n"))
    expect rows.size == 7 * 1_728 and rows.is_sorted() and Set.of(rows).size == rows.size
  })
}
