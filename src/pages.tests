import server/scenarios { BrowserClient, Reply, TestClient, anonymous, set_disk_fault, wait }
import ./sample_texts {
  bad_atom_texts, bad_origins, flagged_loop, mixed_site, quartz, spinel, spinel_in_origin_1,
  split_oxygen,
}
import ./samples { face_centered, quartz_group, rock_salt_group, spinel_group, two_faces }
import ./scenes {
  atoms_body, c2_over_c, lab_code_of, paste, post_and_wait, post_triplets, set_form, sign_up,
  stray_glide, with_server,
}

with scenarios

fn browser() -> BrowserClient { anonymous().with_cookies() }

test "a visitor joins a lab, signs out and signs in again" {
  with_server(() => {
    code = lab_code_of(sign_up("ann"))
    var bo = browser()
    expect bo.get("/").contains("/app/join")
    expect bo.post("/app/join", "name=bo&password=bo+password&lab_code=no")
      .contains("No lab has that code")
    expect bo.post("/app/join", "name=ann&password=bo+password&lab_code=").contains("taken")
    expect bo.post("/app/join", "name=bo&password=bo+password&lab_code={code}").contains(code)

    expect bo.post_cross_site("/app/logout", "").status() == 403
    expect bo.post("/app/logout", "").status() == 401
    expect bo.post("/app/login", "name=bo&password=wrong").contains("don't match")
    expect bo.post("/app/login", "name=bo&password=bo+password").contains("Your sets")
  })
}

test "a blank code starts a lab" {
  with_server(() => {
    var ann = browser()
    expect ann.post("/app/join", "name=ann&password=ann+password&lab_code=").contains("Your lab")
  })
}

test "the home page follows progress, and escapes a set's name" {
  with_server(() => {
    ann = sign_up("ann")
    _ = post_and_wait(ann, stray_glide)
    set_disk_fault(:slow(3s))
    _ = ann.post("/sets", c2_over_c.replace("C2/c", "<b>"))
    expect ann.get("/").contains("1 of 2 done")

    wait(10s)
    home = ann.get("/")
    expect home.contains("2 of 2 done") and home.contains("rejected") and home.contains("2/m")
    expect home.body.contains("&lt;b&gt;") and home.contains("/app/live.js")
    expect ann.get("/app/live.js").contains("EventSource")
  })
}

test "a set's page has its orbits or its rejection, and deletes it" {
  with_server(() => {
    ann = sign_up("ann")
    id = post_and_wait(ann, c2_over_c)
    page = ann.get("/app/sets/{id}")
    expect page.contains("order 8")
      and page.contains("0,y,1/4")
      and page.contains("/sets/{id}/orbits.csv")

    rejected = ann.get("/app/sets/{post_and_wait(ann, stray_glide)}")
    expect rejected.contains("g2^2") and rejected.contains("(g2) -x+1/4,y+1/4,z+1/4")

    expect ann.post("/app/sets/{id}/delete", "", :form).status() == 303
    expect ann.get("/app/sets/{id}").status() == 404
  })
}

test "two groups are picked and shown side by side" {
  with_server(() => {
    ann = sign_up("ann")
    centered = post_and_wait(ann, c2_over_c)
    primitive = post_and_wait(ann, c2_over_c.replace("[6,6,0]", "").replace("C2/c", "P2/c"))
    expect ann.get("/").contains("<option value=\"{primitive}\">P2/c")

    (left, right) = each((centered, primitive), (primitive, centered))
    expect ann.get("/app/compare?left={left}&right={right}")
      .contains("P2/c is a subgroup of C2/c, of index 2")
  })
}

test "two groups of which neither contains the other are shown with what they share" {
  with_server(() => {
    ann = sign_up("ann")
    left = post_triplets(ann, "-x,y,-z -x,-y,-z")
    right = post_triplets(ann, "-x,y+1/2,-z -x,-y,-z")
    found = ann.get("/compare?left={left}&right={right}")
    expect found.text_at("relation") == "neither" and found.int_at("shared_order") == 2
    expect not found.contains(`"index"`)
    expect ann.get("/app/compare?left={left}&right={right}")
      .contains("neither group contains the other. They share a subgroup of order 2.")
  })
}

test "a set is posted as triplets" {
  with_server(() => {
    var ann = browser()
    _ = ann.post("/app/join", "name=ann&password=ann+password")
    _ = ann.post("/app/sets", set_form("'-x, y, 1/2-z'\r\n\r\n-x,-y,-z\r\n", "1/2,1/2,0"))
    wait(1s)
    expect ann.get(ann.path).contains("order 8")

    expect ann.post("/app/sets", set_form("x,y,z\nx,y,z+1/8", "")).contains("Generator 2 isn't")
    expect ann.post("/app/sets", set_form("", "x,y,z")).contains("Centering vector 1 isn't")
    expect ann.post("/app/sets", set_form("x,y,z\n".repeat(257), "")).contains("at most 256")
    expect ann.get("/").contains("1 of 1 done")
  })
}

test "a structure file's lines are pasted with their row numbers, quotes and decimals" {
  with_server(() => {
    lines: [Str] = ["1 x,y,z", "2 '-x, y+1/2, -z+1/2'", `3 "-x,-y,-z"`, "4 x,0.5-y,.5+z"]
    set = paste(sign_up("ann"), lines)
    expect [0, 1, 2, 3].map(at => set.json_at("generators.{at}.translation"))
      == ["[0,0,0]", "[0,6,6]", "[0,0,0]", "[0,6,6]"]
    expect set.int_at("group.order") == 4 and set.text_at("group.point_group") == "2/m"
    expect set.int_at("group.orbits.size") == 5
  })
}

test "a centering vector may have quotes and decimals, but no row number" {
  with_server(() => {
    ann = sign_up("ann")
    set = paste(ann, ["-x,y,1/2-z", "-x,-y,-z"], `"0.5, 0.5, 0"`)
    expect set.int_at("group.order") == 8 and set.int_at("group.orbits.size") == 6
    expect paste(ann, [], "0 , 1/2 , 1/2").json_at("centering") == "[[0,6,6]]"
    expect ann.post("/app/sets", set_form("", "1 1/2,1/2,0"), :form).status() == 400
  })
}

test "a decimal that's within 0.001 of a twelfth is stored as that" {
  with_server(() => {
    ann = sign_up("ann")
    for (line, stored) in [
      ("-y,x-y,z+0.333", "[0,0,4]"),
      ("-x,-y,-z-0.25", "[0,0,9]"),
      ("-x,-y,z+0.501", "[0,0,6]"),
      ("-x,-y,z+0.499", "[0,0,6]"),
      ("-x,-y,z+0.9999", "[0,0,0]"),
      ("-X, 0.5+Y, -Z", "[0,6,0]"),
    ] {
      expect paste(ann, [line]).json_at("generators.0.translation") == stored
    }
  })
}

test "any other decimal, or a line that begins with a word, comes back as it was typed" {
  with_server(() => {
    ann = sign_up("ann")
    for line in [
      "-y,x-y,z+0.33", "-x,-y,z+0.5011", "-x,-y,-z+0.125", "-1.0x,y,z", "-x,-y,z+0.5/2",
      "SYMM -x,y,z",
    ] {
      page = ann.post("/app/sets", set_form(line, ""), :form)
      expect page.status() == 400 and page.body.contains(">{line}</textarea>")
    }
  })
}

test "a row number isn't a factor, and doesn't number a generator" {
  with_server(() => {
    ann = sign_up("ann")
    stray = paste(ann, ["7 x,y,z", "9 x+0.5,y+0.5,z"])
    expect stray.json_at("rejection.translation") == "[6,6,0]"
    expect stray.text_at("rejection.product") == "g2"
    expect ann.post("/app/sets", set_form("7 x,y,z\n9 x,y", ""), :form)
      .contains("Generator 2 isn't")

    mirror = paste(ann, ["2 x,-y,z"])
    expect mirror.json_at("generators.0.rotation") == "[[1,0,0],[0,-1,0],[0,0,1]]"
    expect paste(ann, ["2x+3y,-x-2y,z"]).json_at("generators.0.rotation.0") == "[2,3,0]"
  })
}

test "a generator's number may be large or apart from its sign, but has no uncertainty" {
  with_server(() => {
    ann = sign_up("ann")
    for line in ["-x,-y,-z+1002/4", "-x,-y,-z+ 1/2"] {
      expect paste(ann, [line]).json_at("generators.0.translation") == "[0,0,6]"
    }

    expect ann.post("/app/sets", set_form("-x,-y,-z+0.5(1)", ""), :form).status() == 400
  })
}

test "the form for a set ends no line at CR alone, counts no blank line and has no comments" {
  with_server(() => {
    ann = sign_up("ann")
    expect paste(ann, ["-x,\ry,-z"]).int_at("group.order") == 2
    for (generators, number) in [("-x,y,-z\r-x,-y,-z", 1), ("\n\n-x,y,-z\n\n# note", 2)] {
      page = ann.post("/app/sets", set_form(generators, ""), :form)
      expect page.status() == 400 and page.contains("Generator {number} isn't")
    }
  })
}

test "a form with a mistake in it comes back with what was typed" {
  with_server(() => {
    page = sign_up("ann").post("/app/sets", set_form("-x,-y,-z\nx,y,z+1/8", ""), :form)
    expect page.status() == 400 and page.contains("Generator 2 isn't")
    expect page.body.contains(">-x,-y,-z\nx,y,z+1/8</textarea>")
  })
}

test "whatever a member's form is refused for, each field comes back, escaped" {
  with_server(() => {
    ann = sign_up("ann")
    var name: Text = `"><b>`, generators: Text = "-x,-y,-z", centering: Text = "1/2,1/2,0"
    var status = 400
    match each(0..6) {
      0 => name = name.repeat(41)
      1 => generators += "\n</textarea><b>"
      2 => centering += "\n</textarea><b>"
      3 => generators += "\nx,y,z".repeat(256)
      4 => centering += "\n0,0,0".repeat(256)
      else => {
        set_disk_fault(:full)
        status = 507
      }
    }

    fields = [("name", name), ("generators", generators), ("centering", centering)]
    body = fields.map(((field, text)) => "{field}={text.percent_encode()}").join("&")
    page = ann.post("/app/sets", body, :form)
    expect page.status() == status and page.contains(`action="/app/sets"`)
    expect fields.all(((_, text)) => page.contains(text)) and not page.body.contains("<b>")
  })
}

const buttons = ["", "&download=true"]

fn post_atoms(member: TestClient, id: Str, text: Str, button: Str = "") -> Reply {
  member.post("/app/sets/{id}", "atoms={text.percent_encode()}{button}", :form)
}

// What a browser would show in the page's box.
fn box_of(page: Reply) -> Text? {
  markup = try (try page.body.cut_text(`<textarea name="atoms"`).1).cut('>').1
  unescaped(markup.cut_text("</textarea>").0.trim_prefix("\n"))
}

fn unescaped(markup: Str) -> Text {
  var text = Text(markup)
  for (entity, plain) in [
    ("&lt;", "<"),
    ("&gt;", ">"),
    ("&quot;", `"`),
    ("&#39;", "'"),
    ("&#13;", "\r"),
    ("&amp;", "&"),
  ] {
    text = text.replace(entity, plain)
  }

  text
}

fn orbit_rows(page: Reply) -> List<Text> { rows_in(page.body.cut_text("</table>").0) }

fn answer_rows(page: Reply) -> List<Text> { rows_in(page.body.cut_text("</textarea>").1 else "") }

// The text of each row, with a bar after each cell.
fn rows_in(markup: Str) -> List<Text> {
  markup.split_text("<tr>").filter_map(row => {
    cells = row.cut_text("</tr>").0
      .replace("</td>", "|")
      .split('<')
      .map(part => Text((part.cut('>').1 else "").trim()))
    if row.contains("<td>") { cells.join("") } else { none }
  })
}

test "the rows of the orbit table are numbered from 1" {
  with_server(() => {
    ann = sign_up("ann")
    page = ann.get("/app/sets/{post_triplets(ann, "-x,y,z")}")
    expect page.contains("<tr><th>Orbit</th><th>Multiplicity</th>")
    expect orbit_rows(page)
      == ["1|2|1|x,y,z|x,y,z-x,y,z|", "2|1|m|0,y,z|0,y,z|", "3|1|m|1/2,y,z|1/2,y,z|"]
  })
}

test "a closed set's page checks atoms, and gives the same download as the route" {
  with_server(() => {
    ann = sign_up("ann")
    id = post_triplets(ann, spinel_group, face_centered)
    blank = ann.get("/app/sets/{id}")
    expect box_of(blank) == ""
      and blank.contains(`<form method="post" action="/app/sets/` + id + `">`)
    expect blank.contains("<button>Check these atoms")
      and blank.contains(`name="download" value="true"`)

    page = post_atoms(ann, id, spinel)
    expect page.status() == 200 and page.contains("order 192") and box_of(page) == Text(spinel)
    expect answer_rows(page) == [
      "1|Mg1|Mg|0.125000,0.125000,0.125000|8|1/8,1/8,1/8|8|-43m||",
      "2|Al1|Al|0.500000,0.500000,0.500000|7|0,0,1/2|16|-3m||",
      "3|O1|O|0.262400,0.262400,0.262400|5|x,x,x|32|3m||",
      "Mg|8|",
      "Al|16|",
      "O|32|",
    ]

    file = post_atoms(ann, id, spinel, buttons[1])
    expect file.header("content-disposition").starts_with("attachment")
    expect file.body == ann.post("/sets/{id}/cell.csv", atoms_body(spinel)).body
  })
}

test "the page points out a shared site, and escapes a label" {
  with_server(() => {
    ann = sign_up("ann")
    text = mixed_site.replace("M1", "M<b>")
    page = post_atoms(ann, post_triplets(ann, rock_salt_group, face_centered), text)
    expect answer_rows(page)[..3].map(row => row.contains("Same site")) == [false, true, false]
    expect page.contains("Same site as M<b> (atom 1)") and not page.body.contains("<b>")
    expect box_of(page) == text
  })
}

test "the page points out each atom that's near its own image, and no other" {
  with_server(() => {
    ann = sign_up("ann")
    id = post_triplets(ann, quartz_group)
    warning = "may belong on a special site and be counted too often"
    expect not post_atoms(ann, id, quartz(each("0.667", "0.65"))).contains(warning)

    rows = answer_rows(post_atoms(ann, id, quartz("0.666") + "\nSi2 0.470 0 0.666"))
    expect rows[..3].map(row => row.contains(warning)) == [true, false, true]
    expect rows[2].contains("Same site as Si1 (atom 1)") and rows[3..] == ["Si|12|", "O|6|"]
  })
}

test "an atom's note on a shared site comes before the one on its own image" {
  with_server(() => {
    ann = sign_up("ann")
    page = post_atoms(ann, post_triplets(ann, "-x,-y,-z"), split_oxygen)
    expect answer_rows(page)[2].contains("|Same site as O1 (atom 1)Near its own image")
  })
}

test "the page names the dummy atoms as left out, and doesn't number them" {
  with_server(() => {
    ann = sign_up("ann")
    id = post_triplets(ann, "-x,y+1/2,-z+1/2 -x,-y,-z")
    (c1, n1) = ("C1 0.1 0.2 0.3 d", "N1 0.1 0.2 0.3 calc")
    plain = post_atoms(ann, id, flagged_loop([c1, n1]))
    expect plain.status() == 200 and not plain.contains("Left out")

    page = post_atoms(ann, id, flagged_loop(["H1 -1 -1 -1 dum", c1, "H2<b> ? ? ? DUM", n1]))
    expect answer_rows(page) == answer_rows(plain)
    expect page.body.contains(
      "Left out as dummy atoms: <code>H1</code> <code>H2&lt;b&gt;</code> </p>"
    )
  })
}

test "atoms that are refused come back as they were typed, from either button" {
  with_server(() => {
    ann = sign_up("ann")
    (id, button) = (post_triplets(ann, "9x-82y,x-9y,z"), each(buttons))
    for text in bad_atom_texts + ["\nA", "\r\n\r\n A \r\n", "</textarea><b>&amp;"] {
      page = post_atoms(ann, id, text, button)
      expect page.status() == 400 and page.contains("order 4") and box_of(page) == text
    }

    for (text, status, reason) in [
      (Text("# salt\n\nNa1 0 0 0\nCl1 0.5 0.5"), 400, "line 4 "),
      ("A 0 0 0\n".repeat(1_001), 400, "at most 1000 atoms"),
      (Text("A<b> 0.041 0.004 0.3"), 409, "The site of A<b> (atom 1) is unclear"),
    ] {
      page = post_atoms(ann, id, text, button)
      expect page.status() == status and page.contains(reason) and box_of(page) == text
      expect not page.body.contains("<b>")
    }
  })
}

test "only a closed set has the box, and only its owner may use it" {
  with_server(() => {
    ann = sign_up("ann")
    bo = sign_up("bo", lab_code_of(ann))
    (id, rejected) = (post_and_wait(ann, c2_over_c), post_and_wait(ann, stray_glide))
    button = each(buttons)
    expect box_of(ann.get("/app/sets/{rejected}")) is none
    expect post_atoms(ann, rejected, spinel, button).status() == 409
    expect post_atoms(anonymous(), id, spinel, button).status() == 401

    // Another member is told just what they would be if there were no such set.
    refused = post_atoms(bo, id, spinel, button)
    _ = ann.delete("/sets/{id}")
    deleted = post_atoms(ann, id, spinel, button)
    expect refused.status() == 404 and deleted.status() == 404 and refused.body == deleted.body
    expect box_of(deleted) == Text(spinel)
  })
}

test "another site can't have a member's browser send a check" {
  with_server(() => {
    var ann = browser()
    _ = ann.post("/app/join", "name=ann&password=ann+password")
    _ = ann.post("/app/sets", set_form("-x,-y,-z", ""))
    wait(1s)
    address = ann.path
    expect ann.post(address, "atoms=A+0+0+0").status() == 200
    expect ann.post_cross_site(address, "atoms=A+0+0+0").status() == 403
  })
}

fn post_copy(member: TestClient, id: Str, name: Str, origin: Str) -> Reply {
  body = "name={name.percent_encode()}&origin={origin.percent_encode()}"
  member.post("/app/sets/{id}/copy", body, :form)
}

// What a browser would show as the copy's name and origin.
fn copy_fields(page: Reply) -> List<Text> {
  ["name", "origin"].filter_map(field => {
    unescaped((try page.body.cut_text("<input name=\"{field}\" value=\"").1).cut('"').0)
  })
}

test "a closed set's form leads to its copy's page, whose rows have the numbers that a check gives" {
  with_server(() => {
    ann = sign_up("ann")
    id = post_triplets(ann, spinel_group, two_faces)
    blank = ann.get("/app/sets/{id}")
    expect copy_fields(blank) == ["", ""]
      and blank.contains("<form method=\"post\" action=\"/app/sets/{id}/copy\">")

    reply = post_copy(ann, id, "Fd-3m, origin 1", "-1/8,-1/8,-1/8")
    expect reply.status() == 303
    wait(1s)
    page = ann.get(reply.header("location"))
    expect page.contains("<h1>Fd-3m, origin 1</h1>") and page.contains("(g1) -y+1/4,x+1/4,z+1/4")
    rows = orbit_rows(page)
    expect rows.map(row => Text(row.cut('|').0)) == List.filled_by(9, at => "{at + 1}")
    expect rows[7].starts_with("8|8|-43m|0,0,0|")

    checked =
      post_atoms(ann, reply.header("location").trim_prefix("/app/sets/"), spinel_in_origin_1)
    expect answer_rows(checked)[0] == "1|Mg1|Mg|0.000000,0.000000,0.000000|8|0,0,0|8|-43m||"
    expect copy_fields(checked) == ["", ""]
  })
}

test "a copy that's refused comes back as it was typed, with the reason" {
  with_server(() => {
    ann = sign_up("ann")
    id = post_triplets(ann, spinel_group, face_centered)
    name = `"><b>&amp; `
    for origin in bad_origins + [` "><b>,0,0 `] {
      page = post_copy(ann, id, name, origin)
      reason = ann.post("/sets/{id}/copy", scenes.copy_body(name, origin)).text_at("message")
      expect page.status() == 400 and page.contains(reason) and copy_fields(page) == [name, origin]
      expect page.contains("order 192") and box_of(page) == "" and not page.body.contains("<b>")
    }

    for bad_name in [Text(""), " ", "a\tb", "é".repeat(201)] {
      page = post_copy(ann, id, bad_name, "0,0,0")
      expect page.status() == 400 and page.contains("A name has 1 to 200 characters")
      expect copy_fields(page) == [bad_name, "0,0,0"]
    }

    // The address that it comes back at can be redrawn.
    expect ann.get("/app/sets/{id}/copy").body == ann.get("/app/sets/{id}").body

    set_disk_fault(:full)
    unsaved = post_copy(ann, id, name, "0,0,0")
    expect unsaved.status() == 507 and copy_fields(unsaved) == [name, "0,0,0"]
    expect ann.get("/").contains("1 of 1 done")
  })
}

test "only a closed set has the form for a copy, and only its owner may use it" {
  with_server(() => {
    ann = sign_up("ann")
    bo = sign_up("bo", lab_code_of(ann))
    (id, rejected) = (post_and_wait(ann, c2_over_c), post_and_wait(ann, stray_glide))
    expect copy_fields(ann.get("/app/sets/{rejected}")).is_empty()
    expect post_copy(ann, rejected, "a", "0,0,0").status() == 409
    expect post_copy(anonymous(), id, "a", "0,0,0").status() == 401

    // Another member is told just what they would be if there were no such set.
    refused = post_copy(bo, id, "a", "0,0,0")
    _ = ann.delete("/sets/{id}")
    deleted = post_copy(ann, id, "a", "0,0,0")
    expect refused.status() == 404 and deleted.status() == 404 and refused.body == deleted.body
    expect copy_fields(deleted) == ["a", "0,0,0"]
  })
}

fn has_failure_heading(page: Reply) -> Bool {
  unescaped(page.body).contains("<h1>That didn't work</h1>")
}

fn reason_takes_focus(page: Reply) -> Bool {
  page.body.contains(`<p class="rejected" tabindex="-1" autofocus>`)
}

test "refused atoms and a refused copy come back on the set's page, or alone if it has none" {
  with_server(() => {
    ann = sign_up("ann")
    id = post_triplets(ann, "-x,-y,-z")
    for page in [post_atoms(ann, id, "A 0 0"), post_copy(ann, id, "a", "1/4,0")] {
      expect page.status() == 400 and page.contains("order 2") and not has_failure_heading(page)
      expect box_of(page) is not none and copy_fields(page).size == 2
      expect page.contains("Sign out") and reason_takes_focus(page)
    }

    (atoms, copied) = (post_atoms(ann, "missing", "A 0 0"), post_copy(ann, "missing", "a", "1/4,0"))
    expect box_of(atoms) == "A 0 0" and copy_fields(atoms).is_empty()
    expect box_of(copied) is none and copy_fields(copied) == ["a", "1/4,0"]
    for page in [atoms, copied] {
      expect page.status() == 404 and has_failure_heading(page) and not page.contains("Sign out")
    }
  })
}

test "a refused set comes back on a page of its own, where the reason doesn't take the focus" {
  with_server(() => {
    page = sign_up("ann").post("/app/sets", set_form("x,y", ""), :form)
    expect page.status() == 400 and has_failure_heading(page) and not page.contains("autofocus")
  })
}

test "a form that the server couldn't save is logged, and one with a mistake in it isn't" {
  with_server(() => {
    ann = sign_up("ann")
    (id, since) = (post_triplets(ann, "-x,-y,-z"), scenarios.checkpoint())
    _ = ann.post("/app/sets", set_form("x,y", ""), :form)
    _ = post_copy(ann, id, "a", "1/4,0")
    _ = post_atoms(ann, id, "A 0 0")
    expect not since.log_lines().any(line => line.contains("a form's"))

    set_disk_fault(:full)
    _ = ann.post("/app/sets", set_form("x,y,z", ""), :form)
    _ = post_copy(ann, id, "a", "0,0,0")
    for start in ["a form's set wasn't saved: ", "a form's copy wasn't saved: "] {
      expect since.log_lines().count(line => line.contains(start)) == 1
    }
  })
}
