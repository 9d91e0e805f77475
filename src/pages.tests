import server/scenarios { BrowserClient, anonymous, set_disk_fault, wait }
import ./scenes { c2_over_c, post_and_wait, sign_up, stray_glide, with_server }

with scenarios

fn browser() -> BrowserClient { anonymous().with_cookies() }

test "a visitor joins a lab, signs out and signs in again" {
  with_server(() => {
    code = sign_up("ann").get("/lab").text_at("code")
    var bo = browser()
    expect bo.get("/").contains("/app/join")
    expect bo.post("/app/join", "name=bo&password=bo+password&lab_code=no")
      .contains("No lab has that code")
    expect bo.post("/app/join", "name=ann&password=bo+password&lab_code=").contains("taken")
    expect bo.post("/app/join", "name=bo&password=bo+password&lab_code={code}").contains(code)

    expect bo.post_cross_site("/app/logout", "").status() == 403
    expect bo.post("/app/logout", "").status() == 401
    expect bo.post("/app/login", "name=bo&password=wrong").contains("don't match")
    expect bo.post("/app/login", "name=bo&password=bo+password").contains("Your sets")
  })
}

test "a blank code starts a lab" {
  with_server(() => {
    var ann = browser()
    expect ann.post("/app/join", "name=ann&password=ann+password&lab_code=").contains("Your lab")
  })
}

test "the home page follows progress, and escapes a set's name" {
  with_server(() => {
    ann = sign_up("ann")
    _ = post_and_wait(ann, stray_glide)
    set_disk_fault(:slow(3s))
    _ = ann.post("/sets", c2_over_c.replace("C2/c", "<b>"))
    expect ann.get("/").contains("1 of 2 done")

    wait(10s)
    home = ann.get("/")
    expect home.contains("2 of 2 done") and home.contains("rejected") and home.contains("2/m")
    expect home.body.contains("&lt;b&gt;") and home.contains("/app/live.js")
    expect ann.get("/app/live.js").contains("EventSource")
  })
}

test "a set's page has its orbits or its rejection, and deletes it" {
  with_server(() => {
    ann = sign_up("ann")
    id = post_and_wait(ann, c2_over_c)
    page = ann.get("/app/sets/{id}")
    expect page.contains("order 8")
      and page.contains("0,y,1/4")
      and page.contains("/sets/{id}/orbits.csv")

    rejected = ann.get("/app/sets/{post_and_wait(ann, stray_glide)}")
    expect rejected.contains("g2^2") and rejected.contains("(g2) -x+1/4,y+1/4,z+1/4")

    expect ann.post("/app/sets/{id}/delete", "", :form).status() == 303
    expect ann.get("/app/sets/{id}").status() == 404
  })
}

test "two groups are picked and shown side by side" {
  with_server(() => {
    ann = sign_up("ann")
    centered = post_and_wait(ann, c2_over_c)
    primitive = post_and_wait(ann, c2_over_c.replace("[6,6,0]", "").replace("C2/c", "P2/c"))
    expect ann.get("/").contains("<option value=\"{primitive}\">P2/c")

    (left, right) = each((centered, primitive), (primitive, centered))
    expect ann.get("/app/compare?left={left}&right={right}")
      .contains("P2/c is a subgroup of C2/c, of index 2")
  })
}

fn set_form(generators: Str, centering: Str) -> Text {
  "name=a&generators={generators.percent_encode()}&centering={centering.percent_encode()}"
}

test "a set is posted as triplets" {
  with_server(() => {
    var ann = browser()
    _ = ann.post("/app/join", "name=ann&password=ann+password")
    _ = ann.post("/app/sets", set_form("'-x, y, 1/2-z'\r\n\r\n-x,-y,-z\r\n", "1/2,1/2,0"))
    wait(1s)
    expect ann.get(ann.path).contains("order 8")

    expect ann.post("/app/sets", set_form("x,y,z\nx,y,z+1/8", "")).contains("Generator 2 isn't")
    expect ann.post("/app/sets", set_form("", "x,y,z")).contains("Centering vector 1 isn't")
    expect ann.post("/app/sets", set_form("x,y,z\n".repeat(257), "")).contains("at most 256")
    expect ann.get("/").contains("1 of 1 done")
  })
}

test "a form with a mistake in it comes back with what was typed" {
  with_server(() => {
    page = sign_up("ann").post("/app/sets", set_form("-x,-y,-z\nx,y,z+1/8", ""), :form)
    expect page.status() == 400 and page.contains("Generator 2 isn't")
    expect page.body.contains(">-x,-y,-z\nx,y,z+1/8</textarea>")
  })
}

test "whatever a member's form is refused for, each field comes back, escaped" {
  with_server(() => {
    ann = sign_up("ann")
    var name: Text = `"><b>`, generators: Text = "-x,-y,-z", centering: Text = "1/2,1/2,0"
    var status = 400
    match each(0..6) {
      0 => name = name.repeat(41)
      1 => generators += "\n</textarea><b>"
      2 => centering += "\n</textarea><b>"
      3 => generators += "\nx,y,z".repeat(256)
      4 => centering += "\n0,0,0".repeat(256)
      else => {
        set_disk_fault(:full)
        status = 507
      }
    }

    fields = [("name", name), ("generators", generators), ("centering", centering)]
    body = fields.map(((field, text)) => "{field}={text.percent_encode()}").join("&")
    page = ann.post("/app/sets", body, :form)
    expect page.status() == status and page.contains(`action="/app/sets"`)
    expect fields.all(((_, text)) => page.contains(text)) and not page.body.contains("<b>")
  })
}
