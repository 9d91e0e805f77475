import server/scenarios { BrowserClient, anonymous, set_disk_fault, wait }
import ./scenes { c2_over_c, post_and_wait, sign_up, stray_glide, with_server }

with scenarios

fn browser() -> BrowserClient { anonymous().with_cookies() }

test "a visitor joins a lab, signs out and signs in again" {
  with_server(() => {
    code = sign_up("ann").get("/lab").text_at("code")
    var bo = browser()
    expect bo.get("/").contains("/app/join")
    expect bo.post("/app/join", "name=bo&password=bo+password&lab_code=no")
      .contains("No lab has that code")
    expect bo.post("/app/join", "name=ann&password=bo+password&lab_code=").contains("taken")
    expect bo.post("/app/join", "name=bo&password=bo+password&lab_code={code}").contains(code)

    expect bo.post_cross_site("/app/logout", "").status() == 403
    expect bo.post("/app/logout", "").status() == 401
    expect bo.post("/app/login", "name=bo&password=wrong").contains("don't match")
    expect bo.post("/app/login", "name=bo&password=bo+password").contains("Your sets")
  })
}

test "a blank code starts a lab" {
  with_server(() => {
    var ann = browser()
    expect ann.post("/app/join", "name=ann&password=ann+password&lab_code=").contains("Your lab")
  })
}

test "the home page follows progress, and escapes a set's name" {
  with_server(() => {
    ann = sign_up("ann")
    _ = post_and_wait(ann, stray_glide)
    set_disk_fault(:slow(3s))
    _ = ann.post("/sets", c2_over_c.replace("C2/c", "<b>"))
    expect ann.get("/").contains("1 of 2 done")

    wait(10s)
    home = ann.get("/")
    expect home.contains("2 of 2 done") and home.contains("rejected") and home.contains("2/m")
    expect home.body.contains("&lt;b&gt;") and home.contains("/app/live.js")
    expect ann.get("/app/live.js").contains("EventSource")
  })
}
