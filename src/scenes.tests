// Helpers for the tests that run the real server on a simulated network, disk and clock.
import json
import server/scenarios { Reply, TestClient, anonymous, as_user, becomes_true }
import ./closing
import ./main as server

pub fn with_server(scenario: fn()) { scenarios.run(server.main, scenario) }

pub fn with_limits(limits: closing.Limits, scenario: fn()) {
  settings = ["QUEUE={limits.queue_capacity}", "CPU_MS={limits.cpu_per_set.ms()}"]
  scenarios.run(main, settings: settings, scenario)
}

// This can't be a closure. Only a function named `main` gets new providers at each start, and
// without those the background jobs don't start again.
fn main() {
  server.serve(closing.Limits {
    queue_capacity: setting("QUEUE"),
    cpu_per_set: Duration.from_ms(setting("CPU_MS")),
  })
}

fn setting(name: Literal) -> Int { Env.get(name)?.to_int() else panic("with_limits sets it") }

// Posts the fields that aren't none as a stranger, in a form or in JSON.
pub fn post_fields(path: Str, fields: [(Str, Str?)], as_form: Bool) -> Reply {
  var pairs = List<Text>(), object = json.object()
  for (field, value) in fields {
    text = value else continue
    pairs.push("{field}={text.percent_encode()}")
    object = object.put(field, text)
  }

  if as_form { return anonymous().post(path, pairs.join("&"), :form) }
  anonymous().post(path, object.finish())
}

pub fn join(name: Str, lab_code: Str? = none, invite: Str? = none, by_form: Bool = false) -> Reply {
  password = "{name} password"
  post_fields(
    if by_form { "/app/join" } else { "/join" },
    [("name", name), ("password", password), ("invite", invite), ("lab_code", lab_code)],
    by_form,
  )
}

pub fn sign_up(name: Str, lab_code: Str? = none, invite: Str? = none) -> TestClient {
  as_user(name).with_login(join(name, lab_code, invite))
}

pub fn log_in(name: Str) -> TestClient {
  as_user(name)
    .with_login(anonymous().post("/login", "name={name}&password={name}+password", :form))
}

pub fn lab_code_of(member: TestClient) -> Text { member.get("/lab").text_at("code") }

pub fn is_refused(reply: Reply, status: u16, code: Str) -> Bool {
  reply.status() == status and reply.text_at("error") == code
}

pub const c2_over_c = `{"name":"C2/c","centering":[[6,6,0]],"generators":[`
  + `{"rotation":[[-1,0,0],[0,1,0],[0,0,-1]],"translation":[0,0,6]},`
  + `{"rotation":[[-1,0,0],[0,-1,0],[0,0,-1]]}]}`

// The square of this d glide is (0,1/2,1/2), and there's no centering to allow that.
pub const stray_glide = `{"name":"glide","generators":[`
  + `{"rotation":[[1,0,0],[0,1,0],[0,0,1]]},`
  + `{"rotation":[[-1,0,0],[0,1,0],[0,0,1]],"translation":[3,3,3]}]}`

pub fn status_of(member: TestClient, id: Str) -> Text { member.get("/sets/{id}").text_at("status") }

// Posts a set, waits for its answer, and returns its id.
pub fn post_and_wait(member: TestClient, body: Str) -> Text {
  id = member.post("/sets", body).text_at("id")
  expect becomes_true(1s, () => status_of(member, id) != "queued")
  id
}

pub fn set_form(generators: Str, centering: Str) -> Text {
  "name=a&generators={generators.percent_encode()}&centering={centering.percent_encode()}"
}

// Posts the form with these lines, and returns the set's JSON once it has its answer.
pub fn paste(member: TestClient, generators: [Str], centering: Str = "") -> Reply {
  reply = member.post("/app/sets", set_form(generators.join("\r\n"), centering), :form)
  expect reply.status() == 303
  id = reply.header("location").trim_prefix("/app/sets/")
  expect becomes_true(1s, () => status_of(member, id) != "queued")
  member.get("/sets/{id}")
}

// Pastes triplets that have spaces between them, and returns the set's id.
pub fn post_triplets(member: TestClient, generators: Str, centering: Str = "") -> Text {
  paste(member, generators.words().list(), centering.replace(" ", "\n")).text_at("id")
}

pub fn atoms_body(text: Str) -> Text { json.object().put("atoms", text).finish() }

pub fn copy_body(name: Str, origin: Str) -> Text {
  json.object().put("name", name).put("origin", origin).finish()
}
