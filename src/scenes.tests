// Helpers for the tests that run the real server on a simulated network, disk and clock.
import json
import server/scenarios { Reply, TestClient, anonymous, as_user }
import ./main

pub fn with_server(scenario: fn()) { scenarios.run(main.main, scenario) }

pub fn join(name: Str, lab_code: Str? = none) -> Reply {
  body =
    json.object().put("name", name).put("password", "{name} password").put("lab_code", lab_code)
  anonymous().post("/join", body.finish())
}

pub fn sign_up(name: Str, lab_code: Str? = none) -> TestClient {
  as_user(name).with_login(join(name, lab_code))
}

pub fn log_in(name: Str) -> TestClient {
  as_user(name)
    .with_login(anonymous().post("/login", "name={name}&password={name}+password", :form))
}

pub const c2_over_c = `{"name":"C2/c","centering":[[6,6,0]],"generators":[`
  + `{"rotation":[[-1,0,0],[0,1,0],[0,0,-1]],"translation":[0,0,6]},`
  + `{"rotation":[[-1,0,0],[0,-1,0],[0,0,-1]]}]}`
