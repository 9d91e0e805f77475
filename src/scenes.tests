// Helpers for the tests that run the real server on a simulated network, disk and clock.
import server/scenarios { TestClient, anonymous, as_user }
import ./main

pub fn with_server(scenario: fn()) { scenarios.run(main.main, scenario) }

pub fn sign_up(name: Str) -> TestClient {
  as_user(name).with_login(anonymous().post("/join", "name={name}&password={name}+password", :form))
}

pub fn log_in(name: Str) -> TestClient {
  as_user(name)
    .with_login(anonymous().post("/login", "name={name}&password={name}+password", :form))
}

pub const c2_over_c = `{"name":"C2/c","centering":[[6,6,0]],"generators":[`
  + `{"rotation":[[-1,0,0],[0,1,0],[0,0,-1]],"translation":[0,0,6]},`
  + `{"rotation":[[-1,0,0],[0,-1,0],[0,0,-1]]}]}`
