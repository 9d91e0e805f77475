// Tests of the whole server. The first three find each route by themselves.
import server/access_test { Customer }
import server/request_search
import server/scenarios { anonymous, day, wait }
import server/two_worlds
import ./scenes { atoms_body, c2_over_c, copy_body, log_in, post_and_wait, sign_up, with_server }

fn set_up_customer(name: Str) -> Customer {
  (owner, spare) = (sign_up(name, invite: "any"), log_in(name))
  id = post_and_wait(owner, c2_over_c.replace("C2/c", "{name}'s set"))
  _ = owner.post("/app/sets", "name={name}&generators=-x,-y,-z&centering=1/2,1/2,0", :form)
  for path in ["/compare", "/app/compare"] { _ = owner.get("{path}?left={id}&right={id}") }
  _ = owner.post("/sets/{id}/copy", copy_body("{name}'s copy", "1/4,0,0"))
  _ = owner.post("/app/sets/{id}/copy", "name={name}&origin=0,0,1/4", :form)
  for route in ["check", "cell.csv"] {
    _ = owner.post("/sets/{id}/{route}", atoms_body("{name} 0 0 0"))
  }

  for button in ["&download=true", ""] {
    _ = owner.post("/app/sets/{id}", "atoms={name}+0+0+0{button}", :form)
  }

  Customer { people: [owner], leavers: [(spare, spare.new_request("POST", "/logout", ""))] }
}

test "each route keeps members apart" with scenarios {
  set_time_limit(5m)

  // A lab's code is meant to work for whoever is given it.
  access_test.run(with_server, set_up_customer, [
    :shared_input("POST /app/join", "lab_code"),
    :shared_input("POST /join", "lab_code"),
  ])
}

// This fails if a generated request breaks a rule in state.stet, causes a panic or gets a 500.
test "no sequence of requests breaks a rule" (seed: request_search.Seed) with scenarios {
  // These aren't meant to save anything.
  checks: [Str] = ["POST /sets/:id/check", "POST /sets/:id/cell.csv", "POST /app/sets/:id"]
  request_search.run(with_server, seed, set_up_customer, except: checks)
}

// Ann posts her set in only one of two worlds, and the others have to be sent the same in both.
test "nobody else can tell that Ann has a set" with scenarios {
  two_worlds.run(with_server, worlds => {
    (ann, bo) = (set_up_customer("ann").people[0], set_up_customer("bo").people[0])
    _ = worlds.secretly(
      owner: ann,
      outsiders: [bo, anonymous()],
      () => ann.post("/sets", c2_over_c),
    )
  })
}

test "an old session needs the password to delete the account" with scenarios {
  with_server(() => {
    ann = sign_up("ann")
    wait(day)
    expect ann.delete("/me").status() == 403
    expect ann.call("DELETE", "/me", `{"password":"ann password"}`).status() == 204
  })
}

test "a set, its copy and a rejected set give the same bytes after a restart" with scenarios {
  with_server(() => {
    ann = sign_up("ann")
    closed = post_and_wait(ann, c2_over_c)
    copied = ann.post("/sets/{closed}/copy", copy_body("a copy", "1/4,0,0")).text_at("id")
    rejected = post_and_wait(ann, scenes.stray_glide)
    wait(1s)

    var paths: List<Text> = ["/sets", "/"]
    for id in [closed, copied, rejected] {
      paths += ["/sets/{id}", "/sets/{id}/orbits.csv", "/app/sets/{id}"]
    }

    before = paths.map(path => ann.get(path).body)
    scenarios.start([])
    expect paths.map(path => ann.get(path).body) == before
  })
}
