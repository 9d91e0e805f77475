import tasks
import server/scenarios { anonymous, kill, set_disk_fault, start, stored_rows, wait }
import ./scenes {
  c2_over_c, is_refused, lab_code_of, post_and_wait, sign_up, stray_glide, with_server,
}

with scenarios

fn with_generators(generators: Str) -> Text { `{"name":"a","generators":[` + generators + "]}" }

test "a set is saved once for each idempotency key, and survives a crash" {
  with_server(() => {
    ann = sign_up("ann").with_header("idempotency-key", "k")
    id = ann.post("/sets", c2_over_c).text_at("id")
    expect ann.post("/sets", c2_over_c).text_at("id") == id

    kill()
    start([])
    expect stored_rows("sets").size == 1
    expect ann.get("/sets/{id}").text_at("name") == "C2/c"
  })
}

test "translations are stored reduced" {
  with_server(() => {
    reply = sign_up("ann")
      .post("/sets", c2_over_c.replace("[0,0,6]", "[-1,12,30]").replace("[6,6,0]", "[-6,18,24]"))

    expect reply.json_at("generators.0.translation") == "[11,0,6]"
    expect reply.json_at("centering") == "[[6,6,0]]"
  })
}

test "what isn't a generator is refused" {
  with_server(() => {
    ann = sign_up("ann")
    for generator in [
      `{"rotation":[[1,1,0],[0,1,0],[0,0,1]]}`,
      `{"rotation":[[0,0,0],[0,0,0],[0,0,0]]}`,
      `{"rotation":[[1,101,0],[0,-1,0],[0,0,1]]}`,
      `{"rotation":[[1,0],[0,1]]}`,
      `{"rotation":[[1,0,0],[0,1,0],[0,0,1]],"translation":[0.5,0,0]}`,
    ] {
      reply = ann.post("/sets", with_generators(generator))
      expect reply.status() == 400 and reply.text_at("field").starts_with("generators[0].")
    }

    expect anonymous().post("/sets", c2_over_c).status() == 401
    expect stored_rows("sets").is_empty()
  })
}

test "a set has at most 256 generators" {
  with_server(() => {
    ann = sign_up("ann")
    generator: Text = `{"rotation":[[1,0,0],[0,1,0],[0,0,1]]}`
    expect ann.post("/sets", with_generators(List.filled(256, generator).join(","))).status() == 202
    expect ann.post("/sets", with_generators(List.filled(257, generator).join(","))).status() == 400
  })
}

test "a member's sets are listed in pages, newest first" {
  with_server(() => {
    ann = sign_up("ann")
    for body in [c2_over_c, stray_glide] { _ = post_and_wait(ann, body) }

    first = ann.get("/sets?limit=1")
    expect first.int_at("sets.size") == 1 and first.text_at("sets.0.status") == "rejected"
    second = ann.get("/sets?limit=1&from={first.text_at("next")}")
    expect second.text_at("sets.0.name") == "C2/c" and second.int_at("sets.0.order") == 8
    expect second.json_at("next") == "null"
  })
}

test "a lab mate can't see or delete a member's set" {
  with_server(() => {
    ann = sign_up("ann")
    bo = sign_up("bo", lab_code_of(ann))
    id = post_and_wait(ann, c2_over_c)
    expect bo.get("/sets").int_at("sets.size") == 0
    expect bo.get("/sets/{id}").status() == 404 and bo.delete("/sets/{id}").status() == 404
    expect bo.get("/sets/{id}/orbits.csv").status() == 404
  })
}

// `simulate` tries many orders of the two requests and the worker.
test "of two requests that delete a queued set, one succeeds, and its job doesn't bring it back" {
  with_server(() => {
    ann = sign_up("ann")
    statuses = simulate(only: [], () => {
      id = ann.post("/sets", c2_over_c).text_at("id")
      tasks.map_index(2, _ => ann.delete("/sets/{id}").status())
    })

    wait(1s)
    expect statuses.sorted() == [204, 404] and stored_rows("sets").is_empty()
  })
}

test "a group's orbit table is downloaded as CSV, and a rejected set has none" {
  with_server(() => {
    ann = sign_up("ann")
    file = ann.get("/sets/{post_and_wait(ann, c2_over_c)}/orbits.csv")
    expect file.header("content-disposition").starts_with("attachment")

    lines = file.body.lines()
    expect lines.size == 7
    expect lines[0] == "multiplicity,site_symmetry,site_order,representative,coordinates,centering"
    expect lines[2] == `4,2,2,"0,y,1/4","0,y,1/4 0,-y,3/4","0,0,0 1/2,1/2,0"`

    refused = ann.get("/sets/{post_and_wait(ann, stray_glide)}/orbits.csv")
    expect is_refused(refused, 409, "not_closed")
  })
}

test "two stored groups are compared" {
  with_server(() => {
    ann = sign_up("ann")
    centered = post_and_wait(ann, c2_over_c)
    inversion = post_and_wait(ann, with_generators(`{"rotation":[[-1,0,0],[0,-1,0],[0,0,-1]]}`))

    found = ann.get("/compare?left={inversion}&right={centered}")
    expect found.text_at("relation") == "subgroup" and found.int_at("index") == 4
    expect found.json_at("left.extra_operations") == "[]"
    expect found.json_at("right.extra_operations") == `["-x,y,-z+1/2","x,-y,z+1/2"]`
    expect found.json_at("right.extra_centering") == `["1/2,1/2,0"]`

    rejected = post_and_wait(ann, stray_glide)
    expect ann.get("/compare?left={centered}&right={rejected}").status() == 409
    expect sign_up("bo").get("/compare?left={centered}&right={centered}").status() == 404
  })
}

test "a member is told when their own set is closed or rejected" {
  with_server(() => {
    (ann, bo) = (sign_up("ann"), sign_up("bo"))
    (for_ann, for_bo) = (ann.stream("/events"), bo.stream("/events"))
    for stream in [for_ann, for_bo] { expect stream.read_for(1s).size == 1 }

    set_disk_fault(:slow(3s))
    id = ann.post("/sets", each(c2_over_c, stray_glide)).text_at("id")
    expect for_ann.read_for(1s).size == 1 and scenes.status_of(ann, id) == "queued"
    expect for_ann.read_for(10s).size == 1 and scenes.status_of(ann, id) != "queued"
    expect for_bo.read_for(1s).is_empty()
  })
}

test "nothing is kept of a member who leaves" {
  with_server(() => {
    ann = sign_up("ann")
    _ = post_and_wait(ann, c2_over_c)
    expect ann.delete("/me").status() == 204
    wait(5s)
    expect stored_rows("sets").is_empty() and stored_rows("revisions").is_empty()
  })
}
