import server/scenarios { anonymous, kill, start, stored_rows }
import ./scenes { c2_over_c, sign_up, with_server }

with scenarios

fn with_generators(generators: Str) -> Text { `{"name":"a","generators":[` + generators + "]}" }

test "a set is saved once for each idempotency key, and survives a crash" {
  with_server(() => {
    ann = sign_up("ann").with_header("idempotency-key", "k")
    id = ann.post("/sets", c2_over_c).text_at("id")
    expect ann.post("/sets", c2_over_c).text_at("id") == id

    kill()
    start([])
    expect stored_rows("sets").size == 1
    expect ann.get("/sets/{id}").text_at("name") == "C2/c"
  })
}

test "translations are stored reduced" {
  with_server(() => {
    reply = sign_up("ann")
      .post("/sets", c2_over_c.replace("[0,0,6]", "[-1,12,30]").replace("[6,6,0]", "[-6,18,24]"))

    expect reply.json_at("generators.0.translation") == "[11,0,6]"
    expect reply.json_at("centering") == "[[6,6,0]]"
  })
}

test "what isn't a generator is refused" {
  with_server(() => {
    ann = sign_up("ann")
    for generator in [
      `{"rotation":[[1,1,0],[0,1,0],[0,0,1]]}`,
      `{"rotation":[[0,0,0],[0,0,0],[0,0,0]]}`,
      `{"rotation":[[1,101,0],[0,-1,0],[0,0,1]]}`,
      `{"rotation":[[1,0],[0,1]]}`,
      `{"rotation":[[1,0,0],[0,1,0],[0,0,1]],"translation":[0.5,0,0]}`,
    ] {
      reply = ann.post("/sets", with_generators(generator))
      expect reply.status() == 400 and reply.text_at("field").starts_with("generators[0].")
    }

    expect anonymous().post("/sets", c2_over_c).status() == 401
    expect stored_rows("sets").is_empty()
  })
}

test "a set has at most 256 generators" {
  with_server(() => {
    ann = sign_up("ann")
    generator: Text = `{"rotation":[[1,0,0],[0,1,0],[0,0,1]]}`
    expect ann.post("/sets", with_generators(List.filled(256, generator).join(","))).status() == 202
    expect ann.post("/sets", with_generators(List.filled(257, generator).join(","))).status() == 400
  })
}
