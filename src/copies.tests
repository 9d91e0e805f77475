// Tests of `POST /sets/:id/copy`.
import json
import tasks
import server/scenarios {
  Reply, TestClient, anonymous, becomes_true, kill, start, stored_rows, wait,
}
import ./sample_texts { bad_origins, spinel_in_origin_1 }
import ./samples { set_of, spinel_group, two_faces }
import ./scenes {
  atoms_body, c2_over_c, copy_body, is_refused, lab_code_of, post_and_wait, post_triplets, sign_up,
  status_of, stray_glide, with_server,
}

with scenarios

fn send(member: TestClient, id: Str, origin: Str, name: Str = "a copy") -> Reply {
  member.post("/sets/{id}/copy", copy_body(name, origin))
}

// Returns the copy's id, once it has closed.
fn copy_and_wait(member: TestClient, id: Str, origin: Str) -> Text {
  reply = send(member, id, origin)
  expect reply.status() == 202 and reply.text_at("id") != id
  expect becomes_true(1s, () => status_of(member, reply.text_at("id")) == "closed")
  reply.text_at("id")
}

fn has_set(member: TestClient, id: Str, generators: Str, centering: Str = "") -> Bool {
  (stored, expected) = (member.get("/sets/{id}"), set_of(generators, centering))
  stored.json_at("generators") == json.encode(expected.generators)
    and stored.json_at("centering") == json.encode(expected.centering)
}

fn relation(member: TestClient, left: Str, right: Str) -> Text {
  member.get("/compare?left={left}&right={right}").text_at("relation")
}

fn spinel_counts(member: TestClient, id: Str) -> List<Text> {
  reply = member.post("/sets/{id}/check", atoms_body(spinel_in_origin_1))
  List.filled_by(reply.int_at("contents.size"), at => {
    "{reply.text_at("contents.{at}.element")} {reply.text_at("contents.{at}.count")}"
  })
}

test "spinel's atoms count the right way round against Fd-3m's copy in their own origin" {
  with_server(() => {
    ann = sign_up("ann")
    original = post_triplets(ann, spinel_group, two_faces)
    copied = copy_and_wait(ann, original, "-1/8,-1/8,-1/8")
    generators = "-y+1/4,x+1/4,z+1/4 x,-y+1/2,-z+1/2 z,x,y -x+1/4,-y+1/4,-z+1/4"
    expect has_set(ann, copied, generators, two_faces)

    set = ann.get("/sets/{copied}")
    expect set.text_at("name") == "a copy"
    expect set.int_at("group.order") == 192 and set.int_at("group.orbits.size") == 9
    expect spinel_counts(ann, copied) == ["Mg 8", "Al 16", "O 32"]
    expect spinel_counts(ann, original) == ["Mg 16", "Al 8", "O 32"]
    expect relation(ann, original, copied) == "neither"
  })
}

test "a copy is copied back, and deleting any of the three leaves the others as they were" {
  with_server(() => {
    ann = sign_up("ann")
    original = post_triplets(ann, spinel_group, two_faces)
    as_posted = ann.get("/sets/{original}").body
    copied = copy_and_wait(ann, original, "-1/8,-1/8,-1/8")
    back = copy_and_wait(ann, copied, "1/8,1/8,1/8")
    expect has_set(ann, back, spinel_group, two_faces)
    expect relation(ann, back, original) == "same"
    expect ann.get("/sets/{original}").body == as_posted

    var kept: List<Text> = [original, copied, back]
    deleted = kept.remove(each(0..3))
    before = kept.map(id => (ann.get("/sets/{id}").body, spinel_counts(ann, id)))
    expect ann.delete("/sets/{deleted}").status() == 204
    kill()
    start([])
    expect kept.map(id => (ann.get("/sets/{id}").body, spinel_counts(ann, id))) == before
  })
}

test "an origin may be written in any terms, and whole cells make no difference" {
  with_server(() => {
    ann = sign_up("ann")
    generators = "-x,y+1/2,-z+1/2 -x,-y,-z"
    id = post_triplets(ann, generators)
    for origin in ["1/4,0,1/3", "2/8,+0,-1000/600"] {
      expect has_set(ann, copy_and_wait(ann, id, origin), "-x+1/2,y+1/2,-z+5/6 -x+1/2,-y,-z+1/3")
    }

    for origin in ["0,0,0", "1,-2,3"] {
      expect has_set(ann, copy_and_wait(ann, id, origin), generators)
    }
  })
}

test "an origin needn't be in twelfths, so long as the copy's translations are" {
  with_server(() => {
    ann = sign_up("ann")
    threefold = post_triplets(ann, "-y,x-y,z")
    expect has_set(ann, copy_and_wait(ann, threefold, "1/12,0,0"), "-y+11/12,x-y+1/12,z")

    twofold = post_triplets(ann, "-x,y,-z", "1/2,1/2,0")
    expect has_set(ann, copy_and_wait(ann, twofold, " 0, 1/5, 0 "), "-x,y,-z", "1/2,1/2,0")
    refused = send(ann, twofold, "1/5,0,0")
    expect is_refused(refused, 400, "bad_origin")
    expect refused.text_at("message")
      .contains("generator 1 has a translation that isn't in twelfths")
  })
}

test "an origin can't have some of the numbers that a generator can" {
  with_server(() => {
    ann = sign_up("ann")
    id = post_triplets(ann, "-x,-y,-z")
    for origin in ["1002/4,0,0", "0,0,- 1/4", "0,0,0.5"] {
      expect is_refused(send(ann, id, origin), 400, "bad_origin")
    }
  })
}

test "a bad origin or name is refused, and nothing is stored" {
  with_server(() => {
    ann = sign_up("ann")
    id = post_and_wait(ann, c2_over_c)
    before = ann.get("/sets").body
    for origin in bad_origins {
      reply = send(ann, id, origin)
      expect is_refused(reply, 400, "bad_origin") and reply.text_at("message").contains("origin")
    }

    for rest in ["", `,"origin":null`, `,"origin":0`, `,"origin":[0,0,0]`] {
      expect is_refused(ann.post("/sets/{id}/copy", `{"name":"a"` + rest + "}"), 400, "bad_origin")
    }

    for name in [Text(" "), "", "a\tb", "é".repeat(201)] {
      reply = send(ann, id, "0,0,0", name)
      posted = ann.post("/sets", c2_over_c.replace(`"C2/c"`, json.quote(name)))
      expect reply.status() == 400 and reply.body == posted.body
    }

    expect ann.post("/sets/{id}/copy", `{"origin":"0,0,0"}`).status() == 400
    expect ann.get("/sets").body == before
  })
}

test "only its owner can copy a set, and only if it's closed" {
  with_server(() => {
    ann = sign_up("ann")
    bo = sign_up("bo", lab_code_of(ann))
    (id, rejected) = (post_and_wait(ann, c2_over_c), post_and_wait(ann, stray_glide))
    for origin in ["0,0,0", "1/4,0"] {
      expect send(bo, id, origin).status() == 404 and send(bo, rejected, origin).status() == 404
      expect send(anonymous(), id, origin).status() == 401
      expect is_refused(send(ann, rejected, origin), 409, "not_closed")
    }

    expect stored_rows("sets").size == 2
  })
}

test "of two copies that are sent at once for a member's last place, one gets 409" {
  set_time_limit(120s)
  with_server(() => {
    ann = sign_up("ann")
    id = post_triplets(ann, "x,y,z")
    for _ in 1..999 { expect send(ann, id, "0,0,0").status() == 202 }

    replies = tasks.map_index(2, _ => send(ann, id, "0,0,0"))
    expect replies.map(reply => reply.status()).sorted() == [202, 409]
    expect replies.any(reply => reply.body == ann.post("/sets", c2_over_c).body)
    expect stored_rows("sets").size == 1_000
  })
}

test "like requests with one idempotency key give one copy, even once the original has gone" {
  with_server(() => {
    ann = sign_up("ann")
    (id, keyed) = (post_and_wait(ann, c2_over_c), ann.with_header("idempotency-key", "k"))
    first = send(keyed, id, "1/4,0,0")
    expect first.status() == 202 and send(keyed, id, "1/4,0,0").body == first.body
    expect is_refused(send(keyed, id, "0,0,1/4"), 409, "key_reused")
    expect stored_rows("sets").size == 2

    _ = ann.delete("/sets/{id}")
    kill()
    start([])
    expect send(keyed, id, "1/4,0,0").body == first.body and stored_rows("sets").size == 1
  })
}

// `simulate` tries many orders of the two requests and the worker.
test "a set that's deleted as it's copied leaves a copy that closes, or else nothing" {
  with_server(() => {
    ann = sign_up("ann")
    id = post_and_wait(ann, c2_over_c)
    replies = simulate(only: [], () => {
      tasks.map_index(2, at => if at == 0 {
        send(ann, id, "1/4,0,0")
      } else {
        ann.delete("/sets/{id}")
      })
    })

    wait(1s)
    left = ann.get("/sets")
    expect replies[1].status() == 204
    if replies[0].status() == 202 {
      expect left.int_at("sets.size") == 1 and left.int_at("sets.0.order") == 8
    } else {
      expect replies[0].status() == 404 and left.int_at("sets.size") == 0
    }
  })
}
