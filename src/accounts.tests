import tasks
import server/scenarios {
  anonymous, checkpoint, count_writes_containing, served_routes, start, stored_rows, wait,
}
import ./scenes { is_refused, lab_code_of, post_fields, sign_up, with_server }

with scenarios

test "a member starts a lab, or joins one by its code" {
  with_server(() => {
    code = lab_code_of(sign_up("ann"))
    expect lab_code_of(sign_up("bo", code)) == code
    expect lab_code_of(sign_up("cy")) != code
  })
}

test "a wrong code makes no account" {
  with_server(() => {
    refused = scenes.join("ann", each("", "nope", "a".repeat(40_000)))
    expect is_refused(refused, 400, "unknown_lab")
    expect scenes.join("ann").status() == 201
  })
}

test "a lab lasts until its last member leaves" {
  with_server(() => {
    ann = sign_up("ann")
    code = lab_code_of(ann)
    bo = sign_up("bo", code)
    expect ann.delete("/me").status() == 204
    wait(5s)
    cy = sign_up("cy", code)
    for member in [bo, cy] { expect member.delete("/me").status() == 204 }
    wait(5s)
    expect scenes.join("di", code).status() == 400
  })
}

test "a join that races a lab's last member leaving gets that lab, or no account" {
  with_server(() => {
    ann = sign_up("ann")
    code = lab_code_of(ann)
    replies = simulate(only: [], () => tasks.map_index(4, at => {
      if at == 0 { ann.delete("/me") } else { scenes.join("bo{at}", code) }
    }))

    expect replies[0].status() == 204
    for at in 1..4 {
      if replies[at].status() == 201 {
        expect lab_code_of(anonymous().with_login(replies[at])) == code
      } else {
        expect replies[at].text_at("error") == "unknown_lab" and log_in_status("bo{at}") == 401
      }
    }
  })
}

const secret = "quartz-1912"

fn log_in_status(name: Str) -> Int {
  anonymous().post("/login", "name={name}&password={name}+password", :form).status()
}

test "while INVITE is set, starting a lab needs it" {
  with_server(() => {
    start(["INVITE={secret}"])
    for invite in [none, some("quartz-191")] {
      refused = scenes.join("ann", invite: invite)
      expect is_refused(refused, 403, "invite_needed")
      expect scenes.join("ann", invite: invite, by_form: true).status() == 403
    }

    expect log_in_status("ann") == 401
    expect scenes.join("ann", invite: secret).status() == 201
  })
}

test "a lab's code needs no invite, and members outlast a change of INVITE" {
  with_server(() => {
    start(["INVITE={secret}"])
    code = lab_code_of(anonymous().with_login(scenes.join("ann", invite: secret)))
    joined = scenes.join("bo", code, invite: "wrong")
    expect joined.status() == 201 and lab_code_of(anonymous().with_login(joined)) == code
    refused = scenes.join("cy", "zz", invite: secret)
    expect is_refused(refused, 400, "unknown_lab")

    start(["INVITE=other"])
    expect log_in_status("ann") == 200 and log_in_status("bo") == 200
    expect lab_code_of(anonymous().with_login(joined)) == code
    expect scenes.join("cy", invite: secret).status() == 403

    start(["INVITE="])
    expect scenes.join("cy").status() == 201
  })
}

test "a code or an invite that's null is as if it were left out" {
  with_server(() => {
    body = `{"name":"ann","password":"ann password","lab_code":null,"invite":null}`
    start(["INVITE={secret}"])
    expect is_refused(anonymous().post("/join", body), 403, "invite_needed")
    start(["INVITE="])
    expect anonymous().post("/join", body).status() == 201
  })
}

test "a made-up lab code is refused as that, even with a member's name" {
  with_server(() => {
    start(["INVITE={secret}"])
    code = lab_code_of(sign_up("ann", invite: secret))
    invite: Str? = each(none, "wrong", secret)
    for name in ["ann", "nobody"] {
      refused = scenes.join(name, "zz", invite: invite)
      expect is_refused(refused, 400, "unknown_lab")
      page = scenes.join(name, "zz", invite: invite, by_form: true)
      expect page.status() == 400 and page.contains("No lab has that code.")
    }

    taken = scenes.join("ann", code, invite: invite)
    expect is_refused(taken, 409, "taken")
  })
}

test "the Join form has a field for the invite only while there is one" {
  with_server(() => {
    expect not anonymous().get("/").contains("invite")
    start(["INVITE={secret}"])
    expect anonymous().get("/").contains(`<input name="invite"`)
    start(["INVITE="])
    expect not anonymous().get("/").contains("invite")
  })
}

test "the form ignores blanks around the invite, and the JSON route doesn't" {
  with_server(() => {
    padded = " \t{secret}\u{a0} "
    (setting, sent) = each((secret, padded[..]), (padded[..], secret))
    start(["INVITE={setting}"])
    expect scenes.join("ann", invite: sent).status() == 403
    expect scenes.join("ann", invite: sent, by_form: true).status() == 303
    expect scenes.join("bo", invite: setting).status() == 201
  })
}

test "the form ignores blanks around a lab's code, and the JSON route doesn't" {
  with_server(() => {
    code = lab_code_of(sign_up("ann"))
    refused = scenes.join("bo", " {code} ")
    expect is_refused(refused, 400, "unknown_lab")
    expect scenes.join("bo", " {code} ", by_form: true).status() == 303
    expect lab_code_of(scenes.log_in("bo")) == code
  })
}

// This finds each route by itself, so it covers a way to join that's added later.
test "no route gives a stranger an account or the secret" {
  with_server(() => {
    since = checkpoint()
    start(["INVITE={secret}"])
    invite: Str? = each(none, "", " ", "quartz", "quartz-1913", "QUARTZ-1912", "{secret}0")
    code: Str? = each(none, "", " ", "zz")
    fields: [(Str, Str?)] = [
      ("name", "eve"),
      ("password", "eve password"),
      ("invite", invite),
      ("lab_code", code),
    ]

    for (method, path) in served_routes() {
      for as_form in [false, true] {
        reply = if method == "GET" {
          anonymous().get(path)
        } else {
          post_fields(path, fields, as_form)
        }

        expect not reply.contains(secret)
      }
    }

    expect log_in_status("eve") == 401 and stored_rows("labs.by_member").is_empty()
    expect since.places_reached(secret).is_empty()
  })
}

// This finds each route by itself too. Ann is a member, and nobody is named Bob.
test "no route tells a stranger whether a name is a member's" {
  with_server(() => {
    start(["INVITE={secret}"])
    real_code = lab_code_of(sign_up("ann", invite: secret))
    invite: Str? = each(none, "", "quartz")
    code: Str? = each(none, "", " ", "zz", real_code[..31], "{real_code}0")
    password = each("a good password", "weak")
    for (method, path) in served_routes() {
      if method == "GET" { continue }
      for as_form in [false, true] {
        [member, other] = ["ann", "bob"].map(name => {
          fields: [(Str, Str?)] = [
            ("name", name),
            ("password", password),
            ("invite", invite),
            ("lab_code", code),
          ]
          post_fields(path, fields, as_form)
        }) else panic("there are two names")

        expect member.status() == other.status() and member.body == other.body
      }
    }
  })
}

test "a join is let in by a lab's code, or without one by the invite, if there is one" {
  with_server(() => {
    ann_code = lab_code_of(sign_up("ann"))
    is_set = each(true, false)
    if is_set { start(["INVITE={secret}"]) }

    since = checkpoint()
    (by_form, joined) = each((false, 201), (true, 303))
    invite: Str? = each(none, "", "wrong", secret)
    code: Str? = each(none, "zz", ann_code)
    name = each("bo", "ann")
    reply = scenes.join(name, code, invite, by_form)

    is_stranger = is_set and code is none and invite != secret
    expected = if is_stranger {
      403
    } else if code == "zz" {
      400
    } else if name == "ann" {
      409
    } else {
      joined
    }

    expect reply.status() == expected
    expect stored_rows("labs.by_member").size == if expected == joined { 2 } else { 1 }
    expect not reply.contains(secret) and since.places_reached(secret).is_empty()
    expect count_writes_containing(secret) == 0
  })
}
