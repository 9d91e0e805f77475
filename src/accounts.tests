import server/scenarios { TestClient, wait }
import ./scenes { sign_up, with_server }

with scenarios

fn lab_code(member: TestClient) -> Text { member.get("/lab").text_at("code") }

test "a member starts a lab, or joins one by its code" {
  with_server(() => {
    code = lab_code(sign_up("ann"))
    expect lab_code(sign_up("bo", code)) == code
    expect lab_code(sign_up("cy")) != code
  })
}

test "a wrong code makes no account" {
  with_server(() => {
    refused = scenes.join("ann", each("", "nope", "a".repeat(40_000)))
    expect refused.status() == 400 and refused.text_at("error") == "unknown_lab"
    expect scenes.join("ann").status() == 201
  })
}

test "a lab lasts until its last member leaves" {
  with_server(() => {
    ann = sign_up("ann")
    code = lab_code(ann)
    bo = sign_up("bo", code)
    expect ann.delete("/me").status() == 204
    wait(5s)
    cy = sign_up("cy", code)
    for member in [bo, cy] { expect member.delete("/me").status() == 204 }
    wait(5s)
    expect scenes.join("di", code).status() == 400
  })
}
