import server/scenarios { anonymous, count_writes_containing, kill, start }
import ./scenes { enrolled, is_refusal, try_enroll, with_server }

with scenarios

test "only the administrator enrolls people" {
  with_server(() => {
    body = `{"name":"Eve","role":"supervisor"}`
    expect anonymous().post("/people", body).status() == 401
    expect anonymous().with_header("authorization", "Bearer a-guess").post("/people", body).status()
      == 401
    expect enrolled("Sue", "supervisor").post("/people", body).status() == 403
  })
}

test "a name is enrolled once, however it's typed, even after a crash" {
  with_server(() => {
    expect try_enroll("Sue Park", "supervisor").status() == 201
    kill()
    start([])
    expect is_refusal(try_enroll(" sue PARK", "supervisor"), 409, "name_taken")
  })
}

test "a person needs a name and a known role" {
  with_server(() => {
    for name in ["", " ", "...", "a".repeat(101)] {
      expect try_enroll(name, "operator").status() == 400
    }

    expect try_enroll("Ann", "admin").status() == 400
    expect try_enroll("李".repeat(100), "operator").status() == 201
  })
}

test "a token is never written to disk" {
  with_server(() => {
    token = try_enroll("Ann Lee", "technician").text_at("token")
    expect count_writes_containing("Ann Lee") > 0 and count_writes_containing(token) == 0
  })
}
