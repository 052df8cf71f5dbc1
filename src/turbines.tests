import server/scenarios { anonymous, wait }
import ./scenes {
  add_stopped_turbine, add_turbine, admin, enrolled, is_refusal, try_restart, with_server,
}

with scenarios

test "the administrator registers a turbine once, and everyone who is signed in sees it" {
  with_server(() => {
    olga = enrolled("Olga", "operator")
    body = `{"id":"t1","sources":["electrical","hydraulic"]}`
    expect olga.post("/turbines", body).status() == 403
    expect admin().post("/turbines", body).status() == 201
    expect is_refusal(admin().post("/turbines", body), 409, "turbine_exists")

    expect olga.get("/turbines/t1").json_at("sources") == `["electrical","hydraulic"]`
    expect olga.get("/turbines").text_at("items.0.status") == "running"
    expect olga.get("/turbines/t2").status() == 404
    expect anonymous().get("/turbines/t1").status() == 401
  })
}

test "a turbine has one spelling, and so does each of its sources" {
  with_server(() => {
    bad = [
      `{"id":"T1","sources":["a"]}`,
      `{"id":"t1 ","sources":["a"]}`,
      `{"id":"","sources":["a"]}`,
      `{"id":"t1","sources":[]}`,
      `{"id":"t1","sources":["a","a"]}`,
      `{"id":"t1","sources":["A"]}`,
    ]

    for body in bad { expect admin().post("/turbines", body).status() == 400 }
  })
}

test "a source can be added later, up to 50 in all" {
  with_server(() => {
    add_turbine("t1")
    path = "/turbines/t1/sources"
    expect is_refusal(admin().post(path, `{"source":"electrical"}`), 409, "source_exists")
    for n in 3..=50 {
      expect admin().post(path, "\{\"source\":\"s{n}\"}").int_at("sources.size") == n
    }

    expect is_refusal(admin().post(path, `{"source":"yaw"}`), 409, "too_many_sources")
  })
}

test "anyone on the crew reports a stop, and a second report changes nothing" {
  with_server(() => {
    add_turbine("t1")
    expect is_refusal(admin().post("/turbines/t1/stop", ""), 403, "wrong_role")
    first =
      enrolled("Ann", each("technician", "supervisor", "operator")).post("/turbines/t1/stop", "")
    expect first.text_at("status") == "stopped" and first.text_at("set_by.name") == "Ann"

    wait(1s)
    expect enrolled("Bo", "technician").post("/turbines/t1/stop", "").body == first.body
  })
}

test "the administrator's retry under an idempotency key is answered from the board as it is now" {
  with_server(() => {
    retrying = admin().with_header("idempotency-key", "the-same-key")
    body = `{"id":"t1","sources":["electrical"]}`
    expect retrying.post("/turbines", body).status() == 201
    expect is_refusal(retrying.post("/turbines", body), 409, "turbine_exists")
  })
}

test "an administrator who retries isn't told that a running turbine is stopped" {
  with_server(() => {
    olga = enrolled("Olga", "operator")
    add_stopped_turbine("t1", olga)
    retrying = admin().with_header("idempotency-key", "the-same-key")
    (path, body) = ("/turbines/t1/sources", `{"source":"yaw"}`)
    expect retrying.post(path, body).text_at("status") == "stopped"

    expect try_restart(olga, "t1").status() == 200
    expect is_refusal(retrying.post(path, body), 409, "source_exists")
  })
}
