import server/scenarios { anonymous, wait }
import ./scenes {
  add_stopped_turbine, add_turbine, admin, enrolled, hung, try_approve, try_hang, is_refusal,
  try_restart, try_stop, with_server,
}

with scenarios

test "the administrator registers a turbine once, and everyone who is signed in sees it" {
  with_server(() => {
    olga = enrolled("Olga", "operator")
    body = `{"id":"t1","sources":["electrical","hydraulic"]}`
    expect olga.post("/turbines", body).status() == 403
    expect admin().post("/turbines", body).status() == 201
    expect is_refusal(admin().post("/turbines", body), 409, "turbine_exists")

    expect olga.get("/turbines/t1").json_at("sources") == `["electrical","hydraulic"]`
    expect olga.get("/turbines").text_at("items.0.status") == "running"
    expect olga.get("/turbines/t2").status() == 404
    expect anonymous().get("/turbines/t1").status() == 401
  })
}

test "a new turbine has its sources as they were given, no restarts and a `set_by` of null" {
  with_server(() => {
    reply = admin().post("/turbines", `{"id":"t7","sources":["rotor","electrical"]}`)
    expect reply.status() == 201 and reply.json_at("sources") == `["rotor","electrical"]`
    expect reply.text_at("status") == "running" and reply.int_at("restarts") == 0
    expect reply.json_at("set_by") == "null"
  })
}

test "turbines are listed 50 to a page, in the order of their ids as text" {
  with_server(() => {
    for n in reverse 1..=51 { add_turbine("t{n}") }
    ann = enrolled("Ann", "technician")
    first = ann.get("/turbines")
    ids = List.filled_by(first.int_at("items.size"), at => first.text_at("items.{at}.id"))
    expect ids.size == 50 and ids[..3] == ["t1", "t10", "t11"] and ids[47..] == ["t6", "t7", "t8"]

    last = ann.get("/turbines?from={first.text_at("next")}")
    expect last.int_at("items.size") == 1 and last.text_at("items.0.id") == "t9"
    expect last.json_at("next") == "null"
  })
}

test "a turbine has one spelling, and so does each of its sources" {
  with_server(() => {
    bad = [
      `{"id":"T1","sources":["a"]}`,
      `{"id":"t1 ","sources":["a"]}`,
      `{"id":"","sources":["a"]}`,
      `{"id":"t1","sources":[]}`,
      `{"id":"t1","sources":["a","a"]}`,
      `{"id":"t1","sources":["A"]}`,
    ]

    for body in bad { expect admin().post("/turbines", body).status() == 400 }
  })
}

test "a source can be added later, up to 50 in all" {
  with_server(() => {
    add_turbine("t1")
    path = "/turbines/t1/sources"
    expect is_refusal(admin().post(path, `{"source":"electrical"}`), 409, "source_exists")
    for n in 3..=50 {
      expect admin().post(path, "\{\"source\":\"s{n}\"}").int_at("sources.size") == n
    }

    expect is_refusal(admin().post(path, `{"source":"yaw"}`), 409, "too_many_sources")
  })
}

test "a new source is listed last and takes locks, and the stop, locks and approvals stay" {
  with_server(() => {
    ann = enrolled("Ann", "technician")
    add_stopped_turbine("t7", ann)
    expect try_approve(enrolled("Sue", "supervisor"), hung(ann, "t7", "electrical")).status() == 202

    added = admin().post("/turbines/t7/sources", `{"source":"yaw"}`)
    expect added.status() == 201 and added.json_at("sources") == `["electrical","hydraulic","yaw"]`
    expect added.text_at("status") == "stopped" and added.text_at("set_by.name") == "Ann"

    expect try_hang(enrolled("Bo", "technician"), "t7", "yaw").status() == 201
    refused = try_restart(enrolled("Olga", "operator"), "t7")
    expect is_refusal(refused, 409, "locks_remain")
    expect refused.text_at("message") == "Still locked out by Ann, Bo."
    expect refused.text_at("locks.0.pending_override.approval.supervisor.name") == "Sue"
  })
}

test "an unknown turbine takes no source, and has no history" {
  with_server(() => {
    expect admin().post("/turbines/t99/sources", `{"source":"yaw"}`).status() == 404
    expect admin().get("/turbines/t99/history").status() == 404
  })
}

test "anyone on the crew reports a stop, and a second report changes nothing" {
  with_server(() => {
    add_turbine("t1")
    expect is_refusal(try_stop(admin(), "t1", restarts: 0), 403, "wrong_role")
    ann = enrolled("Ann", each("technician", "supervisor", "operator"))
    first = try_stop(ann, "t1", restarts: 0)
    expect first.text_at("status") == "stopped" and first.text_at("set_by.name") == "Ann"

    wait(1s)
    expect try_stop(enrolled("Bo", "technician"), "t1", restarts: 0).body == first.body
  })
}

test "a stop needs the turbine's number of restarts, which is checked after everything else" {
  with_server(() => {
    add_turbine("t1")
    ann = enrolled("Ann", "technician")
    before = ann.get("/turbines/t1")
    expect before.int_at("restarts") == 0

    bodies: List<Text> = ["", "\{}"]
    for body in bodies + ["-1", `"0"`, "0.5", "null", "[0]"].map(n => "\{\"restarts\":{n}}") {
      for by in [ann, admin()] { expect by.post("/turbines/t1/stop", body).status() == 400 }
    }

    for restarts in [0, 1] {
      expect is_refusal(try_stop(admin(), "t9", restarts), 403, "wrong_role")
      expect try_stop(ann, "t9", restarts).status() == 404
    }

    for restarts in [1, Int.max_value()] {
      expect is_refusal(try_stop(ann, "t1", restarts), 409, "out_of_date")
    }

    expect ann.get("/turbines/t1").body == before.body
  })
}

test "the administrator's retry under an idempotency key is answered from the board as it is now" {
  with_server(() => {
    retrying = admin().with_header("idempotency-key", "the-same-key")
    body = `{"id":"t1","sources":["electrical"]}`
    expect retrying.post("/turbines", body).status() == 201
    expect is_refusal(retrying.post("/turbines", body), 409, "turbine_exists")
  })
}

test "an administrator who retries isn't told that a running turbine is stopped" {
  with_server(() => {
    olga = enrolled("Olga", "operator")
    add_stopped_turbine("t1", olga)
    retrying = admin().with_header("idempotency-key", "the-same-key")
    (path, body) = ("/turbines/t1/sources", `{"source":"yaw"}`)
    expect retrying.post(path, body).text_at("status") == "stopped"

    expect try_restart(olga, "t1").status() == 200
    expect is_refusal(retrying.post(path, body), 409, "source_exists")
  })
}
