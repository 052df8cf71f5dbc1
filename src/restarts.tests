import tasks
import server/scenarios
import ./scenes {
  add_stopped_turbine, admin, enrolled, is_refusal, owners, revoke_token, try_hang, try_restart,
  with_server,
}

with scenarios

test "only an operator restarts a turbine, and only a stopped one" {
  with_server(() => {
    (ann, olga) = (enrolled("Ann", "technician"), enrolled("Olga", "operator"))
    add_stopped_turbine("t1", ann)
    for other in [ann, enrolled("Sue", "supervisor"), admin()] {
      expect is_refusal(try_restart(other, "t1"), 403, "wrong_role")
    }

    granted = try_restart(olga, "t1")
    expect granted.status() == 200 and granted.text_at("status") == "running"
    expect granted.text_at("set_by.name") == "Olga"
    expect is_refusal(try_restart(olga, "t1"), 409, "already_running")
    expect try_restart(olga, "t2").status() == 404
  })
}

test "a refusal names whose locks remain, on every source of that turbine and no other" {
  with_server(() => {
    (ann, bo) = (enrolled("Ann", "technician"), enrolled("Bo", "technician"))
    olga = enrolled("Olga", "operator")
    for id in ["t1", "t10", "t"] { add_stopped_turbine(id, ann) }
    _ = try_hang(ann, "t1", "electrical")
    _ = try_hang(bo, "t1", "hydraulic")
    _ = try_hang(ann, "t1", "hydraulic")
    _ = try_hang(bo, "t10", "electrical")

    refused = try_restart(olga, "t1")
    expect is_refusal(refused, 409, "locks_remain") and owners(refused) == ["Ann", "Bo", "Ann"]
    expect refused.text_at("message") == "Still locked out by Ann, Bo."
    expect refused.text_at("locks.1.source") == "hydraulic"
    expect olga.get("/turbines/t1").text_at("status") == "stopped"
    expect try_restart(olga, "t").status() == 200
  })
}

// With `only: []`, `simulate` tries many orders of the server's tasks, and no faults.
test "when a lock and a restart arrive together, exactly one succeeds" {
  with_server(() => {
    (ann, olga) = (enrolled("Ann", "technician"), enrolled("Olga", "operator"))
    add_stopped_turbine("t1", ann)
    (locked, restarted) = simulate(only: [], () => {
      tasks.all(() => try_hang(ann, "t1", "electrical"), () => try_restart(olga, "t1"))
    })

    (status, names) =
      (ann.get("/turbines/t1").text_at("status"), owners(ann.get("/turbines/t1/locks")))
    if locked.status() == 201 {
      expect is_refusal(restarted, 409, "locks_remain") and status == "stopped" and names == ["Ann"]
    } else {
      expect is_refusal(locked, 409, "turbine_running") and restarted.status() == 200
      expect status == "running" and names.is_empty()
    }
  })
}

test "an old grant isn't repeated to an operator who retries after a lock is hung" {
  with_server(() => {
    ann = enrolled("Ann", "technician")
    olga = enrolled("Olga", "operator").with_header("idempotency-key", "the-same-key")
    add_stopped_turbine("t1", ann)
    expect try_restart(olga, "t1").status() == 200

    expect ann.post("/turbines/t1/stop", "").status() == 200
    expect try_hang(ann, "t1", "electrical").status() == 201
    expect is_refusal(try_restart(olga, "t1"), 409, "locks_remain")
  })
}

test "a technician who retries a stop is told how the turbine is now" {
  with_server(() => {
    ann = enrolled("Ann", "technician").with_header("idempotency-key", "the-same-key")
    add_stopped_turbine("t1", ann)
    expect try_restart(enrolled("Olga", "operator"), "t1").status() == 200
    expect ann.post("/turbines/t1/stop", "").body == ann.get("/turbines/t1").body
  })
}

test "a refusal names an owner who was revoked, beside someone new with the same name" {
  with_server(() => {
    (first, olga) = (enrolled("Ann", "technician"), enrolled("Olga", "operator"))
    add_stopped_turbine("t1", olga)
    _ = try_hang(first, "t1", "electrical")
    revoke_token(first)
    _ = try_hang(enrolled("Ann", "technician"), "t1", "electrical")

    refused = try_restart(olga, "t1")
    expect refused.text_at("message") == "Still locked out by Ann, Ann."
    expect refused.text_at("locks.0.owner.id") != refused.text_at("locks.1.owner.id")
  })
}

test "after the next stop, the board still says who restarted a turbine, and when" {
  with_server(() => {
    (ann, olga) = (enrolled("Ann", "technician"), enrolled("Olga", "operator"))
    add_stopped_turbine("t1", ann)
    granted = try_restart(olga, "t1")
    expect ann.post("/turbines/t1/stop", "").status() == 200

    listed = ann.get("/turbines/t1/restarts")
    expect listed.status() == 200 and listed.int_at("items.size") == 1
    expect listed.int_at("items.0.number") == 1
    expect listed.json_at("items.0.by") == granted.json_at("set_by")
    expect listed.text_at("items.0.at") == granted.text_at("since")
  })
}
