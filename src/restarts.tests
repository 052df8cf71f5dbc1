import tasks
import server/scenarios { anonymous, kill, move_clock, power_loss, start }
import ./scenes {
  add_stopped_turbine, admin, enrolled, fill_disk, hung, is_refusal, owners, revoke_token, try_hang,
  try_restart, try_stop, with_server, with_site,
}

with scenarios

test "only an operator restarts a turbine, and only a stopped one" {
  with_server(() => {
    (ann, olga) = (enrolled("Ann", "technician"), enrolled("Olga", "operator"))
    add_stopped_turbine("t1", ann)
    for other in [ann, enrolled("Sue", "supervisor"), admin()] {
      expect is_refusal(try_restart(other, "t1"), 403, "wrong_role")
    }

    granted = try_restart(olga, "t1")
    expect granted.status() == 200 and granted.text_at("status") == "running"
    expect granted.text_at("set_by.name") == "Olga"
    expect is_refusal(try_restart(olga, "t1"), 409, "already_running")
    expect try_restart(olga, "t2").status() == 404
  })
}

test "a refusal names whose locks remain, on every source of that turbine and no other" {
  with_server(() => {
    (ann, bo) = (enrolled("Ann", "technician"), enrolled("Bo", "technician"))
    olga = enrolled("Olga", "operator")
    for id in ["t1", "t10", "t"] { add_stopped_turbine(id, ann) }
    _ = try_hang(ann, "t1", "electrical")
    _ = try_hang(bo, "t1", "hydraulic")
    _ = try_hang(ann, "t1", "hydraulic")
    _ = try_hang(bo, "t10", "electrical")

    refused = try_restart(olga, "t1")
    expect is_refusal(refused, 409, "locks_remain") and owners(refused) == ["Ann", "Bo", "Ann"]
    expect refused.text_at("message") == "Still locked out by Ann, Bo."
    expect refused.text_at("locks.1.source") == "hydraulic"
    expect olga.get("/turbines/t1").text_at("status") == "stopped"
    expect try_restart(olga, "t").status() == 200
  })
}

// With `only: []`, `simulate` tries many orders of the server's tasks, and no faults.
test "when a lock and a restart arrive together, exactly one succeeds" {
  with_server(() => {
    (ann, olga) = (enrolled("Ann", "technician"), enrolled("Olga", "operator"))
    add_stopped_turbine("t1", ann)
    (locked, restarted) = simulate(only: [], () => {
      tasks.all(() => try_hang(ann, "t1", "electrical"), () => try_restart(olga, "t1"))
    })

    (status, names) =
      (ann.get("/turbines/t1").text_at("status"), owners(ann.get("/turbines/t1/locks")))
    if locked.status() == 201 {
      expect is_refusal(restarted, 409, "locks_remain") and status == "stopped" and names == ["Ann"]
    } else {
      expect is_refusal(locked, 409, "turbine_running") and restarted.status() == 200
      expect status == "running" and names.is_empty()
    }
  })
}

test "an old grant isn't repeated to an operator who retries after a lock is hung" {
  with_server(() => {
    ann = enrolled("Ann", "technician")
    olga = enrolled("Olga", "operator").with_header("idempotency-key", "the-same-key")
    add_stopped_turbine("t1", ann)
    expect try_restart(olga, "t1").status() == 200

    expect try_stop(ann, "t1", restarts: 1).status() == 200
    expect try_hang(ann, "t1", "electrical").status() == 201
    expect is_refusal(try_restart(olga, "t1"), 409, "locks_remain")
  })
}

test "a stop that's resent after a restart is out of date, and changes nothing" {
  with_site(site => {
    ann = each(site.ann, site.ann.with_header("idempotency-key", "the-same-key"))
    add_stopped_turbine("t1", ann)
    granted = try_restart(site.olga, "t1")
    expect granted.status() == 200
    expect is_refusal(try_stop(ann, "t1", restarts: 0), 409, "out_of_date")
    expect ann.get("/turbines/t1").body == granted.body
    expect is_refusal(try_hang(site.bo, "t1", "electrical"), 409, "turbine_running")

    // It's out of date even once someone else has stopped the turbine again.
    stopped = try_stop(site.bo, "t1", restarts: 1)
    expect stopped.status() == 200
    expect is_refusal(try_stop(ann, "t1", restarts: 0), 409, "out_of_date")
    expect ann.get("/turbines/t1").body == stopped.body
  })
}

test "whatever fails, a stop that arrives together with a restart never undoes it" {
  set_time_limit(5m)
  with_server(() => {
    (ann, olga) = (enrolled("Ann", "technician"), enrolled("Olga", "operator"))
    add_stopped_turbine("t1", ann)
    (_, restarted) = simulate(() => {
      tasks.all(() => try_stop(ann, "t1", restarts: 0), () => try_restart(olga, "t1"))
    })

    power_loss()
    start([])
    resent = try_stop(ann, "t1", restarts: 0)
    shown = ann.get("/turbines/t1")
    ending = (resent.status(), shown.text_at("status"), shown.int_at("restarts"))
    if restarted.end is :status(200) {
      expect ending == (409, "running", 1)
    } else {
      expect ending == (409, "running", 1) or ending == (200, "stopped", 0)
    }
  })
}

test "a refusal names an owner who was revoked, beside someone new with the same name" {
  with_server(() => {
    (first, olga) = (enrolled("Ann", "technician"), enrolled("Olga", "operator"))
    add_stopped_turbine("t1", olga)
    _ = try_hang(first, "t1", "electrical")
    revoke_token(first)
    _ = try_hang(enrolled("Ann", "technician"), "t1", "electrical")

    refused = try_restart(olga, "t1")
    expect refused.text_at("message") == "Still locked out by Ann, Ann."
    expect refused.text_at("locks.0.owner.id") != refused.text_at("locks.1.owner.id")
  })
}

test "after the next stop, the board still says who restarted a turbine, and when" {
  with_server(() => {
    (ann, olga) = (enrolled("Ann", "technician"), enrolled("Olga", "operator"))
    add_stopped_turbine("t1", ann)
    granted = try_restart(olga, "t1")
    expect try_stop(ann, "t1", restarts: 1).status() == 200

    listed = ann.get("/turbines/t1/restarts")
    expect listed.status() == 200 and listed.int_at("items.size") == 1
    expect listed.int_at("items.0.number") == 1
    expect listed.json_at("items.0.by") == granted.json_at("set_by")
    expect listed.text_at("items.0.at") == granted.text_at("since")
  })
}

test "a turbine's restarts are listed in pages, latest first, after a crash and a revocation" {
  with_server(() => {
    (ann, olga) = (enrolled("Ann", "technician"), enrolled("Olga", "operator"))
    for id in ["t1", "t10"] { add_stopped_turbine(id, ann) }
    for number in 1..=11 {
      expect try_restart(olga, "t10").int_at("restarts") == number
      expect is_refusal(try_restart(olga, "t10"), 409, "already_running")
      expect try_stop(ann, "t10", restarts: number).status() == 200
      move_clock(-1h)  // The order doesn't go by the clock.
    }

    kill()
    start([])
    revoke_token(olga)
    var cursor = ""
    for number in reverse 1..=11 {
      page = admin().get("/turbines/t10/restarts?limit=1&from={cursor}")
      expect page.int_at("items.size") == 1 and page.int_at("items.0.number") == number
      expect page.text_at("items.0.by.name") == "Olga"
      if number > 1 { cursor = page.text_at("next") } else { expect page.json_at("next") == "null" }
    }

    expect ann.get("/turbines/t1/restarts").body == `{"items":[],"next":null}`
    listed = ann.get("/turbines")
    expect listed.int_at("items.0.restarts") == 0 and listed.int_at("items.1.restarts") == 11
    expect ann.get("/turbines/t9/restarts").status() == 404
    expect anonymous().get("/turbines/t1/restarts").status() == 401
  })
}

test "a restart that a full disk can't record isn't granted" {
  with_server(() => {
    (ann, olga) = (enrolled("Ann", "technician"), enrolled("Olga", "operator"))
    for id in ["t1", "t2"] { add_stopped_turbine(id, ann) }
    before = ann.get("/turbines/t1")
    fill_disk(enrolled("Sue", "supervisor"), hung(ann, "t2", "electrical"))

    expect try_restart(olga, "t1").status() == 507
    expect ann.get("/turbines/t1").body == before.body
    expect ann.get("/turbines/t1/restarts").int_at("items.size") == 0
  })
}
