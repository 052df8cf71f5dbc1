// Tests of the whole server: what its routes share, and how it does under faults, with many callers
// at once and with generated requests.
import tasks
import server/access_test { Customer }
import server/request_search
import server/scenarios { Reply, anonymous, power_loss, start }
import ./scenes {
  add_stopped_turbine, add_turbine, admin, enrolled, every_request, hung, id_of, is_refusal, owners,
  revoke_token, try_acknowledge, try_approve, try_approve_named, try_hang, try_restart, try_stop,
  try_tell, with_server,
}

with scenarios

test "the health check needs no token" {
  with_server(() => {
    reply = anonymous().get("/healthz")
    expect reply.status() == 200 and reply.body == "ok"
  })
}

test "every list that comes in pages takes a limit of 1 to 200" {
  with_server(() => {
    add_turbine("t7")
    lists = ["/people", "/turbines", "/notices", "/turbines/t7/history", "/turbines/t7/restarts"]
    for path in lists {
      for (limit, status) in [(0, 400), (1, 200), (200, 200), (201, 400)] {
        expect admin().get("{path}?limit={limit}").status() == status
      }
    }
  })
}

test "a body has at most 65,536 bytes" {
  with_server(() => {
    ann = enrolled("Ann", "technician")
    add_stopped_turbine("t1", ann)
    (path, body) = ("/turbines/t1/locks", `{"source":"electrical"}`)
    expect is_refusal(ann.post(path, body.pad_end(65_537)), 413, "too_large")
    expect ann.post(path, body.pad_end(65_536)).status() == 201
  })
}

fn has_status(reply: Reply, status: Int) -> Bool { reply.end is :status(sent) and sent == status }

// This runs many times, each with a different fault inside `simulate`: a crash, a power loss, a
// full disk or a failed sync, at each write and sync in turn. A call that's cut off has no status.
test "whatever fails, an acknowledged lock is kept, and never beside a restart" {
  with_server(() => {
    crew = ["Ann", "Bo"].map(name => enrolled(name, "technician"))
    olga = enrolled("Olga", "operator")
    add_stopped_turbine("t1", olga)
    (locked, restarted) = simulate(
      () => tasks.all(
        () => tasks.map_index(2, at => try_hang(crew[at], "t1", "electrical")),
        () => try_restart(olga, "t1"),
      )
    )

    // One more write shows that nothing is built on bytes that a failed sync left behind.
    add_stopped_turbine("t2", olga)
    power_loss()
    start([])

    names = owners(olga.get("/turbines/t1/locks"))
    is_running = olga.get("/turbines/t1").text_at("status") == "running"
    for at, reply in locked {
      if has_status(reply, 201) { expect names.has(crew[at].name) }
    }

    if has_status(restarted, 200) { expect is_running }
    if is_running { expect names.is_empty() }

    // A restart is on record exactly when it was saved.
    listed = olga.get("/turbines/t1/restarts")
    expect listed.int_at("items.size") == if is_running { 1 } else { 0 }
    if is_running {
      expect listed.text_at("items.0.by.name") == "Olga"
      expect listed.text_at("items.0.at") == olga.get("/turbines/t1").text_at("since")
    }
  })
}

test "whatever fails, a lock that two supervisors and its owner go for comes off once, on record" {
  with_server(() => {
    ann = enrolled("Ann", "technician")
    supervisors = ["Sue", "Sam"].map(name => enrolled(name, "supervisor"))
    add_stopped_turbine("t1", ann)
    lock = hung(ann, "t1", "electrical")
    (approvals, removal) = simulate(
      () => tasks.all(
        () => tasks.map_index(2, at => try_approve(supervisors[at], lock)),
        () => ann.delete(lock),
      )
    )

    history = ann.get("/turbines/t1/history")
    expect history.int_at("items.size") + owners(ann.get("/turbines/t1/locks")).size == 1
    if has_status(removal, 200) { expect history.text_at("items.0.how") == "removed" }
    if approvals.any(reply => has_status(reply, 200)) {
      expect history.int_at("items.0.approvals.size") == 2
    }
  })
}

test "whatever fails, an acknowledged call-off or revocation leaves no approval to complete" {
  set_time_limit(5m)
  with_server(() => {
    ann = enrolled("Ann", "technician")
    (sue, sam) = (enrolled("Sue", "supervisor"), enrolled("Sam", "supervisor"))
    add_stopped_turbine("t1", ann)
    lock = hung(ann, "t1", "electrical")
    expect try_approve(sue, lock).status() == 202
    (by, path) = each((sam, "{lock}/override"), (admin(), "/people/{id_of(sue)}"))
    withdrawn = simulate(() => by.delete(path))

    power_loss()
    start([])
    status = try_approve(sam, lock).status()
    expect status == 202 or (status == 200 and not has_status(withdrawn, 204))
  })
}

test "when a call-off and a second approval arrive together, the replies agree with the board" {
  with_server(() => {
    ann = enrolled("Ann", "technician")
    (sue, sam) = (enrolled("Sue", "supervisor"), enrolled("Sam", "supervisor"))
    add_stopped_turbine("t1", ann)
    lock = hung(ann, "t1", "electrical")
    expect try_approve(sue, lock).status() == 202
    (called_off, approved) = simulate(only: [], () => {
      tasks.all(() => sue.delete("{lock}/override"), () => try_approve(sam, lock))
    })

    ending = (called_off.status(), approved.status(), owners(ann.get("/turbines/t1/locks")).size)
    expect ending is (204, 202, 1) | (409, 200, 0)
  })
}

// Makes every kind of write twice, as every kind of caller, and returns the statuses.
fn repeat_every_write(sends_key: Bool) -> List<Int> {
  var statuses = List<Int>()
  with_server(() => {
    ann = enrolled("Ann", "technician")
    clients = [admin(), enrolled("Sue", "supervisor"), ann, enrolled("Olga", "operator")]
    for id in ["t1", "t2"] { add_stopped_turbine(id, ann) }
    lock_id = try_hang(ann, "t1", "electrical").text_at("id")
    cy = enrolled("Cy", "technician")
    add_stopped_turbine("t4", cy)
    cys_lock = hung(cy, "t4", "electrical")
    requests = every_request(["t1", "t2", "t4", lock_id, id_of(cy)], named_locks: [cys_lock])
    for client in clients {
      for (method, path, body) in requests {
        if method == "GET" { continue }
        key = "key-{statuses.size}"
        sender = if sends_key { client.with_header("idempotency-key", key) } else { client }
        for _ in 0..2 { statuses.push(sender.call(method, path, body).status()) }
      }
    }
  })

  statuses
}

test "no route answers a repeat differently for having an idempotency key" {
  set_time_limit(5m)
  expect repeat_every_write(sends_key: true) == repeat_every_write(sends_key: false)
}

// Takes a turbine through every state, so that the generated requests can reach each of them.
fn set_up_crew(name: Str) -> Customer {
  (technician, operator) =
    (enrolled("{name} tech", "technician"), enrolled("{name} op", "operator"))
  (first, second) = (enrolled("{name} sue", "supervisor"), enrolled("{name} sam", "supervisor"))
  turbine = "{name}-1"
  add_stopped_turbine(turbine, technician)
  _ = admin().post("/turbines/{turbine}/sources", `{"source":"yaw"}`)
  _ = technician.delete(hung(technician, turbine, "yaw"))
  overridden = hung(technician, turbine, "hydraulic")
  for supervisor in [first, second] { _ = try_approve(supervisor, overridden) }
  _ = try_acknowledge(technician, overridden)
  leaver = enrolled("{name} leaver", "technician")
  left_behind = hung(leaver, turbine, "hydraulic")
  revoke_token(leaver)
  for supervisor in [first, second] { _ = try_approve(supervisor, left_behind) }
  _ = try_tell(first, left_behind)
  _ = try_restart(operator, turbine)
  _ = try_stop(technician, turbine, restarts: 1)
  _ = try_approve(first, hung(technician, turbine, "electrical"))
  _ = try_approve_named(first, turbine, id_of(technician), [hung(technician, turbine, "yaw")])

  locks = "/turbines/:turbine/locks"
  overriding = "POST DELETE {locks}/:id/override"
  overriding_named = "POST /turbines/:turbine/owners/:person/override"
  restarting = "POST /turbines/:turbine/restart"
  Customer {
    people: [technician, first, second, operator],
    staff: [admin()],
    staff_only: ["/people/*", "POST /turbines", "POST /turbines/:turbine/sources"],
    refused: [
      (technician, overriding),
      (technician, overriding_named),
      (technician, restarting),
      (technician, "POST {locks}/:id/told"),
      (first, "POST {locks}/:id/acknowledge"),
      (first, "POST {locks}"),
      (first, "DELETE {locks}/:id"),
      (first, restarting),
      (operator, "POST DELETE {locks}/*"),
      (operator, overriding_named),
    ],
  }
}

// Everyone works on one board, so this tests only sign-in and the roles.
test "each route refuses strangers and the wrong roles" {
  set_time_limit(5m)
  access_test.run(with_server, set_up_crew, [:shared("/*")])
}

test "no sequence of requests breaks a rule, panics or gets a 500" (seed: request_search.Seed) {
  set_time_limit(5m)
  request_search.run(with_server, seed, set_up_crew)
}
