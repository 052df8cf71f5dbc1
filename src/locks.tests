import json
import server/scenarios { kill, move_clock, start, wait }
import ./scenes {
  add_stopped_turbine, add_turbine, admin, enrolled, hung, id_of, is_refusal, lock_paths, owners,
  revoke_token, try_approve, try_hang, try_restart, with_server, with_site,
}

with scenarios

test "each technician hangs their own lock on each source, and the locks survive a crash" {
  with_server(() => {
    (ann, bo) = (enrolled("Ann", "technician"), enrolled("Bo", "technician"))
    for id in ["t1", "t10"] { add_stopped_turbine(id, ann) }
    reply = try_hang(ann, "t1", "electrical")
    expect reply.status() == 201 and reply.text_at("source") == "electrical"
    expect try_hang(bo, "t1", "electrical").status() == 201
    expect try_hang(ann, "t1", "hydraulic").status() == 201
    expect is_refusal(try_hang(ann, "t1", "electrical"), 409, "already_locked")
    expect try_hang(ann, "t10", "electrical").status() == 201

    kill()
    start([])
    expect owners(bo.get("/turbines/t1/locks")) == ["Ann", "Bo", "Ann"]
  })
}

test "a lock needs a stopped turbine, and one of its sources" {
  with_server(() => {
    ann = enrolled("Ann", "technician")
    add_turbine("t1")
    add_stopped_turbine("t2", ann)
    expect is_refusal(try_hang(ann, "t1", "electrical"), 409, "turbine_running")
    expect is_refusal(try_hang(ann, "t2", "steam"), 400, "unknown_source")
    expect try_hang(ann, "t3", "electrical").status() == 404
    expect ann.get("/turbines/t3/locks").status() == 404
  })
}

test "only a technician hangs a lock" {
  with_server(() => {
    (sue, olga) = (enrolled("Sue", "supervisor"), enrolled("Olga", "operator"))
    add_stopped_turbine("t1", olga)
    for other in [sue, olga, admin()] {
      expect is_refusal(try_hang(other, "t1", "electrical"), 403, "wrong_role")
    }
  })
}

test "a request for a lock can't name its owner" {
  with_server(() => {
    (ann, bo) = (enrolled("Ann", "technician"), enrolled("Bo", "technician"))
    add_stopped_turbine("t1", ann)
    body = json.object().put("source", "electrical").put("owner", id_of(bo)).finish()
    expect is_refusal(ann.post("/turbines/t1/locks", body), 400, "unknown_name")
    expect lock_paths(ann.get("/turbines/t1/locks")).is_empty()
  })
}

test "a turbine restarts once each owner has removed each of their locks" {
  with_server(() => {
    (ann, bo) = (enrolled("Ann", "technician"), enrolled("Bo", "technician"))
    olga = enrolled("Olga", "operator")
    add_stopped_turbine("t1", ann)
    locks = [(ann, "electrical"), (bo, "electrical"), (ann, "hydraulic")]
    paths = locks.map(((owner, source)) => hung(owner, "t1", source))
    for at, (owner, _) in locks {
      expect owners(try_restart(olga, "t1")) == locks[at..].map(((left, _)) => left.name)
      expect owner.delete(paths[at]).status() == 200
    }

    expect try_restart(olga, "t1").status() == 200
  })
}

test "nobody else removes a lock, even under its owner's name after they're revoked" {
  with_server(() => {
    ann = enrolled("Ann", "technician")
    add_stopped_turbine("t1", ann)
    path = hung(ann, "t1", "electrical")
    revoke_token(ann)
    expect ann.delete(path).status() == 401

    olga = enrolled("Olga", "operator")
    for other in [enrolled("Ann", "technician"), enrolled("Sue", "supervisor"), olga, admin()] {
      expect is_refusal(other.delete(path), 403, "not_your_lock")
    }

    expect owners(try_restart(olga, "t1")) == ["Ann"]
  })
}

test "a repeated removal doesn't take off a later lock, and each is kept on record" {
  with_server(() => {
    ann = enrolled("Ann", "technician")
    for id in ["t1", "t2"] { add_stopped_turbine(id, ann) }
    first = hung(ann, "t1", "electrical")
    expect ann.delete(first.replace("/t1/", "/t2/")).status() == 404
    removed = ann.delete(first)
    second = hung(ann, "t1", "electrical")
    expect is_refusal(ann.delete(first), 409, "lock_removed")
    expect ann.delete(second).status() == 200

    latest = ann.get("/turbines/t1/history?limit=1")
    expect second.ends_with(latest.text_at("items.0.lock.id"))
    earlier = ann.get("/turbines/t1/history?from={latest.text_at("next")}")
    expect earlier.json_at("items") == "[{removed.body}]"
    expect ann.get("/turbines/t2/history").int_at("items.size") == 0
  })
}

test "a removal that's retried under its idempotency key is answered from the board as it is now" {
  with_server(() => {
    ann = enrolled("Ann", "technician")
    add_stopped_turbine("t1", ann)
    (first, second) = (hung(ann, "t1", "electrical"), hung(ann, "t1", "hydraulic"))
    retrying = ann.with_header("idempotency-key", "the-same-key")
    expect retrying.delete(first).status() == 200
    expect is_refusal(retrying.delete(first), 409, "lock_removed")
    expect retrying.delete(second).status() == 200
  })
}

test "my list has my hanging locks on every turbine, as they were hung, whatever the clock says" {
  with_server(() => {
    (ann, bo) = (enrolled("Ann", "technician"), enrolled("Bo", "technician"))
    for id in ["t1", "t2"] { add_stopped_turbine(id, ann) }
    first = hung(ann, "t2", "electrical")
    bos = hung(bo, "t2", "electrical")
    expect ann.delete(hung(ann, "t1", "hydraulic")).status() == 200
    move_clock(-1h)
    second = hung(ann, "t1", "electrical")
    kill()
    start([])
    third = hung(ann, "t2", "hydraulic")
    expect try_approve(enrolled("Sue", "supervisor"), second).status() == 202

    mine = ann.get("/me/locks")
    expect lock_paths(mine) == [first, second, third]
    expect mine.text_at("locks.1.pending_override.approval.supervisor.name") == "Sue"
    expect lock_paths(bo.get("/me/locks")) == [bos]

    revoke_token(ann)
    expect ann.get("/me/locks").status() == 401
    expect lock_paths(enrolled("Ann", "technician").get("/me/locks")).is_empty()
    refused = admin().get("/me/locks")
    expect refused.status() == 404 and refused.body == admin().get("/me").body
  })
}

test "an operator's own list is empty, whoever else has locks" {
  with_site(site => {
    _ = hung(site.ann, "t7", "electrical")
    expect site.olga.get("/me/locks").body == `{"locks":[],"open_notices":0,"notices":[]}`
  })
}

// Every lock stays in the history for good, so one token mustn't be able to fill the store.
test "a technician locks out 200 of the largest turbines at once, and then has to slow down" {
  set_time_limit(5m)
  with_server(() => {
    (ann, bo) = (enrolled("Ann", "technician"), enrolled("Bo", "technician"))
    add_turbine("running")
    for _ in 0..100 {
      expect is_refusal(try_hang(ann, "running", "electrical"), 409, "turbine_running")
    }

    sources = List.filled_by(50, n => "s{n}")
    for n in 0..200 {
      add_stopped_turbine("t{n}", ann, sources)
      for source in sources { expect try_hang(ann, "t{n}", source).status() == 201 }
    }

    // She has earned a few more meanwhile. Removing a lock earns none.
    add_stopped_turbine("last", ann)
    for _ in 0..50 {
      reply = try_hang(ann, "last", "electrical")
      if reply.status() != 201 { break }
      expect ann.delete("/turbines/last/locks/{reply.text_at("id")}").status() == 200
    }

    refused = try_hang(ann, "last", "electrical")
    expect is_refusal(refused, 429, "too_many") and refused.text_at("message").contains("NOT hung")
    expect try_hang(bo, "last", "electrical").status() == 201
    oldest = ann.get("/turbines/t0/locks").text_at("locks.0.id")
    expect ann.delete("/turbines/t0/locks/{oldest}").status() == 200

    wait(10s)
    expect try_hang(ann, "last", "electrical").status() == 201
  })
}
