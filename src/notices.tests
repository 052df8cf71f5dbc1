import tasks
import server/scenarios {
  TestClient, checkpoint, kill, move_clock, power_loss, set_disk_fault, start, wait,
}
import ./scenes {
  Site, admin, enrolled, fifty_locks, fill_disk, hung, id_of, is_refusal, lock_paths, record_paths,
  revoke_token, try_acknowledge, try_approve, try_hang, try_restart, try_stop, try_tell, with_site,
}

with scenarios

fn open_on_site() -> List<Text> { record_paths(admin().get("/notices?limit=200"), "items") }

fn open_for(owner: TestClient) -> List<Text> { record_paths(owner.get("/me/locks"), "notices") }

// Overrides two locks of Ann's on t7, the later one first. Returns them in the order of their
// notices.
fn override_two(site: Site) -> (Text, Text) {
  (early, late) = (hung(site.ann, "t7", "electrical"), hung(site.ann, "t7", "hydraulic"))
  for lock in [late, early] { site.override(lock, "Gone home") }
  (late, early)
}

test "only a completed override opens a notice, for the lock's owner, and it never expires" {
  with_site(site => {
    (removed, overridden) = (hung(site.ann, "t7", "electrical"), hung(site.ann, "t7", "hydraulic"))
    (called_off, lapsed) = (hung(site.bo, "t7", "electrical"), hung(site.bo, "t7", "hydraulic"))
    for lock in [removed, overridden, called_off, lapsed] { _ = try_approve(site.sue, lock) }
    expect site.sam.delete("{called_off}/override").status() == 204
    removal = site.ann.delete(removed)
    expect removal.status() == 200 and not removal.body.contains("notice")
    expect open_on_site().is_empty()

    record = try_approve(site.sam, overridden)
    expect record.json_at("notice") == `{"status":"open"}`
    move_clock(24h * 3_650)
    wait(2s)
    kill()
    start([])
    expect site.olga.get("/notices").json_at("items") == "[{record.body}]"
    expect site.ann.get("/me/locks").json_at("notices") == "[{record.body}]"
    expect site.olga.get("/turbines/t7/history").json_at("items")
      == "[{record.body},{removal.body}]"
    expect site.bo.get("/me/locks").int_at("open_notices") == 0
  })
}

test "a half-approved or a removed lock has no notice to acknowledge" {
  with_site(site => {
    (approved, removed) = (hung(site.ann, "t7", "electrical"), hung(site.ann, "t8", "electrical"))
    expect try_approve(site.sue, approved).status() == 202
    expect site.ann.delete(removed).status() == 200

    mine = site.ann.get("/me/locks")
    expect mine.int_at("open_notices") == 0 and mine.json_at("notices") == "[]"
    for lock in [approved, removed] {
      expect is_refusal(try_acknowledge(site.ann, lock), 409, "no_notice")
    }
  })
}

test "my list shows an overridden lock as a notice, with both supervisors and their reasons" {
  with_site(site => {
    hanging = hung(site.ann, "t8", "electrical")
    (first, second) = override_two(site)
    mine = site.ann.get("/me/locks")
    expect lock_paths(mine) == [hanging] and mine.int_at("open_notices") == 2
    expect record_paths(mine, "notices") == [first, second]
    for at in 0..2 {
      for n, name in ["Sue", "Sam"] {
        expect mine.text_at("notices.{at}.approvals.{n}.supervisor.name") == name
        expect mine.text_at("notices.{at}.approvals.{n}.reason") == "Gone home"
      }
    }
  })
}

test "the site's open notices come in pages, oldest override first" {
  with_site(site => {
    (first, second) = override_two(site)
    page = site.olga.get("/notices?limit=1")
    expect record_paths(page, "items") == [first]
    next = site.olga.get("/notices?limit=1&from={page.text_at("next")}")
    expect record_paths(next, "items") == [second]
  })
}

test "notices are in the order of their overrides, when the clock stands still or is set back" {
  with_site(site => {
    locks = [
      hung(site.ann, "t7", "electrical"),
      hung(site.ann, "t7", "hydraulic"),
      hung(site.ann, "t8", "electrical"),
    ].reversed()

    step = each(-30s, -1h)
    for lock in locks {
      move_clock(step)
      site.override(lock)
    }

    expect open_on_site() == locks and open_for(site.ann) == locks
  })
}

test "my list counts all of my open notices, and shows the first 200" {
  set_time_limit(5m)
  with_site(site => {
    locks = ["a", "b", "c", "d", "e"].flat_map(turbine => fifty_locks(site.ann, turbine)).reversed()
    site.override(hung(site.bo, "t7", "electrical"))
    for lock in locks[..201] { site.override(lock) }

    mine = site.ann.get("/me/locks")
    expect mine.int_at("open_notices") == 201 and mine.int_at("locks.size") == 49
    expect record_paths(mine, "notices") == locks[..200]

    refused = try_hang(site.ann, "t7", "electrical")
    expect refused.int_at("open_notices") == 201
    expect refused.json_at("notices") == mine.json_at("notices")
  })
}

test "open notices hold up their owner's lock on any turbine, and the refusal shows them" {
  with_site(site => {
    (first, second) = override_two(site)
    refused = try_hang(site.ann, "t8", "hydraulic")
    expect is_refusal(refused, 409, "notice_open") and refused.int_at("open_notices") == 2
    expect record_paths(refused, "notices") == [first, second]
    expect ["t7", "hydraulic", "NOT hung"].all(word => refused.text_at("message").contains(word))
  })
}

test "a lock is refused for an unknown source, then for a notice, then for a running turbine" {
  with_site(site => {
    _ = override_two(site)
    expect try_restart(site.olga, "t7").status() == 200
    expect is_refusal(try_hang(site.ann, "t8", "yaw"), 400, "unknown_source")
    expect is_refusal(try_hang(site.ann, "t7", "electrical"), 409, "notice_open")
  })
}

test "an open notice holds up no restart, stop or removal, and nobody else's lock" {
  with_site(site => {
    hanging = hung(site.ann, "t8", "electrical")
    _ = override_two(site)
    expect try_restart(site.olga, "t7").status() == 200
    expect try_stop(site.ann, "t8", restarts: 0).status() == 200
    expect try_hang(site.bo, "t8", "hydraulic").status() == 201
    removed = site.ann.delete(hanging)
    expect removed.status() == 200 and not removed.body.contains("notice")
  })
}

test "each notice holds up its owner until that one is acknowledged, even after a crash" {
  with_site(site => {
    (first, second) = override_two(site)
    expect try_acknowledge(site.ann, first).status() == 200
    kill()
    start([])
    refused = try_hang(site.ann, "t8", "electrical")
    expect is_refusal(refused, 409, "notice_open") and record_paths(refused, "notices") == [second]

    expect try_acknowledge(site.ann, second).status() == 200
    expect try_hang(site.ann, "t8", "electrical").status() == 201
    expect open_on_site().is_empty()
  })
}

test "a revoked owner's notice is nothing to someone new in that name" {
  with_site(site => {
    (lock, old_id) = (hung(site.bo, "t8", "hydraulic"), id_of(site.bo))
    revoke_token(site.bo)
    new_bo = enrolled("Bo", "technician")
    site.override(lock)
    expect open_on_site() == [lock]
    expect site.olga.get("/notices").text_at("items.0.lock.owner.id") == old_id

    expect new_bo.get("/me/locks").int_at("open_notices") == 0
    expect try_hang(new_bo, "t8", "hydraulic").status() == 201
    expect is_refusal(try_acknowledge(new_bo, lock), 403, "not_your_lock")
  })
}

test "an acknowledgement is refused from anyone but the owner, and under another turbine" {
  with_site(site => {
    lock = hung(site.ann, "t7", "electrical")
    site.override(lock)
    for other in [site.bo, site.sue, admin()] {
      expect is_refusal(try_acknowledge(other, lock), 403, "not_your_lock")
    }

    expect try_acknowledge(site.ann, lock.replace("/t7/", "/t8/")).status() == 404
  })
}

test "only its owner acknowledges a notice, once, and the rest of the record stays as it was" {
  with_site(site => {
    (lock, other) = (hung(site.ann, "t7", "electrical"), hung(site.ann, "t8", "electrical"))
    expect is_refusal(try_acknowledge(site.bo, lock), 409, "no_notice")
    for overridden in [lock, other] { site.override(overridden) }
    before = site.ann.get("/turbines/t7/history").json_at("items.0")

    move_clock(1h)
    closed = try_acknowledge(site.ann, lock)
    expect closed.status() == 200 and closed.is_time_near("notice.at", 0s)
    (by, at) = (closed.json_at("lock.owner"), closed.json_at("notice.at"))
    notice = `{"status":"closed","by":` + by + `,"at":` + at + "}"
    expect closed.body == before.replace(`{"status":"open"}`, notice)
    expect open_on_site() == [other] and open_for(site.ann) == [other]

    expect is_refusal(try_acknowledge(site.bo, lock), 403, "not_your_lock")
    expect is_refusal(try_acknowledge(site.ann, lock), 409, "notice_closed")
    expect site.ann.get("/turbines/t7/history").json_at("items.0") == closed.body
  })
}

test "the history shows who acknowledged each notice, beside its record, even after a crash" {
  with_site(site => {
    (first, second) = override_two(site)
    before = site.ann.get("/me/locks")
    expect try_acknowledge(site.ann, first).status() == 200
    kill()
    start([])
    expect try_acknowledge(site.ann, second).status() == 200

    history = site.olga.get("/turbines/t7/history")
    for at in 0..2 {
      expect history.text_at("items.{at}.notice.status") == "closed"
      expect history.text_at("items.{at}.notice.by.name") == "Ann"
      for field in ["lock", "released_at", "approvals"] {
        expect history.json_at("items.{at}.{field}") == before.json_at("notices.{at}.{field}")
      }
    }
  })
}

test "an owner who retries an acknowledgement is told that the notice is already closed" {
  with_site(site => {
    lock = hung(site.ann, "t7", "electrical")
    site.override(lock)
    retrying = site.ann.with_header("idempotency-key", "the-same-key")
    closed = try_acknowledge(retrying, lock)
    expect closed.status() == 200 and closed.text_at("notice.by.name") == "Ann"
    expect not closed.json_at("notice").contains("note")
    expect is_refusal(try_acknowledge(retrying, lock), 409, "notice_closed")
  })
}

test "of two acknowledgements that arrive together, one succeeds" {
  with_site(site => {
    lock = hung(site.ann, "t7", "electrical")
    site.override(lock)
    replies = simulate(only: [], () => tasks.map_index(2, _ => try_acknowledge(site.ann, lock)))
    expect replies.any(reply => reply.status() == 200)
    expect replies.any(reply => is_refusal(reply, 409, "notice_closed"))
  })
}

test "closing notices between pages makes no other one repeat or go missing" {
  with_site(site => {
    locks = fifty_locks(site.ann, "t1")[..6].reversed()
    for lock in locks { site.override(lock) }
    first = site.bo.get("/notices?limit=2")
    expect record_paths(first, "items") == locks[..2]

    closed = [locks[each(0..2)], locks[each(1..6)]]
    for lock in closed { _ = try_acknowledge(site.ann, lock) }
    rest = site.bo.get("/notices?from={first.text_at("next")}")
    expect record_paths(rest, "items") == locks[2..].filter(lock => not closed.has(lock))
  })
}

test "on a full disk an acknowledgement works, whatever the reasons, and leaves room for locks" {
  set_time_limit(5m)
  with_site(site => {
    locks = fifty_locks(site.ann, "t1")
    for lock in locks { site.override(lock, "𠮷".repeat(2_000)) }
    fill_disk(site.sue, hung(site.bo, "t8", "hydraulic"))
    for lock in locks[1..] { expect try_acknowledge(site.ann, lock).status() == 200 }
    expect try_hang(site.bo, "t7", "electrical").status() == 201

    revoke_token(site.ann)
    expect try_tell(site.sue, locks[0]).status() == 507
  })
}

test "a supervisor closes a notice only once its owner is revoked, and refusals come in order" {
  with_site(site => {
    (open, closed) = (hung(site.ann, "t7", "electrical"), hung(site.ann, "t7", "hydraulic"))
    (hanging, removed) = (hung(site.ann, "t8", "electrical"), hung(site.ann, "t8", "hydraulic"))
    unknown = open.replace("/t7/", "/t8/")
    expect site.ann.delete(removed).status() == 200
    for lock in [open, closed] { site.override(lock) }
    expect try_acknowledge(site.ann, closed).status() == 200

    for other in [site.ann, site.olga, admin()] {
      for lock in [unknown, hanging, open, closed] {
        expect is_refusal(try_tell(other, lock), 403, "wrong_role")
      }
    }

    expect try_tell(site.sue, unknown).status() == 404
    for lock in [hanging, removed] {
      expect is_refusal(try_tell(site.sue, lock), 409, "no_notice")
    }

    for lock in [open, closed] {
      expect is_refusal(try_tell(site.sue, lock), 409, "owner_enrolled")
    }

    revoke_token(site.ann)
    expect try_acknowledge(site.ann, open).status() == 401
    expect is_refusal(try_tell(site.sue, closed), 409, "notice_closed")
    expect site.sue.post("{open}/told", "\{}").status() == 400
    for note in ["", " ", "...", "\u{3164}", "a".repeat(2_001)] {
      expect try_tell(site.sue, open, note).status() == 400
    }

    told = try_tell(site.sue, open, "𠮷".repeat(2_000))
    expect told.text_at("notice.status") == "closed" and told.text_at("notice.by.name") == "Sue"
    expect told.text_at("notice.note") == "𠮷".repeat(2_000) and open_on_site().is_empty()
  })
}

test "the first supervisor to tell a revoked owner stays on record, with their note" {
  with_site(site => {
    lock = hung(site.bo, "t8", "hydraulic")
    revoke_token(site.bo)
    _ = enrolled("Bo", "technician")  // This isn't the owner, so it doesn't stand in the way.
    site.override(lock)

    told = try_tell(site.sam, lock, "Told Bo at the gate")
    expect told.status() == 200 and told.text_at("notice.by.name") == "Sam"
    expect told.text_at("notice.note") == "Told Bo at the gate"
    expect is_refusal(try_tell(site.sue, lock), 409, "notice_closed")
    expect site.olga.get("/turbines/t8/history").json_at("items.0") == told.body
  })
}

test "of two supervisors who close a notice together, one succeeds, and their note is kept" {
  with_site(site => {
    lock = hung(site.ann, "t7", "electrical")
    site.override(lock)
    revoke_token(site.ann)
    both = [site.sue, site.sam]
    replies = simulate(only: [], () => {
      tasks.map_index(2, at => try_tell(both[at], lock, "Told by {both[at].name}"))
    })

    record = site.olga.get("/turbines/t7/history").json_at("items.0")
    expect replies.any(reply => reply.status() == 200 and reply.body == record)
    expect replies.any(reply => is_refusal(reply, 409, "notice_closed"))
  })
}

// Ann signs in before her revocation is on disk, so only the checks inside the change can stop her.
test "an acknowledgement that waits behind its owner's revocation leaves the notice open" {
  with_site(site => {
    lock = hung(site.ann, "t7", "electrical")
    site.override(lock)
    set_disk_fault(:slow(2s))
    (_, late) = tasks.all(
      () => revoke_token(site.ann),
      () => {
        wait(1s)
        try_acknowledge(site.ann, lock)
      },
    )

    expect is_refusal(late, 401, "revoked") and open_on_site() == [lock]
  })
}

test "a lock that's refused for a notice isn't logged as saved, or counted toward the limit" {
  set_time_limit(5m)
  with_site(site => {
    lock = hung(site.ann, "t7", "electrical")
    site.override(lock)
    since = checkpoint()
    expect is_refusal(try_hang(site.ann, "t7", "electrical"), 409, "notice_open")
    expect not since.was_logged("saved:")

    for _ in 0..10_050 {
      expect try_hang(site.ann, "t7", "electrical").status() == 409
    }

    expect try_acknowledge(site.ann, lock).status() == 200
    expect try_hang(site.ann, "t7", "electrical").status() == 201
  })
}

test "when an override and its owner's next lock arrive together, no lock is hung after it" {
  with_site(site => {
    lock = hung(site.ann, "t7", "electrical")
    expect try_approve(site.sue, lock).status() == 202
    (overridden, next) = simulate(only: [], () => {
      tasks.all(() => try_approve(site.sam, lock), () => try_hang(site.ann, "t7", "electrical"))
    })

    // Before the override her first lock is still there, and after it there's a notice.
    expect overridden.status() == 200
    expect is_refusal(next, 409, "already_locked") or is_refusal(next, 409, "notice_open")
  })
}

test "whatever fails, an overridden lock has a notice that holds up its owner" {
  set_time_limit(5m)
  with_site(site => {
    lock = hung(site.ann, "t7", "electrical")
    expect try_approve(site.sue, lock).status() == 202
    overridden = simulate(() => try_approve(site.sam, lock))

    power_loss()
    start([])
    is_off = site.ann.get("/me/locks").int_at("locks.size") == 0
    if overridden.end is :status(200) { expect is_off }
    expect open_for(site.ann).has(lock) == is_off
    expect try_hang(site.ann, "t8", "electrical").status() == if is_off { 409 } else { 201 }
  })
}

test "whatever fails, a new lock is hung only once the acknowledgement is saved" {
  set_time_limit(5m)
  with_site(site => {
    lock = hung(site.ann, "t7", "electrical")
    site.override(lock)
    (acknowledged, next) = simulate(() => {
      tasks.all(() => try_acknowledge(site.ann, lock), () => try_hang(site.ann, "t8", "electrical"))
    })

    power_loss()
    start([])
    mine = site.ann.get("/me/locks")
    (has_lock, is_open) = (mine.int_at("locks.size") == 1, mine.int_at("open_notices") == 1)
    expect not (has_lock and is_open)
    if acknowledged.end is :status(200) { expect not is_open }
    if next.end is :status(201) { expect has_lock }
  })
}
