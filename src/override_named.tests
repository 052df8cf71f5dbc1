// Tests of the route that overrides the named locks of one owner on a turbine.
import tasks
import server/scenarios { Reply, TestClient, kill, move_clock, power_loss, start }
import ./scenes {
  Site, add_stopped_turbine, admin, enrolled, fifty_locks, fill_disk, hung, id_of, is_refusal,
  lock_paths, owners, record_paths, revoke_token, site_sources, try_acknowledge, try_approve,
  try_approve_named, try_hang, try_restart, with_site,
}

with scenarios

fn locks_on(turbine: Str) -> Reply { admin().get("/turbines/{turbine}/locks") }

// Whose approval each of the reply's `locks` shows, or "" if it has none.
fn pending(reply: Reply) -> List<Text> {
  List.filled_by(reply.int_at("locks.size"), at => {
    if not reply.json_at("locks.{at}").contains("pending_override") { return "" }
    reply.text_at("locks.{at}.pending_override.approval.supervisor.name")
  })
}

// The two approvals of one of the reply's `overridden`, each as "name: reason".
fn approvals(reply: Reply, at: Int) -> List<Text> {
  List.filled_by(reply.int_at("overridden.{at}.approvals.size"), n => {
    path = "overridden.{at}.approvals.{n}"
    "{reply.text_at("{path}.supervisor.name")}: {reply.text_at("{path}.reason")}"
  })
}

// The reply's status, the locks that it took off, and those that it left.
fn outcome(reply: Reply) -> (Int, List<Text>, List<Text>) {
  (reply.status(), record_paths(reply, "overridden"), lock_paths(reply))
}

test "two supervisors each say it once, and all of the owner's locks on that turbine come off" {
  with_site(site => {
    Site { ann, bo, sue, sam, olga } = site
    (ann_id, bo_id) = (id_of(ann), id_of(bo))

    // 1. The first call approves Ann's locks on t7, and no others.
    (a, b) = (hung(ann, "t7", "rotor"), hung(ann, "t7", "hydraulic"))
    (c, d) = (hung(ann, "t7", "electrical"), hung(ann, "t8", "electrical"))
    e = hung(bo, "t7", "electrical")
    var reply = try_approve_named(sue, "t7", ann_id, [a, b, c], "Ann went home")
    expect outcome(reply) == (202, [], [a, b, c]) and pending(reply) == ["Sue", "Sue", "Sue"]
    expect pending(locks_on("t7")) == ["Sue", "Sue", "Sue", ""] and pending(locks_on("t8")) == [""]
    expect is_refusal(
      try_approve_named(sue, "t7", ann_id, [a, b, c], "Ann went home"),
      409,
      "already_approved",
    )
    refused = try_restart(olga, "t7")
    expect is_refusal(refused, 409, "locks_remain")
    expect refused.text_at("message") == "Still locked out by Ann, Bo."

    // 2. The second takes off those that are left, after a crash.
    expect ann.delete(b).status() == 200
    kill()
    start([])
    retrying = sam.with_header("idempotency-key", "the-same-key")
    reply = try_approve_named(retrying, "t7", ann_id, [a, b, c], "Checked the nacelle")
    expect outcome(reply) == (200, [a, c], [])
    for at in 0..2 {
      expect approvals(reply, at) == ["Sue: Ann went home", "Sam: Checked the nacelle"]
      expect reply.json_at("overridden.{at}.notice") == `{"status":"open"}`
    }

    expect lock_paths(locks_on("t7")) == [e] and lock_paths(locks_on("t8")) == [d]
    mine = ann.get("/me/locks")
    expect lock_paths(mine) == [d] and mine.int_at("open_notices") == 2
    expect mine.json_at("notices") == reply.json_at("overridden")
    reply = try_approve_named(retrying, "t7", ann_id, [a, b, c], "Checked the nacelle")
    expect is_refusal(reply, 409, "no_locks")

    // 3. A refusal changes nothing.
    for other in [ann, olga, admin()] {
      expect is_refusal(try_approve_named(other, "t7", bo_id, [e]), 403, "wrong_role")
    }

    expect try_approve_named(sue, "t7", bo_id, [e], "...").status() == 400
    expect try_approve_named(sue, "t9", bo_id, [e]).status() == 404
    expect try_approve_named(sue, "t7", "0".repeat(32), [e]).status() == 404
    expect is_refusal(try_approve_named(sue, "t7", id_of(olga), [e]), 409, "no_locks")
    expect is_refusal(try_approve_named(sue, "t8", bo_id, [d, e]), 409, "no_locks")
    expect pending(locks_on("t7")) == [""]

    // 4. A revoked owner isn't the new one in that name, and the route for one lock still works.
    f = hung(bo, "t7", "rotor")
    revoke_token(bo)
    new_bo = enrolled("Bo", "technician")
    g = hung(new_bo, "t7", "hydraulic")
    expect outcome(try_approve_named(sue, "t7", bo_id, [e, f, g])) == (202, [], [e, f])
    expect try_approve(sam, e).status() == 200
    expect outcome(try_approve_named(sam, "t7", bo_id, [e, f, g])) == (200, [f], [])
    expect lock_paths(locks_on("t7")) == [g] and pending(locks_on("t7")) == [""]

    // 5. A call that comes too late is a first one.
    expect try_approve_named(sue, "t8", ann_id, [d]).status() == 202
    move_clock(31m)
    reply = try_approve_named(sam, "t8", ann_id, [d], "Late")
    expect outcome(reply) == (202, [], [d]) and pending(locks_on("t8")) == ["Sam"]
    reply = try_approve_named(sue, "t8", ann_id, [d], "Again")
    expect outcome(reply) == (200, [d], []) and approvals(reply, 0) == ["Sam: Late", "Sue: Again"]

    // 6. The most locks that one owner can have on a turbine, with the longest reasons.
    (fifty, reason) = (fifty_locks(new_bo, "t50"), each("a", "𠮷").repeat(2_000))
    expect outcome(try_approve_named(sue, "t50", id_of(new_bo), fifty, reason)) == (202, [], fifty)
    expect outcome(try_approve_named(sam, "t50", id_of(new_bo), fifty, reason)) == (200, fifty, [])
    expect new_bo.get("/me/locks").int_at("open_notices") == 50
    expect try_restart(olga, "t50").status() == 200
  })
}

test "a lock that's hung after the first call stays on, until it has two approvals of its own" {
  with_site(site => {
    ann_id = id_of(site.ann)
    (early, moved) = (hung(site.ann, "t7", "electrical"), hung(site.ann, "t7", "rotor"))
    expect try_approve_named(site.sue, "t7", ann_id, [early, moved]).status() == 202
    expect site.ann.delete(moved).status() == 200
    later = hung(site.ann, "t7", each("rotor", "hydraulic"))

    second = try_approve_named(site.sam, "t7", ann_id, [early, later], "Second")
    expect outcome(second) == (202, [early], [later]) and pending(second) == ["Sam"]
    expect owners(try_restart(site.olga, "t7")) == ["Ann"]
    expect is_refusal(
      try_approve_named(site.sam, "t7", ann_id, [early, later]),
      409,
      "already_approved",
    )

    third = try_approve_named(site.sue, "t7", ann_id, [later], "Third")
    expect outcome(third) == (200, [later], [])
    expect approvals(third, 0) == ["Sam: Second", "Sue: Third"]
  })
}

test "a resent call leaves alone a lock that was hung after it was first sent" {
  with_site(site => {
    (ann_id, a) = (id_of(site.ann), hung(site.ann, "t7", "rotor"))
    expect try_approve_named(site.sue, "t7", ann_id, [a]).status() == 202
    b = hung(site.ann, "t7", "hydraulic")
    expect outcome(try_approve_named(site.sam, "t7", ann_id, [a, b])) == (202, [a], [b])

    resent = try_approve_named(site.sue, "t7", ann_id, [a])
    expect lock_paths(locks_on("t7")) == [b] and pending(locks_on("t7")) == ["Sam"]
    expect is_refusal(resent, 409, "no_locks")
    expect is_refusal(try_restart(site.olga, "t7"), 409, "locks_remain")
  })
}

test "a call approves only the locks that it names, and lists all that the owner has left" {
  with_site(site => {
    Site { ann, bo, sue, sam, olga } = site
    ann_id = id_of(ann)
    a = hung(ann, "t7", "rotor")
    expect try_approve_named(sue, "t7", ann_id, [a]).status() == 202
    b = hung(ann, "t7", "hydraulic")
    var reply = try_approve_named(sam, "t7", ann_id, [a, b])
    expect outcome(reply) == (202, [a], [b]) and pending(reply) == ["Sam"]
    expect outcome(try_approve_named(sue, "t7", ann_id, [a, b])) == (200, [b], [])

    // Ann locks out again, and each of those calls is resent.
    for lock in [a, b] { expect try_acknowledge(ann, lock).status() == 200 }
    (c, d) = (hung(ann, "t7", "rotor"), hung(ann, "t7", "hydraulic"))
    e = hung(ann, "t7", "electrical")
    calls: List<(TestClient, List<Text>)> = [(sue, [a]), (sam, [a, b]), (sue, [a, b])]
    for (by, named) in calls {
      reply = try_approve_named(by, "t7", ann_id, named)
      expect is_refusal(reply, 409, "no_locks")
      expect reply.text_at("message").starts_with("None of the named locks hangs")
    }

    expect try_approve(sue, "/turbines/t7/owners/{ann_id}").status() == 400  // It has no `locks`.
    bad: List<List<Text>> = [[], [c, c], [c] + List.filled_by(50, n => "{n}")]
    for named in bad {
      expect try_approve_named(sue, "t7", ann_id, named).status() == 400
    }

    expect pending(locks_on("t7")) == ["", "", ""]

    // Other ids are ignored, whatever they look like.
    (f, g) = (hung(bo, "t7", "rotor"), hung(ann, "t8", "rotor"))
    reply =
      try_approve_named(sue, "t7", ann_id, [d, c, f, g, "0".repeat(32), "", "x".repeat(50_000)])
    expect outcome(reply) == (202, [], [c, d, e]) and pending(reply) == ["Sue", "Sue", ""]
    expect pending(locks_on("t7")) == ["Sue", "Sue", "", ""] and pending(locks_on("t8")) == [""]
    expect is_refusal(try_approve_named(sue, "t7", ann_id, [c]), 409, "already_approved")
    reply = try_approve_named(sam, "t7", ann_id, [d, c])
    expect outcome(reply) == (202, [c, d], [e]) and pending(reply) == [""]

    expect ann.delete(e).status() == 200 and bo.delete(f).status() == 200
    expect try_restart(olga, "t7").status() == 200
  })
}

test "calling again approves a new lock, and extends no approval" {
  with_site(site => {
    (ann_id, early) = (id_of(site.ann), hung(site.ann, "t7", "rotor"))
    first = try_approve_named(site.sue, "t7", ann_id, [early], "First")
    move_clock(20m)
    expect is_refusal(try_approve_named(site.sue, "t7", ann_id, [early]), 409, "already_approved")
    later = hung(site.ann, "t7", "electrical")
    again = try_approve_named(site.sue, "t7", ann_id, [early, later], "Again")
    expect outcome(again) == (202, [], [early, later]) and pending(again) == ["Sue", "Sue"]
    expect again.json_at("locks.0") == first.json_at("locks.0")

    move_clock(10m)
    expect outcome(try_approve_named(site.sam, "t7", ann_id, [early, later]))
      == (202, [later], [early])
  })
}

test "one call completes a lock's approval, gives another its first and leaves the caller's own" {
  with_site(site => {
    [sues, sams, neither] =
      site_sources.map(source => hung(site.ann, "t7", source)) else panic("three")
    expect try_approve(site.sue, sues, "One").status() == 202
    expect try_approve(site.sam, sams, "One").status() == 202
    reply = try_approve_named(site.sam, "t7", id_of(site.ann), [sues, sams, neither], "All")
    expect outcome(reply) == (202, [sues], [sams, neither]) and pending(reply) == ["Sam", "Sam"]
    expect approvals(reply, 0) == ["Sue: One", "Sam: All"]
    expect reply.text_at("locks.0.pending_override.approval.reason") == "One"
    expect reply.text_at("locks.1.pending_override.approval.reason") == "All"
  })
}

test "a bad body is refused before a wrong role, and that before an unknown turbine or person" {
  with_site(site => {
    (turbine, person) = (each("t7", "t9"), if each(false, true) { id_of(site.bo) } else { "x" })
    for reason in ["", "\u{3164}", "a".repeat(2_001)] {
      expect try_approve_named(site.olga, turbine, person, ["a"], reason).status() == 400
    }

    for locks in ["null", "[]", `"a"`, "[1]", "[null]", `["a","a"]`] {
      body = "\{\"reason\":\"Gone\",\"locks\":{locks}}"
      expect site.olga.post("/turbines/{turbine}/owners/{person}/override", body).status() == 400
    }

    expect is_refusal(try_approve_named(site.olga, turbine, person, ["a"]), 403, "wrong_role")
    are_known = turbine == "t7" and person != "x"
    expect try_approve_named(site.sue, turbine, person, ["a"]).status()
      == if are_known { 409 } else { 404 }
  })
}

test "a call for t7 leaves the owner's lock on t70 alone" {
  with_site(site => {
    add_stopped_turbine("t70", site.ann)
    (here, there) = (hung(site.ann, "t7", "electrical"), hung(site.ann, "t70", "electrical"))
    expect outcome(try_approve_named(site.sue, "t7", id_of(site.ann), [here, there]))
      == (202, [], [here])
    expect pending(locks_on("t70")) == [""]
  })
}

test "whatever fails, a call is saved whole or not at all" {
  set_time_limit(5m)
  with_site(site => {
    (ann_id, locks) = (id_of(site.ann), site_sources.map(source => hung(site.ann, "t7", source)))
    for lock in locks[..2] { expect try_approve(site.sue, lock).status() == 202 }

    // Long reasons make the change span several of the disk's blocks.
    reply = simulate(() => try_approve_named(site.sam, "t7", ann_id, locks, "𠮷".repeat(2_000)))

    power_loss()
    start([])
    mine = site.ann.get("/me/locks")
    history = record_paths(site.ann.get("/turbines/t7/history"), "items").reversed()
    expect record_paths(mine, "notices") == history
    if reply.end is :status(202) or not history.is_empty() {
      expect history == locks[..2] and lock_paths(mine) == locks[2..] and pending(mine) == ["Sam"]
    } else {
      expect lock_paths(mine) == locks and pending(mine) == ["Sue", "Sue", ""]
    }
  })
}

test "of three calls that arrive together from two supervisors, one takes the locks off" {
  with_site(site => {
    (ann_id, locks) = (id_of(site.ann), site_sources.map(source => hung(site.ann, "t7", source)))
    callers = [site.sue, site.sam, site.sue]
    replies = simulate(only: [], () => {
      tasks.map_index(3, at => try_approve_named(callers[at], "t7", ann_id, locks))
    })

    expect replies.map(reply => reply.status()).sorted() == [200, 202, 409]
    expect record_paths(site.ann.get("/me/locks"), "notices") == locks
  })
}

test "a lock that arrives with the second call is refused or stays on, and holds up a restart" {
  with_site(site => {
    (ann_id, early) = (id_of(site.ann), hung(site.ann, "t7", "electrical"))
    expect try_approve_named(site.sue, "t7", ann_id, [early]).status() == 202
    (second, next) = simulate(only: [], () => {
      tasks.all(
        () => try_approve_named(site.sam, "t7", ann_id, [early]),
        () => try_hang(site.ann, "t7", "rotor"),
      )
    })

    expect record_paths(second, "overridden") == [early]
    expect (next.status(), second.status(), try_restart(site.olga, "t7").status()) is (
      201,
      202,
      409,
    ) | (409, 200, 200)
  })
}

test "a call that a full disk refuses saves nothing, and leaves room for locks" {
  with_site(site => {
    (ann_id, fifty) = (id_of(site.ann), fifty_locks(site.ann, "t50"))
    (reason, is_second) = (each("Gone", "𠮷".repeat(2_000)), each(false, true))
    if is_second {
      expect try_approve_named(site.sue, "t50", ann_id, fifty, reason).status() == 202
    }

    before = locks_on("t50")
    fill_disk(site.sue, hung(site.bo, "t8", "hydraulic"))

    expect try_approve_named(site.sam, "t50", ann_id, fifty, reason).status() == 507
    expect locks_on("t50").body == before.body and lock_paths(before) == fifty
    expect try_hang(site.ann, "t7", "electrical").status() == 201
  })
}
