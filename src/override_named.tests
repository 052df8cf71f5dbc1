// Tests of the route that overrides the named locks of one owner on a turbine.
import tasks
import server/scenarios { Reply, TestClient, kill, move_clock, power_loss, start }
import ./scenes {
  Site, add_stopped_turbine, admin, enrolled, fifty_locks, fill_disk, hung, id_of, is_refusal,
  lock_paths, owners, record_paths, revoke_token, site_sources, try_acknowledge, try_approve,
  try_approve_named, try_hang, try_restart, with_site,
}

with scenarios

fn locks_on(turbine: Str) -> Reply { admin().get("/turbines/{turbine}/locks") }

// Whose approval each of the reply's `locks` shows, or "" if it has none.
fn pending(reply: Reply) -> List<Text> {
  List.filled_by(reply.int_at("locks.size"), at => {
    if not reply.json_at("locks.{at}").contains("pending_override") { return "" }
    reply.text_at("locks.{at}.pending_override.approval.supervisor.name")
  })
}

// The two approvals of one of the reply's `overridden`, each as "name: reason".
fn approvals(reply: Reply, at: Int) -> List<Text> {
  List.filled_by(reply.int_at("overridden.{at}.approvals.size"), n => {
    path = "overridden.{at}.approvals.{n}"
    "{reply.text_at("{path}.supervisor.name")}: {reply.text_at("{path}.reason")}"
  })
}

// The reply's status, the locks that it took off, and those that it left.
fn outcome(reply: Reply) -> (Int, List<Text>, List<Text>) {
  (reply.status(), record_paths(reply, "overridden"), lock_paths(reply))
}

// Hangs Ann's lock on each source of t7, from the last source to the first.
fn hang_three(site: Site) -> (Text, Text, Text) {
  (a, b) = (hung(site.ann, "t7", "rotor"), hung(site.ann, "t7", "hydraulic"))
  (a, b, hung(site.ann, "t7", "electrical"))
}

test "a first call approves the owner's named locks and no others, and takes none off" {
  with_site(site => {
    (a, b, c) = hang_three(site)
    _ = hung(site.ann, "t8", "electrical")
    _ = hung(site.bo, "t7", "electrical")
    reply = try_approve_named(site.sue, "t7", id_of(site.ann), [a, b, c])
    expect outcome(reply) == (202, [], [a, b, c]) and pending(reply) == ["Sue", "Sue", "Sue"]
    expect pending(locks_on("t7")) == ["Sue", "Sue", "Sue", ""] and pending(locks_on("t8")) == [""]

    refused = try_restart(site.olga, "t7")
    expect is_refusal(refused, 409, "locks_remain")
    expect refused.text_at("message") == "Still locked out by Ann, Bo."
  })
}

test "a second call takes off those that are left, each with a record and a notice, after a crash" {
  with_site(site => {
    (ann_id, (a, b, c)) = (id_of(site.ann), hang_three(site))
    (elsewhere, bos) = (hung(site.ann, "t8", "electrical"), hung(site.bo, "t7", "electrical"))
    expect try_approve_named(site.sue, "t7", ann_id, [a, b, c], "Ann went home").status() == 202
    expect site.ann.delete(b).status() == 200
    kill()
    start([])

    reply = try_approve_named(site.sam, "t7", ann_id, [a, b, c], "Checked the nacelle")
    expect outcome(reply) == (200, [a, c], [])
    for at in 0..2 {
      expect approvals(reply, at) == ["Sue: Ann went home", "Sam: Checked the nacelle"]
      expect reply.json_at("overridden.{at}.notice") == `{"status":"open"}`
    }

    expect lock_paths(locks_on("t7")) == [bos] and lock_paths(locks_on("t8")) == [elsewhere]
    mine = site.ann.get("/me/locks")
    expect lock_paths(mine) == [elsewhere] and mine.int_at("open_notices") == 2
    expect mine.json_at("notices") == reply.json_at("overridden")
  })
}

test "a call is refused if the caller's own approval is open on each lock that it names" {
  with_site(site => {
    (ann_id, (a, b, c)) = (id_of(site.ann), hang_three(site))
    expect try_approve_named(site.sue, "t7", ann_id, [a, b]).status() == 202
    expect is_refusal(try_approve_named(site.sue, "t7", ann_id, [a]), 409, "already_approved")

    expect try_approve_named(site.sue, "t7", ann_id, [a, b, c]).status() == 202
    expect is_refusal(try_approve_named(site.sue, "t7", ann_id, [a, b, c]), 409, "already_approved")
  })
}

test "a supervisor who retries a second call is told that its locks no longer hang" {
  with_site(site => {
    (ann_id, lock) = (id_of(site.ann), hung(site.ann, "t7", "rotor"))
    expect try_approve_named(site.sue, "t7", ann_id, [lock]).status() == 202
    retrying = site.sam.with_header("idempotency-key", "the-same-key")
    expect try_approve_named(retrying, "t7", ann_id, [lock]).status() == 200
    expect is_refusal(try_approve_named(retrying, "t7", ann_id, [lock]), 409, "no_locks")
  })
}

test "a call that's refused for its role, reason, turbine or owner approves nothing" {
  with_site(site => {
    Site { ann, bo, sue, olga, .. } = site
    (bo_id, bos, anns) = (id_of(bo), hung(bo, "t7", "electrical"), hung(ann, "t8", "electrical"))
    for other in [ann, olga, admin()] {
      expect is_refusal(try_approve_named(other, "t7", bo_id, [bos]), 403, "wrong_role")
    }

    expect try_approve_named(sue, "t7", bo_id, [bos], "...").status() == 400
    expect try_approve_named(sue, "t9", bo_id, [bos]).status() == 404
    expect try_approve_named(sue, "t7", "0".repeat(32), [bos]).status() == 404
    expect is_refusal(try_approve_named(sue, "t7", id_of(olga), [bos]), 409, "no_locks")
    expect is_refusal(try_approve_named(sue, "t8", bo_id, [anns, bos]), 409, "no_locks")
    expect pending(locks_on("t7")) == [""] and pending(locks_on("t8")) == [""]
  })
}

test "a call for a revoked owner leaves alone the lock of someone new in that name" {
  with_site(site => {
    (old_id, old_lock) = (id_of(site.bo), hung(site.bo, "t7", "electrical"))
    revoke_token(site.bo)
    new_lock = hung(enrolled("Bo", "technician"), "t7", "hydraulic")
    both = [old_lock, new_lock]
    expect outcome(try_approve_named(site.sue, "t7", old_id, both)) == (202, [], [old_lock])
    expect outcome(try_approve_named(site.sam, "t7", old_id, both)) == (200, [old_lock], [])
    expect lock_paths(locks_on("t7")) == [new_lock] and pending(locks_on("t7")) == [""]
  })
}

test "the route for one lock completes an approval that a call gave, even for a revoked owner" {
  with_site(site => {
    (bo_id, a, b) =
      (id_of(site.bo), hung(site.bo, "t7", "electrical"), hung(site.bo, "t7", "rotor"))
    if each(false, true) { revoke_token(site.bo) }
    expect outcome(try_approve_named(site.sue, "t7", bo_id, [a, b])) == (202, [], [a, b])
    expect try_approve(site.sam, a).status() == 200
    expect outcome(try_approve_named(site.sam, "t7", bo_id, [a, b])) == (200, [b], [])
  })
}

test "a second call that comes after 30 minutes is a first one" {
  with_site(site => {
    (ann_id, lock) = (id_of(site.ann), hung(site.ann, "t8", "electrical"))
    expect try_approve_named(site.sue, "t8", ann_id, [lock]).status() == 202
    move_clock(31m)
    late = try_approve_named(site.sam, "t8", ann_id, [lock], "Late")
    expect outcome(late) == (202, [], [lock]) and pending(locks_on("t8")) == ["Sam"]

    again = try_approve_named(site.sue, "t8", ann_id, [lock], "Again")
    expect outcome(again) == (200, [lock], [])
    expect approvals(again, 0) == ["Sam: Late", "Sue: Again"]
  })
}

test "two calls take off the most locks that an owner can have, with the longest reasons" {
  with_site(site => {
    (bo_id, fifty) = (id_of(site.bo), fifty_locks(site.bo, "t50"))
    reason = each("a", "𠮷").repeat(2_000)
    expect outcome(try_approve_named(site.sue, "t50", bo_id, fifty, reason)) == (202, [], fifty)
    expect outcome(try_approve_named(site.sam, "t50", bo_id, fifty, reason)) == (200, fifty, [])
    expect site.bo.get("/me/locks").int_at("open_notices") == 50
    expect try_restart(site.olga, "t50").status() == 200
  })
}

test "a lock that's hung after the first call stays on, until it has two approvals of its own" {
  with_site(site => {
    ann_id = id_of(site.ann)
    (early, moved) = (hung(site.ann, "t7", "electrical"), hung(site.ann, "t7", "rotor"))
    expect try_approve_named(site.sue, "t7", ann_id, [early, moved]).status() == 202
    expect site.ann.delete(moved).status() == 200
    later = hung(site.ann, "t7", each("rotor", "hydraulic"))

    second = try_approve_named(site.sam, "t7", ann_id, [early, later], "Second")
    expect outcome(second) == (202, [early], [later]) and pending(second) == ["Sam"]
    expect owners(try_restart(site.olga, "t7")) == ["Ann"]
    expect is_refusal(
      try_approve_named(site.sam, "t7", ann_id, [early, later]),
      409,
      "already_approved",
    )

    third = try_approve_named(site.sue, "t7", ann_id, [later], "Third")
    expect outcome(third) == (200, [later], [])
    expect approvals(third, 0) == ["Sam: Second", "Sue: Third"]
  })
}

test "a resent call leaves alone a lock that was hung after it was first sent" {
  with_site(site => {
    (ann_id, a) = (id_of(site.ann), hung(site.ann, "t7", "rotor"))
    expect try_approve_named(site.sue, "t7", ann_id, [a]).status() == 202
    b = hung(site.ann, "t7", "hydraulic")
    expect outcome(try_approve_named(site.sam, "t7", ann_id, [a, b])) == (202, [a], [b])

    resent = try_approve_named(site.sue, "t7", ann_id, [a])
    expect lock_paths(locks_on("t7")) == [b] and pending(locks_on("t7")) == ["Sam"]
    expect is_refusal(resent, 409, "no_locks")
    expect is_refusal(try_restart(site.olga, "t7"), 409, "locks_remain")
  })
}

test "resent calls leave alone the locks of an owner who has acknowledged and locked out again" {
  with_site(site => {
    Site { ann, sue, sam, .. } = site
    (ann_id, a, b) = (id_of(ann), hung(ann, "t7", "rotor"), hung(ann, "t7", "hydraulic"))
    calls: List<(TestClient, List<Text>)> = [(sue, [a]), (sam, [a, b]), (sue, [a, b])]
    outcomes = calls.map(((by, named)) => outcome(try_approve_named(by, "t7", ann_id, named)))
    expect outcomes == [(202, [], [a, b]), (202, [a], [b]), (200, [b], [])]
    for lock in [a, b] { expect try_acknowledge(ann, lock).status() == 200 }
    _ = hang_three(site)

    for (by, named) in calls {
      resent = try_approve_named(by, "t7", ann_id, named)
      expect is_refusal(resent, 409, "no_locks")
      expect resent.text_at("message").starts_with("None of the named locks hangs")
    }

    expect pending(locks_on("t7")) == ["", "", ""]
  })
}

test "a call has to name 1 to 50 different locks" {
  with_site(site => {
    (ann_id, lock) = (id_of(site.ann), hung(site.ann, "t7", "rotor"))
    path = "/turbines/t7/owners/{ann_id}/override"
    expect site.sue.post(path, `{"reason":"Ann went home"}`).status() == 400
    bad: List<List<Text>> = [[], [lock, lock], [lock] + List.filled_by(50, n => "{n}")]
    for named in bad {
      expect try_approve_named(site.sue, "t7", ann_id, named).status() == 400
    }

    expect pending(locks_on("t7")) == [""]
  })
}

test "a call ignores each id that isn't the owner's lock on that turbine, whatever it looks like" {
  with_site(site => {
    (a, b, c) = hang_three(site)
    (bos, elsewhere) = (hung(site.bo, "t7", "rotor"), hung(site.ann, "t8", "rotor"))
    named: List<Text> = [b, a, bos, elsewhere, "0".repeat(32), "", "x".repeat(50_000)]
    reply = try_approve_named(site.sue, "t7", id_of(site.ann), named)
    expect outcome(reply) == (202, [], [a, b, c])
    expect pending(locks_on("t7")) == ["Sue", "Sue", "", ""] and pending(locks_on("t8")) == [""]
  })
}

test "a call approves only the locks that it names, and lists all that the owner has left" {
  with_site(site => {
    (ann_id, (a, b, unnamed)) = (id_of(site.ann), hang_three(site))
    bos = hung(site.bo, "t7", "rotor")
    first = try_approve_named(site.sue, "t7", ann_id, [b, a])
    expect outcome(first) == (202, [], [a, b, unnamed]) and pending(first) == ["Sue", "Sue", ""]
    second = try_approve_named(site.sam, "t7", ann_id, [b, a])
    expect outcome(second) == (202, [a, b], [unnamed]) and pending(second) == [""]

    expect site.ann.delete(unnamed).status() == 200 and site.bo.delete(bos).status() == 200
    expect try_restart(site.olga, "t7").status() == 200
  })
}

test "calling again approves a new lock, and extends no approval" {
  with_site(site => {
    (ann_id, early) = (id_of(site.ann), hung(site.ann, "t7", "rotor"))
    first = try_approve_named(site.sue, "t7", ann_id, [early], "First")
    move_clock(20m)
    expect is_refusal(try_approve_named(site.sue, "t7", ann_id, [early]), 409, "already_approved")
    later = hung(site.ann, "t7", "electrical")
    again = try_approve_named(site.sue, "t7", ann_id, [early, later], "Again")
    expect outcome(again) == (202, [], [early, later]) and pending(again) == ["Sue", "Sue"]
    expect again.json_at("locks.0") == first.json_at("locks.0")

    move_clock(10m)
    expect outcome(try_approve_named(site.sam, "t7", ann_id, [early, later]))
      == (202, [later], [early])
  })
}

test "one call completes a lock's approval, gives another its first and leaves the caller's own" {
  with_site(site => {
    (sues, sams, neither) = hang_three(site)
    expect try_approve(site.sue, sues, "One").status() == 202
    expect try_approve(site.sam, sams, "One").status() == 202
    reply = try_approve_named(site.sam, "t7", id_of(site.ann), [sues, sams, neither], "All")
    expect outcome(reply) == (202, [sues], [sams, neither]) and pending(reply) == ["Sam", "Sam"]
    expect approvals(reply, 0) == ["Sue: One", "Sam: All"]
    expect reply.text_at("locks.0.pending_override.approval.reason") == "One"
    expect reply.text_at("locks.1.pending_override.approval.reason") == "All"
  })
}

test "a bad body is refused before a wrong role, and that before an unknown turbine or person" {
  with_site(site => {
    (turbine, person) = (each("t7", "t9"), if each(false, true) { id_of(site.bo) } else { "x" })
    for reason in ["", "\u{3164}", "a".repeat(2_001)] {
      expect try_approve_named(site.olga, turbine, person, ["a"], reason).status() == 400
    }

    for locks in ["null", "[]", `"a"`, "[1]", "[null]", `["a","a"]`] {
      body = "\{\"reason\":\"Gone\",\"locks\":{locks}}"
      expect site.olga.post("/turbines/{turbine}/owners/{person}/override", body).status() == 400
    }

    expect is_refusal(try_approve_named(site.olga, turbine, person, ["a"]), 403, "wrong_role")
    are_known = turbine == "t7" and person != "x"
    expect try_approve_named(site.sue, turbine, person, ["a"]).status()
      == if are_known { 409 } else { 404 }
  })
}

test "a call for t7 leaves the owner's lock on t70 alone" {
  with_site(site => {
    add_stopped_turbine("t70", site.ann)
    (here, there) = (hung(site.ann, "t7", "electrical"), hung(site.ann, "t70", "electrical"))
    expect outcome(try_approve_named(site.sue, "t7", id_of(site.ann), [here, there]))
      == (202, [], [here])
    expect pending(locks_on("t70")) == [""]
  })
}

test "whatever fails, a call is saved whole or not at all" {
  set_time_limit(5m)
  with_site(site => {
    (ann_id, locks) = (id_of(site.ann), site_sources.map(source => hung(site.ann, "t7", source)))
    for lock in locks[..2] { expect try_approve(site.sue, lock).status() == 202 }

    // Long reasons make the change span several of the disk's blocks.
    reply = simulate(() => try_approve_named(site.sam, "t7", ann_id, locks, "𠮷".repeat(2_000)))

    power_loss()
    start([])
    mine = site.ann.get("/me/locks")
    history = record_paths(site.ann.get("/turbines/t7/history"), "items").reversed()
    expect record_paths(mine, "notices") == history
    if reply.end is :status(202) or not history.is_empty() {
      expect history == locks[..2] and lock_paths(mine) == locks[2..] and pending(mine) == ["Sam"]
    } else {
      expect lock_paths(mine) == locks and pending(mine) == ["Sue", "Sue", ""]
    }
  })
}

test "of three calls that arrive together from two supervisors, one takes the locks off" {
  with_site(site => {
    (ann_id, locks) = (id_of(site.ann), site_sources.map(source => hung(site.ann, "t7", source)))
    callers = [site.sue, site.sam, site.sue]
    replies = simulate(only: [], () => {
      tasks.map_index(3, at => try_approve_named(callers[at], "t7", ann_id, locks))
    })

    expect replies.map(reply => reply.status()).sorted() == [200, 202, 409]
    expect record_paths(site.ann.get("/me/locks"), "notices") == locks
  })
}

test "a lock that arrives with the second call is refused or stays on, and holds up a restart" {
  with_site(site => {
    (ann_id, early) = (id_of(site.ann), hung(site.ann, "t7", "electrical"))
    expect try_approve_named(site.sue, "t7", ann_id, [early]).status() == 202
    (second, next) = simulate(only: [], () => {
      tasks.all(
        () => try_approve_named(site.sam, "t7", ann_id, [early]),
        () => try_hang(site.ann, "t7", "rotor"),
      )
    })

    expect record_paths(second, "overridden") == [early]
    expect (next.status(), second.status(), try_restart(site.olga, "t7").status()) is (
      201,
      202,
      409,
    ) | (409, 200, 200)
  })
}

test "a call that a full disk refuses saves nothing, and leaves room for locks" {
  with_site(site => {
    (ann_id, fifty) = (id_of(site.ann), fifty_locks(site.ann, "t50"))
    (reason, is_second) = (each("Gone", "𠮷".repeat(2_000)), each(false, true))
    if is_second {
      expect try_approve_named(site.sue, "t50", ann_id, fifty, reason).status() == 202
    }

    before = locks_on("t50")
    fill_disk(site.sue, hung(site.bo, "t8", "hydraulic"))

    expect try_approve_named(site.sam, "t50", ann_id, fifty, reason).status() == 507
    expect locks_on("t50").body == before.body and lock_paths(before) == fifty
    expect try_hang(site.ann, "t7", "electrical").status() == 201
  })
}
