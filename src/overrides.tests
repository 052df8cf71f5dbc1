import tasks
import unicode
import server/scenarios { kill, main_host, move_clock, power_loss, set_disk_fault, start, wait }
import ./scenes {
  Site, add_turbine, admin, enrolled, hung, is_refusal, naming, owners, revoke_token,
  try_acknowledge, try_approve, try_enroll, try_hang, try_restart, try_stop, with_site,
}

with scenarios

// The scene is also given the path of Ann's lock on t7.
fn with_anns_lock(scene: fn(Site, Text)) {
  with_site(site => scene(site, hung(site.ann, "t7", "electrical")))
}

test "two supervisors override a lock, and both are on record with their reasons" {
  with_anns_lock((site, lock) => {
    expect try_approve(site.sue, lock, "Ann went home ill").status() == 202
    refused = try_restart(site.olga, "t7")
    expect owners(refused) == ["Ann"]
    expect refused.text_at("locks.0.pending_override.approval.supervisor.name") == "Sue"

    kill()
    start([])
    expect try_approve(site.sam, lock, "I searched the nacelle").status() == 200
    expect try_restart(site.olga, "t7").status() == 200
    expect is_refusal(site.ann.delete(lock), 409, "lock_overridden")

    record = site.ann.get("/turbines/t7/history")
    expect record.text_at("items.0.how") == "overridden"
    expect record.text_at("items.0.approvals.0.supervisor.name") == "Sue"
    expect record.text_at("items.0.approvals.0.reason") == "Ann went home ill"
    expect record.text_at("items.0.approvals.1.supervisor.name") == "Sam"
    expect record.text_at("items.0.approvals.1.reason") == "I searched the nacelle"
  })
}

test "one supervisor can't approve twice, even at the same moment" {
  with_anns_lock((site, lock) => {
    replies = simulate(only: [], () => tasks.map_index(2, _ => try_approve(site.sue, lock)))
    expect replies.any(reply => reply.status() == 202)
    expect replies.any(reply => is_refusal(reply, 409, "already_approved"))
    expect owners(try_restart(site.olga, "t7")) == ["Ann"]
  })
}

test "an approval takes a supervisor and a reason" {
  with_anns_lock((site, lock) => {
    expect try_approve(site.sue, lock).status() == 202
    for other in [site.ann, site.olga, admin()] {
      expect is_refusal(try_approve(other, lock), 403, "wrong_role")
    }

    expect site.sam.post("{lock}/override", "\{}").status() == 400
    for reason in ["", " \n", "-", "\u{200b}", "\u{3164}", "a".repeat(2_001)] {
      expect try_approve(site.sam, lock, reason).status() == 400
    }

    expect owners(try_restart(site.olga, "t7")) == ["Ann"]
  })
}

test "the route for one lock refuses a body that also names locks" {
  with_anns_lock((site, lock) => {
    approved = try_approve(site.sue, lock)
    expect approved.status() == 202
    reply = site.sam.post("{lock}/override", naming([lock]))
    expect is_refusal(reply, 400, "unknown_name")
    expect site.ann.get("/me/locks").json_at("locks") == "[{approved.body}]"
  })
}

// Unicode lists the characters that show as nothing.
test "no invisible characters pass for a reason or a name, or spoil one that can be read" {
  var invisible = List<Text>()
  for code in 0..=0x10ffff {
    c = Char.of(u32(code)) else continue
    if unicode.is_default_ignorable(c) or c.is_space() { invisible.push("{c}") }
  }

  with_anns_lock((site, lock) => {
    for some_of_them in invisible.chunks(99) {
      blank = some_of_them.join("")
      expect try_enroll(blank, "supervisor").status() == 400
      expect try_approve(site.sue, lock, blank).status() == 400
      expect try_approve(site.sue, lock, "{blank}병").status() == 202
      expect site.sue.delete("{lock}/override").status() == 204
    }
  })
}

test "approvals of two different locks don't add up" {
  with_anns_lock((site, lock) => {
    expect try_approve(site.sue, lock).status() == 202
    expect try_approve(site.sam, hung(site.ann, "t7", "hydraulic")).status() == 202
    expect try_approve(site.sam, lock).status() == 200
    expect try_restart(site.olga, "t7").text_at("locks.0.source") == "hydraulic"
  })
}

test "no approval carries over to a lock that's hung later in the same place" {
  with_anns_lock((site, lock) => {
    expect try_approve(site.sue, lock).status() == 202
    is_overridden = each(false, true)
    gone = if is_overridden { try_approve(site.sam, lock) } else { site.ann.delete(lock) }
    expect gone.status() == 200

    if is_overridden { expect try_acknowledge(site.ann, lock).status() == 200 }
    later = hung(site.ann, "t7", "electrical")
    code = if is_overridden { "lock_overridden" } else { "lock_removed" }
    expect is_refusal(try_approve(site.sam, lock), 409, code)
    expect try_approve(site.sam, later).status() == 202
    expect owners(try_restart(site.olga, "t7")) == ["Ann"]
  })
}

test "a first approval stays open for 30 minutes" {
  with_anns_lock((site, lock) => {
    expect try_approve(site.sue, lock).status() == 202
    move_clock(each(30m, 24h * 3_650, -1h))

    // It stops counting at once, and leaves the list when that has been saved.
    if each(false, true) {
      wait(2s)
      expect not site.ann.get("/turbines/t7/locks").contains("pending_override")
    }

    expect try_approve(site.sam, lock).status() == 202
    move_clock(30m - 1s)
    expect try_approve(site.sue, lock).status() == 200
  })
}

test "an approval that has lapsed doesn't open again when the clock is set back" {
  with_anns_lock((site, lock) => {
    expect try_approve(site.sue, lock).status() == 202
    wait(1h)
    power_loss()
    move_clock(-45m)
    start([])
    expect try_approve(site.sam, lock).status() == 202
  })
}

test "an approval from when the clock was fast doesn't open again as its date comes round" {
  with_anns_lock((site, lock) => {
    expect try_approve(site.sue, lock).status() == 202
    move_clock(-1h)
    wait(70m)
    expect try_approve(site.sam, lock).status() == 202
  })
}

test "the board shows an approval that's still open after a small step back of the clock" {
  with_anns_lock((site, lock) => {
    expect try_approve(site.sue, lock).status() == 202
    move_clock(-30s)
    listed = site.ann.get("/turbines/t7/locks")
    expect try_approve(site.sam, lock).status() == 200
    expect listed.contains("pending_override")
  })
}

// On a slow disk, the server still sees Sue's approval when Sam's is already on its way.
test "saving a lapse doesn't drop the approval that has just taken its place" {
  with_anns_lock((site, lock) => {
    expect try_approve(site.sue, lock).status() == 202
    set_disk_fault(:slow(2s))
    move_clock(30m)
    expect try_approve(site.sam, lock).status() == 202
    wait(10s)
    expect try_approve(site.sue, lock).status() == 200
  })
}

// Each is a multiple of 7 minutes, so that the clock stays clear of the window's last seconds.
type Sevens = Int where 0 <= it <= 6
type ClockStep = pass(Sevens) | set_forward(Sevens) | set_back(Sevens)

test "whatever the clock does, an approval is open until it first leaves the 30 minutes" (
  steps: [ClockStep; 4],
) {
  set_time_limit(5m)
  with_anns_lock((site, lock) => {
    expect try_approve(site.sue, lock).status() == 202
    var age = 0s, is_open = true
    for step in steps {
      moved = match step {
        :pass(n) | :set_forward(n) => 7m * n
        :set_back(n) => -7m * n
      }

      if step is :pass(_) { wait(moved, jumps: 10) } else { move_clock(moved) }
      wait(2s)
      age += moved
      is_open = is_open and 0s <= age < 30m
      expect site.ann.get("/turbines/t7/locks").contains("pending_override") == is_open
    }

    expect try_approve(site.sam, lock).status() == if is_open { 200 } else { 202 }
  })
}

test "a revoked supervisor's approval lapses, so enrolling again doesn't make them a second one" {
  with_anns_lock((site, lock) => {
    expect try_approve(site.sue, lock).status() == 202
    revoke_token(site.sue)
    expect try_approve(enrolled("Sue", "supervisor"), lock).status() == 202
  })
}

test "a technician who retries after an override isn't told that their lock is still hung" {
  with_anns_lock((site, lock) => {
    ann = site.ann.with_header("idempotency-key", "the-same-key")
    locks = [lock, hung(ann, "t7", "hydraulic")]
    for path in locks { site.override(path) }

    expect try_restart(site.olga, "t7").status() == 200
    expect is_refusal(try_hang(ann, "t7", "hydraulic"), 409, "notice_open")
    for path in locks { expect try_acknowledge(ann, path).status() == 200 }
    expect is_refusal(try_hang(ann, "t7", "hydraulic"), 409, "turbine_running")
  })
}

test "any supervisor calls off a half-approved override, until it's complete" {
  with_anns_lock((site, lock) => {
    path = "{lock}/override"
    expect try_approve(site.sue, lock).status() == 202
    expect is_refusal(site.olga.delete(path), 403, "wrong_role")
    expect each(site.sue, site.sam).delete(path).status() == 204

    expect try_approve(site.sam, lock).status() == 202
    expect try_approve(site.sue, lock).status() == 200
    expect is_refusal(site.sam.delete(path), 409, "lock_overridden")
  })
}

test "a supervisor who retries an approval is told how the override stands now" {
  with_anns_lock((site, lock) => {
    sue = site.sue.with_header("idempotency-key", "sues-key")
    sam = site.sam.with_header("idempotency-key", "sams-key")
    expect try_approve(sue, lock).status() == 202
    expect is_refusal(try_approve(sue, lock), 409, "already_approved")

    expect try_approve(sam, lock).status() == 200
    for retrying in [sue, sam] {
      expect is_refusal(try_approve(retrying, lock), 409, "lock_overridden")
    }
  })
}

test "a supervisor who retries a call-off isn't told that it's off while it goes ahead" {
  with_anns_lock((site, lock) => {
    (sam, path) = (site.sam.with_header("idempotency-key", "the-same-key"), "{lock}/override")
    for _ in 0..2 {
      expect try_approve(site.sue, lock).status() == 202
      expect sam.delete(path).status() == 204
      expect not site.ann.get("/turbines/t7/locks").contains("pending_override")
    }

    for supervisor in [site.sue, site.sam] { _ = try_approve(supervisor, lock) }
    expect is_refusal(sam.delete(path), 409, "lock_overridden")
  })
}

test "a full disk doesn't stop what keeps people safe: a stop, a lock, a call-off or a revocation" {
  with_anns_lock((site, lock) => {
    add_turbine("t2")
    expect try_approve(site.sue, lock).status() == 202

    main_host().edit_disk(disk => { disk.free_bytes = 0 })
    expect try_approve(site.sam, hung(site.ann, "t7", "hydraulic")).status() == 507
    expect try_stop(site.ann, "t2", restarts: 0).status() == 200
    expect try_hang(site.ann, "t2", "electrical").status() == 201
    expect site.sam.delete("{lock}/override").status() == 204
    revoke_token(site.sue)
  })
}

test "a full disk doesn't stop an approval from lapsing" {
  with_anns_lock((site, lock) => {
    expect try_approve(site.sue, lock).status() == 202
    main_host().edit_disk(disk => { disk.free_bytes = 0 })
    expect try_approve(site.sam, hung(site.ann, "t7", "hydraulic")).status() == 507

    move_clock(30m)
    wait(2s)
    expect not site.ann.get("/turbines/t7/locks").contains("pending_override")
  })
}
