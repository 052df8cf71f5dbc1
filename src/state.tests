// These tests break each rule in `State.rules` on purpose. The routes never do, so nothing else
// would notice if a rule were weakened or removed.

fn person(name: Name, role: Role) -> Person { Person { name, role, token_hash: name } }

// Returns the rule that `user_id` breaks by making this edit, or "" if there's none.
fn broken_by(user_id: Str, before: State, make_edit: fn(edit State)) -> Text {
  level = if user_id == "admin" { admin_level } else { 0 }
  var after = copy before, tx = saved_state.fake_tx(user_id, Moment.epoch(), level)
  make_edit(edit after)
  saved_state.run_rules(before, after, edit tx)
  tx.broken_rule.map(rule => "{rule.text()}") else ""
}

test "only the administrator changes who is enrolled" {
  eve = person("eve", :supervisor)
  expect broken_by("admin", State {}, state => state.people.insert("eve", eve)) == ""
  expect broken_by("sue", State {}, state => state.people.insert("eve", eve))
    == "only the administrator changes who is enrolled"
}

// Ann and Bo are technicians, Sue and Sam are supervisors, and Olga is an operator.
fn crew() -> State {
  var state = State {}
  state.people.insert("ann", person("ann", :technician))
  state.people.insert("bo", person("bo", :technician))
  state.people.insert("sue", person("sue", :supervisor))
  state.people.insert("sam", person("sam", :supervisor))
  state.people.insert("olga", person("olga", :operator))
  state
}

fn revoke(edit state: State, id: Str) {
  expect state.people.update(id, person => { person.is_revoked = true })
}

test "a person can be revoked, but not otherwise changed" {
  rule = "a person can be revoked, but not otherwise changed"
  expect broken_by("admin", crew(), state => revoke(edit state, "ann")) == ""
  expect broken_by("admin", crew(), state => state.people.remove("ann")) == rule
  expect broken_by("admin", crew(), state => state.people.put("ann", person("ann", :supervisor)))
    == rule

  var revoked = crew()
  revoke(edit revoked, "ann")
  expect broken_by("admin", revoked, state => state.people.put("ann", person("ann", :technician)))
    == rule
}

fn turbine(status: Status) -> Turbine {
  Turbine { sources: ["electrical", "hydraulic"], status, since: Moment.epoch() }
}

// The crew, and a turbine "t1" that's stopped.
fn stopped_board() -> State {
  var state = crew()
  state.turbines.insert("t1", turbine(:stopped))
  state
}

test "a turbine is never removed" {
  expect broken_by("admin", stopped_board(), state => state.turbines.remove("t1"))
    == "a turbine is never removed"
}

fn set_sources(edit state: State, sources: Sources) {
  state.turbines.put("t1", Turbine { ..turbine(:stopped), sources })
}

test "a source can be added, but is never removed or renamed" {
  more: Sources = ["electrical", "hydraulic", "yaw"]
  expect broken_by("admin", stopped_board(), state => set_sources(edit state, more)) == ""

  changes: List<Sources> = [["electrical"], ["electrical", "yaw"], ["electrical", "yaw", "pitch"]]
  for sources in changes {
    expect broken_by("admin", stopped_board(), state => set_sources(edit state, sources))
      == "a source is never removed or renamed"
  }
}

const anns_key: LockKey = ("t1", "lock-1")

fn lock_of(owner: Str) -> Lock {
  Lock { owner, source: "electrical", hung_at: Moment.epoch() }
}

// The stopped board, with Ann's lock on it.
fn locked_board() -> State {
  var state = stopped_board()
  state.locks.insert(anns_key, lock_of("ann"))
  state
}

test "a lock hangs only on a stopped turbine" {
  var running = crew()
  running.turbines.insert("t1", turbine(:running))
  for before in [running, crew()] {
    expect broken_by("ann", before, state => state.locks.insert(anns_key, lock_of("ann")))
      == "a lock hangs only on a stopped turbine"
  }
}

test "a lock is hung on one of its own turbine's sources" {
  var before = stopped_board()
  before.turbines.insert("t2", Turbine { ..turbine(:stopped), sources: ["yaw"] })
  lock = Lock { ..lock_of("ann"), source: "yaw" }
  expect broken_by("ann", before, state => state.locks.insert(("t2", "lock-1"), lock)) == ""
  expect broken_by("ann", before, state => state.locks.insert(("t1", "lock-1"), lock))
    == "a lock is hung on one of its turbine's sources"
}

test "a lock is hung by the technician who owns it" {
  expect broken_by("ann", stopped_board(), state => state.locks.insert(anns_key, lock_of("ann")))
    == ""
  for (by, owner) in [("bo", "ann"), ("sue", "sue")] {
    expect broken_by(by, stopped_board(), state => state.locks.insert(anns_key, lock_of(owner)))
      == "a lock is hung by the technician who owns it"
  }
}

test "a lock stays as it was hung" {
  for changed in [lock_of("bo"), Lock { ..lock_of("ann"), source: "hydraulic" }] {
    expect broken_by("bo", locked_board(), state => state.locks.put(anns_key, changed))
      == "a lock stays as it was hung"
  }
}

fn set_running(edit state: State) {
  state.turbines.put("t1", Turbine { ..turbine(:running), set_by: "olga" })
}

fn restart_by(operator: Str) -> Restart { Restart { operator, at: Moment.epoch() } }

fn restart(edit state: State, number: Int = 1, record: Restart = restart_by("olga")) {
  set_running(edit state)
  state.restarts.put(("t1", number), record)
}

test "a turbine runs only with no lock on it" {
  expect broken_by("olga", stopped_board(), state => restart(edit state)) == ""
  expect broken_by("olga", locked_board(), state => restart(edit state))
    == "a turbine runs only with no lock on it"
}

test "only an operator restarts a turbine" {
  expect broken_by(each("ann", "sue", "admin", ""), stopped_board(), set_running)
    == "only an operator restarts a turbine"
}

// The stopped board, where t1 has had one restart.
fn restarted_board() -> State {
  var state = stopped_board()
  state.restarts.insert(("t1", 1), restart_by("olga"))
  state
}

test "every restart goes on record under the next number, with who and when" {
  rule = "every restart goes on record under the next number, with who and when"
  expect broken_by("olga", restarted_board(), state => restart(edit state, 2)) == ""
  expect broken_by("olga", restarted_board(), set_running) == rule
  for number in [0, 1, 3] {
    expect broken_by("olga", restarted_board(), state => restart(edit state, number)) == rule
  }

  for forged in [restart_by("sue"), Restart { ..restart_by("olga"), at: Moment.epoch() - 1ms }] {
    expect broken_by("olga", restarted_board(), state => restart(edit state, 2, forged)) == rule
  }

  expect broken_by("olga", restarted_board(), state => {
    for number in [2, 3] { restart(edit state, number) }
  }) == rule
}

test "the record only gains restarts as they're granted" {
  rule = "the record only gains restarts as they're granted"
  before = restarted_board()
  expect broken_by("olga", before, state => state.restarts.remove(("t1", 1))) == rule
  expect broken_by("olga", before, state => state.restarts.put(("t1", 2), restart_by("olga")))
    == rule
  expect broken_by("olga", before, state => {
    restart(edit state, 2)
    state.restarts.put(("t1", 1), restart_by("sue"))
  }) == rule
}

const status_rule = "a turbine starts as running, and only the crew changes that, in their own name"

// Returns the rule that `by` breaks by saving this as t1, which is running.
fn broken_by_report(by: Str, reported: Turbine) -> Text {
  var before = crew()
  revoke(edit before, "bo")
  before.turbines.insert("t1", turbine(:running))
  broken_by(by, before, state => state.turbines.put("t1", reported))
}

fn stopped_by(person_id: Str) -> Turbine { Turbine { ..turbine(:stopped), set_by: person_id } }

test "only the crew reports a stop, in their own name and at its own time" {
  for by in ["ann", "sue", "olga"] { expect broken_by_report(by, stopped_by(by)) == "" }
  for by in ["bo", "admin", ""] { expect broken_by_report(by, stopped_by(by)) == status_rule }

  earlier = Moment.epoch() - 1h
  for forged in [
    stopped_by("sue"),
    turbine(:stopped),
    Turbine { ..stopped_by("ann"), since: earlier },
    Turbine { ..turbine(:running), set_by: "ann" },
    Turbine { ..turbine(:running), since: earlier },
  ] {
    expect broken_by_report("ann", forged) == status_rule
  }
}

test "only the administrator adds a turbine or a source, and a new turbine is running" {
  expect broken_by("admin", crew(), state => state.turbines.insert("t1", turbine(:running))) == ""
  for new in [turbine(:stopped), Turbine { ..turbine(:running), set_by: "olga" }] {
    expect broken_by("admin", crew(), state => state.turbines.insert("t1", new)) == status_rule
  }

  rule = "only the administrator adds a turbine or a source"
  expect broken_by("olga", crew(), state => state.turbines.insert("t1", turbine(:running))) == rule
  more: Sources = ["electrical", "hydraulic", "yaw"]
  expect broken_by("ann", stopped_board(), state => set_sources(edit state, more)) == rule
}

fn removed(owner: Str) -> Released {
  Released { lock: lock_of(owner), how: :removed, at: Moment.epoch() }
}

fn take_off(edit state: State, record: Released) {
  state.locks.remove(anns_key)
  state.released.insert(anns_key, record)
}

const release_rule = "a lock comes off only by its owner or two supervisors, and on record"

test "only its owner removes a lock, and it goes on record as it was" {
  expect broken_by("ann", locked_board(), state => take_off(edit state, removed("ann"))) == ""
  expect broken_by("ann", locked_board(), state => state.locks.remove(anns_key)) == release_rule
  expect broken_by("ann", locked_board(), state => take_off(edit state, removed("bo")))
    == release_rule
  for other in ["bo", "sue", "olga", "admin", ""] {
    expect broken_by(other, locked_board(), state => take_off(edit state, removed("ann")))
      == release_rule
  }
}

test "the record only gains locks as they come off" {
  rule = "the record only gains locks as they come off"
  expect broken_by("ann", locked_board(), state => state.released.put(anns_key, removed("ann")))
    == rule

  var before = locked_board()
  take_off(edit before, removed("ann"))
  expect broken_by("ann", before, state => state.released.remove(anns_key)) == rule
  expect broken_by("ann", before, state => state.released.put(anns_key, removed("bo"))) == rule
}

test "a lock never has the id of one that came off" {
  var before = locked_board()
  take_off(edit before, removed("ann"))
  expect broken_by("ann", before, state => state.locks.insert(anns_key, lock_of("ann")))
    == "a lock never has the id of one that came off"
}

test "a lock is dated as it's hung and as it comes off" {
  rule = "a lock is dated as it's hung and as it comes off"
  wrong = Moment.epoch() + each(-1ms, 1ms)
  lock = Lock { ..lock_of("ann"), hung_at: wrong }
  expect broken_by("ann", stopped_board(), state => state.locks.insert(anns_key, lock)) == rule

  record = Released { ..removed("ann"), at: wrong }
  expect broken_by("ann", locked_board(), state => take_off(edit state, record)) == rule
}

fn approval(supervisor: Str, age: Duration = 0s) -> Approval {
  Approval { supervisor, reason: "gone home", at: Moment.epoch() - age }
}

fn approved(first: Approval?) -> Lock { Lock { ..lock_of("ann"), approval: first } }

test "a supervisor approves for themselves, and only a lock that's already hung" {
  rule = "a supervisor approves for themselves, and only a lock that's already hung"
  expect broken_by(
    "sue",
    locked_board(),
    state => state.locks.put(anns_key, approved(approval("sue"))),
  ) == ""
  for (by, forged) in [
    ("sue", approval("sam")),
    ("bo", approval("bo")),
    ("sue", approval("sue", -1h)),
  ] {
    expect broken_by(by, locked_board(), state => state.locks.put(anns_key, approved(forged)))
      == rule
  }

  carried_over = approved(approval("sue"))
  expect broken_by("ann", stopped_board(), state => state.locks.insert(anns_key, carried_over))
    == rule
}

test "only a supervisor calls off an override" {
  var before = stopped_board()
  before.locks.insert(anns_key, approved(approval("sue")))
  expect broken_by("sam", before, state => state.locks.put(anns_key, approved(none))) == ""
  for by in ["ann", "olga", "admin", ""] {
    expect broken_by(by, before, state => state.locks.put(anns_key, approved(none)))
      == "only a supervisor calls off an override"
  }
}

test "the server itself drops an approval only when it's out of time" {
  for (age, is_out_of_time) in [(-1ms, true), (0s, false), (30m - 1ms, false), (30m, true)] {
    var before = stopped_board()
    before.locks.insert(anns_key, approved(approval("sue", age)))
    expect broken_by("", before, state => state.locks.put(anns_key, approved(none)))
      == if is_out_of_time { "" } else { "only a supervisor calls off an override" }
  }
}

// Returns the rule that `by` breaks by overriding a lock that holds the approval `stored`.
fn broken_by_override(by: Str, stored: Approval?, first: Approval, second: Approval) -> Text {
  var before = stopped_board()
  before.locks.insert(anns_key, approved(stored))
  record = Released { lock: approved(stored), how: :overridden(first, second), at: Moment.epoch() }
  broken_by(by, before, state => {
    take_off(edit state, record)
    state.notices.insert(anns_key, :open("ann", 0))
  })
}

test "an override takes two different supervisors, who each approve in time" {
  (sue, sam, bo) = (approval("sue", 30m - 1ms), approval("sam"), approval("bo"))
  expect broken_by_override("sam", sue, sue, sam) == ""
  expect broken_by_override("sam", none, sue, sam) == release_rule
  expect broken_by_override("sue", sue, sue, sam) == release_rule
  expect broken_by_override("bo", sue, sue, bo) == release_rule
  for first in [sam, bo, approval("sue", 30m), approval("sue", -1ms)] {
    expect broken_by_override("sam", first, first, sam) == release_rule
  }
}

// The stopped board, with Ann's lock on it, which Sue has approved an override of.
fn half_approved_board() -> State {
  var state = stopped_board()
  state.locks.insert(anns_key, approved(approval("sue")))
  state
}

fn override(edit state: State, notice: Notice?) {
  how = Release.overridden(approval("sue"), approval("sam"))
  take_off(edit state, Released { lock: approved(approval("sue")), how, at: Moment.epoch() })
  if notice is some(row) { state.notices.insert(anns_key, row) }
}

test "every override opens a notice" {
  expect broken_by("sam", half_approved_board(), state => override(edit state, none))
    == "every override opens a notice"
}

test "a notice starts open, for the owner of an overridden lock" {
  rule = "a notice starts open, for the owner of an overridden lock"
  (anns, bos) = (Notice.open("ann", 0), Notice.open("bo", 0))
  expect broken_by("sam", half_approved_board(), state => override(edit state, anns)) == ""
  expect broken_by("sam", half_approved_board(), state => override(edit state, bos)) == rule

  var after_removal = locked_board()
  take_off(edit after_removal, removed("ann"))
  for before in [stopped_board(), locked_board(), after_removal] {
    expect broken_by("sam", before, state => state.notices.insert(anns_key, anns)) == rule
  }
}

// The stopped board, where Ann's lock has been overridden.
fn notified_board(notice: Notice) -> State {
  var state = half_approved_board()
  override(edit state, notice)
  state
}

const anns_notice = Notice.open("ann", 0)
const acknowledged = Notice.acknowledged(Moment.epoch())

fn told_by(supervisor: Str) -> Notice { :told(supervisor, "at the gate", Moment.epoch()) }

test "a notice can be closed once, but not otherwise changed" {
  rule = "a notice can be closed once, but not otherwise changed"
  changes: List<(Notice, Notice)> = [
    (anns_notice, :open("bo", 0)),
    (anns_notice, :open("ann", 1)),
    (acknowledged, anns_notice),
    (acknowledged, told_by("sue")),
    (:told("sue", "by phone", Moment.epoch()), told_by("sue")),
    (:acknowledged(Moment.epoch() - 1h), acknowledged),
  ]

  for (was, now) in changes {
    expect broken_by("ann", notified_board(was), state => state.notices.put(anns_key, now)) == rule
    expect broken_by("ann", notified_board(was), state => state.notices.remove(anns_key)) == rule
  }
}

const closing_rule = "a notice is closed only by its owner, or by a supervisor once they're revoked"

// Returns the rule that `by` breaks by closing Ann's notice like this.
fn broken_by_closing(by: Str, closed: Notice, revoked: [Str] = []) -> Text {
  var before = notified_board(anns_notice)
  for id in revoked { revoke(edit before, id) }
  broken_by(by, before, state => state.notices.put(anns_key, closed))
}

test "only its owner acknowledges a notice, while they're enrolled, and at its own time" {
  expect broken_by_closing("ann", acknowledged) == ""
  expect broken_by_closing("ann", acknowledged, revoked: ["ann"]) == closing_rule
  expect broken_by_closing("ann", :acknowledged(Moment.epoch() - 1ms)) == closing_rule
  for by in ["bo", "sue", "olga", "admin", ""] {
    expect broken_by_closing(by, acknowledged) == closing_rule
  }
}

test "only a supervisor tells an owner who is revoked, in their own name and at its own time" {
  expect broken_by_closing("sue", told_by("sue"), revoked: ["ann"]) == ""
  expect broken_by_closing("sue", told_by("sue")) == closing_rule
  expect broken_by_closing("sue", told_by("sue"), revoked: ["ann", "sue"]) == closing_rule
  for forged in [told_by("sam"), acknowledged, :told("sue", "soon", Moment.epoch() + 1ms)] {
    expect broken_by_closing("sue", forged, revoked: ["ann"]) == closing_rule
  }

  for by in ["ann", "bo", "olga", "admin", ""] {
    expect broken_by_closing(by, told_by(by), revoked: ["ann"]) == closing_rule
  }
}

test "nobody with an open notice hangs a lock" {
  key: LockKey = ("t1", "lock-2")
  (open, closed) = (notified_board(anns_notice), notified_board(acknowledged))
  expect broken_by("ann", open, state => state.locks.insert(key, lock_of("ann")))
    == "nobody with an open notice hangs a lock"
  expect broken_by("bo", open, state => state.locks.insert(key, lock_of("bo"))) == ""
  expect broken_by("ann", closed, state => state.locks.insert(key, lock_of("ann"))) == ""
}
