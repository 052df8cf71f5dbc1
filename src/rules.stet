// The rules that every change to the stored data follows. src/state.tests breaks each on purpose.
// In a rule, `was` is a row before the change and `new` is that row after it. Either may be none.
part of state

pub State is saved_state.Stored {
  fn check_caller(self, user: saved_state.AppUser, _now: Moment) {
    hash = user.key_hash else return
    if @people.find(it => it.token_hash, hash) is none { fail error.new(401, code: "revoked") }
  }

  // This runs after every change, whichever route made it. If a rule is broken, nothing is saved.
  fn rules(before: State, after: State, edit tx: Tx) {
    // A new table won't compile until it's listed here. Give it rules too.
    State { people: _, turbines: _, locks: _, released: _, notices: _, restarts: _ } = after

    guard_people(before, after, edit tx)
    guard_turbines(before, after, edit tx)
    guard_stops_and_restarts(before, after, edit tx)
    guard_hanging_locks(before, after, edit tx)
    guard_approvals(before, after, edit tx)
    guard_released_locks(before, after, edit tx)
    guard_notices(before, after, edit tx)

    // The first of these proves what `runs_unlocked` and `hangs_while_stopped` guard. Only tests
    // skip the proofs.
    if not tx.skips_proof {
      proved require if before.is_safe() { after.is_safe() }
      proved require if before.has_no_stray_lock() { after.has_no_stray_lock() }
      proved require if before.has_every_notice() { after.has_every_notice() }

      // Nobody hangs a lock while they may believe that an overridden one still protects them.
      proved require every key: LockKey {
        if before.has_every_notice()
            and before.locks.row(key) is none
            and after.locks.row(key) is some(lock) {
          before.knows_of_every_override(lock.owner)
        }
      }
    }
  }
}

// Nobody's lock is on a turbine that may be turning. Every change is proved to keep this true.
spec fn State.is_safe(self) -> Bool {
  every key: LockKey {
    if @locks.row(key) is not none { @turbines.row(key.0)?.status == some(:stopped) }
  }
}

// Every lock is on one of its turbine's sources. Every change is proved to keep this true too.
spec fn State.has_no_stray_lock(self) -> Bool {
  every key: LockKey {
    if @locks.row(key) is some(lock) {
      @turbines.row(key.0) is some(turbine) and turbine.sources.has(lock.source)
    }
  }
}

// Every override has a notice, which is its owner's while it's open, and which a supervisor has
// closed only if the owner is revoked. Every change is proved to keep this true as well. Data from
// before there were notices is brought up to it by src/upgrade.stet.
spec fn State.has_every_notice(self) -> Bool {
  every key: LockKey {
    if @released.row(key) is some(record) and record.how is :overridden(_, _) {
      match @notices.row(key) {
        none => false
        some(:open(owner, _)) => owner == record.lock.owner
        some(:acknowledged(_)) => true
        some(:told(_, _, _)) => @people.row(record.lock.owner)?.is_revoked == some(true)
      }
    }
  }
}

// Whether the person has themselves acknowledged each override of a lock of theirs.
spec fn State.knows_of_every_override(self, person_id: Str) -> Bool {
  every key: LockKey {
    if @released.row(key) is some(record)
        and record.how is :overridden(_, _)
        and record.lock.owner == person_id {
      @notices.row(key) is some(:acknowledged(_))
    }
  }
}

pub proof fn new_board_is_safe() {
  claim State {}.is_safe()
  claim State {}.has_no_stray_lock()
  claim State {}.has_every_notice()
}

fn guard_people(before: State, after: State, edit tx: Tx) {
  enrolled_by_admin = after.people.all_changes(before.people, (_, _, _) => tx.role >= admin_level)
  tx.guard_rule("only the administrator changes who is enrolled", enrolled_by_admin)

  person_only_revoked = after.people.all_changes(before.people, (_, was, new) => {
    was is none or (was is some(person) and new == some(Person { ..person, is_revoked: true }))
  })

  kept_person_only_revoked =
    tx.keeps_rule("a person can be revoked, but not otherwise changed", person_only_revoked)
  proved require kept_person_only_revoked
}

fn guard_turbines(before: State, after: State, edit tx: Tx) {
  turbines_stay = after.turbines.all_changes(before.turbines, (_, _, new) => new is not none)
  kept_turbines_stay = tx.keeps_rule("a turbine is never removed", turbines_stay)
  proved require kept_turbines_stay

  sources_stay = after.turbines.all_changes(before.turbines, (_, was, new) => match (was, new) {
    (some(old_turbine), some(turbine)) =>
      old_turbine.sources.all(source => turbine.sources.has(source))
    else => true
  })

  kept_sources_stay = tx.keeps_rule("a source is never removed or renamed", sources_stay)
  proved require kept_sources_stay

  registered_by_admin = after.turbines.all_changes(before.turbines, (_, was, new) => {
    was?.sources == new?.sources or tx.role >= admin_level
  })

  tx.guard_rule("only the administrator adds a turbine or a source", registered_by_admin)
}

fn guard_stops_and_restarts(before: State, after: State, edit tx: Tx) {
  runs_unlocked = after.turbines.all_changes(before.turbines, (id, _, new) => {
    new?.status != some(:running) or after.locks.count_under(id) == 0
  })

  tx.guard_rule("a turbine runs only with no lock on it", runs_unlocked)

  restarted_by_operator = after.turbines.all_changes(
    before.turbines,
    (_, was, new) => match (was?.status, new?.status) {
      (some(:stopped), some(:running)) => before.role_of(tx.user_id) == some(:operator)
      else => true
    },
  )

  kept_restarted_by_operator =
    tx.keeps_rule("only an operator restarts a turbine", restarted_by_operator)
  proved require kept_restarted_by_operator

  restart_recorded = after.turbines.all_changes(before.turbines, (id, _, _) => {
    number = before.restarts.count_under(id) + 1
    not is_restarted(before, after, id)
      or (after.restarts.count_under(id) == number
        and after.restarts.get((id, number)) == some(Restart { operator: tx.user_id, at: tx.now }))
  })

  kept_restart_recorded = tx.keeps_rule(
    "every restart goes on record under the next number, with who and when",
    restart_recorded,
  )
  proved require kept_restart_recorded

  records_only_restarts = after.restarts.all_changes(before.restarts, ((id, _), was, _) => {
    was is none and is_restarted(before, after, id)
  })

  kept_records_only_restarts =
    tx.keeps_rule("the record only gains restarts as they're granted", records_only_restarts)
  proved require kept_records_only_restarts

  status_signed = after.turbines.all_changes(before.turbines, (_, was, new) => match (was, new) {
    (none, some(turbine)) => turbine.status is :running and turbine.set_by is none
    (some(old_turbine), some(turbine)) => is_status_kept_or_signed(before, tx, old_turbine, turbine)
    else => true
  })

  kept_status_signed = tx.keeps_rule(
    "a turbine starts as running, and only the crew changes that, in their own name",
    status_signed,
  )
  proved require kept_status_signed
}

fn is_restarted(before: State, after: State, turbine_id: Str) -> Bool {
  before.turbines.get(turbine_id)?.status == some(:stopped)
    and after.turbines.get(turbine_id)?.status == some(:running)
}

fn is_status_kept_or_signed(before: State, tx: Tx, was: Turbine, new: Turbine) -> Bool {
  if new.status == was.status { return new.set_by == was.set_by and new.since == was.since }
  new.set_by == some(tx.user_id) and new.since == tx.now and before.role_of(tx.user_id) is not none
}

fn guard_hanging_locks(before: State, after: State, edit tx: Tx) {
  hangs_while_stopped = after.locks.all_changes(before.locks, ((turbine_id, _), _, new) => {
    new is none or after.turbines.get(turbine_id)?.status == some(:stopped)
  })

  tx.guard_rule("a lock hangs only on a stopped turbine", hangs_while_stopped)

  hung_on_a_source = after.locks.all_changes(
    before.locks,
    ((turbine_id, _), was, new) => match (was, new) {
      (none, some(lock)) =>
        after.turbines.get(turbine_id) is some(turbine) and turbine.sources.has(lock.source)
      else => true
    },
  )

  kept_hung_on_a_source =
    tx.keeps_rule("a lock is hung on one of its turbine's sources", hung_on_a_source)
  proved require kept_hung_on_a_source

  hung_by_owner = after.locks.all_changes(before.locks, (_, was, new) => match (was, new) {
    (none, some(lock)) =>
      lock.owner == tx.user_id and before.role_of(tx.user_id) == some(:technician)
    else => true
  })

  kept_hung_by_owner = tx.keeps_rule("a lock is hung by the technician who owns it", hung_by_owner)
  proved require kept_hung_by_owner

  stays_as_hung = after.locks.all_changes(before.locks, (_, was, new) => match (was, new) {
    (some(old_lock), some(lock)) => lock == Lock { ..old_lock, approval: lock.approval }
    else => true
  })

  kept_stays_as_hung = tx.keeps_rule("a lock stays as it was hung", stays_as_hung)
  proved require kept_stays_as_hung
}

fn guard_approvals(before: State, after: State, edit tx: Tx) {
  approval_is_own = after.locks.all_changes(before.locks, (_, was, new) => {
    approval = new?.approval else return true
    was is some(old_lock)
      and (old_lock.approval == some(approval) or is_being_given(before, tx, approval))
  })

  kept_approval_is_own = tx.keeps_rule(
    "a supervisor approves for themselves, and only a lock that's already hung",
    approval_is_own,
  )
  proved require kept_approval_is_own

  called_off_by_supervisor = after.locks.all_changes(
    before.locks,
    (_, was, new) => match (was, new) {
      (some(old_lock), some(lock)) => lock.approval == old_lock.approval
        or before.role_of(tx.user_id) == some(:supervisor)
        or (old_lock.approval is some(lapsed) and not lapsed.is_in_time(tx.now))
      else => true
    },
  )

  kept_called_off_by_supervisor =
    tx.keeps_rule("only a supervisor calls off an override", called_off_by_supervisor)
  proved require kept_called_off_by_supervisor
}

// Whether this is an approval that the change's own author gives now, as a supervisor.
fn is_being_given(before: State, tx: Tx, approval: Approval) -> Bool {
  approval.supervisor == tx.user_id
    and approval.at == tx.now
    and before.role_of(tx.user_id) == some(:supervisor)
}

fn guard_released_locks(before: State, after: State, edit tx: Tx) {
  rightly_released = after.locks.all_changes(before.locks, (key, was, new) => match (was, new) {
    (some(lock), none) => after.released.get(key) is some(record)
      and record.lock == lock
      and may_release(before, tx, lock, record.how)
    else => true
  })

  kept_rightly_released = tx.keeps_rule(
    "a lock comes off only by its owner or two supervisors, and on record",
    rightly_released,
  )
  proved require kept_rightly_released

  records_only_releases = after.released.all_changes(before.released, (key, was, _) => {
    was is none and before.locks.has(key) and not after.locks.has(key)
  })

  kept_records_only_releases =
    tx.keeps_rule("the record only gains locks as they come off", records_only_releases)
  proved require kept_records_only_releases

  // An approval names its lock by this key, so one that's sent late mustn't find a later lock.
  lock_id_is_new = after.locks.all_changes(before.locks, (key, _, new) => {
    new is none or not after.released.has(key)
  })

  tx.guard_rule("a lock never has the id of one that came off", lock_id_is_new)

  lock_rightly_dated = after.locks.all_changes(before.locks, (key, was, new) => match (was, new) {
    (none, some(lock)) => lock.hung_at == tx.now
    (some(_), none) => after.released.get(key) is some(record) and record.at == tx.now
    else => true
  })

  kept_lock_rightly_dated =
    tx.keeps_rule("a lock is dated as it's hung and as it comes off", lock_rightly_dated)
  proved require kept_lock_rightly_dated
}

// This doesn't call `open_approval`, so that a slip in one isn't a slip in both.
fn may_release(before: State, tx: Tx, lock: Lock, how: Release) -> Bool {
  match how {
    :removed => lock.owner == tx.user_id
    :overridden(first, second) => lock.approval == some(first)
      and is_being_given(before, tx, second)
      and first.supervisor != second.supervisor
      and before.role_of(first.supervisor) == some(:supervisor)
      and first.at <= second.at < first.at + approval_window
  }
}

fn guard_notices(before: State, after: State, edit tx: Tx) {
  override_has_notice = after.released.all_changes(before.released, (key, _, new) => {
    new?.how is not some(:overridden(_, _)) or after.notices.get(key) is some(:open(_, _))
  })

  kept_override_has_notice = tx.keeps_rule("every override opens a notice", override_has_notice)
  proved require kept_override_has_notice

  opened_for_owner = after.notices.all_changes(before.notices, (key, was, new) => {
    was is not none
      or (new is some(:open(owner, _))
        and after.released.get(key) is some(record)
        and record.how is :overridden(_, _)
        and record.lock.owner == owner)
  })

  kept_opened_for_owner =
    tx.keeps_rule("a notice starts open, for the owner of an overridden lock", opened_for_owner)
  proved require kept_opened_for_owner

  closed_for_good = after.notices.all_changes(before.notices, (_, was, new) => match (was, new) {
    (some(:open(_, _)), some(notice)) => was == new or notice is not :open(_, _)
    else => was is none or was == new
  })

  kept_closed_for_good =
    tx.keeps_rule("a notice can be closed once, but not otherwise changed", closed_for_good)
  proved require kept_closed_for_good

  rightly_closed = after.notices.all_changes(before.notices, (key, was, new) => match (was, new) {
    (some(:open(_, _)), some(notice)) => was == new
      or (after.released.get(key) is some(record)
        and may_close(before, tx, record.lock.owner, notice))
    else => true
  })

  kept_rightly_closed = tx.keeps_rule(
    "a notice is closed only by its owner, or by a supervisor once they're revoked",
    rightly_closed,
  )
  proved require kept_rightly_closed

  hung_without_notice = after.locks.all_changes(before.locks, (_, was, new) => match (was, new) {
    (none, some(lock)) => after.notices.count_by(it => it.owner, lock.owner) == 0
    else => true
  })

  kept_hung_without_notice =
    tx.keeps_rule("nobody with an open notice hangs a lock", hung_without_notice)
  proved require kept_hung_without_notice
}

fn may_close(before: State, tx: Tx, owner: Str, closed: Notice) -> Bool {
  match closed {
    :open(_, _) => false
    :acknowledged(at) => owner == tx.user_id and before.role_of(owner) is not none and at == tx.now
    :told(supervisor, _, at) => supervisor == tx.user_id
      and before.role_of(supervisor) == some(:supervisor)
      and before.people.get(owner)?.is_revoked == some(true)
      and at == tx.now
  }
}
