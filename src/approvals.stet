// The board's decisions about overrides. A first approval is kept in its lock, until a second takes
// that lock off, or it's called off or lapses.
part of board

fn already_approved() -> error.Error {
  error.conflict("A different supervisor has to agree.", code: "already_approved")
}

pub type ApprovalOutcome = half_approved(Lock) | overridden(Released)

pub fn approve(
  edit state: State,
  by: Str,
  now: Moment,
  key: LockKey,
  reason: Reason,
) -> ApprovalOutcome {
  // A supervisor can always approve a lock that's on, unless their own approval is still open.
  claim succeeds
    == (is_a(old state, by, :supervisor)
      and (old state).locks.row(key) is not none
      and awaits(old state, key, by, now))

  // A second supervisor who agrees within 30 minutes always takes the lock off, and nothing else
  // does.
  claim (succeeds and result is :overridden(_))
    == (is_a(old state, by, :supervisor)
      and approver(old state, key, now) is some(earlier)
      and earlier != by)

  // The approval is saved with its reason, for this lock alone.
  claim if succeeds {
    given = Approval { supervisor: by, reason, at: now }
    match result {
      :half_approved(_) => state.locks.row(key)?.approval == some(given)
      :overridden(_) => state.locks.row(key) is none
        and state.released.row(key)?.how is some(:overridden(_, second))
        and second == given
    }
  }

  // A completed override opens a notice for the lock's owner. No other notice is touched.
  claim state.notices.differs_only_at((old state).notices, key)
  claim if succeeds and result is :overridden(record) {
    state.notices.row(key) is some(:open(owner, _)) and owner == record.lock.owner
  }

  // What's returned for the reply is what was saved.
  claim if succeeds {
    match result {
      :half_approved(shown) => state.locks.row(key) == some(shown)
      :overridden(shown) => state.released.row(key) == some(shown)
    }
  }

  // It touches no other lock, and no turbine.
  claim state.locks.differs_only_at((old state).locks, key)
  claim identical(state.turbines, (old state).turbines)

  access.permit(state, by, :approve)
  lock = find_lock(state, key)
  if lock.has_approval_of(by, now) { fail already_approved() }

  approval = Approval { supervisor: by, reason, at: now }
  first = state.open_approval(lock, now) else {
    approved = Lock { ..lock, approval }
    state.locks.put(key, approved)
    return :half_approved(approved)
  }

  open_notice(edit state, key, lock.owner)
  record = Released { lock, how: :overridden(first, approval), at: now }
  :overridden(release(edit state, key, record))
}

// Returns those of the owner's locks on the turbine that are named, oldest first, or refuses the
// call to approve them.
pub fn find_named_locks(
  state: State,
  by: Str,
  now: Moment,
  turbine_id: Str,
  owner: Str,
  named: [Text],
) -> List<(LockKey, Lock)> {
  access.permit(state, by, :approve)
  _ = find_turbine(state, turbine_id)
  if not state.people.has(owner) { fail error.not_found("There's no such person.") }
  hanging = locks_of_on(state, owner, turbine_id).filter(((key, _)) => named.has(key.1))
  if hanging.is_empty() {
    fail error.conflict(
      "None of the named locks hangs on the turbine as that person's. They may have others.",
      code: "no_locks",
    )
  }

  if hanging.all(((_, lock)) => lock.has_approval_of(by, now)) { fail already_approved() }
  hanging
}

// Approves each of the owner's locks on the turbine whose id is in `named`, and returns the records
// of those that came off. Each lock needs two approvals of its own.
pub fn approve_named(
  edit state: State,
  by: Str,
  now: Moment,
  turbine_id: Str,
  owner: Str,
  named: [Text],
  reason: Reason,
) -> List<(LockKey, Released)> {
  // A supervisor can always make the call, if it names a lock of the owner's there that awaits
  // their approval. A refusal changes nothing.
  claim succeeds
    == (is_a(old state, by, :supervisor)
      and (old state).turbines.row(turbine_id) is not none
      and (old state).people.row(owner) is not none
      and any key: LockKey {
        named.has(key.1)
          and is_owners_lock(old state, key, turbine_id, owner)
          and awaits(old state, key, by, now)
      })

  claim if fails { identical(state, old state) }

  // Each of those locks gets the approval. No other lock, record or notice is touched, so the
  // caller's own open approvals aren't extended.
  claim if succeeds {
    every key: LockKey {
      if named.has(key.1)
          and is_owners_lock(old state, key, turbine_id, owner)
          and awaits(old state, key, by, now) {
        has_taken(old state, state, key, Approval { supervisor: by, reason, at: now })
      } else {
        is_untouched(old state, state, key)
      }
    }
  }

  claim identical(state.turbines, (old state).turbines)
  claim identical(state.people, (old state).people)

  // The next two follow from the claims above, but state the harm without `awaits` or `has_taken`,
  // so that a slip in those can't hide it. However late the call arrives, it does nothing to a lock
  // that it doesn't name.
  claim every key: LockKey {
    if not named.has(key.1) { is_untouched(old state, state, key) }
  }

  // Whatever was agreed of the owner's other locks, one that nobody else has approved stays on.
  claim every key: LockKey {
    if (old state).locks.row(key) is some(lock) and state.locks.row(key) is none {
      lock.approval is some(first) and first.supervisor != by
    }
  }

  // What's returned for the reply is the record of each lock that came off, and no other.
  claim if succeeds { lists_what_came_off(result, old state, state) }

  hanging = find_named_locks(state, by, now, turbine_id, owner, named)
  spec given = Approval { supervisor: by, reason, at: now }
  var overridden = List<(LockKey, Released)>()
  for done, (key, lock) in hanging {
    invariant identical(state.people, (old state).people)
    invariant every other: LockKey {
      if hanging[..done].any(row => row.0 == other) and awaits(old state, other, by, now) {
        has_taken(old state, state, other, given)
      } else {
        is_untouched(old state, state, other)
      }
    }

    invariant lists_what_came_off(overridden, old state, state)

    if lock.has_approval_of(by, now) { continue }
    if approve(edit state, by, now, key, reason) is :overridden(record) {
      overridden.push((key, record))
    }
  }

  overridden
}

// Drops a first approval. That only keeps the lock on, so any supervisor may do it.
pub fn call_off(edit state: State, by: Str, key: LockKey) {
  // A supervisor can always call off the override of a lock that's still on. The lock stays as it
  // was hung, with no approval.
  claim succeeds == (is_a(old state, by, :supervisor) and (old state).locks.row(key) is not none)
  claim if succeeds and (old state).locks.row(key) is some(was) {
    state.locks.row(key) == some(Lock { ..was, approval: none })
  }

  // It touches no other lock or approval, no turbine and no record.
  claim state.locks.differs_only_at((old state).locks, key)
  claim identical(state, State { ..old state, locks: state.locks })

  access.permit(state, by, :call_off)
  state.locks.put(key, Lock { ..find_lock(state, key), approval: none })
}

// Drops an approval that's out of time, so that no later change of the clock opens it again.
pub fn lapse(edit state: State, now: Moment, key: LockKey) {
  // It drops the approval exactly when that wasn't given in the last 30 minutes. The lock stays on.
  claim if (old state).locks.row(key) is some(was) {
    is_recent = was.approval is some(given) and given.at <= now < given.at + 30m
    state.locks.row(key) == some(if is_recent { was } else { Lock { ..was, approval: none } })
  }

  // It touches no other lock or approval, no turbine and no record.
  claim state.locks.differs_only_at((old state).locks, key)
  claim identical(state, State { ..old state, locks: state.locks })

  lock = state.locks.get(key) else return
  if lock.approval is some(first) and not first.is_in_time(now) {
    state.locks.put(key, Lock { ..lock, approval: none })
  }
}

// The rest of this file is the terms that the claims use. None of them calls the code above, so
// that a slip in one isn't a slip in both.

pub spec fn is_owners_lock(state: State, key: LockKey, turbine_id: Str, owner: Str) -> Bool {
  key.0 == turbine_id and state.locks.row(key) is some(lock) and lock.owner == owner
}

// The supervisor whose approval of the lock is still open, if there is one.
spec fn approver(state: State, key: LockKey, now: Moment) -> Text? {
  given = try state.locks.row(key)?.approval
  is_open = is_a(state, given.supervisor, :supervisor) and given.at <= now < given.at + 30m
  if is_open { given.supervisor } else { none }
}

spec fn is_untouched(before: State, after: State, key: LockKey) -> Bool {
  after.locks.row(key) == before.locks.row(key)
    and after.released.row(key) == before.released.row(key)
    and after.notices.row(key) == before.notices.row(key)
}

// Whether the lock has taken `given` as its first approval, or as a second that overrides it.
spec fn has_taken(before: State, after: State, key: LockKey, given: Approval) -> Bool {
  lock = before.locks.row(key) else return false
  if approver(before, key, given.at) is not none and lock.approval is some(first) {
    after.locks.row(key) is none
      and after.released.row(key)
        == some(Released { lock, how: :overridden(first, given), at: given.at })
      and after.notices.row(key) is some(:open(owner, _))
      and owner == lock.owner
  } else {
    after.locks.row(key) == some(Lock { ..lock, approval: given })
  }
}

// Whether `by` has no open approval of their own on the lock.
spec fn awaits(state: State, key: LockKey, by: Str, now: Moment) -> Bool {
  not (approver(state, key, now) is some(supervisor) and supervisor == by)
}

spec fn lists_what_came_off(rows: [(LockKey, Released)], before: State, after: State) -> Bool {
  has_each = every key: LockKey {
    if before.locks.row(key) is not none and after.locks.row(key) is none {
      after.released.row(key) is some(record) and rows.has((key, record))
    }
  }

  has_each and every row in rows {
    before.locks.row(row.0) is not none
      and after.locks.row(row.0) is none
      and after.released.row(row.0) == some(row.1)
  }
}
