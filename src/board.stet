// What people do on the board. Each function is one whole change, made by the person whose id is
// `by`, and fails to refuse it. None of them knows about requests or the disk.
import error
import ./access
import ./state { Approval, Label, Lock, LockKey, Reason, Released, State, Turbine }

// This is far more than a crew hangs, and keeps a list of them all small enough to send.
const max_locks_per_turbine = 1_000

pub fn find_turbine(state: State, turbine_id: Str) -> Turbine {
  state.turbines.get(turbine_id) else fail error.not_found("There's no such turbine.")
}

// Several technicians may each report the same stop, so a second report isn't refused.
pub fn stop(edit state: State, by: Str, now: Moment, turbine_id: Str) {
  access.permit(state, by, :stop)
  turbine = find_turbine(state, turbine_id)
  if turbine.status is :stopped { return }
  state.turbines.put(turbine_id, Turbine { ..turbine, status: :stopped, since: now, set_by: by })
}

// Returns the locks on all of the turbine's sources, oldest first.
pub fn locks_on(state: State, turbine_id: Str) -> List<(LockKey, Lock)> {
  state.locks.all().under(turbine_id).to_list()
}

pub fn hang(edit state: State, by: Str, now: Moment, key: LockKey, source: Label) -> Lock {
  access.permit(state, by, :hang)
  turbine = find_turbine(state, key.0)
  if not turbine.sources.has(source) {
    fail error.bad_request("The turbine has no such source.", code: "unknown_source")
  }

  if turbine.status is :running {
    fail error.conflict("The turbine is running. Your lock is NOT hung.", code: "turbine_running")
  }

  hanging = locks_on(state, key.0)
  if hanging.any(((_, lock)) => lock.owner == by and lock.source == source) {
    fail error.conflict("Your lock is already on that source.", code: "already_locked")
  }

  if hanging.size >= max_locks_per_turbine {
    fail error.conflict(
      "The turbine has too many locks. Yours is NOT hung.",
      code: "too_many_locks",
    )
  }

  lock = Lock { owner: by, source, hung_at: now }
  state.locks.insert(key, lock)
  lock
}

fn find_lock(state: State, key: LockKey) -> Lock {
  if state.locks.get(key) is some(lock) { return lock }
  record = state.released.get(key) else fail error.not_found("There's no such lock.")
  fail match record.how {
    :removed => error.conflict("That lock has been removed by its owner.", code: "lock_removed")
    :overridden(_, _) => error.conflict("That lock has been overridden.", code: "lock_overridden")
  }
}

fn release(edit state: State, key: LockKey, record: Released) -> Released {
  state.locks.remove(key)
  state.released.insert(key, record)
  record
}

pub fn remove(edit state: State, by: Str, now: Moment, key: LockKey) -> Released {
  lock = find_lock(state, key)
  access.permit_owner(lock, by)
  release(edit state, key, Released { lock, how: :removed, at: now })
}

pub type Override = half_approved(Lock) | overridden(Released)

pub fn approve(edit state: State, by: Str, now: Moment, key: LockKey, reason: Reason) -> Override {
  access.permit(state, by, :approve)
  lock = find_lock(state, key)
  approval = Approval { supervisor: by, reason, at: now }
  first = state.open_approval(lock, now) else {
    approved = Lock { ..lock, approval }
    state.locks.put(key, approved)
    return :half_approved(approved)
  }

  if first.supervisor == by {
    fail error.conflict("A different supervisor has to agree.", code: "already_approved")
  }

  :overridden(release(edit state, key, Released {
    lock,
    how: :overridden(first, approval),
    at: now,
  }))
}

// Drops a first approval. That only keeps the lock on, so any supervisor may do it.
pub fn call_off(edit state: State, by: Str, key: LockKey) {
  access.permit(state, by, :call_off)
  state.locks.put(key, Lock { ..find_lock(state, key), approval: none })
}

pub type Restart = granted | locks_remain(List<(LockKey, Lock)>)

pub fn restart(edit state: State, by: Str, now: Moment, turbine_id: Str) -> Restart {
  access.permit(state, by, :restart)
  turbine = find_turbine(state, turbine_id)
  hanging = locks_on(state, turbine_id)
  if not hanging.is_empty() { return :locks_remain(hanging) }
  if turbine.status is :running {
    fail error.conflict("The turbine is already running.", code: "already_running")
  }

  state.turbines.put(turbine_id, Turbine { ..turbine, status: :running, since: now, set_by: by })
  :granted
}
