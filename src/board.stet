// What people do on the board. Each function is one whole change, made by the person whose id is
// `by`, and fails to refuse it. None of them knows about requests or the disk.
part approvals

import error
import ./access
import ./state {
  Approval, Restart, Label, Lock, LockKey, Notice, Reason, Released, Role, State, Turbine,
}

// This is far more than a crew hangs, and keeps a list of them all small enough to send.
const max_locks_per_turbine = 1_000

// The claims use these spec functions, and not the functions that the code decides by.
pub spec fn is_a(state: State, person_id: Str, role: Role) -> Bool {
  state.people.row(person_id) is some(person) and person.role == role and not person.is_revoked
}

pub spec fn is_stopped(state: State, turbine_id: Str) -> Bool {
  state.turbines.row(turbine_id)?.status == some(:stopped)
}

spec fn is_on_crew(state: State, person_id: Str) -> Bool {
  state.people.row(person_id) is some(person) and not person.is_revoked
}

spec fn has_own_lock(state: State, person_id: Str, turbine_id: Str, source: Label) -> Bool {
  any key: LockKey {
    key.0 == turbine_id
      and state.locks.row(key) is some(lock)
      and lock.owner == person_id
      and lock.source == source
  }
}

pub spec fn has_open_notice(state: State, person_id: Str) -> Bool {
  any key: LockKey {
    state.notices.row(key) is some(:open(owner, _)) and owner == person_id
  }
}

// The owner of the lock, if it was overridden and its notice is still open.
spec fn owner_to_tell(state: State, key: LockKey) -> Text? {
  record = try state.released.row(key)
  is_open = record.how is :overridden(_, _) and state.notices.row(key) is some(:open(_, _))
  if is_open { record.lock.owner } else { none }
}

pub fn find_turbine(state: State, turbine_id: Str) -> Turbine {
  state.turbines.get(turbine_id) else fail error.not_found("There's no such turbine.")
}

// How many restarts the turbine has been granted, which is also the number of the latest.
pub fn count_restarts(state: State, turbine_id: Str) -> Int {
  state.restarts.count_under(turbine_id)
}

// `restarts` is how many the turbine had been granted when its sender looked. Several technicians
// may each report the same stop, so a second report isn't refused.
pub fn stop(edit state: State, by: Str, now: Moment, turbine_id: Str, restarts: Int) {
  // Anyone on the crew who is up to date can always report a stop, and the first report is the one
  // that's kept.
  claim succeeds
    == (is_on_crew(old state, by)
      and (old state).turbines.row(turbine_id) is not none
      and (old state).restarts.count_under(turbine_id) == restarts)
  claim if succeeds and (old state).turbines.row(turbine_id) is some(was) {
    state.turbines.row(turbine_id) == some(match was.status {
      :running => Turbine { sources: was.sources, status: :stopped, since: now, set_by: by }
      :stopped => was
    })
  }

  // A refusal touches nothing, so a stop never undoes a restart that its sender didn't know of.
  claim if fails { identical(state, old state) }

  // It touches no lock and no other turbine.
  claim state.turbines.differs_only_at((old state).turbines, turbine_id)
  claim identical(state, State { ..old state, turbines: state.turbines })

  access.permit(state, by, :stop)
  turbine = find_turbine(state, turbine_id)
  if restarts != count_restarts(state, turbine_id) {
    fail error.conflict(
      "That isn't the turbine's number of restarts. It may be running. Your stop is NOT recorded.",
      code: "out_of_date",
    )
  }

  if turbine.status is :stopped { return }
  state.turbines.put(turbine_id, Turbine { ..turbine, status: :stopped, since: now, set_by: by })
}

// Returns the locks on all of the turbine's sources, oldest first.
pub fn locks_on(state: State, turbine_id: Str) -> List<(LockKey, Lock)> {
  state.locks.all().under(turbine_id).to_list()
}

// Returns the person's locks on every turbine, oldest first, which is the order of their ids.
pub fn locks_of(state: State, person_id: Str) -> List<(LockKey, Lock)> {
  claim every key: LockKey {
    if state.locks.row(key) is some(lock) and lock.owner == person_id { result.has((key, lock)) }
  }

  claim every row in result {
    row.1.owner == person_id and state.locks.row(row.0) == some(row.1)
  }

  var rows = state.locks.all_with_key(it => it.owner, person_id).to_list()
  rows.sort_by(row => row.0.1[..])
  rows
}

// Returns the person's locks on one turbine, oldest first.
pub fn locks_of_on(state: State, person_id: Str, turbine_id: Str) -> List<(LockKey, Lock)> {
  claim every key: LockKey {
    if key.0 == turbine_id and state.locks.row(key) is some(lock) and lock.owner == person_id {
      result.has((key, lock))
    }
  }

  claim every row in result {
    row.0.0 == turbine_id and row.1.owner == person_id and state.locks.row(row.0) == some(row.1)
  }

  claim every i in 0..result.size {
    every j in 0..i { result[i].0 != result[j].0 }
  }

  locks_on(state, turbine_id).filter(((_, lock)) => lock.owner == person_id)
}

pub fn count_open_notices(state: State, person_id: Str) -> Int {
  claim (result > 0) == has_open_notice(state, person_id)

  state.notices.count_by(it => it.owner, person_id)
}

// Returns the locks of the person's first 200 open notices, oldest override first.
pub fn first_open_notices(state: State, person_id: Str) -> List<LockKey> {
  state.notices.all_by(it => it.owner_and_position).under(person_id).limit(200).keys()
}

pub type HangOutcome = hung(Lock) | notice_open

pub fn hang(edit state: State, by: Str, now: Moment, key: LockKey, source: Label) -> HangOutcome {
  spec may_ask = is_a(old state, by, :technician)
    and (old state).turbines.row(key.0) is some(found)
    and found.sources.has(source)

  // A technician's lock on a source of a stopped turbine is accepted, unless they have an open
  // notice, theirs is already there or the turbine has 1,000. No other lock is.
  claim (succeeds and result is :hung(_))
    == (may_ask
      and not has_open_notice(old state, by)
      and is_stopped(old state, key.0)
      and not has_own_lock(old state, by, key.0, source)
      and (old state).locks.count_under(key.0) < 1_000)

  // They hear of an open notice even if the turbine is running, and that refusal changes nothing.
  claim (succeeds and result is :notice_open) == (may_ask and has_open_notice(old state, by))
  claim if succeeds and result is :notice_open { identical(state, old state) }

  // A technician who is told that their lock is hung has it on a stopped turbine.
  claim if succeeds and result is :hung(_) {
    is_stopped(state, key.0)
      and state.locks.row(key) == some(Lock { owner: by, source, hung_at: now, approval: none })
  }

  // What's returned for the reply is what was saved.
  claim if succeeds and result is :hung(shown) { state.locks.row(key) == some(shown) }

  // It touches nothing but the new lock.
  claim state.locks.differs_only_at((old state).locks, key)
  claim identical(state, State { ..old state, locks: state.locks })

  access.permit(state, by, :hang)
  turbine = find_turbine(state, key.0)
  if not turbine.sources.has(source) {
    fail error.bad_request("The turbine has no such source.", code: "unknown_source")
  }

  if count_open_notices(state, by) > 0 { return :notice_open }
  if turbine.status is :running {
    fail error.conflict("The turbine is running. Your lock is NOT hung.", code: "turbine_running")
  }

  hanging = locks_on(state, key.0)
  prove every row in hanging { row.0.0 == key.0 and state.locks.row(row.0) == some(row.1) }
  if hanging.any(((_, lock)) => lock.owner == by and lock.source == source) {
    prove has_own_lock(state, by, key.0, source)
    fail error.conflict("Your lock is already on that source.", code: "already_locked")
  }

  if hanging.size >= max_locks_per_turbine {
    fail error.conflict(
      "The turbine has too many locks. Yours is NOT hung.",
      code: "too_many_locks",
    )
  }

  lock = Lock { owner: by, source, hung_at: now }
  state.locks.insert(key, lock)
  :hung(lock)
}

fn find_lock(state: State, key: LockKey) -> Lock {
  if state.locks.get(key) is some(lock) { return lock }
  record = state.released.get(key) else fail error.not_found("There's no such lock.")
  fail match record.how {
    :removed => error.conflict("That lock has been removed by its owner.", code: "lock_removed")
    :overridden(_, _) => error.conflict("That lock has been overridden.", code: "lock_overridden")
  }
}

fn release(edit state: State, key: LockKey, record: Released) -> Released {
  state.locks.remove(key)
  state.released.insert(key, record)
  record
}

pub fn remove(edit state: State, by: Str, now: Moment, key: LockKey) -> Released {
  // Its owner can always remove a lock, and nobody else can.
  claim succeeds == ((old state).locks.row(key) is some(hung) and hung.owner == by)
  claim if succeeds { state.locks.row(key) is none }
  claim if succeeds and (old state).locks.row(key) is some(hung) {
    result == Released { lock: hung, how: :removed, at: now }
      and state.released.row(key) == some(result)
  }

  // It touches no other lock, and no turbine.
  claim state.locks.differs_only_at((old state).locks, key)
  claim identical(state.turbines, (old state).turbines)

  lock = find_lock(state, key)
  access.permit_owner(lock, by)
  release(edit state, key, Released { lock, how: :removed, at: now })
}

// Opens the notice of an overridden lock, behind every earlier one.
pub fn open_notice(edit state: State, key: LockKey, owner: Str) {
  state.notices.insert(key, :open(owner, state.notices.size()))
}

// Returns the record of the lock, if that has a notice.
fn find_overridden(state: State, key: LockKey) -> Released {
  if not state.locks.has(key) and not state.released.has(key) {
    fail error.not_found("There's no such lock.")
  }

  if state.released.get(key) is some(record) and record.how is :overridden(_, _) { return record }
  fail error.conflict("That lock hasn't been overridden, so it has no notice.", code: "no_notice")
}

fn close_notice(edit state: State, key: LockKey, closed: Notice) {
  if state.notices.get(key) is not some(:open(_, _)) {
    fail error.conflict("That notice is already closed.", code: "notice_closed")
  }

  state.notices.put(key, closed)
}

pub fn acknowledge(edit state: State, by: Str, now: Moment, key: LockKey) {
  // Its owner can always acknowledge an open notice, unless they're revoked. Nobody else can.
  claim succeeds
    == (owner_to_tell(old state, key) is some(owner) and owner == by and is_on_crew(old state, by))
  claim if succeeds { state.notices.row(key) == some(:acknowledged(now)) }

  // It touches nothing but that notice.
  claim state.notices.differs_only_at((old state).notices, key)
  claim identical(state, State { ..old state, notices: state.notices })

  record = find_overridden(state, key)
  access.permit_acknowledgement(state, record.lock, by)
  close_notice(edit state, key, :acknowledged(now))
}

// Records how a supervisor has told an owner who is revoked, and so can't acknowledge.
pub fn tell(edit state: State, by: Str, now: Moment, key: LockKey, note: Reason) {
  // A supervisor can always close a revoked owner's open notice, and no other.
  claim succeeds
    == (is_a(old state, by, :supervisor)
      and owner_to_tell(old state, key) is some(owner)
      and (old state).people.row(owner) is some(person)
      and person.is_revoked)
  claim if succeeds { state.notices.row(key) == some(:told(by, note, now)) }

  // It touches nothing but that notice.
  claim state.notices.differs_only_at((old state).notices, key)
  claim identical(state, State { ..old state, notices: state.notices })

  access.permit(state, by, :tell)
  record = find_overridden(state, key)
  if state.people.get(record.lock.owner)?.is_revoked != some(true) {
    fail error.conflict("The lock's owner has to acknowledge this.", code: "owner_enrolled")
  }

  close_notice(edit state, key, :told(by, note, now))
}

pub type RestartOutcome = granted | locks_remain(List<(LockKey, Lock)>)

pub fn restart(edit state: State, by: Str, now: Moment, turbine_id: Str) -> RestartOutcome {
  // An operator's restart of a stopped turbine is granted exactly when no lock is on it.
  claim (succeeds and result is :granted)
    == (is_a(old state, by, :operator)
      and is_stopped(old state, turbine_id)
      and (old state).locks.count_under(turbine_id) == 0)

  // A grant leaves the turbine running, so that `hang` refuses whoever comes next.
  claim if succeeds and result is :granted and (old state).turbines.row(turbine_id) is some(was) {
    state.turbines.row(turbine_id)
      == some(Turbine { sources: was.sources, status: :running, since: now, set_by: by })
  }

  // A grant goes on record under the turbine's next number.
  claim if succeeds and result is :granted {
    next = (old state).restarts.count_under(turbine_id) + 1
    state.restarts.count_under(turbine_id) == next
      and state.restarts.row((turbine_id, next)) == some(Restart { operator: by, at: now })
      and state.restarts.differs_only_at((old state).restarts, (turbine_id, next))
  }

  // A grant touches no lock and no other turbine, and a refusal touches nothing.
  claim state.turbines.differs_only_at((old state).turbines, turbine_id)
  claim identical(state, State { ..old state, turbines: state.turbines, restarts: state.restarts })
  claim if fails or result is not :granted { identical(state, old state) }

  // A refusal lists every lock on the turbine, and no others.
  claim if is_a(old state, by, :operator) and is_stopped(old state, turbine_id) { succeeds }
  claim if succeeds and result is :locks_remain(listed) {
    every key: LockKey {
      if key.0 == turbine_id and state.locks.row(key) is some(lock) { listed.has((key, lock)) }
    }
  }

  claim if succeeds and result is :locks_remain(listed) {
    every row in listed {
      row.0.0 == turbine_id and state.locks.row(row.0) == some(row.1)
    }
  }

  access.permit(state, by, :restart)
  turbine = find_turbine(state, turbine_id)
  hanging = locks_on(state, turbine_id)
  if not hanging.is_empty() { return :locks_remain(hanging) }
  if turbine.status is :running {
    fail error.conflict("The turbine is already running.", code: "already_running")
  }

  state.turbines.put(turbine_id, Turbine { ..turbine, status: :running, since: now, set_by: by })
  number = count_restarts(state, turbine_id) + 1
  state.restarts.insert((turbine_id, number), Restart { operator: by, at: now })
  :granted
}
