// What clients are sent. These have types of their own, so that a field that's added to a stored
// row isn't sent by accident.
import json { Json }
import ./board
import ./state {
  approval_window, Approval, Restart, Lock, LockKey, Released, State, Status, Turbine,
}

pub data Who is Json { id: Text, name: Text }

// The claims use this, and not `who`.
spec fn is_named(state: State, person_id: Str, shown: Who) -> Bool {
  shown.id == person_id
    and state.people.row(person_id) is some(person)
    and shown.name == person.name
}

fn who(state: State, id: Str) -> Who {
  claim is_named(state, id, result)

  person = state.people.get(id) else panic("people are never removed")
  Who { id, name: person.name }
}

pub data TurbineView {
  id: Text,
  sources: List<Text>,
  status: Status,
  since: Moment,
  set_by: Who?,
  restarts: Int,
}

pub TurbineView is Json { writes_null = true }

pub fn turbine(state: State, id: Str, stored: Turbine) -> TurbineView {
  // A running turbine is never shown as stopped.
  claim result.id == id and result.status == stored.status and result.since == stored.since
  claim result.restarts == state.restarts.count_under(id)

  TurbineView {
    id,
    sources: stored.sources.map(source => Text(source)),
    status: stored.status,
    since: stored.since,
    set_by: stored.set_by.map(person_id => who(state, person_id)),
    restarts: board.count_restarts(state, id),
  }
}

pub data RestartView is Json { number: Int, by: Who, at: Moment }

pub fn restart(state: State, number: Int, stored: Restart) -> RestartView {
  claim result.number == number and result.at == stored.at
  claim is_named(state, stored.operator, result.by)

  RestartView { number, by: who(state, stored.operator), at: stored.at }
}

pub data ApprovalView is Json { supervisor: Who, reason: Text, at: Moment }

spec fn shows_approval(state: State, view: ApprovalView, stored: Approval) -> Bool {
  is_named(state, stored.supervisor, view.supervisor)
    and view.reason == stored.reason
    and view.at == stored.at
}

fn approval(state: State, stored: Approval) -> ApprovalView {
  ApprovalView { supervisor: who(state, stored.supervisor), reason: stored.reason, at: stored.at }
}

pub data PendingOverride is Json { approval: ApprovalView, expires_at: Moment }

pub data LockView is Json {
  id: Text,
  turbine: Text,
  source: Text,
  owner: Who,
  hung_at: Moment,
  pending_override: PendingOverride? = none,
}

// Whether `view` shows this lock: which it is, where it hangs and whose it is.
pub spec fn shows(state: State, view: LockView, key: LockKey, stored: Lock) -> Bool {
  (view.turbine, view.id) == key
    and view.source == stored.source
    and is_named(state, stored.owner, view.owner)
}

fn lock(state: State, key: LockKey, stored: Lock) -> LockView {
  LockView {
    id: key.1,
    turbine: key.0,
    source: stored.source,
    owner: who(state, stored.owner),
    hung_at: stored.hung_at,
  }
}

// This shows an approval until its lapse is saved, since only then is it sure to stay closed.
pub fn hanging_lock(state: State, key: LockKey, stored: Lock) -> LockView {
  claim shows(state, result, key, stored)

  // No approval is hidden that a second supervisor could complete, whatever the clock says by then.
  claim if stored.approval is some(saved) and board.is_a(state, saved.supervisor, :supervisor) {
    result.pending_override is some(shown)
      and shows_approval(state, shown.approval, saved)
      and shown.expires_at == saved.at + 30m
  } else {
    result.pending_override is none
  }

  pending_override = state.pending_approval(stored).map(first => {
    PendingOverride { approval: approval(state, first), expires_at: first.at + approval_window }
  })

  LockView { ..lock(state, key, stored), pending_override }
}

pub fn hanging_locks(state: State, rows: [(LockKey, Lock)]) -> List<LockView> {
  claim result.size == rows.size
  claim every at, row in rows { shows(state, result[at], row.0, row.1) }

  rows.map(((key, stored)) => hanging_lock(state, key, stored))
}

pub type How = removed | overridden

pub data ClosingView { by: Who, at: Moment, note: Text? = none }
pub type NoticeView = open | closed(ClosingView)
pub NoticeView is Json { tag = :member("status") }

// An override has no row only until src/upgrade.stet has run, which opens its notice.
fn notice_status(state: State, key: LockKey, owner: Str) -> NoticeView {
  match state.notices.get(key) {
    none | some(:open(_, _)) => :open
    some(:acknowledged(at)) => :closed(ClosingView { by: who(state, owner), at })
    some(:told(supervisor, note, at)) =>
      :closed(ClosingView { by: who(state, supervisor), at, note: Text(note) })
  }
}

// Whether `view` says that the notice is open, or else who closed it, when and with what note.
spec fn shows_notice(state: State, view: NoticeView, key: LockKey, owner: Str) -> Bool {
  match state.notices.row(key) {
    none | some(:open(_, _)) => view is :open
    some(:acknowledged(at)) => view is :closed(shown)
      and is_named(state, owner, shown.by)
      and shown.at == at
      and shown.note is none
    some(:told(supervisor, note, at)) => view is :closed(shown)
      and is_named(state, supervisor, shown.by)
      and shown.at == at
      and shown.note is some(text)
      and text == note
  }
}

pub data ReleasedView is Json {
  lock: LockView,
  how: How,
  released_at: Moment,
  approvals: List<ApprovalView>,
  notice: NoticeView? = none,
}

pub fn released(state: State, key: LockKey, record: Released) -> ReleasedView {
  // An override is shown with both supervisors and their reasons, and never as a removal.
  claim shows(state, result.lock, key, record.lock) and result.released_at == record.at
  claim match record.how {
    :removed => result.how is :removed and result.approvals.is_empty() and result.notice is none
    :overridden(first, second) => result.how is :overridden
      and result.approvals.size == 2
      and shows_approval(state, result.approvals[0], first)
      and shows_approval(state, result.approvals[1], second)
      and result.notice is some(shown)
      and shows_notice(state, shown, key, record.lock.owner)
  }

  view = ReleasedView {
    lock: lock(state, key, record.lock),
    how: :removed,
    released_at: record.at,
    approvals: [],
  }

  match record.how {
    :removed => view
    :overridden(first, second) => ReleasedView {
      ..view,
      how: :overridden,
      approvals: [approval(state, first), approval(state, second)],
      notice: notice_status(state, key, record.lock.owner),
    }
  }
}

// A notice is shown as its lock's record.
pub fn notice(state: State, key: LockKey) -> ReleasedView {
  released(state, key, state.released.get(key) else panic("a notice's lock is on record"))
}

pub fn first_open_notices(state: State, person_id: Str) -> List<ReleasedView> {
  board.first_open_notices(state, person_id).map(key => notice(state, key))
}
