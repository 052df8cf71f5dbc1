// The routes for locks.
import error
import json { Json }
import server/http { Request, Response, SignedIn }
import server/verbs { Verbs }
import ./board
import ./lock_limit { with_lock_limit }
import ./paging { Page, Wanted }
import ./state { LockKey, Label, State }
import ./storage { database, write_board }
import ./views { LockView, ReleasedView }

pub fn add_routes(edit router: http.Router<Text>) {
  router.read("GET /turbines/:turbine/locks", list)
  router.read("GET /me/locks", list_own)
  router.write("POST /turbines/:turbine/locks", hang)
  router.write("DELETE /turbines/:turbine/locks/:id", remove)
  router.read("GET /turbines/:turbine/history", history)
}

data Locks is Json { locks: List<LockView> }

// This isn't sent in pages, so that nobody takes some of the locks for all of them.
fn list(_: SignedIn<Text>, request: Request, turbine: Str) -> Locks {
  database.read(request, state => {
    _ = board.find_turbine(state, turbine)
    Locks { locks: views.hanging_locks(state, board.locks_on(state, turbine)) }
  })
}

data OwnLocks is Json { locks: List<LockView>, open_notices: Int, notices: List<ReleasedView> }

fn own_locks(state: State, person_id: Str) -> OwnLocks {
  // My list has every lock of mine that hangs.
  claim every key: LockKey {
    if state.locks.row(key) is some(lock) and lock.owner == person_id {
      any view in result.locks { views.shows(state, view, key, lock) }
    }
  }

  // It has no lock that has come off, and nobody else's.
  claim every view in result.locks {
    key = (view.turbine, view.id)
    state.locks.row(key) is some(lock)
      and lock.owner == person_id
      and views.shows(state, view, key, lock)
  }

  OwnLocks {
    locks: views.hanging_locks(state, board.locks_of(state, person_id)),
    open_notices: board.count_open_notices(state, person_id),
    notices: views.first_open_notices(state, person_id),
  }
}

fn list_own(caller: SignedIn<Text>, request: Request) -> OwnLocks {
  database.read(request, state => {
    if not state.people.has(caller.id) { fail error.not_found() }
    own_locks(state, caller.id)
  })
}

data NewLock is Json { source: Label }

// This is the server's usual error, with the notices added.
data NoticeRefusal is Json {
  error: Text,
  message: Text,
  open_notices: Int,
  notices: List<ReleasedView>,
}

fn notice_refusal(state: State, person_id: Str) -> NoticeRefusal {
  notices = views.first_open_notices(state, person_id)
  oldest = notices[0].lock
  message =
    "Your lock on {oldest.turbine} {oldest.source} was overridden, and no longer protects you. "
      + "Acknowledge each open notice first. Your new lock is NOT hung."
  open_notices = board.count_open_notices(state, person_id)
  NoticeRefusal { error: "notice_open", message, open_notices, notices }
}

fn hang(caller: SignedIn<Text>, request: Request, turbine: Str, new: NewLock) -> Response {
  with_lock_limit(caller.id, () => write_board(request, caller, (state, tx) => {
    tx.allow_when_full()
    key = (Text(turbine), tx.new_id())
    match board.hang(edit state, tx.user_id, tx.now, key, new.source) {
      :hung(lock) => http.json_of(201, views.hanging_lock(state, key, lock))
      :notice_open => http.json(409, json.encode(notice_refusal(state, tx.user_id)))
    }
  }))
}

fn remove(caller: SignedIn<Text>, request: Request, turbine: Str, id: Str) -> Response {
  key = (Text(turbine), Text(id))
  write_board(request, caller, (state, tx) => {
    record = board.remove(edit state, tx.user_id, tx.now, key)
    http.json_of(200, views.released(state, key, record))
  })
}

// The locks that have come off a turbine, starting with the one that was hung last.
fn history(
  _: SignedIn<Text>,
  request: Request,
  turbine: Str,
  wanted: Wanted,
) -> Page<ReleasedView> {
  database.read(request, state => {
    _ = board.find_turbine(state, turbine)
    rows = state.released.all().under(turbine).reversed()
    wanted.page_of(rows, (key, record) => views.released(state, key, record))
  })
}
