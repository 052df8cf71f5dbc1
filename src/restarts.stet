// The routes by which an operator asks to restart a turbine, and anyone sees who did.
import json { Json }
import server/http { Request, Response, SignedIn }
import server/verbs { Verbs }
import ./board
import ./paging { Page, Wanted }
import ./state { Lock, LockKey, State }
import ./storage { database, write_board }
import ./views { RestartView, LockView }

pub fn add_routes(edit router: http.Router<Text>) {
  router.write("POST /turbines/:turbine/restart", restart)
  router.read("GET /turbines/:turbine/restarts", list)
}

// This is the server's usual error, with the locks added.
data RestartRefusal is Json { error: Text, message: Text, locks: List<LockView> }

// Each owner's name, once. Two owners may share a name, if one of them has been revoked.
fn owner_names(locks: [LockView]) -> List<Text> {
  claim every name in result {
    any lock in locks { lock.owner.name == name }
  }

  claim every lock in locks {
    any first in locks {
      first.owner.id == lock.owner.id and result.has(first.owner.name)
    }
  }

  var named = Set<Text>(), names = List<Text>()
  for lock in locks {
    if named.add(lock.owner.id) { names.push(lock.owner.name) }
  }

  names
}

fn sentence(names: [Text]) -> Text {
  claim every name in names { result.contains(name) }

  "Still locked out by {names.join(", ")}."
}

// The refusal shows each lock on the turbine under its owner's name, and its message has that name.
spec fn names_every_lock(sent: RestartRefusal, state: State, turbine: Str) -> Bool {
  every key: LockKey {
    if key.0 == turbine and state.locks.row(key) is some(lock) {
      any view in sent.locks {
        views.shows(state, view, key, lock) and sent.message.contains(view.owner.name)
      }
    }
  }
}

spec fn shows_no_other_lock(sent: RestartRefusal, state: State, turbine: Str) -> Bool {
  every view in sent.locks {
    key = (view.turbine, view.id)
    key.0 == turbine and state.locks.row(key) is some(lock) and views.shows(state, view, key, lock)
  }
}

fn refusal(state: State, rows: [(LockKey, Lock)]) -> RestartRefusal {
  claim result.error == "locks_remain"
  claim result.locks.size == rows.size
  claim every at, row in rows {
    views.shows(state, result.locks[at], row.0, row.1)
      and result.message.contains(result.locks[at].owner.name)
  }

  locks = views.hanging_locks(state, rows)
  RestartRefusal { error: "locks_remain", message: sentence(owner_names(locks)), locks }
}

fn answer(edit state: State, by: Str, now: Moment, turbine: Str) -> Response {
  // An operator who asks to restart a stopped turbine gets 200 if no lock is on it, and otherwise
  // 409. Nobody else gets 200.
  spec may_ask = board.is_a(old state, by, :operator) and board.is_stopped(old state, turbine)
  spec is_clear = (old state).locks.count_under(turbine) == 0
  claim (succeeds and result.status == 200) == (may_ask and is_clear)
  claim if may_ask and not is_clear { succeeds and result.status == 409 }

  // After a 200 the turbine is no longer stopped, and after anything else the board is as it was.
  claim if succeeds and result.status == 200 {
    not board.is_stopped(state, turbine)
  } else {
    identical(state, old state)
  }

  // The bytes of a 409 name whose locks remain.
  claim if succeeds and result.status != 200 {
    any sent: RestartRefusal {
      result.bytes() is some(body)
        and json.spells(body, sent)
        and sent.error == "locks_remain"
        and names_every_lock(sent, state, turbine)
        and shows_no_other_lock(sent, state, turbine)
    }
  }

  match board.restart(edit state, by, now, turbine) {
    :granted => http.json_of(200, views.turbine(state, turbine, board.find_turbine(state, turbine)))
    :locks_remain(rows) => http.json(409, json.encode(refusal(state, rows)))
  }
}

fn restart(caller: SignedIn<Text>, request: Request, turbine: Str) -> Response {
  write_board(request, caller, (state, tx) => answer(edit state, tx.user_id, tx.now, turbine))
}

// The restarts that a turbine has been granted, latest first.
fn list(_: SignedIn<Text>, request: Request, turbine: Str, wanted: Wanted) -> Page<RestartView> {
  database.read(request, state => {
    _ = board.find_turbine(state, turbine)
    rows = state.restarts.all().under(turbine).reversed()
    wanted.page_of(rows, (key, record) => views.restart(state, key.1, record))
  })
}
