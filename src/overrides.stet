// The routes by which two supervisors override a lock, or all of one owner's on a turbine.
import json { Json }
import server/http { Request, Response, SignedIn }
import server/verbs { Verbs }
import ./board
import ./lapses
import ./state { write_board, NewReason, Reason, State, LockKey }
import ./views { LockView, ReleasedView }

pub fn add_routes(edit router: http.Router<Text>) {
  router.write("POST /turbines/:turbine/locks/:id/override", approve)
  router.write("DELETE /turbines/:turbine/locks/:id/override", call_off)
  router.write("POST /turbines/:turbine/owners/:person/override", approve_all)
  router.background(lapses.watch)
}

data NewApproval is Json { reason: NewReason }

fn approve(
  caller: SignedIn<Text>,
  request: Request,
  turbine: Str,
  id: Str,
  new: NewApproval,
) -> Response {
  key = (Text(turbine), Text(id))
  write_board(request, caller, (state, tx) => {
    match board.approve(edit state, tx.user_id, tx.now, key, new.reason) {
      :half_approved(lock) => http.json_of(202, views.hanging_lock(state, key, lock))
      :overridden(record) => http.json_of(200, views.released(state, key, record))
    }
  })
}

data Overrides is Json { overridden: List<ReleasedView>, locks: List<LockView> }

fn answer_all(
  edit state: State,
  by: Str,
  now: Moment,
  turbine: Str,
  owner: Str,
  reason: Reason,
) -> Response {
  // A supervisor gets 200 exactly when none of the owner's locks is left on the turbine.
  claim if succeeds {
    is_clear = every key: LockKey { not board.is_owners_lock(state, key, turbine, owner) }
    result.status == if is_clear { 200 } else { 202 }
  }

  records = board.approve_all(edit state, by, now, turbine, owner, reason)
  overridden = records.map(((key, record)) => views.released(state, key, record))
  locks = views.hanging_locks(state, board.locks_of_on(state, owner, turbine))
  http.json_of(if locks.is_empty() { 200 } else { 202 }, Overrides { overridden, locks })
}

fn approve_all(
  caller: SignedIn<Text>,
  request: Request,
  turbine: Str,
  person: Str,
  new: NewApproval,
) -> Response {
  write_board(request, caller, (state, tx) => {
    answer_all(edit state, tx.user_id, tx.now, turbine, person, new.reason)
  })
}

fn call_off(caller: SignedIn<Text>, request: Request, turbine: Str, id: Str) -> Response {
  write_board(request, caller, (state, tx) => {
    tx.allow_when_full()
    board.call_off(edit state, tx.user_id, (turbine, id))
    http.empty(204)
  })
}
