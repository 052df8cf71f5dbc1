// The routes by which two supervisors override one lock, or those of an owner's that they name.
import json { Json }
import server/http { Request, Response, SignedIn }
import server/verbs { Verbs }
import ./board
import ./state { NewReason, Reason, State, LockKey }
import ./storage { write_board }
import ./views { LockView, ReleasedView }

pub fn add_routes(edit router: http.Router<Text>) {
  router.write("POST /turbines/:turbine/locks/:id/override", approve)
  router.write("DELETE /turbines/:turbine/locks/:id/override", call_off)
  router.write("POST /turbines/:turbine/owners/:person/override", approve_named)
}

data NewApproval is Json { reason: NewReason }

fn approve(
  caller: SignedIn<Text>,
  request: Request,
  turbine: Str,
  id: Str,
  new: NewApproval,
) -> Response {
  key = (Text(turbine), Text(id))
  write_board(request, caller, (state, tx) => {
    match board.approve(edit state, tx.user_id, tx.now, key, new.reason) {
      :half_approved(lock) => http.json_of(202, views.hanging_lock(state, key, lock))
      :overridden(record) => http.json_of(200, views.released(state, key, record))
    }
  })
}

type LockIds = List<Text>
  where 1 <= it.size <= 50 and Set.of(it).size == it.size, "must be 1 to 50 different ids"

// It names the locks that its sender saw, so that it can't reach a later one if it arrives late.
data NamedLocksRequest is Json { reason: NewReason, locks: LockIds }

data NamedLocksReply is Json { overridden: List<ReleasedView>, locks: List<LockView> }

fn answer_named(
  edit state: State,
  by: Str,
  now: Moment,
  turbine: Str,
  owner: Str,
  named: [Text],
  reason: Reason,
) -> Response {
  // A supervisor gets 200 exactly when none of the owner's locks is left on the turbine, named or
  // not.
  claim if succeeds {
    is_clear = every key: LockKey { not board.is_owners_lock(state, key, turbine, owner) }
    result.status == if is_clear { 200 } else { 202 }
  }

  records = board.approve_named(edit state, by, now, turbine, owner, named, reason)
  overridden = records.map(((key, record)) => views.released(state, key, record))
  locks = views.hanging_locks(state, board.locks_of_on(state, owner, turbine))
  http.json_of(if locks.is_empty() { 200 } else { 202 }, NamedLocksReply { overridden, locks })
}

fn approve_named(
  caller: SignedIn<Text>,
  request: Request,
  turbine: Str,
  person: Str,
  new: NamedLocksRequest,
) -> Response {
  write_board(request, caller, (state, tx) => {
    answer_named(edit state, tx.user_id, tx.now, turbine, person, new.locks, new.reason)
  })
}

fn call_off(caller: SignedIn<Text>, request: Request, turbine: Str, id: Str) -> Response {
  write_board(request, caller, (state, tx) => {
    tx.allow_when_full()
    board.call_off(edit state, tx.user_id, (turbine, id))
    http.empty(204)
  })
}
