// The routes by which two supervisors override a lock.
import json { Json }
import server/http { Request, Response, SignedIn }
import server/verbs { Verbs }
import ./board
import ./lapses
import ./state { write_board, NewReason }
import ./views

pub fn add_routes(edit router: http.Router<Text>) {
  router.write("POST /turbines/:turbine/locks/:id/override", approve)
  router.write("DELETE /turbines/:turbine/locks/:id/override", call_off)
  router.background(lapses.watch)
}

data NewApproval is Json { reason: NewReason }

fn approve(
  caller: SignedIn<Text>,
  request: Request,
  turbine: Str,
  id: Str,
  new: NewApproval,
) -> Response {
  key = (Text(turbine), Text(id))
  write_board(request, caller, (state, tx) => {
    match board.approve(edit state, tx.user_id, tx.now, key, new.reason) {
      :half_approved(lock) => http.json_of(202, views.hanging_lock(state, key, lock))
      :overridden(record) => http.json_of(200, views.released(state, key, record))
    }
  })
}

fn call_off(caller: SignedIn<Text>, request: Request, turbine: Str, id: Str) -> Response {
  write_board(request, caller, (state, tx) => {
    tx.allow_when_full()
    board.call_off(edit state, tx.user_id, (turbine, id))
    http.empty(204)
  })
}
