// The route by which an operator asks to restart a turbine.
import json { Json }
import server/http { Request, Response, SignedIn }
import server/verbs { Verbs }
import ./board
import ./state { write_board }
import ./views { LockView }

pub fn add_routes(edit router: http.Router<Text>) {
  router.write("POST /turbines/:turbine/restart", restart)
}

// This is the server's usual error, with the locks added.
data Refusal is Json { error: Text, message: Text, locks: List<LockView> }

fn refusal(take locks: List<LockView>) -> Refusal {
  var named = Set<Text>(), names = List<Text>()
  for lock in locks {
    if named.add(lock.owner.id) { names.push(lock.owner.name) }
  }

  Refusal { error: "locks_remain", message: "Still locked out by {names.join(", ")}.", locks }
}

fn restart(caller: SignedIn<Text>, request: Request, turbine: Str) -> Response {
  write_board(request, caller, (state, tx) => {
    match board.restart(edit state, tx.user_id, tx.now, turbine) {
      :granted =>
        http.json_of(200, views.turbine(state, turbine, board.find_turbine(state, turbine)))
      :locks_remain(rows) =>
        http.json(409, json.encode(refusal(views.hanging_locks(state, rows, tx.now))))
    }
  })
}
