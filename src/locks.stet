// The routes for locks.
import json { Json }
import server/http { Request, Response, SignedIn }
import server/verbs { Verbs }
import ./board
import ./state { database, never_replayed, Label }
import ./views { LockView }

pub fn add_routes(edit router: http.Router<Text>) {
  router.read("GET /turbines/:turbine/locks", list)
  router.write("POST /turbines/:turbine/locks", hang)
}

data Locks is Json { locks: List<LockView> }

// This isn't sent in pages, so that nobody takes some of the locks for all of them.
fn list(_: SignedIn<Text>, request: Request, turbine: Str) -> Locks {
  database.read(request, state => {
    _ = board.find_turbine(state, turbine)
    Locks { locks: views.locks(state, board.locks_on(state, turbine)) }
  })
}

data NewLock is Json { source: Label }

fn hang(caller: SignedIn<Text>, request: Request, turbine: Str, new: NewLock) -> Response {
  database.write(request, never_replayed(caller), (state, tx) => {
    tx.allow_when_full()
    key = (Text(turbine), tx.new_id())
    lock = board.hang(edit state, tx.user_id, tx.now, key, new.source)
    http.json_of(201, views.lock(state, key, lock))
  })
}
