// The routes for the notices that tell a technician that their lock was overridden.
import json { Json }
import server/http { Request, Response, SignedIn }
import server/verbs { Verbs }
import ./board
import ./paging { Page, Wanted }
import ./state { NewReason }
import ./storage { database, write_board }
import ./views { ReleasedView }

pub fn add_routes(edit router: http.Router<Text>) {
  router.read("GET /notices", list)
  router.write("POST /turbines/:turbine/locks/:id/acknowledge", acknowledge)
  router.write("POST /turbines/:turbine/locks/:id/told", tell)
}

// The whole site's open notices, oldest override first.
fn list(_: SignedIn<Text>, request: Request, wanted: Wanted) -> Page<ReleasedView> {
  database.read(request, state => {
    wanted.page_of(state.notices.all_by(it => it.position), (key, _) => views.notice(state, key))
  })
}

fn acknowledge(caller: SignedIn<Text>, request: Request, turbine: Str, id: Str) -> Response {
  key = (Text(turbine), Text(id))
  write_board(request, caller, (state, tx) => {
    tx.allow_when_full()
    board.acknowledge(edit state, tx.user_id, tx.now, key)
    http.json_of(200, views.notice(state, key))
  })
}

data Told is Json { note: NewReason }

fn tell(caller: SignedIn<Text>, request: Request, turbine: Str, id: Str, told: Told) -> Response {
  key = (Text(turbine), Text(id))
  write_board(request, caller, (state, tx) => {
    board.tell(edit state, tx.user_id, tx.now, key, told.note)
    http.json_of(200, views.notice(state, key))
  })
}
