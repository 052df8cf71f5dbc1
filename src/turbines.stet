// The routes for turbines.
import error
import json { Json }
import server/http { Request, Response, SignedIn, Staff }
import server/verbs { Verbs }
import ./board
import ./paging { Page, Wanted }
import ./state { Label, Sources, State, Turbine }
import ./storage { database, write_board }
import ./views { TurbineView }

pub fn add_routes(edit router: http.Router<Text>) {
  router.read("GET /turbines", list)
  router.read("GET /turbines/:turbine", show)
  router.write("POST /turbines", register)
  router.write("POST /turbines/:turbine/sources", add_source)
  router.write("POST /turbines/:turbine/stop", stop)
}

fn view_of(state: State, id: Str) -> TurbineView {
  views.turbine(state, id, board.find_turbine(state, id))
}

fn list(_: SignedIn<Text>, request: Request, wanted: Wanted) -> Page<TurbineView> {
  database.read(request, state => {
    wanted.page_of(state.turbines.all(), (id, turbine) => views.turbine(state, id, turbine))
  })
}

fn show(_: SignedIn<Text>, request: Request, turbine: Str) -> TurbineView {
  database.read(request, state => view_of(state, turbine))
}

data NewTurbine is Json { id: Label, sources: Sources }

// Nobody has said that a new turbine is stopped, so it's taken to be running.
fn register(admin: Staff<Text>, request: Request, new: NewTurbine) -> Response {
  write_board(request, admin, (state, tx) => {
    if state.turbines.has(new.id) {
      fail error.conflict("That turbine is already registered.", code: "turbine_exists")
    }

    state.turbines.insert(new.id, Turbine { sources: new.sources, status: :running, since: tx.now })
    http.json_of(201, view_of(state, new.id))
  })
}

data NewSource is Json { source: Label }

fn add_source(admin: Staff<Text>, request: Request, turbine: Str, new: NewSource) -> Response {
  write_board(request, admin, (state, _) => {
    found = board.find_turbine(state, turbine)
    if found.sources.has(new.source) {
      fail error.conflict("The turbine already has that source.", code: "source_exists")
    }

    sources = Sources.of(found.sources + [new.source])
      else fail error.conflict("The turbine has too many sources.", code: "too_many_sources")

    state.turbines.put(turbine, Turbine { ..found, sources })
    http.json_of(201, view_of(state, turbine))
  })
}

type Count = Int where it >= 0

// It has the number of restarts that its sender saw, so that it can't undo a later one.
data NewStop is Json { restarts: Count }

fn stop(caller: SignedIn<Text>, request: Request, turbine: Str, new: NewStop) -> Response {
  write_board(request, caller, (state, tx) => {
    tx.allow_when_full()
    board.stop(edit state, tx.user_id, tx.now, turbine, new.restarts)
    http.json_of(200, view_of(state, turbine))
  })
}
