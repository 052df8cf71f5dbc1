// Compares the server with a plain model, which is written from SPEC.md and NOTES.md and calls none
// of the server's code. It keeps every lock ever hung, and a list of the approvals of each.
import server/scenarios { Reply, TestClient, kill, move_clock, start }
import ./scenes {
  add_stopped_turbine, enrolled, owners, try_approve, try_hang, try_restart, with_server,
}

with scenarios

type Technician = ann | bo
type Supervisor = sue | sam
type Place = north | south
type Source = electrical | hydraulic

// Counts back from the latest lock, whether or not it's still hanging.
type Recent = Int where 0 <= it <= 2

type Step =
  | hang(Technician, Place, Source)
  | remove(Technician, Recent)
  | approve(Supervisor, Recent)
  | call_off(Supervisor, Recent)
  | stop(Place)
  | restart(Place)
  | wait_20_minutes
  | crash

data ModelLock {
  path: Text,
  owner: Technician,
  place: Place,
  source: Source,
  is_on: Bool = true,
  approvals: List<(Supervisor, Int)> = [],  // each with the minute that it was given
}

type Model {
  clients: Map<Text, TestClient>,
  locks: List<ModelLock> = [],
  running: List<Place> = [],
  minute: Int = 0,
}

fn Model.client(self, name: Str) -> TestClient { @clients.get(name) else panic("not enrolled") }

fn Model.names_on(self, place: Place) -> List<Text> {
  @locks.filter(lock => lock.is_on and lock.place == place).map(lock => Text(lock.owner.name))
}

fn Model.position(self, back: Recent) -> Int { max(@locks.size - 1 - back, 0) }

fn Model.hang(edit self, owner: Technician, place: Place, source: Source) {
  reply = try_hang(@client(owner.name), place.name, source.name)
  is_repeat = @locks.any(
    lock => lock.is_on and (lock.owner, lock.place, lock.source) == (owner, place, source)
  )
  if @running.has(place) or is_repeat {
    expect reply.status() == 409
    return
  }

  expect reply.status() == 201
  path = "/turbines/{place.name}/locks/{reply.text_at("id")}"
  @locks.push(ModelLock { path, owner, place, source })
}

fn Model.remove(edit self, by: Technician, at: Int) {
  status = @client(by.name).delete(@locks[at].path).status()
  edit lock = @locks[at]
  expect status == if not lock.is_on { 409 } else if lock.owner != by { 403 } else { 200 }
  if lock.owner == by { lock.is_on = false }
}

fn Model.approve(edit self, by: Supervisor, at: Int) {
  status = try_approve(@client(by.name), @locks[at].path).status()
  agreed = @locks[at].approvals.filter(((_, given)) => @minute - given < 30).map(((who, _)) => who)
  if not @locks[at].is_on or agreed.has(by) {
    expect status == 409
    return
  }

  @locks[at].approvals.push((by, @minute))
  @locks[at].is_on = agreed.is_empty()
  expect status == if @locks[at].is_on { 202 } else { 200 }
}

fn Model.call_off(edit self, by: Supervisor, at: Int) {
  status = @client(by.name).delete("{@locks[at].path}/override").status()
  expect status == if @locks[at].is_on { 204 } else { 409 }
  @locks[at].approvals.clear()
}

fn Model.restart(edit self, place: Place) {
  reply = try_restart(@client("olga"), place.name)
  if not @names_on(place).is_empty() {
    expect reply.status() == 409 and owners(reply) == @names_on(place)
  } else {
    expect reply.status() == if @running.has(place) { 409 } else { 200 }
    @running.push(place)
  }
}

fn Model.play(edit self, step: Step) {
  match step {
    :hang(owner, place, source) => @hang(owner, place, source)
    :remove(by, back) => @remove(by, @position(back))
    :approve(by, back) => @approve(by, @position(back))
    :call_off(by, back) => @call_off(by, @position(back))
    :restart(place) => @restart(place)
    :stop(place) => {
      expect @client("ann").post("/turbines/{place.name}/stop", "").status() == 200
      @running.retain(other => other != place)
    }
    :wait_20_minutes => {
      move_clock(20m)
      @minute += 20
    }
    :crash => {
      kill()
      start([])
    }
  }
}

test "the server answers as the model does" (steps: List<Step>) {
  set_time_limit(5m)
  with_server(() => {
    crew = [
      ("ann", "technician"),
      ("bo", "technician"),
      ("sue", "supervisor"),
      ("sam", "supervisor"),
      ("olga", "operator"),
    ]
    var model = Model {
      clients: Map.of(crew, ((name, role)) => (Text(name), enrolled(name, role))),
    }

    olga = model.client("olga")
    for place in Place.all { add_stopped_turbine(place.name, olga) }

    model.hang(:ann, :north, :electrical)  // so that every step has a lock to name
    for step in steps { model.play(step) }

    for place in Place.all {
      expect owners(olga.get("/turbines/{place.name}/locks")) == model.names_on(place)
      expect olga.get("/turbines/{place.name}/history?limit=200").int_at("items.size")
        == model.locks.count(lock => lock.place == place and not lock.is_on)
      model.restart(place)
    }
  })
}
