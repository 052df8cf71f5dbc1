// Tries the built server on what a simulation can't show: real threads, real files, and the largest
// turbine that the limits allow. It runs in an empty folder, with PROGRAM, PORT and URL set.
import exec
import json { Json }
import settings
import tasks
import web

const admin_token = "the-administrators-test-token"

data Enrolled is Json { token: Text }
data Lock is Json { id: Text }
data Locks is Json { locks: List<Lock> }
data History is Json { items: List<json.RawJson>, next: Text? }

// Starts the server, and waits until it says that it's ready.
fn start() -> exec.Child {
  program = settings.program("PROGRAM") else panic("PROGRAM isn't set")
  options = exec.Start {
    output: :pipe,
    settings: [exec.EnvVar { name: "ADMIN_TOKEN", value: "the-administrators-test-token" }],
    overrides: exec.any_environment(),
  }

  :started(server) = exec.start(program, options) else panic("the server didn't start")
  if Exec.stream(server, :output)?.next() is none { panic("the server didn't start") }
  server
}

fn client_for(token: Str) -> web.Client {
  url = settings.url("URL") else panic("URL isn't set")
  web.Client { site: web.site(url), auth: web.bearer_from_secret(token, url) }
}

fn enroll(name: Str, role: Str) -> web.Client {
  body = json.object().put("name", name).put("role", role).finish()
  client_for(client_for(admin_token).post_json<Enrolled>("/people", body).token)
}

fn post(client: web.Client, path: Url, body: Str = "") -> web.Response {
  request = web.Request {
    method: "POST",
    body: :bytes("application/json", body),
    max_body: 64 << 20,
  }

  :response(response) = client.send(path, request) else panic("there was no response")
  response
}

fn with_status(status: Int, take response: web.Response) -> web.Response {
  if response.status != status { panic("expected {status}, but got {response.status}") }
  response
}

fn register(turbine: Str, sources: [Text]) {
  body = json.object().put("id", turbine).put("sources", sources).finish()
  _ = with_status(201, post(client_for(admin_token), "/turbines", body))
}

fn hang(technician: web.Client, turbine: Str, source: Str) -> web.Response {
  post(technician, "/turbines/{turbine}/locks", json.object().put("source", source).finish())
}

fn race_locks_against_restarts(operator: web.Client) {
  technician = enroll("Ann", "technician")
  for round in 0..200 {
    turbine = "race-{round}"
    register(turbine, ["electrical"])
    _ = with_status(200, post(technician, "/turbines/{turbine}/stop"))
    statuses = tasks.map_index(2, at => {
      if at == round % 2 {
        hang(technician, turbine, "electrical").status
      } else {
        post(operator, "/turbines/{turbine}/restart").status
      }
    })

    if statuses.sorted() is not [200 | 201, 409] { panic("a race ended with {statuses}") }
  }
}

// Hangs 1,000 locks on 50 sources, with the longest names, and returns the locks' ids.
fn fill_turbine(turbine: Str) -> List<Text> {
  sources = List.filled_by(50, n => "s{n}".pad_end(64, 'x'))
  register(turbine, sources)
  crew = List.filled_by(20, n => enroll(n.zero_pad(2) + "𠮷".repeat(98), "technician"))
  _ = with_status(200, post(crew[0], "/turbines/{turbine}/stop"))
  ids = tasks.map_index(crew.size, at => {
    sources.map(source => with_status(201, hang(crew[at], turbine, source)).parse_json<Lock>().id)
  })

  _ = with_status(409, hang(enroll("One too many", "technician"), turbine, sources[0]))
  ids.flat_map(each_id => copy each_id)
}

fn approve_all(supervisor: web.Client, turbine: Str, ids: [Text], status: Int) {
  // A control character is the longest that JSON writes, at six bytes.
  body = json.object().put("reason", "a" + "\u{1}".repeat(1_999)).finish()
  for id in ids {
    _ = with_status(status, post(supervisor, "/turbines/{turbine}/locks/{id}/override", body))
  }
}

fn count_history(client: web.Client, turbine: Str) -> Int {
  var count = 0, cursor = ""
  loop {
    page = client.get_json<History>("/turbines/{turbine}/history?limit=200&from={cursor}")
    count += page.items.size
    cursor = page.next else return count
  }
}

fn main() {
  var server = start()
  operator = enroll("Olga", "operator")
  race_locks_against_restarts(operator)

  turbine = "t".repeat(64)
  ids = fill_turbine(turbine)
  approve_all(enroll("Sue", "supervisor"), turbine, ids, 202)

  _ = exec.stop(server, :kill, 0s)
  server = start()
  listed = operator.get_json<Locks>("/turbines/{turbine}/locks")
  refused = with_status(409, post(operator, "/turbines/{turbine}/restart")).parse_json<Locks>()
  if listed.locks.map(lock => lock.id) != ids.sorted() or refused != listed {
    panic("a lock is lost")
  }

  approve_all(enroll("Sam", "supervisor"), turbine, ids, 200)
  _ = with_status(200, post(operator, "/turbines/{turbine}/restart"))
  if count_history(operator, turbine) != ids.size { panic("an override isn't on record") }

  if exec.stop(server, :term, 10s) is not :exited(0) { panic("the server didn't stop cleanly") }
}
