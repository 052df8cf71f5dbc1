// Tries the built server on what a simulation can't show: real threads, real files, and the largest
// turbine that the limits allow. It runs in an empty folder, with PROGRAM, PORT and URL set.
import exec
import json { Json }
import settings
import tasks
import web

const admin_token = "the-administrators-test-token"

data Enrolled is Json { token: Text }
data Who is Json { id: Text }
data Turbine is Json { status: Text, restarts: Int }
data Lock is Json { id: Text, owner: Who }
data Locks is Json { locks: List<Lock> }
data Page is Json { items: List<json.RawJson>, next: Text? }
data Record is Json { lock: Lock }
data Notices is Json { open_notices: Int, notices: List<Record> }
data NamedLocksReply is Json { overridden: List<Record>, locks: List<Lock> }

// Starts the server, and waits until it says that it's ready.
fn start() -> exec.Child {
  program = settings.program("PROGRAM") else panic("PROGRAM isn't set")
  options = exec.Start {
    output: :pipe,
    settings: [exec.EnvVar { name: "ADMIN_TOKEN", value: "the-administrators-test-token" }],
    overrides: exec.any_environment(),
  }

  :started(server) = exec.start(program, options) else panic("the server didn't start")
  if Exec.stream(server, :output)?.next() is none { panic("the server didn't start") }
  server
}

fn client_for(token: Str) -> web.Client {
  url = settings.url("URL") else panic("URL isn't set")
  web.Client { site: web.site(url), auth: web.bearer_from_secret(token, url) }
}

fn enroll(name: Str, role: Str) -> web.Client {
  body = json.object().put("name", name).put("role", role).finish()
  client_for(client_for(admin_token).post_json<Enrolled>("/people", body).token)
}

fn post(client: web.Client, path: Url, body: Str = "") -> web.Response {
  request = web.Request {
    method: "POST",
    body: :bytes("application/json", body),
    max_body: 64 << 20,
  }

  :response(response) = client.send(path, request) else panic("there was no response")
  response
}

fn with_status(status: Int, take response: web.Response) -> web.Response {
  if response.status != status { panic("expected {status}, but got {response.status}") }
  response
}

fn register(turbine: Str, sources: [Text]) {
  body = json.object().put("id", turbine).put("sources", sources).finish()
  _ = with_status(201, post(client_for(admin_token), "/turbines", body))
}

fn stop(client: web.Client, turbine: Str, restarts: Int) -> web.Response {
  post(client, "/turbines/{turbine}/stop", json.object().put("restarts", restarts).finish())
}

fn hang(technician: web.Client, turbine: Str, source: Str) -> web.Response {
  post(technician, "/turbines/{turbine}/locks", json.object().put("source", source).finish())
}

fn race_locks_against_restarts(operator: web.Client) {
  technician = enroll("Ann", "technician")
  for round in 0..200 {
    turbine = "race-{round}"
    register(turbine, ["electrical"])
    _ = with_status(200, stop(technician, turbine, 0))
    statuses = tasks.map_index(2, at => {
      if at == round % 2 {
        hang(technician, turbine, "electrical").status
      } else {
        post(operator, "/turbines/{turbine}/restart").status
      }
    })

    if statuses.sorted() is not [200 | 201, 409] { panic("a race ended with {statuses}") }
  }
}

// Each round's stop is resent as the restart is asked for, and again after it's granted.
fn race_stops_against_restarts(operator: web.Client, turbine: Str, rounds: Int) {
  technician = enroll("Cy", "technician")
  register(turbine, ["electrical"])
  for round in 0..rounds {
    _ = with_status(200, stop(technician, turbine, round))
    _ = tasks.map_index(2, at => {
      if at == round % 2 {
        stop(technician, turbine, round)
      } else {
        with_status(200, post(operator, "/turbines/{turbine}/restart"))
      }
    })

    _ = with_status(409, stop(technician, turbine, round))
    shown = operator.get_json<Turbine>("/turbines/{turbine}")
    if shown != (Turbine { status: "running", restarts: round + 1 }) {
      panic("a stop undid a restart")
    }
  }
}

// Hangs 1,000 locks on 50 sources, with the longest names, and returns the locks' ids.
fn fill_turbine(turbine: Str, first_name: Int) -> List<Text> {
  sources = List.filled_by(50, n => "s{n}".pad_end(64, 'x'))
  register(turbine, sources)
  crew = List.filled_by(20, n => {
    enroll((first_name + n).zero_pad(2) + "𠮷".repeat(98), "technician")
  })

  _ = with_status(200, stop(crew[0], turbine, 0))
  ids = tasks.map_index(crew.size, at => {
    sources.map(source => with_status(201, hang(crew[at], turbine, source)).parse_json<Lock>().id)
  })

  _ = with_status(
    409,
    hang(enroll("One too many for {first_name}", "technician"), turbine, sources[0]),
  )
  ids.flat_map(each_id => copy each_id)
}

// A control character is the longest that JSON writes, at six bytes.
fn longest_reason() -> Text { "a" + "\u{1}".repeat(1_999) }

fn approve_each(supervisor: web.Client, turbine: Str, ids: [Text], status: Int) {
  body = json.object().put("reason", longest_reason()).finish()
  for id in ids {
    _ = with_status(status, post(supervisor, "/turbines/{turbine}/locks/{id}/override", body))
  }
}

fn count_items(client: web.Client, page_from: fn(Str) -> Url) -> Int {
  var count = 0, cursor = ""
  loop {
    page = client.get_json<Page>(page_from(cursor))
    count += page.items.size
    cursor = page.next else return count
  }
}

// One technician has more notices than a reply shows, each with the longest reasons.
fn work_through_notices(sue: web.Client, sam: web.Client) {
  (bo, sources) = (enroll("Bo", "technician"), List.filled_by(50, n => "s{n}"))
  turbines = List.filled_by(5, n => "notices-{n}")
  ids = turbines.map(turbine => {
    register(turbine, sources)
    _ = with_status(200, stop(bo, turbine, 0))
    sources.map(source => with_status(201, hang(bo, turbine, source)).parse_json<Lock>().id)
  })

  for at, turbine in turbines {
    approve_each(sue, turbine, ids[at], 202)
    approve_each(sam, turbine, ids[at], 200)
  }

  listed = bo.get_json<Notices>("/me/locks")
  refused = with_status(409, hang(bo, turbines[0], "s0")).parse_json<Notices>()
  shown = listed.notices.map(record => record.lock.id)
  if listed.open_notices != 250 or shown != ids.join([])[..200] or refused != listed {
    panic("a notice is missing")
  }

  for at, turbine in turbines {
    for id in ids[at] {
      statuses =
        tasks.map_index(2, _ => post(bo, "/turbines/{turbine}/locks/{id}/acknowledge").status)
      if statuses.sorted() != [200, 409] { panic("two acknowledgements ended with {statuses}") }
    }
  }

  _ = with_status(201, hang(bo, turbines[0], "s0"))
}

// Both supervisors call at once for each of the 20 owners of a full turbine's locks.
fn override_by_owner(operator: web.Client, supervisors: [web.Client]) {
  turbine = "u".repeat(64)
  _ = fill_turbine(turbine, first_name: 20)
  hanging = operator.get_json<Locks>("/turbines/{turbine}/locks").locks
  for owner, locks in hanging.group_by(lock => lock.owner.id) {
    ids = locks.map(lock => lock.id)
    body = json.object().put("reason", longest_reason()).put("locks", ids).finish()
    replies = tasks
      .map_index(2, at => {
        post(supervisors[at], "/turbines/{turbine}/owners/{owner}/override", body)
      })
      .sorted_by(reply => reply.status)

    first = with_status(202, replies[1]).parse_json<NamedLocksReply>()
    second = with_status(200, replies[0]).parse_json<NamedLocksReply>()
    if first.locks != locks or second.overridden.map(record => record.lock) != locks {
      panic("a call didn't cover just its owner's locks")
    }
  }

  _ = with_status(200, post(operator, "/turbines/{turbine}/restart"))
}

fn main() {
  var server = start()
  operator = enroll("Olga", "operator")
  race_locks_against_restarts(operator)
  race_stops_against_restarts(operator, "busy", rounds: 500)

  turbine = "t".repeat(64)
  ids = fill_turbine(turbine, first_name: 0)
  (sue, sam) = (enroll("Sue", "supervisor"), enroll("Sam", "supervisor"))
  approve_each(sue, turbine, ids, 202)

  _ = exec.stop(server, :kill, 0s)
  server = start()
  if count_items(operator, from => "/turbines/busy/restarts?limit=200&from={from}") != 500 {
    panic("a restart isn't on record")
  }

  listed = operator.get_json<Locks>("/turbines/{turbine}/locks")
  refused = with_status(409, post(operator, "/turbines/{turbine}/restart")).parse_json<Locks>()
  if listed.locks.map(lock => lock.id) != ids.sorted() or refused != listed {
    panic("a lock is lost")
  }

  approve_each(sam, turbine, ids, 200)
  _ = with_status(200, post(operator, "/turbines/{turbine}/restart"))
  if count_items(operator, from => "/turbines/{turbine}/history?limit=200&from={from}")
      != ids.size {
    panic("an override isn't on record")
  }

  if count_items(operator, from => "/notices?limit=200&from={from}") != ids.size {
    panic("an override has no notice")
  }

  work_through_notices(sue, sam)
  override_by_owner(operator, [sue, sam])

  if exec.stop(server, :term, 10s) is not :exited(0) { panic("the server didn't stop cleanly") }
}
