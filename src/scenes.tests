// Helpers for the tests that run the real server on a simulated network, disk and clock.
import json
import server/scenarios { Reply, TestClient, as_user, fill_in_path, main_host, served_routes }
import ./main

pub const admin_token = "the-administrators-test-token"

pub fn with_server(scene: fn()) {
  scenarios.run(main.main, settings: ["ADMIN_TOKEN={admin_token}"], scene)
}

pub fn admin() -> TestClient {
  as_user("admin").with_header("authorization", "Bearer {admin_token}")
}

pub fn try_enroll(name: Str, role: Str) -> Reply {
  admin().post("/people", json.object().put("name", name).put("role", role).finish())
}

pub fn enrolled(name: Str, role: Str) -> TestClient {
  as_user(name).with_login(try_enroll(name, role))
}

pub fn is_refusal(reply: Reply, status: Int, code: Str) -> Bool {
  reply.status() == status and reply.text_at("error") == code
}

pub fn id_of(person: TestClient) -> Text { person.get("/me").text_at("id") }

pub fn revoke_token(person: TestClient) {
  expect admin().delete("/people/{id_of(person)}").status() == 204
}

const usual_sources: List<Text> = ["electrical", "hydraulic"]

pub fn add_turbine(id: Str, sources: [Text] = usual_sources) {
  body = json.object().put("id", id).put("sources", sources).finish()
  expect admin().post("/turbines", body).status() == 201
}

pub fn try_stop(client: TestClient, turbine: Str, restarts: Int) -> Reply {
  client.post("/turbines/{turbine}/stop", json.object().put("restarts", restarts).finish())
}

pub fn add_stopped_turbine(id: Str, stopped_by: TestClient, sources: [Text] = usual_sources) {
  add_turbine(id, sources)
  expect try_stop(stopped_by, id, restarts: 0).status() == 200
}

pub fn try_hang(client: TestClient, turbine: Str, source: Str) -> Reply {
  client.post("/turbines/{turbine}/locks", json.object().put("source", source).finish())
}

// Hangs a lock, and returns its path.
pub fn hung(technician: TestClient, turbine: Str, source: Str) -> Text {
  "/turbines/{turbine}/locks/{try_hang(technician, turbine, source).text_at("id")}"
}

// Registers a stopped turbine with 50 sources, and hangs the owner's lock on each.
pub fn fifty_locks(owner: TestClient, turbine: Str) -> List<Text> {
  sources = List.filled_by(50, n => "s{n}")
  add_stopped_turbine(turbine, owner, sources)
  sources.map(source => hung(owner, turbine, source))
}

pub fn try_approve(
  client: TestClient,
  lock: Str,
  reason: Str = "The owner has left the site",
) -> Reply {
  client.post("{lock}/override", json.object().put("reason", reason).finish())
}

// The body of a call for an owner's locks, which are given by their paths or their ids.
pub fn naming(locks: [Text], reason: Str = "The owner has left the site") -> Text {
  ids = locks.map(lock => Text(lock.cut_last('/').1 else lock))
  json.object().put("reason", reason).put("locks", ids).finish()
}

pub fn try_approve_named(
  client: TestClient,
  turbine: Str,
  owner_id: Str,
  locks: [Text],
  reason: Str = "The owner has left the site",
) -> Reply {
  client.post("/turbines/{turbine}/owners/{owner_id}/override", naming(locks, reason))
}

// The journal has some space allocated ahead, so this also saves approvals until that's used up.
pub fn fill_disk(supervisor: TestClient, lock: Str) {
  main_host().edit_disk(disk => { disk.free_bytes = 0 })
  while try_approve(supervisor, lock).status() == 202 { _ = supervisor.delete("{lock}/override") }
  expect try_approve(supervisor, lock).status() == 507
}

pub fn try_acknowledge(client: TestClient, lock: Str) -> Reply {
  client.post("{lock}/acknowledge", "")
}

pub fn try_tell(client: TestClient, lock: Str, note: Str = "Told them at the gate") -> Reply {
  client.post("{lock}/told", json.object().put("note", note).finish())
}

pub fn try_restart(client: TestClient, turbine: Str) -> Reply {
  client.post("/turbines/{turbine}/restart", "")
}

// The path of each of the locks that a reply lists.
pub fn lock_paths(reply: Reply) -> List<Text> {
  List.filled_by(reply.int_at("locks.size"), at => path_at(reply, "locks.{at}"))
}

// The path of the lock in each record of the reply's `list`.
pub fn record_paths(reply: Reply, list: Str) -> List<Text> {
  List.filled_by(reply.int_at("{list}.size"), at => path_at(reply, "{list}.{at}.lock"))
}

fn path_at(reply: Reply, lock: Str) -> Text {
  "/turbines/{reply.text_at("{lock}.turbine")}/locks/{reply.text_at("{lock}.id")}"
}

// The name on each of the locks that a reply lists.
pub fn owners(reply: Reply) -> List<Text> {
  List.filled_by(reply.int_at("locks.size"), at => reply.text_at("locks.{at}.owner.name"))
}

pub data Site {
  ann: TestClient,
  bo: TestClient,
  sue: TestClient,
  sam: TestClient,
  olga: TestClient,
}

pub const site_sources: List<Text> = ["electrical", "hydraulic", "rotor"]

// Runs the scene with a whole crew, and with turbines t7 and t8, which are both stopped.
pub fn with_site(scene: fn(Site)) {
  with_server(() => {
    site = Site {
      ann: enrolled("Ann", "technician"),
      bo: enrolled("Bo", "technician"),
      sue: enrolled("Sue", "supervisor"),
      sam: enrolled("Sam", "supervisor"),
      olga: enrolled("Olga", "operator"),
    }

    for id in ["t7", "t8"] { add_stopped_turbine(id, site.olga, site_sources) }
    scene(site)
  })
}

pub fn Site.override(self, lock: Str, reason: Str = "Gone home") {
  expect try_approve(@sue, lock, reason).status() == 202
  expect try_approve(@sam, lock, reason).status() == 200
}

// With the one that `every_request` adds, there's a body here that fits each route that reads one.
// A name, a turbine and a source each come twice, so that one is taken and the other is new.
const fixed_bodies: List<Text> = [
  `{"name":"Ann","role":"technician"}`,
  `{"name":"Bo","role":"technician"}`,
  `{"id":"t1","sources":["electrical"]}`,
  `{"id":"t3","sources":["electrical"]}`,
  `{"source":"electrical"}`,
  `{"source":"yaw"}`,
  `{"reason":"Ann went home"}`,
  `{"note":"Told Ann at the gate"}`,
  `{"restarts":0}`,
]

// The method, path and body of each request in a walk over every route. A path comes with every
// combination of `path_values`, and a POST with every body.
pub fn every_request(path_values: [Text], named_locks: [Text]) -> List<(Text, Text, Text)> {
  bodies = fixed_bodies + [naming(named_locks)]
  var requests = List<(Text, Text, Text)>()
  for (method, pattern) in served_routes() {
    for path in fill_in_path(pattern, path_values) {
      for body in if method == "POST" { bodies } else { [""] } {
        requests.push((method, path, body))
      }
    }
  }

  requests
}
