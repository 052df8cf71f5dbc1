// The proof doesn't cover the handlers or the log, so this looks for tokens in those.
import server/rules
import server/scenarios { anonymous, as_user, checkpoint, fill_in_path, served_routes }
import ./scenes {
  add_stopped_turbine, admin, admin_token, enrolled, hung, id_of, naming, try_approve, try_enroll,
  try_hang, with_server,
}

with scenarios

// With the one that the test adds, there's one that fits each route that reads a body.
const fixed_bodies: List<Text> = [
  `{"name":"Ann","role":"technician"}`,
  `{"id":"t1","sources":["electrical"]}`,
  `{"source":"electrical"}`,
  `{"reason":"Ann went home"}`,
  `{"note":"Told Ann at the gate"}`,
  `{"restarts":0}`,
]

test "no route shows or logs a token or its hash, after the reply that hands it out" {
  with_server(() => {
    since = checkpoint()
    crew = [
      ("Olga", "operator"),
      ("Sue", "supervisor"),
      ("Sam", "supervisor"),
      ("Ann", "technician"),
    ]
    enrollments = crew.map(((name, role)) => try_enroll(name, role))
    clients = enrollments.map(reply => as_user(reply.text_at("name")).with_login(reply))
    tokens = enrollments.map(reply => reply.text_at("token")) + [Text(admin_token)]
    secrets = tokens + tokens.map(token => rules.hash_key(token))

    [_, sue, _, ann] = clients else panic("four people are enrolled")
    add_stopped_turbine("t1", ann)
    lock_id = try_hang(ann, "t1", "electrical").text_at("id")
    expect try_approve(sue, "/turbines/t1/locks/{lock_id}").status() == 202

    // A token looks like an id, so someone may send one in any part of a path.
    values: List<Text> = ["t1", lock_id, enrollments[3].text_at("id"), tokens[0]]
    bodies = fixed_bodies + [naming(values)]

    // The administrator comes last, since one of their routes revokes Ann.
    for client in [anonymous()] + clients + [admin()] {
      for (method, pattern) in served_routes() {
        for path in fill_in_path(pattern, values) {
          for body in if method == "POST" { bodies } else { [""] } {
            reply = client.call(method, path, body)
            expect not secrets.any(secret => reply.contains(secret))
          }
        }
      }
    }

    expect ann.get("/me").status() == 401
    expect secrets.all(secret => since.places_reached(secret).is_empty())
  })
}

test "a token isn't logged when the administrator tries to revoke it in place of its owner's id" {
  with_server(() => {
    token = try_enroll("Ann", "technician").text_at("token")
    since = checkpoint()
    expect admin().delete("/people/{token}").status() == 404
    expect since.places_reached(token).is_empty()
  })
}

test "the log says who was revoked, and which lock came off" {
  with_server(() => {
    ann = enrolled("Ann", "technician")
    turbine = "t".repeat(64)
    add_stopped_turbine(turbine, ann)
    lock = hung(ann, turbine, "electrical")
    for (by, path, status) in [(ann, lock, 200), (admin(), "/people/{id_of(ann)}", 204)] {
      since = checkpoint()
      expect by.delete(path).status() == status
      expect since.was_logged(path)
    }
  })
}
