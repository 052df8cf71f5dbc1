// The proof doesn't cover the handlers or the log, so this looks for tokens in those.
import server/rules
import server/scenarios { anonymous, as_user, checkpoint }
import ./scenes {
  add_stopped_turbine, admin, admin_token, enrolled, every_request, hung, id_of, try_approve,
  try_enroll, try_hang, with_server,
}

with scenarios

test "no route shows or logs a token or its hash, after the reply that hands it out" {
  with_server(() => {
    since = checkpoint()
    crew = [
      ("Olga", "operator"),
      ("Sue", "supervisor"),
      ("Sam", "supervisor"),
      ("Ann", "technician"),
    ]
    enrollments = crew.map(((name, role)) => try_enroll(name, role))
    clients = enrollments.map(reply => as_user(reply.text_at("name")).with_login(reply))
    tokens = enrollments.map(reply => reply.text_at("token")) + [Text(admin_token)]
    secrets = tokens + tokens.map(token => rules.hash_key(token))

    [_, sue, _, ann] = clients else panic("four people are enrolled")
    add_stopped_turbine("t1", ann)
    lock_id = try_hang(ann, "t1", "electrical").text_at("id")
    expect try_approve(sue, "/turbines/t1/locks/{lock_id}").status() == 202

    // A token looks like an id, so someone may send one in any part of a path.
    values: List<Text> = ["t1", lock_id, enrollments[3].text_at("id"), tokens[0]]
    requests = every_request(values, named_locks: values)

    // The administrator comes last, since one of their routes revokes Ann.
    for client in [anonymous()] + clients + [admin()] {
      for (method, path, body) in requests {
        reply = client.call(method, path, body)
        expect not secrets.any(secret => reply.contains(secret))
      }
    }

    expect ann.get("/me").status() == 401
    expect secrets.all(secret => since.places_reached(secret).is_empty())
  })
}

test "a token isn't logged when the administrator tries to revoke it in place of its owner's id" {
  with_server(() => {
    token = try_enroll("Ann", "technician").text_at("token")
    since = checkpoint()
    expect admin().delete("/people/{token}").status() == 404
    expect since.places_reached(token).is_empty()
  })
}

test "the log says who was revoked, and which lock came off" {
  with_server(() => {
    ann = enrolled("Ann", "technician")
    turbine = "t".repeat(64)
    add_stopped_turbine(turbine, ann)
    lock = hung(ann, turbine, "electrical")
    for (by, path, status) in [(ann, lock, 200), (admin(), "/people/{id_of(ann)}", 204)] {
      since = checkpoint()
      expect by.delete(path).status() == status
      expect since.was_logged(path)
    }
  })
}
