import tasks
import unicode
import server/scenarios {
  anonymous, count_writes_containing, kill, run_command, set_disk_fault, start, wait,
}
import ./main
import ./scenes {
  add_stopped_turbine, admin, enrolled, hung, id_of, lock_paths, is_refusal, owners, revoke_token,
  try_enroll, with_server,
}

with scenarios

test "only the administrator enrolls people" {
  with_server(() => {
    body = `{"name":"Eve","role":"supervisor"}`
    expect anonymous().post("/people", body).status() == 401
    expect anonymous().with_header("authorization", "Bearer a-guess").post("/people", body).status()
      == 401
    expect enrolled("Sue", "supervisor").post("/people", body).status() == 403
  })
}

test "a name is enrolled once, however it's typed, even after a crash" {
  with_server(() => {
    expect try_enroll("Sue Park", "supervisor").status() == 201
    kill()
    start([])
    for name in [" sue PARK", "Sue\u{a0}Park"] {
      expect is_refusal(try_enroll(name, "supervisor"), 409, "name_taken")
    }
  })
}

test "a Turkish name is taken in either case" {
  with_server(() => {
    for name in ["Ayşe Yılmaz", "Ali Demir", "İpek Kaya"] {
      expect try_enroll(name, "supervisor").status() == 201
    }

    for name in ["AYŞE YILMAZ", "Ayşe Yilmaz", "ALİ DEMİR", "ipek kaya", "I\u{307}pek Kaya"] {
      expect is_refusal(try_enroll(name, "supervisor"), 409, "name_taken")
    }

    expect try_enroll("Ayse Yılmaz", "supervisor").status() == 201
  })
}

test "a name is taken with a Braille blank at its end, or in place of its space" {
  with_server(() => {
    expect try_enroll("Al C", "supervisor").status() == 201
    for name in ["Al C\u{2800}", "Al\u{2800}C"] {
      expect is_refusal(try_enroll(name, "supervisor"), 409, "name_taken")
    }
  })
}

type Quirk = upper_case | full_width | no_break_space | extra_space | invisible_at(u8, u8)

// Returns the same name, as another keyboard or a paste might give it.
fn retyped(name: Str, quirk: Quirk) -> Text {
  match quirk {
    :upper_case => unicode.upper(name)
    :full_width => name.replace("P", "Ｐ")
    :no_break_space => name.replace(" ", "\u{a0}")
    :extra_space => name.replace(" ", " \t")
    :invisible_at(at, kind) => {
      invisible = ["\u{ad}", "\u{200b}", "\u{200e}", "\u{2060}", "\u{3164}", "\u{feff}"]
      var parts = name.char_list().map(c => "{c}")
      parts.insert(Int(at) % (parts.size + 1), invisible[Int(kind) % invisible.size])
      parts.join("")
    }
  }
}

test "a name that reads the same is taken, and one that reads differently is free" (
  quirks: [Quirk?; 5],
) {
  var name = "Zoe\u{308} Park"
  for quirk in quirks { name = retyped(name, quirk else continue) }

  with_server(() => {
    expect try_enroll(name, "supervisor").status() == 201
    expect is_refusal(try_enroll("Zoë Park", "supervisor"), 409, "name_taken")
    for other in ["Zoe Park", "Zoë Park 2"] {
      expect try_enroll(other, "supervisor").status() == 201
    }
  })
}

test "a person needs a name and a known role" {
  with_server(() => {
    for name in ["", " ", "...", "\u{3164}", "a".repeat(101)] {
      expect try_enroll(name, "operator").status() == 400
    }

    expect try_enroll("Ann", "admin").status() == 400
    expect try_enroll("李".repeat(100), "operator").status() == 201
  })
}

test "a token is never written to disk" {
  with_server(() => {
    token = try_enroll("Ann Lee", "technician").text_at("token")
    expect count_writes_containing("Ann Lee") > 0 and count_writes_containing(token) == 0
  })
}

test "a revoked token stops working, and the name can be enrolled again as someone new" {
  with_server(() => {
    ann = enrolled("Ann", "technician")
    expect ann.get("/me").text_at("role") == "technician"
    id = id_of(ann)
    expect ann.delete("/people/{id}").status() == 403

    revoke_token(ann)
    expect ann.get("/me").status() == 401
    expect id_of(enrolled("Ann", "technician")) != id
    expect admin().delete("/people/nobody").status() == 404
  })
}

test "revoking someone again touches neither their lock nor a new person in their name" {
  with_server(() => {
    old_bo = enrolled("Bo", "technician")
    add_stopped_turbine("t1", old_bo)
    (lock, path) = (hung(old_bo, "t1", "electrical"), "/people/{id_of(old_bo)}")
    for _ in 0..2 { expect admin().delete(path).status() == 204 }
    new_bo = enrolled("Bo", "technician")
    expect admin().delete(path).status() == 204

    shown = new_bo.get("/me")
    expect shown.status() == 200 and shown.json_at("revoked") == "false"
    expect old_bo.get("/me").status() == 401
    expect lock_paths(new_bo.get("/turbines/t1/locks")) == [lock]
  })
}

test "the administrator lists people a page at a time" {
  with_server(() => {
    revoke_token(enrolled("Ann", "technician"))
    expect enrolled("Sue", "supervisor").get("/people").status() == 403

    first = admin().get("/people?limit=1")
    expect first.text_at("items.0.name") == "Ann" and first.json_at("items.0.revoked") == "true"
    second = admin().get("/people?limit=1&from={first.text_at("next")}")
    expect second.text_at("items.0.name") == "Sue" and second.json_at("next") == "null"
  })
}

// Ann signs in before her revocation is on disk, so only the check inside the change can stop her.
test "a removal that waits behind its owner's revocation leaves the lock on" {
  with_server(() => {
    ann = enrolled("Ann", "technician")
    add_stopped_turbine("t1", ann)
    lock = hung(ann, "t1", "electrical")
    set_disk_fault(:slow(2s))
    (_, removal) = tasks.all(
      () => revoke_token(ann),
      () => {
        wait(1s)
        ann.delete(lock)
      },
    )

    expect is_refusal(removal, 401, "revoked")
    expect owners(admin().get("/turbines/t1/locks")) == ["Ann"]
  })
}

test "the server doesn't start without an administrator's token of at least 16 bytes" {
  settings: List<List<Str>> = [[], ["ADMIN_TOKEN="], ["ADMIN_TOKEN=just-15-letters"]]
  scenarios.run(main.main, autostart: false, settings: settings[each(0..settings.size)], () => {
    ended = run_command("")
    expect ended.exit_code == 2 and ended.stderr.contains("ADMIN_TOKEN")
  })
}
