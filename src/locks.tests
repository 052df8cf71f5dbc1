import server/scenarios { kill, start }
import ./scenes {
  add_stopped_turbine, add_turbine, admin, enrolled, is_refusal, owners, try_hang, with_server,
}

with scenarios

test "each technician hangs their own lock on each source, and the locks survive a crash" {
  with_server(() => {
    (ann, bo) = (enrolled("Ann", "technician"), enrolled("Bo", "technician"))
    for id in ["t1", "t10"] { add_stopped_turbine(id, ann) }
    hung = try_hang(ann, "t1", "electrical")
    expect hung.status() == 201 and hung.text_at("source") == "electrical"
    expect try_hang(bo, "t1", "electrical").status() == 201
    expect try_hang(ann, "t1", "hydraulic").status() == 201
    expect is_refusal(try_hang(ann, "t1", "electrical"), 409, "already_locked")
    expect try_hang(ann, "t10", "electrical").status() == 201

    kill()
    start([])
    expect owners(bo.get("/turbines/t1/locks")) == ["Ann", "Bo", "Ann"]
  })
}

test "a lock needs a stopped turbine, and one of its sources" {
  with_server(() => {
    ann = enrolled("Ann", "technician")
    add_turbine("t1")
    add_stopped_turbine("t2", ann)
    expect is_refusal(try_hang(ann, "t1", "electrical"), 409, "turbine_running")
    expect is_refusal(try_hang(ann, "t2", "steam"), 400, "unknown_source")
    expect try_hang(ann, "t3", "electrical").status() == 404
    expect ann.get("/turbines/t3/locks").status() == 404
  })
}

test "only a technician hangs a lock" {
  with_server(() => {
    (sue, olga) = (enrolled("Sue", "supervisor"), enrolled("Olga", "operator"))
    add_stopped_turbine("t1", olga)
    for other in [sue, olga, admin()] {
      expect is_refusal(try_hang(other, "t1", "electrical"), 403, "wrong_role")
    }
  })
}
