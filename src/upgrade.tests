// These start on data folders that were written by earlier builds.
import server/scenarios { TestClient, as_user, kill, main_host, power_loss, start }
import ./main
import ./scenes {
  admin, admin_token, is_refusal, record_paths, try_acknowledge, try_approve, try_enroll, try_hang,
  try_restart, try_stop, lock_paths,
}

with scenarios

// This is from the last build that had no notices. In it, Bo had a lock on t8 and then one on t7
// overridden, twelve times over, and still has one on t8. After that, Ann had one lock on t7
// overridden, and removed another.
const before_notices = embed "../test/before-notices/"

const anns_overridden = "/turbines/t7/locks/06646142731ac80598aa802f90f9b824"
const bos_hanging = "/turbines/t8/locks/0664614273074051b7a458ff27bac7a1"

table Crew | token: Str {
  ann      | "d347ab6f0c8b5a5344836b410b96ee46"
  bo       | "f40bac33de0036a80caecf84b2361fc0"
  sue      | "292bae7b977c2dfd5a000c0f2b161c8a"
  sam      | "9cd7ecb95e33c160f25fadedc7310199"
}

fn signed_in(name: Str, token: Str) -> TestClient {
  as_user(name).with_header("authorization", "Bearer {token}")
}

fn client(who: Crew) -> TestClient { signed_in(who.name, who.token) }

// The scene starts the server itself.
fn with_old_data(old_files: [(Str, [u8])], scene: fn()) {
  reserve = List.filled(1_318_912, u8(0))  // This file was only zeros, so it isn't kept.
  paths = old_files.map(((name, _)) => "data/{name}")
  var files: List<(Str, [u8])> = [("data/state.room", reserve)]
  for at, (_, bytes) in old_files { files.push((paths[at], bytes)) }
  scenarios.run(main.main, autostart: false, settings: ["ADMIN_TOKEN={admin_token}"], files, scene)
}

fn expect_every_old_notice() {
  open = record_paths(admin().get("/notices"), "items")
  expect open.size == 25 and open[24] == anns_overridden
  for at in 0..24 {
    expect open[at].contains(if at % 2 == 0 { "/t8/" } else { "/t7/" })
  }

  expect record_paths(client(:bo).get("/me/locks"), "notices") == open[..24]
  expect record_paths(client(:ann).get("/me/locks"), "notices") == [anns_overridden]
}

test "each old override has one open notice, ahead of any new one, and an old removal has none" {
  with_old_data(before_notices, () => {
    start([])
    expect_every_old_notice()
    history = admin().get("/turbines/t7/history")
    expect not history.json_at("items.0").contains("notice")
    expect history.json_at("items.1.notice") == `{"status":"open"}`
    expect history.text_at("items.1.released_at") == "2027-01-06T06:59:09.724Z"

    for supervisor in [client(:sue), client(:sam)] { _ = try_approve(supervisor, bos_hanging) }
    kill()
    start([])
    expect record_paths(admin().get("/notices"), "items")[24..] == [anns_overridden, bos_hanging]
  })
}

test "an old override holds up its owner until they acknowledge it, and then stays closed" {
  with_old_data(before_notices, () => {
    start([])
    ann = client(:ann)
    refused = try_hang(ann, "t7", "electrical")
    expect is_refusal(refused, 409, "notice_open") and refused.int_at("open_notices") == 1
    expect try_acknowledge(ann, anns_overridden).status() == 200
    kill()
    start([])
    expect try_hang(ann, "t7", "electrical").status() == 201
  })
}

test "the old overrides get their notices on a full disk" {
  with_old_data(before_notices, () => {
    main_host().edit_disk(disk => { disk.free_bytes = 0 })
    start([])
    expect_every_old_notice()
  })
}

test "whatever fails during the upgrade, no old override is left without its notice" {
  set_time_limit(5m)
  with_old_data(before_notices, () => {
    simulate(() => start([]))
    power_loss()
    start([])
    expect_every_old_notice()
  })
}

// This is from the last build that kept no restarts. In it, Olga has restarted t7, and t8 is
// stopped under Ann's lock. "İpek Kaya" is enrolled, and so are two pairs whose names now read the
// same.
const before_restarts = embed "../test/before-restarts/"

test "an old restart isn't listed or counted, and the next is number 1" {
  with_old_data(before_restarts, () => {
    start([])
    ann = signed_in("Ann", "1863506f419a3230aafbb36c4e354607")
    olga = signed_in("Olga", "e42a5c36c751c2a88e90c02861fa135f")
    expect lock_paths(ann.get("/me/locks"))
      == ["/turbines/t8/locks/066464dff4bb28206da9e770fcc5cbfd"]
    shown = ann.get("/turbines/t7")
    expect shown.text_at("status") == "running" and shown.text_at("set_by.name") == "Olga"
    expect shown.int_at("restarts") == 0
    expect ann.get("/turbines/t7/restarts").int_at("items.size") == 0

    expect try_stop(ann, "t7", restarts: 0).status() == 200
    expect try_restart(olga, "t7").int_at("restarts") == 1
    kill()
    start([])
    listed = ann.get("/turbines/t7/restarts")
    expect listed.int_at("items.size") == 1 and listed.int_at("items.0.number") == 1
  })
}

test "people whose old names now read the same can still sign in, and those names are taken" {
  with_old_data(before_restarts, () => {
    start([])
    for (name, token) in [
      ("Ayşe Yılmaz", "1cfb47054d7f4c418446bc53a3b5855c"),
      ("AYŞE YILMAZ", "5e6cd00656f7615c4911e1ed23c141f0"),
      ("Al C", "ab3b1877029cb8dde595bac606ac505e"),
      ("Al C\u{2800}", "0a2e3bc55cf2802103838f8556896fd9"),
    ] {
      expect signed_in(name, token).get("/me").text_at("name") == name
    }

    for name in ["Ayşe Yılmaz", "ipek kaya", "Al\u{2800}C"] {
      expect is_refusal(try_enroll(name, "supervisor"), 409, "name_taken")
    }
  })
}
