// These start on a data folder that was written by the last build that had no notices. In it, Bo
// had a lock on t8 and then one on t7 overridden, twelve times over, and still has one on t8. After
// that, Ann had one lock on t7 overridden, and removed another.
import server/scenarios { TestClient, as_user, kill, main_host, power_loss, start }
import ./main
import ./scenes {
  admin, admin_token, is_refusal, record_paths, try_acknowledge, try_approve, try_hang,
}

with scenarios

const old_files = embed "../test/before-notices/"

const anns_overridden = "/turbines/t7/locks/06646142731ac80598aa802f90f9b824"
const bos_hanging = "/turbines/t8/locks/0664614273074051b7a458ff27bac7a1"

table Crew | token: Str {
  ann      | "d347ab6f0c8b5a5344836b410b96ee46"
  bo       | "f40bac33de0036a80caecf84b2361fc0"
  sue      | "292bae7b977c2dfd5a000c0f2b161c8a"
  sam      | "9cd7ecb95e33c160f25fadedc7310199"
}

fn client(who: Crew) -> TestClient {
  as_user(who.name).with_header("authorization", "Bearer {who.token}")
}

// The scene starts the server itself.
fn with_old_data(scene: fn()) {
  reserve = List.filled(1_318_912, u8(0))  // This file was only zeros, so it isn't kept.
  paths = old_files.map(((name, _)) => "data/{name}")
  var files: List<(Str, [u8])> = [("data/state.room", reserve)]
  for at, (_, bytes) in old_files { files.push((paths[at], bytes)) }
  scenarios.run(main.main, autostart: false, settings: ["ADMIN_TOKEN={admin_token}"], files, scene)
}

fn expect_every_old_notice() {
  open = record_paths(admin().get("/notices"), "items")
  expect open.size == 25 and open[24] == anns_overridden
  for at in 0..24 {
    expect open[at].contains(if at % 2 == 0 { "/t8/" } else { "/t7/" })
  }

  expect record_paths(client(:bo).get("/me/locks"), "notices") == open[..24]
  expect record_paths(client(:ann).get("/me/locks"), "notices") == [anns_overridden]
}

test "each old override has one open notice, ahead of any new one, and an old removal has none" {
  with_old_data(() => {
    start([])
    expect_every_old_notice()
    history = admin().get("/turbines/t7/history")
    expect not history.json_at("items.0").contains("notice")
    expect history.json_at("items.1.notice") == `{"status":"open"}`
    expect history.text_at("items.1.released_at") == "2027-01-06T06:59:09.724Z"

    for supervisor in [client(:sue), client(:sam)] { _ = try_approve(supervisor, bos_hanging) }
    kill()
    start([])
    expect record_paths(admin().get("/notices"), "items")[24..] == [anns_overridden, bos_hanging]
  })
}

test "an old override holds up its owner until they acknowledge it, and then stays closed" {
  with_old_data(() => {
    start([])
    ann = client(:ann)
    refused = try_hang(ann, "t7", "electrical")
    expect is_refusal(refused, 409, "notice_open") and refused.int_at("open_notices") == 1
    expect try_acknowledge(ann, anns_overridden).status() == 200
    kill()
    start([])
    expect try_hang(ann, "t7", "electrical").status() == 201
  })
}

test "the old overrides get their notices on a full disk" {
  with_old_data(() => {
    main_host().edit_disk(disk => { disk.free_bytes = 0 })
    start([])
    expect_every_old_notice()
  })
}

test "whatever fails during the upgrade, no old override is left without its notice" {
  set_time_limit(5m)
  with_old_data(() => {
    simulate(() => start([]))
    power_loss()
    start([])
    expect_every_old_notice()
  })
}
