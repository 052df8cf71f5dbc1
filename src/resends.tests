// A request may arrive late, or many times. These tests draw such histories, and check that no
// request acts on what happened after it was written.
import server/scenarios { Reply, TestClient, kill, start }
import ./scenes { Site, admin, id_of, lock_paths, naming, with_site }

with scenarios

type Supervisor = sue | sam
type Source = electrical | hydraulic

// A request for one lock is for the oldest that hangs.
type Ask =
  | hang(Source)
  | remove
  | approve(Supervisor)
  | approve_named(Supervisor)
  | call_off(Supervisor)
  | stop
  | restart

type Step =
  | send(Ask)
  | hold(Ask)   // It's written now, and arrives only when it's resent.
  | resend(u8)  // any request that has been written
  | crash

// A request, and the locks and the number of restarts that its sender could see as they wrote it.
data Written {
  by: TestClient,
  method: Text,
  path: Text,
  body: Text,
  locks: List<Text>,
  restarts: Int,
}

type History { site: Site, written: List<Written> = [] }

fn History.supervisor(self, who: Supervisor) -> TestClient {
  match who {
    :sue => @site.sue
    :sam => @site.sam
  }
}

// Each hanging lock's path, and all that the board shows of it.
fn hanging() -> Map<Text, Text> {
  reply = admin().get("/turbines/t7/locks")
  var shown = Map<Text, Text>()
  for at, path in lock_paths(reply) { shown[path] = reply.json_at("locks.{at}") }
  shown
}

fn turbine() -> Reply { admin().get("/turbines/t7") }

fn History.write(edit self, ask: Ask) -> Written {
  (locks, restarts) = (hanging().keys(), turbine().int_at("restarts"))
  oldest: Text = locks.first() else "/turbines/t7/locks/none"
  reason = `{"reason":"Ann went home"}`
  (by, method, path, body): (TestClient, Text, Text, Text) = match ask {
    :hang(source) => (@site.ann, "POST", "/turbines/t7/locks", "\{\"source\":\"{source.name}\"}")
    :remove => (@site.ann, "DELETE", oldest, "")
    :approve(who) => (@supervisor(who), "POST", "{oldest}/override", reason)
    :approve_named(who) =>
      (@supervisor(who), "POST", "/turbines/t7/owners/{id_of(@site.ann)}/override", naming(locks))
    :call_off(who) => (@supervisor(who), "DELETE", "{oldest}/override", "")
    :stop => (@site.ann, "POST", "/turbines/t7/stop", "\{\"restarts\":{restarts}}")
    :restart => (@site.olga, "POST", "/turbines/t7/restart", "")
  }

  request = Written { by, method, path, body, locks, restarts }
  @written.push(request)
  request
}

fn History.deliver(self, request: Written) {
  (before, was) = (hanging(), turbine())
  _ = request.by.call(request.method, request.path, request.body)
  after = hanging()
  for path, shown in before {
    if not request.locks.has(path) { expect after.get(path) == some(shown) }
  }

  if was.text_at("status") == "running" and was.int_at("restarts") > request.restarts {
    expect turbine().body == was.body
  }

  // So that Ann can lock out again.
  for path, _ in before {
    if not after.has(path) { _ = @site.ann.post("{path}/acknowledge", "") }
  }
}

// Plays the steps, and then sends every request once more.
fn play(steps: [Step]) {
  with_site(site => {
    var history = History { site }
    history.deliver(history.write(:hang(:electrical)))
    for step in steps {
      match step {
        :send(ask) => history.deliver(history.write(ask))
        :hold(ask) => _ = history.write(ask)
        :resend(n) => history.deliver(history.written[Int(n) % history.written.size])
        :crash => {
          kill()
          start([])
        }
      }
    }

    for request in history.written { history.deliver(request) }
  })
}

test "however late or often a request arrives, it leaves alone what came after it was written" (
  steps: List<Step>,
) {
  set_time_limit(5m)
  play(steps)
}

// Few histories are drawn, so this makes sure that each kind of request meets each later event.
test "each kind of request leaves alone each kind of thing that came after it was written" {
  set_time_limit(5m)
  asks: List<Ask> = [
    :hang(:hydraulic),
    :remove,
    :approve(:sue),
    :approve_named(:sue),
    :call_off(:sue),
    :stop,
    :restart,
  ]
  later: List<List<Ask>> = [
    [:hang(:hydraulic)],
    [:hang(:hydraulic), :approve_named(:sam)],
    [:remove, :hang(:electrical), :approve(:sam)],
    [:approve_named(:sue), :approve_named(:sam), :hang(:electrical)],
    [:remove, :restart],
    [:remove, :restart, :stop, :restart],
  ]

  ask = asks[each(0..asks.size)]
  first: List<Step> = [if each(false, true) { :send(ask) } else { :hold(ask) }]
  play(first + later[each(0..later.size)].map(next => Step.send(next)))
}
