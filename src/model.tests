// Compares the server with a plain model, which is written from SPEC.md and NOTES.md and calls none
// of the server's code. It keeps everyone ever enrolled, every lock ever hung, and a list of the
// approvals of each, and a notice for every override.
import server/scenarios { Reply, TestClient, kill, move_clock, power_loss, start, wait }
import ./scenes {
  add_stopped_turbine, enrolled, id_of, is_refusal, revoke_token, try_acknowledge, try_approve,
  try_approve_named, try_hang, try_restart, try_stop, try_tell, with_server,
}

with scenarios

type Technician = ann | bo
type Supervisor = sue | sam
type Place = north | south
type Source = electrical | hydraulic

// Counts back from the latest lock, whether or not it's still hanging.
type Recent = Int where 0 <= it <= 2

type FewRestarts = Int where 0 <= it <= 2

// Whoever is revoked is then enrolled again, as someone new, who takes the later steps in that
// name.
type Step =
  | hang(Technician, Place, Source)
  | remove(Technician, Recent)
  | approve(Supervisor, Recent)
  | approve_named(Supervisor, Recent, Place)          // for that lock's owner, who may be revoked
  | approve_up_to(Supervisor, Recent, Place, Recent)  // the same, but naming only up to that lock
  | call_off(Supervisor, Recent)
  | acknowledge(Technician, Recent)
  | tell(Supervisor, Recent)
  | override(Recent)  // both approvals, since generated steps seldom make a pair
  | stop(Place)
  | stop_with(Place, FewRestarts)  // a number that may be right, old or still to come
  | restart(Place)
  | revoke_technician(Technician)
  | revoke_supervisor(Supervisor)
  | wait_20_minutes
  | crash
  | power_failure

data Who { id: Text, name: Text }
data Member { who: Who, client: TestClient }
data Approval { supervisor: Who, reason: Text }

type Notice = open | closed(by: Who, note: Text?)

// What a reply says of a lock. It has the open approval while it hangs, and in the history the two
// that took it off and their notice, if any did.
data Listed {
  id: Text,
  owner: Who,
  source: Text,
  approvals: List<Approval>,
  notice: Notice? = none,
}

fn who_at(reply: Reply, path: Str) -> Who {
  Who { id: reply.text_at("{path}.id"), name: reply.text_at("{path}.name") }
}

fn approval_at(reply: Reply, path: Str) -> Approval {
  Approval {
    supervisor: who_at(reply, "{path}.supervisor"),
    reason: reply.text_at("{path}.reason"),
  }
}

fn lock_at(reply: Reply, path: Str, approvals: [Approval]) -> Listed {
  Listed {
    id: reply.text_at("{path}.id"),
    owner: who_at(reply, "{path}.owner"),
    source: reply.text_at("{path}.source"),
    approvals,
  }
}

fn locks_in(reply: Reply) -> List<Listed> {
  List.filled_by(reply.int_at("locks.size"), at => {
    path = "locks.{at}"
    if not reply.json_at(path).contains("pending_override") { return lock_at(reply, path, []) }
    lock_at(reply, path, [approval_at(reply, "{path}.pending_override.approval")])
  })
}

fn notice_at(reply: Reply, record: Str) -> Notice? {
  if not reply.json_at(record).contains(`"notice"`) { return none }
  path = "{record}.notice"
  if reply.json_at(path) == `{"status":"open"}` { return :open }
  expect reply.text_at("{path}.status") == "closed"
  note = if reply.json_at(path).contains(`"note"`) {
    some(reply.text_at("{path}.note"))
  } else {
    none
  }

  :closed(who_at(reply, "{path}.by"), note)
}

fn records_in(reply: Reply, list: Str) -> List<Listed> {
  List.filled_by(reply.int_at("{list}.size"), at => {
    path = "{list}.{at}"
    count = reply.int_at("{path}.approvals.size")
    expect reply.text_at("{path}.how") == if count == 0 { "removed" } else { "overridden" }
    approvals = List.filled_by(count, n => approval_at(reply, "{path}.approvals.{n}"))
    Listed { ..lock_at(reply, "{path}.lock", approvals), notice: notice_at(reply, path) }
  })
}

data ModelLock {
  id: Text,
  owner: Who,
  place: Place,
  source: Source,
  is_on: Bool = true,
  approvals: List<(Approval, Int)> = [],  // each with the minute that it was given
  overridden_by: List<Approval> = [],
  notice: Notice? = none,
}

fn ModelLock.path(self) -> Text { "/turbines/{@place.name}/locks/{@id}" }

fn ModelLock.listed(self, approvals: [Approval]) -> Listed {
  Listed { id: @id, owner: @owner, source: @source.name, approvals, notice: @notice }
}

data Restart { number: Int, by: Who, at: Text }

fn restarts_in(reply: Reply) -> List<Restart> {
  List.filled_by(reply.int_at("items.size"), at => Restart {
    number: reply.int_at("items.{at}.number"),
    by: who_at(reply, "items.{at}.by"),
    at: reply.text_at("items.{at}.at"),
  })
}

type Model {
  reuses_key: Bool,  // whether everyone sends the same idempotency key with every request
  crew: Map<Text, Member> = Map(),
  revoked: List<Member> = [],
  locks: List<ModelLock> = [],
  overrides: List<Int> = [],  // positions in `locks`, in the order that they were overridden
  running: List<Place> = [],
  restarts: List<(Place, Restart)> = [],
  minute: Int = 0,
  reasons_given: Int = 0,
}

fn Model.member(self, name: Str) -> Member { @crew.get(name) else panic("not enrolled") }

fn Model.client(self, name: Str) -> TestClient { @member(name).client }

fn Model.enroll(edit self, name: Str, role: Str) {
  var client = enrolled(name, role)
  if @reuses_key {
    client = client.with_header("idempotency-key", "the-same-key")
  }

  @crew[name] = Member { who: Who { id: id_of(client), name }, client }
}

fn Model.revoke(edit self, name: Str, role: Str) {
  revoke_token(@client(name))
  @revoked.push(@member(name))
  @enroll(name, role)
}

fn Model.open_approvals(self, lock: ModelLock) -> List<Approval> {
  lock.approvals
    .filter(((_, given)) => @minute - given < 30)
    .map(((approval, _)) => approval)
    .filter(approval => not @revoked.any(member => member.who == approval.supervisor))
}

fn Model.locks_on(self, place: Place) -> List<Listed> {
  @locks
    .filter(lock => lock.is_on and lock.place == place)
    .map(lock => lock.listed(@open_approvals(lock)))
}

fn Model.history_of(self, place: Place) -> List<Listed> {
  @locks
    .filter(lock => not lock.is_on and lock.place == place)
    .reversed()
    .map(lock => lock.listed(lock.overridden_by))
}

fn Model.restarts_of(self, place: Place) -> List<Restart> {
  @restarts.filter(((at, _)) => at == place).map(((_, restart)) => restart).reversed()
}

fn Model.open_notices(self) -> List<Listed> {
  @overrides
    .map(at => @locks[at].listed(@locks[at].overridden_by))
    .filter(record => record.notice is some(:open))
}

fn Model.notices_of(self, owner: Who) -> List<Listed> {
  @open_notices().filter(record => record.owner == owner)
}

fn Model.compare_notices(self, reply: Reply, owner: Who) {
  expect reply.int_at("open_notices") == @notices_of(owner).size
  expect records_in(reply, "notices") == @notices_of(owner)
}

fn Model.position(self, back: Recent) -> Int { max(@locks.size - 1 - back, 0) }

fn Model.hang(edit self, by: Technician, place: Place, source: Source) {
  reply = try_hang(@client(by.name), place.name, source.name)
  owner = @member(by.name).who
  if not @notices_of(owner).is_empty() {
    expect is_refusal(reply, 409, "notice_open")
    @compare_notices(reply, owner)
    return
  }

  is_repeat = @locks.any(
    lock => lock.is_on and (lock.owner, lock.place, lock.source) == (owner, place, source)
  )
  if @running.has(place) or is_repeat {
    expect reply.status() == 409
    return
  }

  expect reply.status() == 201
  @locks.push(ModelLock { id: reply.text_at("id"), owner, place, source })
}

fn Model.remove(edit self, by: Technician, at: Int) {
  status = @client(by.name).delete(@locks[at].path()).status()
  is_owner = @locks[at].owner == @member(by.name).who
  expect status == if not @locks[at].is_on { 409 } else if not is_owner { 403 } else { 200 }
  if is_owner { @locks[at].is_on = false }
}

fn Model.new_approval(edit self, by: Supervisor) -> Approval {
  @reasons_given += 1
  Approval { supervisor: @member(by.name).who, reason: "Reason {@reasons_given}" }
}

fn Model.has_approved(self, supervisor: Who, at: Int) -> Bool {
  @open_approvals(@locks[at]).any(earlier => earlier.supervisor == supervisor)
}

fn Model.add_approval(edit self, approval: Approval, at: Int) {
  agreed = @open_approvals(@locks[at])
  @locks[at].approvals.push((approval, @minute))
  if not agreed.is_empty() {
    @locks[at].is_on = false
    @locks[at].overridden_by = agreed + [approval]
    @locks[at].notice = :open
    @overrides.push(at)
  }
}

fn Model.approve(edit self, by: Supervisor, at: Int) {
  approval = @new_approval(by)
  status = try_approve(@client(by.name), @locks[at].path(), approval.reason).status()
  if not @locks[at].is_on or @has_approved(approval.supervisor, at) {
    expect status == 409
    return
  }

  @add_approval(approval, at)
  expect status == if @locks[at].is_on { 202 } else { 200 }
}

// The call names the 50 locks up to `last`, newest first, whoever's they are and wherever they
// hung.
fn Model.approve_named(edit self, by: Supervisor, owner: Who, place: Place, last: Int) {
  approval = @new_approval(by)
  named = List.filled_by(min(last + 1, 50), back => last - back)
  ids = named.map(at => @locks[at].id)
  reply = try_approve_named(@client(by.name), place.name, owner.id, ids, approval.reason)
  theirs = named.sorted()
    .filter(at => @locks[at].is_on and @locks[at].owner == owner and @locks[at].place == place)
  if theirs.all(at => @has_approved(approval.supervisor, at)) {
    expect is_refusal(reply, 409, if theirs.is_empty() { "no_locks" } else { "already_approved" })
    return
  }

  for at in theirs {
    if not @has_approved(approval.supervisor, at) { @add_approval(approval, at) }
  }

  taken_off = theirs.map(at => @locks[at]).filter(lock => not lock.is_on)
  expect records_in(reply, "overridden") == taken_off.map(lock => lock.listed(lock.overridden_by))
  left = @locks_on(place).filter(lock => lock.owner == owner)
  expect locks_in(reply) == left
  expect reply.status() == if left.is_empty() { 200 } else { 202 }
}

fn Model.call_off(edit self, by: Supervisor, at: Int) {
  status = @client(by.name).delete("{@locks[at].path()}/override").status()
  expect status == if @locks[at].is_on { 204 } else { 409 }
  @locks[at].approvals.clear()
}

fn Model.acknowledge(edit self, by: Technician, at: Int) {
  reply = try_acknowledge(@client(by.name), @locks[at].path())
  who = @member(by.name).who
  if @locks[at].notice is not none and @locks[at].owner != who {
    expect is_refusal(reply, 403, "not_your_lock")
  } else {
    @close(reply, at, :closed(who, none))
  }
}

fn Model.tell(edit self, by: Supervisor, at: Int) {
  @reasons_given += 1
  note = "Note {@reasons_given}"
  reply = try_tell(@client(by.name), @locks[at].path(), note)
  if @locks[at].notice is not none and not @revoked.any(gone => gone.who == @locks[at].owner) {
    expect is_refusal(reply, 409, "owner_enrolled")
  } else {
    @close(reply, at, :closed(@member(by.name).who, note))
  }
}

fn Model.close(edit self, reply: Reply, at: Int, closed: Notice) {
  match @locks[at].notice {
    none => expect is_refusal(reply, 409, "no_notice")
    some(:closed(_, _)) => expect is_refusal(reply, 409, "notice_closed")
    some(:open) => {
      expect reply.status() == 200
      @locks[at].notice = closed
    }
  }
}

fn Model.stop(edit self, place: Place, restarts: Int) {
  reply = try_stop(@client("ann"), place.name, restarts)
  if restarts != @restarts_of(place).size {
    expect is_refusal(reply, 409, "out_of_date")
    return
  }

  expect reply.status() == 200
  @running.retain(other => other != place)
}

fn Model.restart(edit self, place: Place) {
  reply = try_restart(@client("olga"), place.name)
  if not @locks_on(place).is_empty() {
    expect is_refusal(reply, 409, "locks_remain") and locks_in(reply) == @locks_on(place)
  } else if @running.has(place) {
    expect is_refusal(reply, 409, "already_running")
  } else {
    number = @restarts_of(place).size + 1
    expect reply.status() == 200 and reply.int_at("restarts") == number
    @restarts.push((place, Restart { number, by: @member("olga").who, at: reply.text_at("since") }))
    @running.push(place)
  }
}

fn Model.play(edit self, step: Step) {
  match step {
    :hang(owner, place, source) => @hang(owner, place, source)
    :remove(by, back) => @remove(by, @position(back))
    :approve(by, back) => @approve(by, @position(back))
    :approve_named(by, back, place) =>
      @approve_named(by, @locks[@position(back)].owner, place, @position(0))
    :approve_up_to(by, back, place, last) =>
      @approve_named(by, @locks[@position(back)].owner, place, @position(last))
    :call_off(by, back) => @call_off(by, @position(back))
    :acknowledge(by, back) => @acknowledge(by, @position(back))
    :tell(by, back) => @tell(by, @position(back))
    :override(back) => for by in Supervisor.all { @approve(by, @position(back)) }
    :restart(place) => @restart(place)
    :stop(place) => @stop(place, @restarts_of(place).size)
    :stop_with(place, restarts) => @stop(place, restarts)
    :revoke_technician(technician) => @revoke(technician.name, "technician")
    :revoke_supervisor(supervisor) => @revoke(supervisor.name, "supervisor")
    :wait_20_minutes => {
      move_clock(20m - 2s)
      wait(2s)
      @minute += 20
    }
    :crash => {
      kill()
      start([])
    }
    :power_failure => {
      power_loss()
      start([])
    }
  }
}

fn Model.compare_board(self, place: Place) {
  (olga, path) = (@client("olga"), "/turbines/{place.name}")
  expect olga.get(path).text_at("status") == if @running.has(place) { "running" } else { "stopped" }
  expect olga.get(path).int_at("restarts") == @restarts_of(place).size
  expect restarts_in(olga.get("{path}/restarts?limit=200")) == @restarts_of(place)
  expect locks_in(olga.get("{path}/locks")) == @locks_on(place)
  expect records_in(olga.get("{path}/history?limit=200"), "items") == @history_of(place)
}

fn Model.compare_own_list(self, technician: Technician) {
  (reply, owner) = (@client(technician.name).get("/me/locks"), @member(technician.name).who)
  hanging = @locks.filter(lock => lock.is_on and lock.owner == owner)
  expect locks_in(reply) == hanging.map(lock => lock.listed(@open_approvals(lock)))
  @compare_notices(reply, owner)
}

fn compare(steps: [Step], reuses_key: Bool) {
  with_server(() => {
    var model = Model { reuses_key }
    for technician in Technician.all { model.enroll(technician.name, "technician") }
    for supervisor in Supervisor.all { model.enroll(supervisor.name, "supervisor") }
    model.enroll("olga", "operator")
    for place in Place.all { add_stopped_turbine(place.name, model.client("olga")) }

    model.hang(:ann, :north, :electrical)  // so that every step has a lock to name
    for step in steps { model.play(step) }

    for member in model.revoked {
      expect member.client.delete(model.locks[0].path()).status() == 401
      expect try_approve(member.client, model.locks[0].path()).status() == 401
    }

    for technician in Technician.all { model.compare_own_list(technician) }
    expect records_in(model.client("olga").get("/notices?limit=200"), "items")
      == model.open_notices()
    for place in Place.all {
      model.compare_board(place)
      model.restart(place)
    }
  })
}

test "the server answers as the model does" (steps: List<Step>, reuses_key: Bool) {
  set_time_limit(5m)
  compare(steps, reuses_key)
}

// Generated steps seldom fall between the two approvals of one lock, so this puts each kind there.
test "the server answers as the model does, whatever comes between two approvals" {
  set_time_limit(5m)
  between: List<List<Step>> = [
    [],
    [:hang(:bo, :north, :electrical), :approve(:sam, 0), :remove(:bo, 0), :approve(:sam, 1)],
    [:remove(:ann, 0), :hang(:ann, :north, :electrical)],
    [:call_off(:sam, 0)],
    [:restart(:north), :stop(:north)],
    [:revoke_technician(:ann), :remove(:ann, 0)],
    [:revoke_supervisor(:sue), :approve(:sue, 0)],
    [:revoke_supervisor(:sue), :power_failure],
    [:revoke_supervisor(:sam)],
    [:wait_20_minutes, :approve(:sue, 0), :wait_20_minutes],
    [:crash],
  ]

  middle = between[each(0..between.size)]
  first: List<Step> = [:approve(:sue, 0)]
  compare(first + middle + [:approve(:sam, 0), :approve(:sue, 0), :power_failure], reuses_key: true)
}

test "the server answers as the model does, whatever comes between an override and the next lock" {
  set_time_limit(5m)
  between: List<Step> = [
    :acknowledge(:ann, 0),
    :acknowledge(:ann, 1),
    :acknowledge(:bo, 0),
    :tell(:sue, 0),
    :revoke_technician(:ann),
    :power_failure,
  ]

  before: List<Step> = [:hang(:ann, :south, :hydraulic), :override(0), :override(1)]
  middle = [between[each(0..between.size)], between[each(0..between.size)]]
  compare(before + middle + [:hang(:ann, :north, :electrical)], reuses_key: true)
}

test "the server answers as the model does, whatever comes between two calls for one owner" {
  set_time_limit(5m)
  between: List<List<Step>> = [
    [],
    [:remove(:ann, 0), :hang(:ann, :north, :hydraulic)],
    [:call_off(:sam, 0)],
    [:call_off(:sam, 0), :approve(:sam, 0)],
    [:approve(:sam, 0)],
    [:approve_up_to(:sam, 0, :north, 1)],
    [:wait_20_minutes],
    [:wait_20_minutes, :call_off(:sam, 0), :approve_named(:sue, 0, :north)],
    [:revoke_technician(:ann)],
    [:revoke_supervisor(:sue)],
    [:power_failure],
  ]

  // Sue has also approved Bo's lock beside Ann's two, and Ann's lock on the other turbine.
  before: List<Step> = [
    :hang(:bo, :north, :electrical),
    :hang(:ann, :south, :electrical),
    :hang(:ann, :north, :hydraulic),
    :approve(:sue, 2),
    :approve(:sue, 1),
    :approve_named(:sue, 0, :north),
  ]

  middle = between[each(0..between.size)] + between[each(0..between.size)]
  compare(before + middle + [:approve_named(:sam, 0, :north)], reuses_key: true)
}
