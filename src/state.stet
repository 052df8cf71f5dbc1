// The stored data, and the rules that every change to it follows.
import error
import json { Json }
import unicode
import server/saved_state { Tx }
import server/store
import ./names { name_as_read }

// The level that sign-in gives the administrator, who has no row in `people` and so no Role.
pub const admin_level = 1

pub type Role = technician | supervisor | operator
pub Role is Json

// Blanks, dots and invisible characters name nobody and explain nothing.
fn has_visible_letter(text: Str) -> Bool {
  text.char_list().any(c => unicode.is_letter(c) and not unicode.is_default_ignorable(c))
}

// This is all that's known of a saved name or reason. Take a new one as a NewName or a NewReason.
fn has_words(text: Str) -> Bool { text.char_list().any(c => unicode.is_letter(c)) }

pub type Name = Text
  where it.char_count() <= 100 and has_words(it), "must have a letter, and at most 100 characters"

pub type NewName = Name where has_visible_letter(it), "must have a letter that can be seen"

// Someone who is revoked keeps their row, so that their locks can still be named.
pub data Person { name: Name, role: Role, token_hash: Text, is_revoked: Bool = false }

// These leave out whoever is revoked, so their token finds nobody and their name is free again.
pub data PersonIndexes {
  token_hash: store.Index<Text>,

  // Nothing looks this up. It's unique, so the store itself refuses a plain repeat of a name, even
  // from a route that forgets to check.
  name: store.Index<Text>,

  // Enrolling checks this, which takes more spellings for one name. It can't be unique, since
  // earlier builds let in such pairs, and a board that has one wouldn't start.
  name_as_read: store.Index<Text>,
}

pub PersonIndexes is store.Indexes<Text, Person> {
  fn add_keys(edit self, _id: Text, person: Person) {
    if person.is_revoked { return }
    @token_hash.add_unique(person.token_hash)
    @name.add_unique(unicode.name_key(person.name))
    @name_as_read.add(name_as_read(person.name))
  }
}

const label_characters = ascii_set("abcdefghijklmnopqrstuvwxyz0123456789-")

// The name of a turbine or an energy source. It has no capitals, so that a lock on "T7" can't be
// missed by a restart of "t7".
pub type Label = Text
  where 1 <= it.size <= 64 and it.bytes.all(byte => label_characters.has(byte)),
    "must be 1 to 64 of a-z, 0-9 and -"

pub type Sources = List<Label>
  where 1 <= it.size <= 50 and Set.of(it).size == it.size, "must be 1 to 50 different sources"

pub type Status = running | stopped
pub Status is Json

// `set_by` is the person who last changed the status, and is none until someone has.
pub data Turbine { sources: Sources, status: Status, since: Moment, set_by: Text? = none }

// A turbine's id, and then which of its restarts this is, counting from 1.
pub type GrantKey = (Text, Int)

// The record of a restart that was granted.
pub data Grant { operator: Text, at: Moment }

// A turbine's id, and then the lock's. Each lock that's hung gets a new id.
pub type LockKey = (Text, Text)

pub type Reason = Text
  where it.char_count() <= 2_000 and has_words(it),
    "must have a letter, and at most 2,000 characters"

pub type NewReason = Reason where has_visible_letter(it), "must have a letter that can be seen"

pub data Approval { supervisor: Text, reason: Reason, at: Moment }

// How long the first approval of an override waits for the second.
pub const approval_window = 30m

// One that's dated in the future isn't, since the clock has been set back and its age is unknown.
pub fn Approval.is_in_time(self, now: Moment) -> Bool { @at <= now < @at + approval_window }

// The first approval of an override is kept in the lock itself, so that it can't outlast that lock.
// It may have lapsed, so read it with `State.open_approval`.
pub data Lock { owner: Text, source: Label, hung_at: Moment, approval: Approval? = none }

pub fn Lock.has_approval_of(self, supervisor: Str, now: Moment) -> Bool {
  @approval is some(first) and first.supervisor == supervisor and first.is_in_time(now)
}

pub data LockIndexes { approved_at: store.Index<Moment>, owner: store.Index<Text> }

pub LockIndexes is store.Indexes<LockKey, Lock> {
  fn add_keys(edit self, _key: LockKey, lock: Lock) {
    @owner.add(lock.owner)
    if lock.approval is some(approval) { @approved_at.add(approval.at) }
  }
}

pub type Release = removed | overridden(first: Approval, second: Approval)

// The record of a lock that has come off.
pub data Released { lock: Lock, how: Release, at: Moment }

pub data ReleasedIndexes { overridden_at: store.Index<Moment> }

pub ReleasedIndexes is store.Indexes<LockKey, Released> {
  fn add_keys(edit self, _key: LockKey, record: Released) {
    if record.how is :overridden(_, _) { @overridden_at.add(record.at) }
  }
}

// Whether the owner of an overridden lock knows of it. `position` counts the notices before this
// one, which keeps them in order whatever the clock does.
pub type Notice =
  | open(owner: Text, position: Int)
  | acknowledged(at: Moment)
  | told(supervisor: Text, note: Reason, at: Moment)

// These have only the open notices, so that finding them gets no slower as the history grows.
pub data NoticeIndexes {
  position: store.Index<Int>,
  owner: store.Index<Text>,
  owner_and_position: store.Index<(Text, Int)>,
}

pub NoticeIndexes is store.Indexes<LockKey, Notice> {
  fn add_keys(edit self, _key: LockKey, notice: Notice) {
    :open(owner, position) = notice else return
    @position.add(position)
    @owner.add(owner)
    @owner_and_position.add((owner, position))
  }
}

// `locks` has those that are hanging now. One that comes off moves to `released`, under the same
// key, and if it was overridden it has a row in `notices` too. That's kept apart, since a record
// with long reasons is too large to save again on a full disk.
pub type State {
  pub people: store.Table<Text, Person, store.InMemory, PersonIndexes> = store.Table(),
  pub turbines: store.Table<Text, Turbine> = store.Table(),
  pub locks: store.Table<LockKey, Lock, store.InMemory, LockIndexes> = store.Table(),
  pub released: store.Table<LockKey, Released, store.InMemory, ReleasedIndexes> = store.Table(),
  pub notices: store.Table<LockKey, Notice, store.InMemory, NoticeIndexes> = store.Table(),
  pub restarts: store.Table<GrantKey, Grant> = store.Table(),
}

pub State is store.Tables

pub fn State.role_of(self, person_id: Str) -> Role? {
  // The rules and the routes both go by this, so it has a claim of its own.
  claim every role: Role {
    (result == some(role))
      == (@people.row(person_id) is some(row) and row.role == role and not row.is_revoked)
  }

  person = try @people.get(person_id)
  if person.is_revoked { none } else { person.role }
}

// Returns the lock's first approval, unless its supervisor has been revoked.
pub fn State.pending_approval(self, lock: Lock) -> Approval? {
  first = try lock.approval
  if @role_of(first.supervisor) == some(:supervisor) { first } else { none }
}

// Returns the lock's first approval, if a second supervisor could complete it now.
pub fn State.open_approval(self, lock: Lock, now: Moment) -> Approval? {
  first = try @pending_approval(lock)
  if first.is_in_time(now) { first } else { none }
}

// Nobody's lock is on a turbine that may be turning. Every change is proved to keep this true.
spec fn State.is_safe(self) -> Bool {
  every key: LockKey {
    if @locks.row(key) is not none { @turbines.row(key.0)?.status == some(:stopped) }
  }
}

// Every lock is on one of its turbine's sources. Every change is proved to keep this true too.
spec fn State.has_no_stray_lock(self) -> Bool {
  every key: LockKey {
    if @locks.row(key) is some(lock) {
      @turbines.row(key.0) is some(turbine) and turbine.sources.has(lock.source)
    }
  }
}

// Every override has a notice, which is its owner's while it's open, and which a supervisor has
// closed only if the owner is revoked. Every change is proved to keep this true as well. Data from
// before there were notices is brought up to it by src/upgrade.stet.
spec fn State.has_every_notice(self) -> Bool {
  every key: LockKey {
    if @released.row(key) is some(record) and record.how is :overridden(_, _) {
      match @notices.row(key) {
        none => false
        some(:open(owner, _)) => owner == record.lock.owner
        some(:acknowledged(_)) => true
        some(:told(_, _, _)) => @people.row(record.lock.owner)?.is_revoked == some(true)
      }
    }
  }
}

// Whether the person has themselves acknowledged each override of a lock of theirs.
spec fn State.knows_of_every_override(self, person_id: Str) -> Bool {
  every key: LockKey {
    if @released.row(key) is some(record)
        and record.how is :overridden(_, _)
        and record.lock.owner == person_id {
      @notices.row(key) is some(:acknowledged(_))
    }
  }
}

pub proof fn new_board_is_safe() {
  claim State {}.is_safe()
  claim State {}.has_no_stray_lock()
  claim State {}.has_every_notice()
}

pub State is saved_state.Stored {
  fn check_caller(self, user: saved_state.AppUser, _now: Moment) {
    hash = user.key_hash else return
    if @people.find(it => it.token_hash, hash) is none { fail error.new(401, code: "revoked") }
  }

  // This runs after every change, whichever route made it. If a rule is broken, nothing is saved.
  fn rules(before: State, after: State, edit tx: Tx) {
    // A new table won't compile until it's listed here.
    State { people, turbines, locks, released, notices, restarts } = after

    by_admin = people.all_changes(before.people, (_, _, _) => tx.role >= admin_level)
    tx.guard_rule("only the administrator changes who is enrolled", by_admin)

    only_revoked = people.all_changes(before.people, (_, was, now) => {
      was is none or (was is some(person) and now == some(Person { ..person, is_revoked: true }))
    })

    kept_only_revoked =
      tx.keeps_rule("a person can be revoked, but not otherwise changed", only_revoked)
    proved require kept_only_revoked

    turbines_stay = turbines.all_changes(before.turbines, (_, _, now) => now is not none)
    kept_turbines_stay = tx.keeps_rule("a turbine is never removed", turbines_stay)
    proved require kept_turbines_stay

    sources_stay = turbines.all_changes(before.turbines, (_, was, now) => match (was, now) {
      (some(old_turbine), some(turbine)) =>
        old_turbine.sources.all(source => turbine.sources.has(source))
      else => true
    })

    kept_sources_stay = tx.keeps_rule("a source is never removed or renamed", sources_stay)
    proved require kept_sources_stay

    only_unlocked = turbines.all_changes(before.turbines, (id, _, now) => {
      now?.status != some(:running) or locks.count_under(id) == 0
    })

    tx.guard_rule("a turbine runs only with no lock on it", only_unlocked)

    by_operator = turbines.all_changes(
      before.turbines,
      (_, was, now) => match (was?.status, now?.status) {
        (some(:stopped), some(:running)) => before.role_of(tx.user_id) == some(:operator)
        else => true
      },
    )

    kept_by_operator = tx.keeps_rule("only an operator restarts a turbine", by_operator)
    proved require kept_by_operator

    restart_recorded = turbines.all_changes(before.turbines, (id, _, _) => {
      number = before.restarts.count_under(id) + 1
      not is_restarted(before, after, id)
        or (restarts.count_under(id) == number
          and restarts.get((id, number)) == some(Grant { operator: tx.user_id, at: tx.now }))
    })

    kept_restart_recorded = tx.keeps_rule(
      "every restart goes on record under the next number, with who and when",
      restart_recorded,
    )
    proved require kept_restart_recorded

    only_granted = restarts.all_changes(before.restarts, ((id, _), was, _) => {
      was is none and is_restarted(before, after, id)
    })

    kept_only_granted =
      tx.keeps_rule("the record only gains restarts as they're granted", only_granted)
    proved require kept_only_granted

    status_signed = turbines.all_changes(before.turbines, (_, was, now) => match (was, now) {
      (none, some(turbine)) => turbine.status is :running and turbine.set_by is none
      (some(old_turbine), some(turbine)) =>
        is_status_kept_or_signed(before, tx, old_turbine, turbine)
      else => true
    })

    kept_status_signed = tx.keeps_rule(
      "a turbine starts as running, and only the crew changes that, in their own name",
      status_signed,
    )
    proved require kept_status_signed

    added_by_admin = turbines.all_changes(before.turbines, (_, was, now) => {
      was?.sources == now?.sources or tx.role >= admin_level
    })

    tx.guard_rule("only the administrator adds a turbine or a source", added_by_admin)

    only_while_stopped = locks.all_changes(before.locks, ((turbine_id, _), _, now) => {
      now is none or turbines.get(turbine_id)?.status == some(:stopped)
    })

    tx.guard_rule("a lock hangs only on a stopped turbine", only_while_stopped)

    on_a_source = locks.all_changes(before.locks, ((turbine_id, _), was, now) => match (was, now) {
      (none, some(lock)) =>
        turbines.get(turbine_id) is some(turbine) and turbine.sources.has(lock.source)
      else => true
    })

    kept_on_a_source = tx.keeps_rule("a lock is hung on one of its turbine's sources", on_a_source)
    proved require kept_on_a_source

    hung_by_owner = locks.all_changes(before.locks, (_, was, now) => match (was, now) {
      (none, some(lock)) =>
        lock.owner == tx.user_id and before.role_of(tx.user_id) == some(:technician)
      else => true
    })

    kept_hung_by_owner =
      tx.keeps_rule("a lock is hung by the technician who owns it", hung_by_owner)
    proved require kept_hung_by_owner

    as_hung = locks.all_changes(before.locks, (_, was, now) => match (was, now) {
      (some(old_lock), some(lock)) => lock == Lock { ..old_lock, approval: lock.approval }
      else => true
    })

    kept_as_hung = tx.keeps_rule("a lock stays as it was hung", as_hung)
    proved require kept_as_hung

    own_approval = locks.all_changes(before.locks, (_, was, now) => {
      approval = now?.approval else return true
      was is some(old_lock)
        and (old_lock.approval == some(approval) or is_being_given(before, tx, approval))
    })

    kept_own_approval = tx.keeps_rule(
      "a supervisor approves for themselves, and only a lock that's already hung",
      own_approval,
    )
    proved require kept_own_approval

    by_supervisor = locks.all_changes(before.locks, (_, was, now) => match (was, now) {
      (some(old_lock), some(lock)) => lock.approval == old_lock.approval
        or before.role_of(tx.user_id) == some(:supervisor)
        or (old_lock.approval is some(lapsed) and not lapsed.is_in_time(tx.now))
      else => true
    })

    kept_by_supervisor = tx.keeps_rule("only a supervisor calls off an override", by_supervisor)
    proved require kept_by_supervisor

    rightly_released = locks.all_changes(before.locks, (key, was, now) => match (was, now) {
      (some(lock), none) => released.get(key) is some(record)
        and record.lock == lock
        and may_release(before, tx, lock, record.how)
      else => true
    })

    kept_rightly_released = tx.keeps_rule(
      "a lock comes off only by its owner or two supervisors, and on record",
      rightly_released,
    )
    proved require kept_rightly_released

    only_added = released.all_changes(before.released, (key, was, _) => {
      was is none and before.locks.has(key) and not locks.has(key)
    })

    kept_only_added = tx.keeps_rule("the record only gains locks as they come off", only_added)
    proved require kept_only_added

    // An approval names its lock by this key, so one that's sent late mustn't find a later lock.
    has_new_key =
      locks.all_changes(before.locks, (key, _, now) => now is none or not released.has(key))
    tx.guard_rule("a lock never has the id of one that came off", has_new_key)

    rightly_dated = locks.all_changes(before.locks, (key, was, now) => match (was, now) {
      (none, some(lock)) => lock.hung_at == tx.now
      (some(_), none) => released.get(key) is some(record) and record.at == tx.now
      else => true
    })

    kept_rightly_dated =
      tx.keeps_rule("a lock is dated as it's hung and as it comes off", rightly_dated)
    proved require kept_rightly_dated

    has_notice = released.all_changes(before.released, (key, _, now) => {
      now?.how is not some(:overridden(_, _)) or notices.get(key) is some(:open(_, _))
    })

    kept_has_notice = tx.keeps_rule("every override opens a notice", has_notice)
    proved require kept_has_notice

    rightly_opened = notices.all_changes(before.notices, (key, was, now) => {
      was is not none
        or (now is some(:open(owner, _))
          and released.get(key) is some(record)
          and record.how is :overridden(_, _)
          and record.lock.owner == owner)
    })

    kept_rightly_opened =
      tx.keeps_rule("a notice starts open, for the owner of an overridden lock", rightly_opened)
    proved require kept_rightly_opened

    closed_for_good = notices.all_changes(before.notices, (_, was, now) => match (was, now) {
      (some(:open(_, _)), some(notice)) => was == now or notice is not :open(_, _)
      else => was is none or was == now
    })

    kept_closed_for_good =
      tx.keeps_rule("a notice can be closed once, but not otherwise changed", closed_for_good)
    proved require kept_closed_for_good

    rightly_closed = notices.all_changes(before.notices, (key, was, now) => match (was, now) {
      (some(:open(_, _)), some(notice)) => was == now
        or (released.get(key) is some(record) and may_close(before, tx, record.lock.owner, notice))
      else => true
    })

    kept_rightly_closed = tx.keeps_rule(
      "a notice is closed only by its owner, or by a supervisor once they're revoked",
      rightly_closed,
    )
    proved require kept_rightly_closed

    owner_knows = locks.all_changes(before.locks, (_, was, now) => match (was, now) {
      (none, some(lock)) => notices.count_by(it => it.owner, lock.owner) == 0
      else => true
    })

    kept_owner_knows = tx.keeps_rule("nobody with an open notice hangs a lock", owner_knows)
    proved require kept_owner_knows

    // The first of these proves what `only_unlocked` and `only_while_stopped` guard. Only tests
    // skip the proofs.
    if not tx.skips_proof {
      proved require if before.is_safe() { after.is_safe() }
      proved require if before.has_no_stray_lock() { after.has_no_stray_lock() }
      proved require if before.has_every_notice() { after.has_every_notice() }

      // Nobody hangs a lock while they may believe that an overridden one still protects them.
      proved require every key: LockKey {
        if before.has_every_notice()
            and before.locks.row(key) is none
            and after.locks.row(key) is some(lock) {
          before.knows_of_every_override(lock.owner)
        }
      }
    }
  }
}

fn is_restarted(before: State, after: State, turbine_id: Str) -> Bool {
  before.turbines.get(turbine_id)?.status == some(:stopped)
    and after.turbines.get(turbine_id)?.status == some(:running)
}

fn is_status_kept_or_signed(before: State, tx: Tx, was: Turbine, now: Turbine) -> Bool {
  if now.status == was.status { return now.set_by == was.set_by and now.since == was.since }
  now.set_by == some(tx.user_id) and now.since == tx.now and before.role_of(tx.user_id) is not none
}

// Whether this is an approval that the change's own author gives now, as a supervisor.
fn is_being_given(before: State, tx: Tx, approval: Approval) -> Bool {
  approval.supervisor == tx.user_id
    and approval.at == tx.now
    and before.role_of(tx.user_id) == some(:supervisor)
}

// This doesn't call `open_approval`, so that a slip in one isn't a slip in both.
fn may_release(before: State, tx: Tx, lock: Lock, how: Release) -> Bool {
  match how {
    :removed => lock.owner == tx.user_id
    :overridden(first, second) => lock.approval == some(first)
      and is_being_given(before, tx, second)
      and first.supervisor != second.supervisor
      and before.role_of(first.supervisor) == some(:supervisor)
      and first.at <= second.at < first.at + approval_window
  }
}

fn may_close(before: State, tx: Tx, owner: Str, closed: Notice) -> Bool {
  match closed {
    :open(_, _) => false
    :acknowledged(at) => owner == tx.user_id and before.role_of(owner) is not none and at == tx.now
    :told(supervisor, _, at) => supervisor == tx.user_id
      and before.role_of(supervisor) == some(:supervisor)
      and before.people.get(owner)?.is_revoked == some(true)
      and at == tx.now
  }
}
