// The stored data. The rules that every change to it follows are in rules.stet.
part rules

import error
import json { Json }
import unicode
import server/saved_state { Tx }
import server/store
import ./names { name_as_read }

// The level that sign-in gives the administrator, who has no row in `people` and so no Role.
pub const admin_level = 1

pub type Role = technician | supervisor | operator
pub Role is Json

// Blanks, dots and invisible characters name nobody and explain nothing.
fn has_visible_letter(text: Str) -> Bool {
  text.char_list().any(c => unicode.is_letter(c) and not unicode.is_default_ignorable(c))
}

// This is all that's known of a saved name or reason. Take a new one as a NewName or a NewReason.
fn has_words(text: Str) -> Bool { text.char_list().any(c => unicode.is_letter(c)) }

pub type Name = Text
  where it.char_count() <= 100 and has_words(it), "must have a letter, and at most 100 characters"

pub type NewName = Name where has_visible_letter(it), "must have a letter that can be seen"

// Someone who is revoked keeps their row, so that their locks can still be named.
pub data Person { name: Name, role: Role, token_hash: Text, is_revoked: Bool = false }

// These leave out whoever is revoked, so their token finds nobody and their name is free again.
pub data PersonIndexes {
  token_hash: store.Index<Text>,

  // Nothing looks this up. It's unique, so the store itself refuses a plain repeat of a name, even
  // from a route that forgets to check.
  name: store.Index<Text>,

  // Enrolling checks this, which takes more spellings for one name. It can't be unique, since
  // earlier builds let in such pairs, and a board that has one wouldn't start.
  name_as_read: store.Index<Text>,
}

pub PersonIndexes is store.Indexes<Text, Person> {
  fn add_keys(edit self, _id: Text, person: Person) {
    if person.is_revoked { return }
    @token_hash.add_unique(person.token_hash)
    @name.add_unique(unicode.name_key(person.name))
    @name_as_read.add(name_as_read(person.name))
  }
}

const label_characters = ascii_set("abcdefghijklmnopqrstuvwxyz0123456789-")

// The name of a turbine or an energy source. It has no capitals, so that a lock on "T7" can't be
// missed by a restart of "t7".
pub type Label = Text
  where 1 <= it.size <= 64 and it.bytes.all(byte => label_characters.has(byte)),
    "must be 1 to 64 of a-z, 0-9 and -"

pub type Sources = List<Label>
  where 1 <= it.size <= 50 and Set.of(it).size == it.size, "must be 1 to 50 different sources"

pub type Status = running | stopped
pub Status is Json

// `set_by` is the person who last changed the status, and is none until someone has.
pub data Turbine { sources: Sources, status: Status, since: Moment, set_by: Text? = none }

// A turbine's id, and then which of its restarts this is, counting from 1.
pub type RestartKey = (Text, Int)

// The record of a restart that was granted.
pub data Restart { operator: Text, at: Moment }

// A turbine's id, and then the lock's. Each lock that's hung gets a new id.
pub type LockKey = (Text, Text)

pub type Reason = Text
  where it.char_count() <= 2_000 and has_words(it),
    "must have a letter, and at most 2,000 characters"

pub type NewReason = Reason where has_visible_letter(it), "must have a letter that can be seen"

pub data Approval { supervisor: Text, reason: Reason, at: Moment }

// How long the first approval of an override waits for the second.
pub const approval_window = 30m

// One that's dated in the future isn't, since the clock has been set back and its age is unknown.
pub fn Approval.is_in_time(self, now: Moment) -> Bool { @at <= now < @at + approval_window }

// The first approval of an override is kept in the lock itself, so that it can't outlast that lock.
// It may have lapsed, so read it with `State.open_approval`.
pub data Lock { owner: Text, source: Label, hung_at: Moment, approval: Approval? = none }

// Whether this supervisor's own approval is open, given that they aren't revoked.
pub fn Lock.has_approval_of(self, supervisor: Str, now: Moment) -> Bool {
  @approval is some(first) and first.supervisor == supervisor and first.is_in_time(now)
}

pub data LockIndexes { approved_at: store.Index<Moment>, owner: store.Index<Text> }

pub LockIndexes is store.Indexes<LockKey, Lock> {
  fn add_keys(edit self, _key: LockKey, lock: Lock) {
    @owner.add(lock.owner)
    if lock.approval is some(approval) { @approved_at.add(approval.at) }
  }
}

pub type Release = removed | overridden(first: Approval, second: Approval)

// The record of a lock that has come off.
pub data Released { lock: Lock, how: Release, at: Moment }

pub data ReleasedIndexes { overridden_at: store.Index<Moment> }

pub ReleasedIndexes is store.Indexes<LockKey, Released> {
  fn add_keys(edit self, _key: LockKey, record: Released) {
    if record.how is :overridden(_, _) { @overridden_at.add(record.at) }
  }
}

// Whether the owner of an overridden lock knows of it. `position` counts the notices before this
// one, which keeps them in order whatever the clock does.
pub type Notice =
  | open(owner: Text, position: Int)
  | acknowledged(at: Moment)
  | told(supervisor: Text, note: Reason, at: Moment)

// These have only the open notices, so that finding them gets no slower as the history grows.
pub data NoticeIndexes {
  position: store.Index<Int>,
  owner: store.Index<Text>,
  owner_and_position: store.Index<(Text, Int)>,
}

pub NoticeIndexes is store.Indexes<LockKey, Notice> {
  fn add_keys(edit self, _key: LockKey, notice: Notice) {
    :open(owner, position) = notice else return
    @position.add(position)
    @owner.add(owner)
    @owner_and_position.add((owner, position))
  }
}

// `locks` has those that are hanging now. One that comes off moves to `released`, under the same
// key, and if it was overridden it has a row in `notices` too. That's kept apart, since a record
// with long reasons is too large to save again on a full disk.
pub type State {
  pub people: store.Table<Text, Person, store.InMemory, PersonIndexes> = store.Table(),
  pub turbines: store.Table<Text, Turbine> = store.Table(),
  pub locks: store.Table<LockKey, Lock, store.InMemory, LockIndexes> = store.Table(),
  pub released: store.Table<LockKey, Released, store.InMemory, ReleasedIndexes> = store.Table(),
  pub notices: store.Table<LockKey, Notice, store.InMemory, NoticeIndexes> = store.Table(),
  pub restarts: store.Table<RestartKey, Restart> = store.Table(),
}

pub State is store.Tables

pub fn State.role_of(self, person_id: Str) -> Role? {
  // The rules and the routes both go by this, so it has a claim of its own.
  claim every role: Role {
    (result == some(role))
      == (@people.row(person_id) is some(row) and row.role == role and not row.is_revoked)
  }

  person = try @people.get(person_id)
  if person.is_revoked { none } else { person.role }
}

// Returns the lock's first approval, unless its supervisor has been revoked.
pub fn State.pending_approval(self, lock: Lock) -> Approval? {
  first = try lock.approval
  if @role_of(first.supervisor) == some(:supervisor) { first } else { none }
}

// Returns the lock's first approval, if a second supervisor could complete it now.
pub fn State.open_approval(self, lock: Lock, now: Moment) -> Approval? {
  first = try @pending_approval(lock)
  if first.is_in_time(now) { first } else { none }
}
