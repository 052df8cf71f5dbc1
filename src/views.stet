// What clients are sent. These have types of their own, so that a field that's added to a stored
// row isn't sent by accident.
import json { Json }
import ./state { Lock, LockKey, Released, State, Status, Turbine }

pub data Who is Json { id: Text, name: Text }

fn who(state: State, id: Str) -> Who {
  person = state.people.get(id) else panic("people are never removed")
  Who { id, name: person.name }
}

pub data TurbineView { id: Text, sources: List<Text>, status: Status, since: Moment, set_by: Who? }
pub TurbineView is Json { writes_null = true }

pub fn turbine(state: State, id: Str, stored: Turbine) -> TurbineView {
  TurbineView {
    id,
    sources: stored.sources.map(source => Text(source)),
    status: stored.status,
    since: stored.since,
    set_by: stored.set_by.map(person_id => who(state, person_id)),
  }
}

pub data LockView is Json { id: Text, turbine: Text, source: Text, owner: Who, hung_at: Moment }

pub fn lock(state: State, key: LockKey, stored: Lock) -> LockView {
  LockView {
    id: key.1,
    turbine: key.0,
    source: stored.source,
    owner: who(state, stored.owner),
    hung_at: stored.hung_at,
  }
}

pub fn locks(state: State, rows: [(LockKey, Lock)]) -> List<LockView> {
  rows.map(((key, stored)) => lock(state, key, stored))
}

pub data ReleasedView is Json { lock: LockView, released_at: Moment }

pub fn released(state: State, key: LockKey, record: Released) -> ReleasedView {
  ReleasedView { lock: lock(state, key, record.lock), released_at: record.at }
}
