// Opens the notices of the overrides that were saved before there were notices.
import error
import server/rules
import ./board
import ./state { LockKey, State }
import ./storage { database }

// Returns their locks, oldest override first.
fn without_notice(state: State) -> List<LockKey> {
  state.released.all_by(it => it.overridden_at).keys().filter(key => not state.notices.has(key))
}

fn open_each(keys: [LockKey]) {
  database.change(rules.no_caller(), (state, tx) => {
    tx.allow_when_full()
    for key in keys {
      record = state.released.get(key) else panic("a record is never removed")

      // The proof of the rules doesn't know where the keys came from.
      if record.how is :overridden(_, _) { board.open_notice(edit state, key, record.lock.owner) }
    }
  })
}

// Call this before serving, so that no lock is hung meanwhile. If it's cut short, the next start
// does the rest.
pub fn open_old_notices() {
  for batch in without_notice(database.state()).chunks(1_000) {
    // A full disk takes only small changes.
    open_each(batch) catch error.Error { status: 507, .. } {
      for key in batch { open_each([key]) }
    }
  }
}
