// Saves the end of each first approval that has run out of time.
import tasks
import server/rules
import ./board
import ./state { approval_window, LockKey, State }
import ./storage { database }

fn out_of_time(state: State, now: Moment) -> List<LockKey> {
  too_old = state.locks.all_by(it => it.approved_at).through(now - approval_window).keys()
  too_old + state.locks.all_by(it => it.approved_at).after(now).keys()
}

// This polls, because `jobs.when_due` wouldn't notice that the clock has been set back.
pub fn watch() {
  loop {
    for key in out_of_time(database.state(), Clock.now()) {
      database.change(rules.no_caller(), (state, tx) => {
        tx.allow_when_full()
        board.lapse(edit state, tx.now, key)
      })
    }

    if tasks.sleep(1s) is :canceled { return }
  }
}
