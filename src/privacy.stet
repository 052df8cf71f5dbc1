// Proves that what the board shows or refuses says nothing about anyone's token, whose hash is
// stored beside their name. Nothing calls this code.
import error
import ./board
import ./state { Restart, Label, Lock, LockKey, Person, Reason, Released, State, Turbine }
import ./views { RestartView, LockView, ReleasedView, TurbineView }

// The views in views.stet, and the decisions in board.stet. Add a case for each new one.
pub type Ask =
  | show_turbine(Text, Turbine)
  | show_restart(Int, Restart)
  | show_lock(LockKey, Lock)
  | show_record(LockKey, Released)
  | stop(Text, Int)
  | hang(LockKey, Label)
  | remove(LockKey)
  | approve(LockKey, Reason)
  | approve_named(Text, Text, List<Text>)  // All of its refusals come from `find_named_locks`.
  | call_off(LockKey)
  | acknowledge(LockKey)
  | tell(LockKey, Reason)
  | restart(Text)

type Outcome =
  | turbine(TurbineView)
  | restart(RestartView)
  | lock(LockView)
  | record(ReleasedView)
  | accepted
  | refused(error.Error)

fn answer(edit state: State, by: Str, now: Moment, ask: Ask) -> Outcome {
  match ask {
    :show_turbine(id, turbine) => return :turbine(views.turbine(state, id, turbine))
    :show_restart(number, restart) => return :restart(views.restart(state, number, restart))
    :show_lock(key, lock) => return :lock(views.hanging_lock(state, key, lock))
    :show_record(key, record) => return :record(views.released(state, key, record))
    :stop(id, restarts) => board.stop(edit state, by, now, id, restarts)
    :hang(key, source) => _ = board.hang(edit state, by, now, key, source)
    :remove(key) => _ = board.remove(edit state, by, now, key)
    :approve(key, reason) => _ = board.approve(edit state, by, now, key, reason)
    :approve_named(id, owner, named) => _ = board.find_named_locks(state, by, now, id, owner, named)
    :call_off(key) => board.call_off(edit state, by, key)
    :acknowledge(key) => board.acknowledge(edit state, by, now, key)
    :tell(key, note) => board.tell(edit state, by, now, key, note)
    :restart(id) => _ = board.restart(edit state, by, now, id)
  }

  :accepted
}

fn outcome_of(state: State, by: Str, now: Moment, ask: Ask) -> Outcome {
  var scratch = copy state

  // allow(lost-edit): both runs have to start from the same board
  answer(edit scratch, by, now, ask) catch refusal { :refused(refusal) }
}

// `fails nothing` makes sure that refusals are caught and compared too.
pub fn token_changes_no_answer(
  edit state: State,
  by: Str,
  now: Moment,
  ask: Ask,
  person_id: Str,
  other_hash: Text,
) -> ProofOnly<Bool> fails nothing {
  claim result

  person = state.people.get(person_id) else return proof_only(true)
  before = outcome_of(state, by, now, ask)
  state.people.put(person_id, Person { ..person, token_hash: other_hash })
  after = outcome_of(state, by, now, ask)
  proof_only(identical(before, after))
}
