// Who may do what on the board. Everyone who is signed in may read all of it, and the
// administrator's routes take a `Staff` caller.
import error
import ./state { Lock, Role, State }

pub type Action = stop | hang | approve | call_off | tell | restart

table may(role: Role, action: Action) -> Bool {
  _           | :stop                          => true
  :technician | :hang                          => true
  :supervisor | :approve or :call_off or :tell => true
  :operator   | :restart                       => true
  _           | _                              => false
}

// Call this inside the change, so that it sees a revocation that has just been saved.
pub fn permit(state: State, person_id: Str, action: Action) {
  if not (state.role_of(person_id) is some(role) and may(role, action)) {
    fail error.forbidden("Your role doesn't allow that.", code: "wrong_role")
  }
}

pub fn permit_owner(lock: Lock, person_id: Str) {
  if lock.owner != person_id {
    fail error.forbidden("Only its owner may remove a lock.", code: "not_your_lock")
  }
}

pub fn permit_acknowledgement(state: State, lock: Lock, person_id: Str) {
  if lock.owner != person_id or state.role_of(person_id) is none {
    fail error.forbidden("Only the lock's owner may acknowledge this.", code: "not_your_lock")
  }
}
