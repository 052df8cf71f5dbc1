// Who may do what on the board. Everyone who is signed in may read all of it, and the
// administrator's routes take a `Staff` caller.
import error
import ./state { Role, State }

pub type Action = stop

table may(role: Role, action: Action) -> Bool { _ | :stop => true }

// Call this inside the change, so that it sees a revocation that has just been saved.
pub fn permit(state: State, person_id: Str, action: Action) {
  if not (state.people.get(person_id) is some(person)
      and not person.is_revoked
      and may(person.role, action)) {
    fail error.forbidden("Your role doesn't allow that.", code: "wrong_role")
  }
}
