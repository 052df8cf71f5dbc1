// What people do on the board. Each function is one whole change, made by the person whose id is
// `by`, and fails to refuse it. None of them knows about requests or the disk.
import error
import ./access
import ./state { State, Turbine }

pub fn find_turbine(state: State, turbine_id: Str) -> Turbine {
  state.turbines.get(turbine_id) else fail error.not_found("There's no such turbine.")
}

// Several technicians may each report the same stop, so a second report isn't refused.
pub fn stop(edit state: State, by: Str, now: Moment, turbine_id: Str) {
  access.permit(state, by, :stop)
  turbine = find_turbine(state, turbine_id)
  if turbine.status is :stopped { return }
  state.turbines.put(turbine_id, Turbine { ..turbine, status: :stopped, since: now, set_by: by })
}
