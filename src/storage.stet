// The database, and how a route saves to it. Rows are kept in memory, and each change is synced to
// a log on disk before its response is sent.
import server/http { Request, Response }
import server/saved_state
import ./state { State }

pub const database = saved_state.Database<State>.new()

// The store would answer a repeated idempotency key with its first response, but an old "stopped",
// "restart granted" or "lock hung" may no longer be true. With 0s it ignores the key.
pub const store_options = saved_state.Options { idempotency_key_ttl: 0s }

// Every route saves through this. It logs the path only once the change is saved, since until then
// that may hold a token that someone sent in place of an id.
pub fn write_board(
  request: Request,
  by: any saved_state.Author,
  change: saved_state.Edit<State, Response>,
) -> Response {
  saved: LogLine = "saved: {request.method} {request.path} request {request.audit_id()}"
  database.write(request, by, (state, tx) => {
    tx.log_after_commit(saved)
    change(edit state, edit tx)
  })
}
