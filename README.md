# Turbine Lockout Board

An HTTP service that records technicians' personal safety locks on wind turbines. It grants a restart only once every lock has been removed by its owner or overridden by two supervisors. NOTES.md has the rules, and the questions that SPEC.md leaves open.

## Running it

    stet build
    export ADMIN_TOKEN=$(openssl rand -hex 24)
    tmp/main &

It listens on `HOST` and `PORT` (127.0.0.1:8080), and keeps its data in the folder `DATA` (data/). After the first start, set `DATA_THERE=1`, so that it won't start with an empty board if that folder goes missing. `ADMIN_TOKEN` is the administrator's token, and needs at least 16 bytes. It speaks plain HTTP, so put it behind a proxy with TLS before other machines use it.

In the same shell, with curl and jq:

    call() { curl -s -H "Authorization: Bearer $1" -X "$2" "127.0.0.1:8080$3" ${4:+--json "$4"}; echo; }
    ANN=$(call $ADMIN_TOKEN POST /people '{"name":"Ann","role":"technician"}' | jq -r .token)
    OLGA=$(call $ADMIN_TOKEN POST /people '{"name":"Olga","role":"operator"}' | jq -r .token)
    call $ADMIN_TOKEN POST /turbines '{"id":"t7","sources":["electrical","hydraulic"]}'

    call $ANN POST /turbines/t7/stop
    LOCK=$(call $ANN POST /turbines/t7/locks '{"source":"electrical"}' | jq -r .id)
    call $OLGA POST /turbines/t7/restart      # 409, "Still locked out by Ann."
    call $ANN DELETE /turbines/t7/locks/$LOCK
    call $OLGA POST /turbines/t7/restart      # 200, and t7 is running

## Routes

Every route but `GET /healthz` needs a bearer token. A person is a `technician`, a `supervisor` or an `operator`.

| Route | Who | What it does |
|-|-|-|
| `POST /people` `{name, role}` | administrator | Enrolls a person, and shows their `token` once |
| `GET /people` | administrator | Lists people, in pages |
| `DELETE /people/:id` | administrator | Revokes their token. Their locks stay on |
| `GET /me` | any person | Shows their id, name and role |
| `POST /turbines` `{id, sources}` | administrator | Registers a turbine, as `running` |
| `POST /turbines/:turbine/sources` `{source}` | administrator | Adds an energy source |
| `GET /turbines`, `GET /turbines/:turbine` | anyone | Lists turbines in pages, or shows one |
| `POST /turbines/:turbine/stop` | any person | Records that it has stopped, so that it can take locks |
| `POST /turbines/:turbine/locks` `{source}` | technician | Hangs a lock (201), unless it's running (409 `turbine_running`) |
| `GET /turbines/:turbine/locks` | anyone | Lists all of its locks, each with any `pending_override` |
| `DELETE /turbines/:turbine/locks/:id` | its owner | Removes the lock |
| `POST /turbines/:turbine/locks/:id/override` `{reason}` | supervisor | The first approval gets 202. A different supervisor's, within 30 minutes, takes the lock off (200) |
| `DELETE /turbines/:turbine/locks/:id/override` | supervisor | Calls off a half-approved override |
| `POST /turbines/:turbine/restart` | operator | Grants a restart (200), or refuses with 409 `locks_remain` and the `locks` |
| `GET /turbines/:turbine/history` | anyone | Lists the locks that have come off, with any approvals, in pages |

An error is `{"error": CODE, "message": …}`. A page is `{"items": […], "next": CURSOR}`: pass `?from=CURSOR` for the next, and `limit` for up to 200 items. If a request for a lock or a restart gets no answer, or a 5xx, it may or may not have been saved, so look at the board before acting.

## What's proved, and what's tested

**Proved for every change that any route can save** (`State.rules` in src/state.stet, which also checks each change as it's made):
- No lock is ever on a running turbine. So a turbine isn't restarted under a lock, and takes no lock after a restart until it's stopped again.
- A lock's owner and source never change. It comes off only by its owner, or by two different supervisors who each approved that lock within 30 minutes.
- A new lock has no approval, and a supervisor can only approve in their own name.
- Each lock that comes off goes on record, with both approvals if it was overridden, and the record is never edited.
- Only a technician hangs a lock, only an operator restarts, and nobody's role changes.

**Proved of the functions that decide** (src/board.stet):
- An operator's restart of a stopped turbine is granted exactly when it has no lock. A refusal lists every lock on that turbine, and no others.
- An owner can always remove their lock, and a second supervisor in time always completes an override. An approval is saved with the reason that was given, and touches no other lock.

The proofs take the store's word that changes happen one at a time and that no id is given twice, and sign-in's word for who is calling.

**Only tested:** sign-in and revocation, turning those decisions into HTTP replies (including the owners' names in a refusal), that a technician's valid lock is accepted, and that acknowledged locks survive crashes, power failures and a bad disk. The tests also race locks against restarts, in simulation and on the built server, and compare the server with a plain model.

**Checked at run time:** that only the administrator enrolls or revokes people, and that a name or a reason isn't blank.
