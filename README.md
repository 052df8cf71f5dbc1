# Turbine Lockout Board

Before working inside a wind turbine, each technician shuts off its energy sources and hangs a personal lock on each. This HTTP service keeps the record of those locks. It grants an operator's restart only once every lock has been removed by its owner or overridden by two supervisors. A technician whose lock was overridden gets a notice, and can hang no other lock until they have acknowledged it.

SPEC.md is the owner's brief, and NOTES.md has the rules.

## Running it

Run this in bash, from the project's folder, with curl, jq and openssl installed. It starts a board in a temporary folder, takes one lock through an override, and stops the server.

    stet build
    export ADMIN_TOKEN=$(openssl rand -hex 24)
    DATA=$(mktemp -d) tmp/main &
    SERVER=$!
    URL=http://127.0.0.1:${PORT:-8080}
    curl -s --retry 30 --retry-delay 1 --retry-connrefused -o /dev/null $URL/healthz
    call() { curl -s -H "Authorization: Bearer $1" -X "$2" "$URL$3" ${4:+--json "$4"}; echo; }

    # The administrator enrolls the crew, and registers a turbine.
    ANN=$(call $ADMIN_TOKEN POST /people '{"name":"Ann","role":"technician"}' | jq -r .token)
    SUE=$(call $ADMIN_TOKEN POST /people '{"name":"Sue","role":"supervisor"}' | jq -r .token)
    SAM=$(call $ADMIN_TOKEN POST /people '{"name":"Sam","role":"supervisor"}' | jq -r .token)
    OLGA=$(call $ADMIN_TOKEN POST /people '{"name":"Olga","role":"operator"}' | jq -r .token)
    call $ADMIN_TOKEN POST /turbines '{"id":"t7","sources":["electrical","hydraulic"]}'

    # Ann reports that it has stopped, and hangs her lock. A restart is then refused.
    call $ANN POST /turbines/t7/stop '{"restarts":0}'
    LOCK=$(call $ANN POST /turbines/t7/locks '{"source":"electrical"}' | jq -r .id)
    call $OLGA POST /turbines/t7/restart    # 409, "Still locked out by Ann."

    # She goes home without removing it, so two supervisors override it.
    call $SUE POST /turbines/t7/locks/$LOCK/override '{"reason":"Ann went home"}'       # 202
    call $SAM POST /turbines/t7/locks/$LOCK/override '{"reason":"Nobody is inside"}'    # 200
    call $OLGA POST /turbines/t7/restart    # 200, and t7 is running

    # Ann finds the notice, and acknowledges it.
    call $ANN GET /me/locks                                # "open_notices":1
    call $ANN POST /turbines/t7/locks/$LOCK/acknowledge    # 200, and the notice is closed

    kill $SERVER; wait $SERVER

The server listens on `HOST` and `PORT` (127.0.0.1:8080), and keeps its data in the folder `DATA` (data/). After the first start, set `DATA_THERE=1`, so that it won't start with an empty board if that folder goes missing. `ADMIN_TOKEN` is the administrator's token, and needs at least 16 bytes. The server speaks plain HTTP, so put it behind a proxy with TLS before other machines use it.

## What a site must do itself

The board can't see the turbines or the people. It takes a person's word that a turbine has stopped, and the site's own procedure also has to cover these:
- **Use a granted restart at once.** The board can't call a grant back, so never keep one for later.
- **Enroll each person once.** A supervisor who is enrolled under two names can override a lock alone. The board refuses a name that differs from an enrolled one only in case, spacing, width or invisible characters. It takes I, i, İ and ı for one letter, and a Braille blank (U+2800) for a space. Other names that look alike are allowed, such as one with a Cyrillic "а" or without an accent. A pair that an earlier build let in can both still sign in, so look through `GET /people`.
- **Tell a technician of their open notices before enrolling them again.** They're then a new person, whom the old notices neither hold up nor show to. `GET /notices` lists them.
- **Resend a stop or a call for an owner's locks exactly as it was.** A client must never fill in a fresh `restarts` or `locks` by itself, since those say what a person saw. After 409 `out_of_date` or `no_locks`, a person has to look again.
- **Watch the server's memory.** Restarts have no limit, and each is kept for good, at about 90 bytes. So a client that stops and restarts a turbine in a loop can use up memory, until no restart is granted.
- **Keep the clock right.** It dates the record, and setting it back can lengthen an open approval.
- **Stop the server cleanly before touching its data.** Send it SIGTERM and wait for it to exit before you restore, move or edit its files. Otherwise a lock that got 201 can be lost.
- **After restoring a backup,** check every turbine's status and locks on the spot, and repeat the revocations that were made after the backup. Do both before anyone restarts a turbine or starts work, since the board has lost whatever came later. The same goes for a data file that has been cut short.

## Upgrading

Take a backup first. After either of these upgrades, the earlier build won't start on the data.
- **From before there were notices.** The first start opens a notice for each old override, so those owners have to acknowledge before their next lock. The server doesn't serve until that's saved, and exits if it can't be.
- **From before restarts were kept.** Each turbine starts with `restarts` 0 and an empty list of them. Update the clients at the same time, since a stop without `restarts`, or a call for an owner's locks without `locks`, gets 400. An approval that's open at the upgrade stays open, so call off any that came from a call that named no locks.

## Routes

Every route but `GET /healthz` needs a bearer token. A person is a `technician`, a `supervisor` or an `operator`.

| Route | Who | What it does |
|-|-|-|
| `POST /people` `{name, role}` | administrator | Enrolls a person, and shows their `token` once |
| `GET /people` | administrator | Lists people, in pages |
| `DELETE /people/:id` | administrator | Revokes their token. Their locks stay on |
| `GET /me` | any person | Shows their id, name and role |
| `GET /me/locks` | any person | Lists all of their hanging `locks`, oldest first, each with any `pending_override`. `open_notices` counts their open notices, and `notices` has the first 200 |
| `POST /turbines` `{id, sources}` | administrator | Registers a turbine, as `running` |
| `POST /turbines/:turbine/sources` `{source}` | administrator | Adds an energy source |
| `GET /turbines`, `GET /turbines/:turbine` | anyone | Lists turbines in pages, or shows one. `restarts` is the number that it has been granted |
| `POST /turbines/:turbine/stop` `{restarts}` | any person | Records that it has stopped, so that it can take locks. If `restarts` isn't the turbine's number, it gets 409 `out_of_date` and changes nothing |
| `POST /turbines/:turbine/locks` `{source}` | technician | Hangs a lock (201), unless they have an open notice (409 `notice_open`, with `open_notices` and `notices`) or it's running (409 `turbine_running`) |
| `GET /turbines/:turbine/locks` | anyone | Lists all of its locks, each with any `pending_override` |
| `DELETE /turbines/:turbine/locks/:id` | its owner | Removes the lock |
| `POST /turbines/:turbine/locks/:id/override` `{reason}` | supervisor | The first approval gets 202. A different supervisor's, within 30 minutes, takes the lock off (200) |
| `DELETE /turbines/:turbine/locks/:id/override` | supervisor | Calls off a half-approved override |
| `POST /turbines/:turbine/owners/:person/override` `{reason, locks}` | supervisor | This is the call for an owner's locks, and `locks` is 1 to 50 different ids. It approves each that is that person's lock on the turbine, as the route for one lock would, and ignores the rest (409 `no_locks` if that's all of them). In the reply, `overridden` has the records of those that came off, and `locks` every lock that the person has left there. It gets 200 if there's none, and otherwise 202 |
| `GET /notices` | anyone | Lists the site's open notices in pages, oldest override first |
| `POST /turbines/:turbine/locks/:id/acknowledge` | its owner | Closes the notice of an overridden lock, and shows its record |
| `POST /turbines/:turbine/locks/:id/told` `{note}` | supervisor | Closes the notice of a revoked owner, with a note of how they were told |
| `POST /turbines/:turbine/restart` | operator | Grants a restart (200), or refuses with 409 `locks_remain` and the `locks` |
| `GET /turbines/:turbine/restarts` | anyone | Lists its granted restarts in pages, latest first. Each is `{number, by, at}`, numbered from 1 |
| `GET /turbines/:turbine/history` | anyone | Lists the locks that have come off, with any approvals, in pages |

Each lock needs two approvals of its own. So if an owner hangs a lock between two supervisors' calls for their locks, the second call takes off the others and gets 202, and that lock stays on until two supervisors have each named it.

A notice is shown as its lock's history record, whose `notice` is `{"status":"open"}` or `{"status":"closed","by":{id,name},"at":…}`, with a `note` if a supervisor closed it. A removed lock's record has no `notice`.

An error is `{"error": CODE, "message": …}`. A page is `{"items": […], "next": CURSOR}`: pass `?from=CURSOR` for the next, and `limit` for up to 200 items. If a request for a lock or a restart gets no answer, or a 5xx, it may or may not have been saved, so look at the board before acting.

## What's proved, and what's tested

`stet prove --thorough` checks the proofs, and `stet test --thorough --scripts` runs the tests. `stet prove --list-claims` lists the exact claims.

**It's proved that no route can save a change that breaks these rules** (src/rules.stet):
- No lock is ever on a running turbine.
- A lock comes off only by its owner, or by two different supervisors who each approved that lock within 30 minutes.
- Only a technician hangs a lock, and only an operator restarts a turbine.
- Each restart, and each lock that comes off, goes on a record that's never edited.
- Nobody hangs a lock until they have acknowledged every override of theirs. For overrides from before there were notices, that rests on the upgrade, which is only tested.

**These are proved of the functions that decide and that build replies:**
- A stop, a lock, a removal, an approval, a call-off, the closing of a notice and a restart are each accepted exactly when their conditions are met. So an operator's restart of a stopped turbine with no lock is granted, though the store may still fail to save it. A lock may still be over its technician's rate limit.
- A stop with the wrong number of restarts changes nothing, and an approval touches no lock that it doesn't name.
- A restart that's refused for its locks shows each of them with its owner's name, and no other lock. A person's own list has exactly their hanging locks.
- The way that one turbine, lock or record is shown gives away nothing about anyone's token.

**The proofs take some things on trust.** They rely on the store to work and to make one change at a time, on sign-in for who is calling, and on the clock. They leave out a call that panics. They count someone who is enrolled twice as two people, and can't tell whether a person really saw the locks or the number of restarts that their client sent.

**Some rules are checked as the server runs, and aren't proved.** Only the administrator enrolls or revokes people, and adds turbines or sources. A new lock never has an old one's id, and a new name, reason or note has a letter that can be seen.

**These are only tested:**
- Sign-in, revocation, the comparison of names and the rate limit work as described.
- Each route passes on what it was sent and sends back what was decided, and none replays an old answer.
- The other lists and counts are right, and all lists and refusals come in the right order.
- No other reply, and no line of the log, gives a token away after enrollment.
- The server finds the approvals that are out of time, and drops them.
- A change that got its reply survives crashes, power failures and a bad disk, and none is saved in part. A full disk still takes locks.
- Requests that arrive together, late or twice get the right answers.
- Data that earlier builds wrote still opens.

The tests also compare the server with a plain model (src/model.tests). Two things were only checked by hand: lists and locks get no slower as the history grows, and a restart is refused when memory is full.
