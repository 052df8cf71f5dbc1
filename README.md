# Turbine Lockout Board

An HTTP service that records technicians' personal safety locks on wind turbines. It grants a restart only once every lock has been removed by its owner or overridden by two supervisors. A technician whose lock was overridden hangs no other until they have acknowledged that. NOTES.md has the rules, and what the owner has decided where SPEC.md is silent.

## Running it

    stet build
    export ADMIN_TOKEN=$(openssl rand -hex 24)
    tmp/main &

It listens on `HOST` and `PORT` (127.0.0.1:8080), and keeps its data in the folder `DATA` (data/). After the first start, set `DATA_THERE=1`, so that it won't start with an empty board if that folder goes missing. `ADMIN_TOKEN` is the administrator's token, and needs at least 16 bytes. It speaks plain HTTP, so put it behind a proxy with TLS before other machines use it.

The first start on data from before there were notices opens one for each old override, so those owners have to acknowledge before their next lock. It doesn't serve until that's saved, and exits if it can't be. Take a backup first, since the earlier build won't start on the data afterward.

The same backup is needed for data from before restarts were kept. Each turbine then starts with `restarts` 0 and an empty list of them. Update the clients at the same time, since a stop without `restarts`, or a call for an owner's locks without `locks`, gets 400. An approval that's open at the upgrade stays open, so call off any that came from a call that named no locks.

In the same shell, with curl and jq:

    call() { curl -s -H "Authorization: Bearer $1" -X "$2" "127.0.0.1:8080$3" ${4:+--json "$4"}; echo; }
    ANN=$(call $ADMIN_TOKEN POST /people '{"name":"Ann","role":"technician"}' | jq -r .token)
    OLGA=$(call $ADMIN_TOKEN POST /people '{"name":"Olga","role":"operator"}' | jq -r .token)
    call $ADMIN_TOKEN POST /turbines '{"id":"t7","sources":["electrical","hydraulic"]}'

    call $ANN POST /turbines/t7/stop '{"restarts":0}'
    LOCK=$(call $ANN POST /turbines/t7/locks '{"source":"electrical"}' | jq -r .id)
    call $OLGA POST /turbines/t7/restart      # 409, "Still locked out by Ann."
    call $ANN DELETE /turbines/t7/locks/$LOCK
    call $OLGA POST /turbines/t7/restart      # 200, and t7 is running
    call $ANN GET /turbines/t7/restarts       # number 1, by Olga

## What a site must do itself

The board can't see the turbines or the people, so the site's own procedure has to cover these:
- **Use a granted restart at once.** The board can't call a grant back, so never keep one for later.
- **Enroll each person once.** A supervisor who is enrolled under two names can override a lock alone. The board refuses a name that differs from an enrolled one only in case, spacing, width or invisible characters. It takes I, i, İ and ı for one letter, and a Braille blank (U+2800) for a space. Other names that look alike are allowed, such as one with a Cyrillic "а" or without an accent. A pair that an earlier build let in can both still sign in, so look through `GET /people`.
- **Tell a technician of their open notices before enrolling them again.** They're then a new person, whom the old notices neither hold up nor show to. `GET /notices` lists them.
- **Resend a stop or a call for an owner's locks exactly as it was.** A client must never fill in a fresh `restarts` or `locks` by itself, since those say what a person saw. After 409 `out_of_date` or `no_locks`, a person has to look again.
- **Watch the server's memory.** Restarts have no limit, and each is kept for good, at about 90 bytes. So a client that stops and restarts a turbine in a loop can use up memory, until no restart is granted.
- **Keep the clock right.** It dates the record, and setting it back can lengthen an open approval.
- **Stop the server cleanly before touching its data.** Send it SIGTERM and wait for it to exit before you restore, move or edit its files. Otherwise a lock that got 201 can be lost.
- **After restoring a backup,** check every turbine's status and locks on the spot, and repeat the revocations that were made after the backup. Do both before anyone restarts a turbine or starts work, since the board has lost whatever came later. The same goes for a data file that has been cut short.

## Routes

Every route but `GET /healthz` needs a bearer token. A person is a `technician`, a `supervisor` or an `operator`.

| Route | Who | What it does |
|-|-|-|
| `POST /people` `{name, role}` | administrator | Enrolls a person, and shows their `token` once |
| `GET /people` | administrator | Lists people, in pages |
| `DELETE /people/:id` | administrator | Revokes their token. Their locks stay on |
| `GET /me` | any person | Shows their id, name and role |
| `GET /me/locks` | any person | Lists all of their hanging `locks`, oldest first, each with any `pending_override`. `open_notices` counts their open notices, and `notices` has the first 200 |
| `POST /turbines` `{id, sources}` | administrator | Registers a turbine, as `running` |
| `POST /turbines/:turbine/sources` `{source}` | administrator | Adds an energy source |
| `GET /turbines`, `GET /turbines/:turbine` | anyone | Lists turbines in pages, or shows one. `restarts` is the number that it has been granted |
| `POST /turbines/:turbine/stop` `{restarts}` | any person | Records that it has stopped, so that it can take locks. If `restarts` isn't the turbine's number, it gets 409 `out_of_date` and changes nothing |
| `POST /turbines/:turbine/locks` `{source}` | technician | Hangs a lock (201), unless they have an open notice (409 `notice_open`, with `open_notices` and `notices`) or it's running (409 `turbine_running`) |
| `GET /turbines/:turbine/locks` | anyone | Lists all of its locks, each with any `pending_override` |
| `DELETE /turbines/:turbine/locks/:id` | its owner | Removes the lock |
| `POST /turbines/:turbine/locks/:id/override` `{reason}` | supervisor | The first approval gets 202. A different supervisor's, within 30 minutes, takes the lock off (200) |
| `DELETE /turbines/:turbine/locks/:id/override` | supervisor | Calls off a half-approved override |
| `POST /turbines/:turbine/owners/:person/override` `{reason, locks}` | supervisor | `locks` is 1 to 50 different ids. It approves each that is that person's lock on the turbine, as the route for one lock would, and ignores the rest (409 `no_locks` if that's all of them). In the reply, `overridden` has the records of those that came off, and `locks` every lock that the person has left there. It gets 200 if there's none, and otherwise 202 |
| `GET /notices` | anyone | Lists the site's open notices in pages, oldest override first |
| `POST /turbines/:turbine/locks/:id/acknowledge` | its owner | Closes the notice of an overridden lock, and shows its record |
| `POST /turbines/:turbine/locks/:id/told` `{note}` | supervisor | Closes the notice of a revoked owner, with a note of how they were told |
| `POST /turbines/:turbine/restart` | operator | Grants a restart (200), or refuses with 409 `locks_remain` and the `locks` |
| `GET /turbines/:turbine/restarts` | anyone | Lists its granted restarts in pages, latest first. Each is `{number, by, at}`, numbered from 1 |
| `GET /turbines/:turbine/history` | anyone | Lists the locks that have come off, with any approvals, in pages |

Each lock needs two approvals of its own. So if an owner hangs a lock between two supervisors' calls for all of their locks, the second call takes off the others and gets 202, and that lock stays on until two supervisors have each named it.

A notice is shown as its lock's history record, whose `notice` is `{"status":"open"}` or `{"status":"closed","by":{id,name},"at":…}`, with a `note` if a supervisor closed it. A removed lock's record has no `notice`.

An error is `{"error": CODE, "message": …}`. A page is `{"items": […], "next": CURSOR}`: pass `?from=CURSOR` for the next, and `limit` for up to 200 items. If a request for a lock or a restart gets no answer, or a 5xx, it may or may not have been saved, so look at the board before acting.

## What's proved, and what's tested

**Proved for every change that any route can save** (`State.rules` in src/rules.stet, which also checks each change as it's made):
- No lock is ever on a running turbine. So a turbine isn't restarted under a lock, and takes no lock after a restart until it's stopped again.
- Turbines and their sources are never removed or renamed, and every lock is on one of its turbine's sources.
- A lock's owner and source never change. It comes off only by its owner, or by two different supervisors who each approved that lock within 30 minutes.
- A new lock has no approval, a supervisor can only approve in their own name, and only a supervisor calls off an override that's still in time.
- Each lock that comes off goes on record, with both approvals if it was overridden, and the record is never edited. (Its notice is saved apart from it.) A lock is dated when it's hung and when it comes off.
- Every override opens one notice, for the lock's owner, and no other lock has one. Nobody hangs a lock until they have themselves acknowledged every override of theirs. For overrides from before there were notices, that rests on the upgrade (src/upgrade.stet), which is only tested.
- A notice is closed only by its owner while they're enrolled, or by a supervisor once the owner is revoked, in their own name and at the time. It's never removed, and once closed it never changes.
- Only a technician hangs a lock, only an operator restarts, and nobody's role changes. A turbine starts as running, and each stop or restart is saved under the name of the enrolled person who made it.
- Each restart goes on record in the same change, under its turbine's next number, with who and when. That record is never edited or removed, and a turbine's list grows only when it's restarted.

**Proved of the functions that decide** (src/board.stet):
- A technician's lock on a source of a stopped turbine is accepted, unless they have an open notice, theirs is already on that source or the turbine has 1,000. It changes nothing else. With an open notice they're refused for that, even if the turbine is running.
- Anyone who is enrolled and not revoked can report a stop, if they give the turbine's number of restarts. It changes only that turbine's status and who set it when, and a second report changes nothing. With any other number it's refused and changes nothing, so it never undoes a restart that was granted after that number was read.
- An operator's restart of a stopped turbine is granted exactly when it has no lock. A grant touches no lock and no other turbine, and a refusal changes nothing.
- An owner who can sign in can always remove their lock. A supervisor can always approve a lock, unless their own approval of it is open. A second supervisor who is in time always completes the override, unless the first has been revoked. An approval is saved with the reason that was given. None of these touches another lock or a turbine.
- A supervisor can always approve those of a person's locks on a turbine that they name, unless there are none or their own approval is open on each. A named lock on which a different supervisor's approval is open comes off, with its own record and notice. One with the caller's own open approval is left as it is. Any other that's named stays on, with this approval and its reason as its first. The call touches no lock that it doesn't name, nobody else's lock and none on another turbine, and a refusal changes nothing.
- A supervisor can always call off the override of a lock that's still on. That drops the lock's approval, and changes nothing else.
- An owner who isn't revoked can always acknowledge their open notice, and a supervisor can always close a revoked owner's, with the note that was given. Either closes that one notice, and changes nothing else.
- A lapse drops an approval exactly when it's out of time, and leaves the lock on. That the server finds those approvals each second (src/lapses.stet) is only tested.

**Proved of replies:**
- A restart is answered with 200 exactly when it's granted. An operator whose stopped turbine has locks gets a 409, whose JSON shows every lock on that turbine with its owner's id and name, and no other lock. Its message has each of those names (src/restarts.stet). That the message names nobody else is only tested.
- A call for all of an owner's locks that isn't refused gets 200 if none of them is left on that turbine, named or not, and 202 if any is (src/overrides.stet).
- The list that's built for `GET /me/locks` has every hanging lock of that person's, and no other lock (src/locks.stet).

**Proved of how one turbine, restart, lock or record is shown** (src/views.stet):
- A turbine is shown with its saved status and the number of its restarts on record. A restart is shown with its saved operator and time.
- A hanging lock is shown with its saved approval, unless that supervisor is revoked. That a list of locks keeps each one's `pending_override` is only tested.
- An overridden lock is shown with both supervisors and their reasons. Its notice is shown as open, or else with who closed it, when and with what note. A removed lock has no notice.
- None of these gives away anything about anyone's token, and nor do the errors from the checks in src/board.stet (src/privacy.stet). That the rest of what's sent or logged gives none away is only tested, including the `locks_remain` and `notice_open` refusals.

**Where the proofs stop:**
- A person means one enrollment. Someone who is enrolled twice counts as two people, and a technician who is revoked and enrolled again isn't held up by their old notices.
- An approval means a request that named the lock, and a stop one that gave the turbine's number. The board can't tell whether a person saw those, or a client filled them in or guessed the next number.
- "Accepted" and "always" are about the decision. A lock may still be over its technician's rate limit, and the store may still fail to save a change.
- It's only tested that each route passes on the caller, turbine, source, locks, owner, number of restarts, reason and note that it was sent, and sends back what was decided.
- Apart from the two lists of locks above, in a refused restart and in `GET /me/locks`, what a list holds is only tested. That includes `GET /turbines/:turbine/locks`, the history, the restarts, the notices and the reply to a call for all of an owner's locks. So are `open_notices`, the order of every list and the order of refusals.
- The proofs take the store's word that changes happen one at a time and that its tables work, sign-in's word for who is calling, and the clock's for the time. They leave out a call that panics, as it would if the store gave an id twice.

**Checked by the compiler:** only src/storage.stet can call `database.write`, only src/lapses.stet and src/upgrade.stet can call `database.change`, and no code can run the library's jobs or use `act_for` to take someone's name (package.stet). That no route replays an old answer is only tested.

**Checked at run time:** that only the administrator enrolls or revokes people and adds turbines or sources, that a new lock doesn't have the id of an old one, and that a new name, reason or note has a letter that isn't invisible.

**Only tested:** sign-in and revocation, that a name is enrolled once, the rate limit on locks, the other HTTP replies, working on a full disk, that a crash saves a restart together with its record, that it saves all of a call for an owner's locks or none of it, and that a lock, restart, override, acknowledgement, call-off or revocation that got its reply survives crashes, power failures and a bad disk. The tests race locks and stops against restarts, closings against each other and supervisors' calls for one owner against each other, in simulation and on the built server, and in simulation an override against its owner's next lock. They hold back and resend requests about locks, stops and restarts, none of which may touch a later lock or undo a later restart (src/resends.tests). They upgrade data folders that earlier builds wrote (test/before-notices/ and test/before-restarts/). They also compare the server with a plain model, through revocations and repeated idempotency keys, down to the supervisors, reasons and notices in the history. That lists and locks get no slower as the history grows, and that a restart is refused when memory is full, were only checked by hand.
