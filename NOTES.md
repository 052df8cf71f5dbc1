# Notes

## Rules that must always hold
1. A running turbine never has a lock on any of its sources, so if a lock and a restart arrive together, only one succeeds. A refused restart names everyone whose lock remains.
2. My lock stays as I hung it until I remove it, or two different supervisors override it. Once I'm told that it's hung, no crash or power failure loses it.
3. An approval counts only for a lock that its supervisor named, and never for one hung later, however late or often the request arrives. A call for an owner's locks never touches anyone else's, or one on another turbine.
4. An approval that the board has stopped showing never counts again.
5. Each overridden lock gets its own notice and its own record, with both supervisors and their reasons. Nobody can change the record, except to close its notice.
6. A call for an owner's locks is saved whole or not at all, even if the server crashes.
7. Once my lock is overridden, the board hangs no new lock of mine until I have acknowledged that very override, even if the requests arrive together or the server crashes.
8. Only I can close my notice, or a supervisor once I'm revoked. Who closed it, when and with what note never changes.
9. Every granted restart stays on record, with who and when, even if the server crashes. One that can't be recorded isn't granted.
10. A stop that was sent before a restart was granted never undoes that restart, even if they arrive together.
11. Only technicians hang locks, only supervisors approve or call off overrides, and only operators restart.
12. Turbines and sources are never removed or renamed, and every lock is on one of its turbine's sources.
13. My list never leaves out a lock of mine that hangs, and never shows one that has come off as hanging.
14. What I'm told about a lock, an override, a notice, a stop or a restart is never an old answer played again.
15. A token is shown once, at enrollment, and is never shown again, saved or logged.

## Other rules
"(Owner)" marks a sentence that the project's owner decided.

### People
- The administrator can read the board, but can't stop, lock, override or restart.
- A lost token can't be replaced, since whoever replaced it could remove that person's locks. Revoke them, which frees their name, and enroll them again. Their old locks then need an override.
- In a name, I, i, İ and ı count as one letter even under another accent. A name may hold control characters, which a client has to escape (Owner).

### Locks and overrides
- A technician has at most one lock on each source. A second gets 409 `already_locked`.
- The two supervisors judge whether an owner is unavailable (Owner). The owner may be revoked.
- An approval is worth the same whichever route gave it. A call-off is for one lock, which then needs two new approvals (Owner).
- Approving again while your own approval is open changes neither its reason nor its time. It gets 409 `already_approved`, unless the call also names a lock that you can approve.
- A first approval also lapses if its supervisor is revoked, or if the clock is set back by over a minute, to before it was given. The next approval is then a first one.
- An approval stops counting as soon as it's out of time by the machine's clock. The board shows it until that's saved, about a second later. Setting the clock back before then, even while the server is down, can lengthen the approval by as much (Owner).
- Only a completed override opens a notice. It never expires, and reading it doesn't close it. It holds up only its owner's new locks, on every turbine.

### Retries
- Every write ignores `idempotency-key`. A retry counts as a new request (Owner), so it may get 409 `already_running`, `out_of_date`, `lock_removed` or `lock_overridden`. A resent restart is granted again if someone has since reported a stop and not yet hung a lock, and a resent approval stands again after a call-off.

### Refusals
A refusal changes nothing. Where several apply, the first in these lists is sent.
- A stop: 400 unless `restarts` is a whole number from 0 to 2^63 - 1, with no exponent; 403 `wrong_role`; 404; 409 `out_of_date`, whatever the turbine's status. That one doesn't give the right number, so that a person has to look again.
- A lock: 429 `too_many` comes before any other check of the board, and 409 `notice_open` after `unknown_source` and before `turbine_running`.
- A call for an owner's locks: 400 for a bad reason or list, though an id may be any text; 403 `wrong_role`; 404 for an unknown turbine or person; 409 `no_locks`; 409 `already_approved`.
- Closing a notice: 400 for a bad note; 403 `wrong_role`; 404; 409 `no_notice`; 403 `not_your_lock` or 409 `owner_enrolled`; 409 `notice_closed`.

### Lists, messages and the log
- No list's order goes by the clock. Locks are listed in the order that they were hung, notices in the order that their overrides were saved, and restarts by their numbers. The exception is overrides from before there were notices, which come first, by their dates.
- A call for an owner's locks goes through them in the order that they were hung, whatever order it named them in. That's the order of its notices, and of both lists in its reply.
- The history starts with the lock that was hung last, and shows only the approvals that took a lock off. Of its stops, a turbine shows only the one that it's in.
- Listing my locks, listing notices and hanging a lock get no slower as the history grows.
- A refused restart's message names each owner once. It has a name twice if a revoked person and a new one share it.
- The log has the path of each write that was saved, on a `saved:` line. For any other request it has only the route, with no ids.

### Limits
- The name of a turbine or a source is 1 to 64 of a-z, 0-9 and `-`. A person's name has at most 100 characters and a reason or a note at most 2,000, and each needs a letter that can be seen.
- A turbine has 1 to 50 sources, and at most 1,000 locks at once.
- A technician can hang 10,000 locks in a row, and earns them back at 10,000 a day (Owner). Past that, a lock gets 429 `too_many`. A refused lock doesn't count, a removal is never limited, and the count starts afresh with the server.
- On a full disk, a stop, a lock, an acknowledgement, a call-off and a revocation still work while the store's small reserve lasts. To spare it, a first approval and a restart's grant get 507 (Owner), and so does a supervisor's `told`. The reserve is enough, though removals and second approvals draw on it too (Owner).
- The history is kept for good, in memory, at about 85 MB for a million removed locks (Owner). Once memory is full, a new lock gets 507, and `/healthz` still says ok. A restart gets 507 too, and sooner.
