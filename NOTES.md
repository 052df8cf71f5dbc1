# Notes

## Open questions
- **How does a running turbine become lockable again?** The spec lets only one of a lock and a restart succeed, so a lock that comes just after a restart has to be refused. Here a turbine is `running` or `stopped`, a running one takes no lock, and someone has to record that it has stopped first. The board can't see the machine, so it takes their word. It also can't call back a restart that it has granted: the site's procedure has to say that a grant is used at once, and never kept for later.
- **Who says who is a supervisor?** The spec doesn't. Here an administrator enrolls each person with one role and hands them a token. The board takes two enrollments for two people, so an administrator who enrolls one person under two names defeats the two-supervisor rule. Those can even look alike, as with a Cyrillic "а", and a name may hold control characters, which a client has to escape. An employee number for each person would be a surer check.
- **When is an owner "unavailable"?** The board can't tell, so that's left to the two supervisors, who each give a reason.
- **Should a retry count as a new request?** Here it does. So a resent restart is granted again if someone has since reported a stop and not yet hung a lock, and a resent approval stands again after a call-off. The alternative is to refuse any request whose `idempotency-key` has been used.
- **Should an override or a restart work on a full disk?** Here a first approval and a grant get 507, which keeps the store's small reserve for locks. Letting them through would let long reasons use it up.
- **How long must the history be kept?** Here it's kept for good, in memory, at about 85 MB for a million removed locks. Once memory is full, a new lock gets 507 while a restart can still be granted, and `/healthz` still says ok. The alternatives are to trim it, or to move it to disk.
- **Who checks the board after a restore?** An older backup, or a data file that has been cut short, starts without the later locks, and would grant a restart under them. The site's procedure has to cover that. The alternative is a start that refuses restarts until each turbine has been checked.
- **Is the machine's clock good enough for the 30 minutes?** Setting it back while an approval is open, or while the server is down, can lengthen that approval by as much. The alternative is to drop every open approval at each start and each step of the clock.

## Rules that must always hold
1. A turbine is never restarted while anyone's lock is on any of its sources, and a refusal names everyone whose lock remains.
2. My lock stays as I hung it until I remove it, or two different supervisors override it.
3. Every override is on record with both supervisors and their reasons, and nobody can change the record.
4. A supervisor's approval counts only for the lock that it was given for, and never for one hung later. One that the board has stopped showing never counts again.
5. If my lock and a restart arrive together, only one succeeds. A running turbine never has a lock on it.
6. Once I'm told that my lock is hung, no crash or power failure loses it.
7. Only technicians hang locks, only supervisors approve overrides, and only operators restart. Only a supervisor calls off an override.
8. Turbines and sources are never removed or renamed, and every lock is on one of its turbine's sources.
9. What I'm told about a lock, an override, a stop or a restart is never an old answer played again.
10. A token is shown once, at enrollment, and is never shown again, saved or logged.

## Other rules
- A technician has at most one lock on each source. A second gets 409 `already_locked`.
- A technician can hang 10,000 locks in a row, and earns them back at 10,000 a day. Past that, a lock gets 429 `too_many`. A refused lock doesn't count, a removal is never limited, and the count starts afresh with the server.
- Every write ignores `idempotency-key`, since an old "stopped", "granted" or "hung" may no longer be true. A retry is answered from the board as it is now, such as with 409 `already_running`, `lock_removed` or `lock_overridden`.
- When the disk is full, a stop, a lock, a call-off and a revocation still work while the store's reserve lasts.
- A first approval also lapses if its supervisor is revoked, or if the clock is set back by over a minute, to before it was given. The next approval is then a first one.
- An approval stops counting as soon as it's out of time. The board shows it until that's saved, about a second later, and from then on no change of the clock opens it again.
- Approving again while your own approval is open gets 409 `already_approved`, and doesn't extend it.
- The history shows only the approvals that took a lock off, and starts with the lock that was hung last. It's never trimmed. A turbine shows only its latest stop or restart.
- A lost token can't be replaced, since whoever replaced it could remove that person's locks. Revoke them and enroll them again. They're then a new person, so their old locks need an override.
- Two people who aren't revoked can't have the same name, ignoring case, the kind and number of spaces, the width of letters and invisible characters.
- The administrator can read the board, but can't stop, lock, override or restart.
- A refusal's message names each owner once. It has a name twice if a revoked person and a new one share it.
- The name of a turbine or a source is 1 to 64 of a-z, 0-9 and `-`.
- A turbine has 1 to 50 sources, and at most 1,000 locks at once. A person's name has at most 100 characters and a reason at most 2,000, and each needs a letter that can be seen.
- The log has the path of each write that was saved, on a `saved:` line. For any other request it has only the route, with no ids.
