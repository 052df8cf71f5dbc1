# Notes

## Open questions
1. **Should restarts be limited, as locks are?** Each is now kept for good, at about 90 bytes of memory. An operator's client that stops and restarts a turbine in a loop could use up memory until no restart is granted. The ticket gives no limit, so there's none.

## Rules that must always hold
1. A turbine is never restarted while anyone's lock is on any of its sources, and a refusal names everyone whose lock remains.
2. My lock stays as I hung it until I remove it, or two different supervisors override it.
3. Every override is on record with both supervisors and their reasons, and nobody can change the record, except to close its notice.
4. A supervisor's approval counts only for the lock that it was given for, and never for one hung later. One that the board has stopped showing never counts again.
5. If my lock and a restart arrive together, only one succeeds. A running turbine never has a lock on it.
6. Once I'm told that my lock is hung, no crash or power failure loses it.
7. Only technicians hang locks, only supervisors approve overrides, and only operators restart. Only a supervisor calls off an override.
8. Turbines and sources are never removed or renamed, and every lock is on one of its turbine's sources.
9. What I'm told about a lock, an override, a notice, a stop or a restart is never an old answer played again.
10. A token is shown once, at enrollment, and is never shown again, saved or logged.
11. Once my lock is overridden, the board hangs no new lock of mine until I have acknowledged that very override, even if the requests arrive together or the server crashes.
12. Only I can close my notice, or a supervisor once I'm revoked. Who closed it, when and with what note never changes.
13. My list never leaves out a lock of mine that hangs, and never shows one that has come off as hanging.
14. A call to override all of my locks on a turbine is saved whole or not at all, even if the server crashes.
15. That call never touches anyone else's lock, or a lock on another turbine.
16. Each lock that it takes off gets its own record and its own notice.
17. My approval counts only for a lock that I named, however late or often my request arrives.
18. Every granted restart stays on record, with who and when, even if the server crashes. One that can't be recorded isn't granted.
19. A stop that was sent before a restart was granted never undoes that restart, even if they arrive together.

## Other rules
- A stop is refused in this order: 400 unless `restarts` is a whole number from 0 to 2^63 - 1, with no exponent; 403 `wrong_role`; 404; 409 `out_of_date` if that isn't the turbine's number, whatever its status. That refusal doesn't give the right number, so that a person has to look again.
- A turbine's `restarts` and its list of them leave out those from before restarts were kept.
- A technician has at most one lock on each source. A second gets 409 `already_locked`.
- Past a technician's limit of 10,000, a lock gets 429 `too_many`, before any other check of the board. A refused lock doesn't count, a removal is never limited, and the count starts afresh with the server.
- Every write ignores `idempotency-key`, since an old "stopped", "granted" or "hung" may no longer be true. A retry is answered from the board as it is now, such as with 409 `already_running`, `out_of_date`, `lock_removed` or `lock_overridden`.
- When the disk is full, a stop, a lock, an acknowledgement, a call-off and a revocation still work while the store's reserve lasts. A supervisor's `told` gets 507, so that long notes can't use that up.
- A first approval also lapses if its supervisor is revoked, or if the clock is set back by over a minute, to before it was given. The next approval is then a first one.
- An approval stops counting as soon as it's out of time. The board shows it until that's saved, about a second later, and from then on no change of the clock opens it again.
- Approving again while your own approval is open gets 409 `already_approved`, and doesn't extend it.
- A call to override all of an owner's locks on a turbine names 1 to 50 different ids, which may be any text. It approves each that is a lock of that owner's on that turbine, as the route for one lock would, and ignores the rest. An approval is worth the same whichever route gave it. Where the caller's own approval is already open, that keeps its reason and its time. The owner may be revoked.
- That call is refused in this order: 400 for a bad reason or list; 403 `wrong_role`; 404 for an unknown turbine or person; 409 `no_locks` if it names none of the owner's locks there; 409 `already_approved` if the caller's approval is open on all of those that it names. A refusal changes nothing.
- Both lists in its reply, and the notices that it opens, are in the order that the locks were hung, whatever order it named them in.
- The history shows only the approvals that took a lock off, and starts with the lock that was hung last. It's never trimmed.
- A turbine's restarts are listed by their numbers, whatever the clock said, and that list is never trimmed. Of its stops, a turbine shows only the one that it's in.
- Every completed override opens one notice for the lock's owner, and nothing else does. That includes overrides from before there were notices. A notice never expires, and reading it doesn't close it.
- Notices are listed in the order that their overrides were saved, and my locks in the order that they were hung, whatever the clock said. Overrides from before there were notices come first, by their dates.
- An open notice holds up only its owner's new locks, on every turbine. That 409 `notice_open` comes after `unknown_source` and before `turbine_running`.
- A closing is refused in this order: 400 for a bad note, as for a bad reason; 403 `wrong_role`; 404; 409 `no_notice`; 403 `not_your_lock` or 409 `owner_enrolled`; 409 `notice_closed`.
- Listing my locks, listing notices and hanging a lock get no slower as the history grows.
- A lost token can't be replaced, since whoever replaced it could remove that person's locks. Revoke them and enroll them again. They're then a new person, so their old locks need an override. Only a supervisor can close their old notices.
- Two people who aren't revoked can't have the same name, ignoring case, the kind and number of spaces, the width of letters and invisible characters. I, i, İ and ı count as one letter, with or without another accent, and a Braille blank (U+2800) counts as a space. A pair that's already enrolled stays, and both can sign in.
- The administrator can read the board, but can't stop, lock, override or restart.
- A refusal's message names each owner once. It has a name twice if a revoked person and a new one share it.
- The name of a turbine or a source is 1 to 64 of a-z, 0-9 and `-`.
- A turbine has 1 to 50 sources, and at most 1,000 locks at once. A person's name has at most 100 characters and a reason or a note at most 2,000, and each needs a letter that can be seen.
- The log has the path of each write that was saved, on a `saved:` line. For any other request it has only the route, with no ids.

### Decided by the owner
- A turbine is `running` or `stopped`. A running one takes no lock until someone records that it has stopped, and the board takes their word. A granted restart can't be called back.
- The administrator enrolls each person with one role, and the board takes two enrollments for two people. Names may look alike in other ways than those above, as with a Cyrillic "а", and may hold control characters, which a client has to escape.
- The two supervisors judge whether an owner is unavailable, and each gives a reason.
- A retry counts as a new request. So a resent restart is granted again if someone has since reported a stop and not yet hung a lock, and a resent approval of a lock that it names stands again after a call-off.
- On a full disk, a first approval and a restart's grant get 507, which keeps the store's small reserve for locks.
- The history is kept for good, in memory, at about 85 MB for a million removed locks. Once memory is full, a new lock gets 507, and `/healthz` still says ok. A restart gets 507 too, and sooner, since it can't be recorded.
- The board starts on an older backup, or a data file that has been cut short, without what was saved later. Checking it then is the site's job.
- The 30 minutes go by the machine's clock. Setting it back while an approval is open, or while the server is down, can lengthen that approval by as much.
- A technician can hang 10,000 locks in a row, and earns them back at 10,000 a day.
- A lock that's hung after the first call for all of an owner's locks, or whose approval was called off, needs two approvals of its own.
- That call gets 200 only if the owner has no lock left on the turbine, named or not, and otherwise 202.
- A call-off is for one lock, whichever route gave the approval.
- Old notices don't hold up someone who is enrolled again.
- The reserve for a full disk is enough, though removals and second approvals draw on it too.
