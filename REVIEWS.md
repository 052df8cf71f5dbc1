# Reviews

The bug and the numbered gaps below have since been fixed, or decided by the owner. NOTES.md has today's rules.

## 2027-01-06, at 89566d6

**One small bug,** in names. This review looked where the one below didn't.

### The bug
**A Turkish name can be enrolled twice, in two cases.**
- Input: the administrator sends `POST /people` with `{"name":"Ayşe Yılmaz","role":"supervisor"}`, and then with `"AYŞE YILMAZ"`.
- Right answer: 409 `name_taken` for the second. NOTES.md says that two people who aren't revoked can't have the same name, ignoring case. This is one name in capitals, and not the look-alike that the owner allowed.
- What it did: both got 201. The two tokens then overrode a lock (202, 200), and a restart was granted. "Ali Demir" and "ALİ DEMİR" both got 201 too, as did "İpek Kaya" and "ipek kaya".
- It's small, since it takes a slip by the administrator, whom README.md tells to enroll each person once. The other 1,493 small letters that were tried all matched their capitals.

### What was tried
- Raw HTTP: pipelined, chunked and cut-off requests, two tokens, other methods, encoded paths, odd idempotency keys and a revocation in the middle of a body. 20,000 bad tokens from the crew's address, a changed `ADMIN_TOKEN`, and a log that nobody reads. A token that was sent in a path, a query, a header or a body never reached the log.
- The 30 minutes on the real clock, across a kill. A second approval got 200 half a second before the end, and 202 just after. 10,000 approvals that ran out together all stopped showing within 3 s.
- 30 kills and SIGTERMs under eight writers, while the data was rewritten and grew to 267 MB. None of 40,365 locks was lost. Each data file deleted in turn, writes that fail and then recover, and restarts with memory full.
- An upgrade of 20,000 old overrides, after seven starts that were killed. Each got one notice, in order.
- A million removed locks took 100 MB, started in 1.1 s and slowed no timed request by more than 0.5 ms. Sixteen callers at once got a 13 MB refusal of a restart, which held up a lock for 0.6 s at most. A 124 MB `/me/locks` came whole.
- In simulation, clocks from 1966 to 2037 with power failures, and a stop, a removal, a call-off and a revocation with the largest rows on a full disk.

### For the owner to decide, worst first
1. **A resent stop can mark a running turbine as stopped, and it then takes locks.** Ann reports a stop, and Olga's restart is granted. Ann's client resends the stop under the same idempotency key. It gets 200, the board shows a new stop in Ann's name, and Bo's lock gets 201. This follows from "a retry counts as a new request", but that decision names only restarts and approvals. Should a stop name the restart that it follows?
2. **The next stop erases who restarted a turbine.** NOTES.md says that only the latest is shown, but a stop is the first thing that a crew would report after an accident. No route then shows the restart. The log has its time, but names the operator only by 16 digits of their token's hash, which no route shows. Should restarts be kept in the history?
3. **A name with a blank that Unicode counts as neither a space nor ignorable is a new name.** "Al C" got 201 again with a Braille blank (U+2800) at its end. The owner allowed names that look alike, but NOTES.md also says that invisible characters are ignored. Which is this?

One surprise hurts nobody: an `ADMIN_TOKEN` that starts with a space or ends in a newline is accepted at the start, but the administrator then gets 401.

## 2027-01-06, at def1940

**No bug found.** The gaps below are for the owner to decide.

### What was tried
- On the built server, 18,000 random steps against a new model of the spec and the ticket, with all roles, both override routes, revocations, kills and one repeated idempotency key. Every status and list agreed.
- 300 races of two calls for an owner, a new lock, a removal and a restart. 60 kills around a call for 50 locks, each of which was saved whole or not at all.
- Strangers, wrong roles, and odd ids, cursors, JSON, reasons and names. The rate limit from eight connections, which took exactly 10,000 locks.
- A turbine with 1,000 locks and the longest reasons, where no timed reply took 0.1 s. One technician with 10,000 locks, listed in 0.5 s, and then 10,000 notices.
- Full memory, the old build's data, a second server on the same data, and data that was linked, cut short, damaged or replaced while in use.
- In simulation, a full disk, the edge of the 30 minutes, and clock changes with and without a restart.

### For the owner to decide, worst first
1. **A resent call for all of an owner's locks can take off a lock that was hung after it was first sent** (NOTES.md, question 3). Ann hangs A, and Sue's call gets 202. Ann hangs B. Sam's call gets 202, takes off A and approves B. Sue's client then resends her call, under the same idempotency key. It gets 200, B comes off, and a restart is granted. Neither supervisor need have known of B. Likewise, if both calls are resent after Ann has acknowledged and locked out again, her new lock comes off. This follows from the ticket and from "a retry counts as a new request", but that was decided when an approval named its lock, and SPEC.md says that approval never carries over to a later one. Should the call name the locks that its sender saw?
2. **Calling off one lock leaves the rest of the call open.** Sue's call approves Ann's three locks, and she calls off one (204). Sam's call still takes off the other two. Should one request call them all off?
3. **A technician who is enrolled again isn't held up by their old notices, and isn't shown them at `/me/locks`.** With her locks overridden, Ann was revoked and enrolled again, as after a lost token. She had `open_notices` 0, and her next lock got 201. NOTES.md has this rule, but not among the owner's decisions. Should the site have to tell her first?
4. **Restoring a backup under a running server can lose a lock that got 201.** With the data folder swapped for an older copy, the next lock got 201, and was missing after a restart. Three seconds later locks got 503, while `/healthz` still said ok. Also, after a kill, a data file that's cut short can start with locks missing, as NOTES.md allows. After a clean stop, it never started. Should README.md tell a site to stop the server cleanly before touching its data?
5. **On a full disk, removals and second approvals draw on the reserve that's kept for locks.** The reserve took about 1,900 locks, each hung and removed. After the removal of 400 locks that each had a pending reason of 2,000 letters, the next lock got 507. The second call for an owner with one lock and a short reason got 200 there, and larger ones 507. Is that reserve enough?

Two surprises leave a lock on, so they hurt nobody. If Sue approves A alone, calls for all of Ann's locks 25 minutes later, and Sam calls 10 minutes after that, A has lapsed and he gets 202. And a new approval lapses if the clock goes back just 30 seconds while the server is down, where NOTES.md says over a minute.
