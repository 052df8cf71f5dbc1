# Reviews

## 2027-01-06, at def1940

**No bug found.** The gaps below are for the owner to decide.

### What was tried
- On the built server, 18,000 random steps against a new model of the spec and the ticket, with all roles, both override routes, revocations, kills and one repeated idempotency key. Every status and list agreed.
- 300 races of two calls for an owner, a new lock, a removal and a restart. 60 kills around a call for 50 locks, each of which was saved whole or not at all.
- Strangers, wrong roles, and odd ids, cursors, JSON, reasons and names. The rate limit from eight connections, which took exactly 10,000 locks.
- A turbine with 1,000 locks and the longest reasons, where no timed reply took 0.1 s. One technician with 10,000 locks, listed in 0.5 s, and then 10,000 notices.
- Full memory, the old build's data, a second server on the same data, and data that was linked, cut short, damaged or replaced while in use.
- In simulation, a full disk, the edge of the 30 minutes, and clock changes with and without a restart.

### For the owner to decide, worst first
1. **A resent call for all of an owner's locks can take off a lock that was hung after it was first sent** (NOTES.md, question 3). Ann hangs A, and Sue's call gets 202. Ann hangs B. Sam's call gets 202, takes off A and approves B. Sue's client then resends her call, under the same idempotency key. It gets 200, B comes off, and a restart is granted. Neither supervisor need have known of B. Likewise, if both calls are resent after Ann has acknowledged and locked out again, her new lock comes off. This follows from the ticket and from "a retry counts as a new request", but that was decided when an approval named its lock, and SPEC.md says that approval never carries over to a later one. Should the call name the locks that its sender saw?
2. **Calling off one lock leaves the rest of the call open.** Sue's call approves Ann's three locks, and she calls off one (204). Sam's call still takes off the other two. Should one request call them all off?
3. **A technician who is enrolled again isn't held up by their old notices, and isn't shown them at `/me/locks`.** With her locks overridden, Ann was revoked and enrolled again, as after a lost token. She had `open_notices` 0, and her next lock got 201. NOTES.md has this rule, but not among the owner's decisions. Should the site have to tell her first?
4. **Restoring a backup under a running server can lose a lock that got 201.** With the data folder swapped for an older copy, the next lock got 201, and was missing after a restart. Three seconds later locks got 503, while `/healthz` still said ok. Also, after a kill, a data file that's cut short can start with locks missing, as NOTES.md allows. After a clean stop, it never started. Should README.md tell a site to stop the server cleanly before touching its data?
5. **On a full disk, removals and second approvals draw on the reserve that's kept for locks.** The reserve took about 1,900 locks, each hung and removed. After the removal of 400 locks that each had a pending reason of 2,000 letters, the next lock got 507. The second call for an owner with one lock and a short reason got 200 there, and larger ones 507. Is that reserve enough?

Two surprises leave a lock on, so they hurt nobody. If Sue approves A alone, calls for all of Ann's locks 25 minutes later, and Sam calls 10 minutes after that, A has lapsed and he gets 202. And a new approval lapses if the clock goes back just 30 seconds while the server is down, where NOTES.md says over a minute.
