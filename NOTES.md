# Notes

## Open questions
- **How does a running turbine become lockable again?** The spec lets only one of a lock and a restart succeed, so a lock that comes just after a restart has to be refused. Here a turbine is `running` or `stopped`, a running one takes no lock, and someone has to record that it has stopped first. The board can't see the machine, so it takes their word. It also can't call back a restart that it has granted: the site's procedure has to say that a grant is used at once, and never kept for later.
- **Who says who is a supervisor?** The spec doesn't. Here an administrator enrolls each person with one role and hands them a token. The board takes two enrollments for two people, so an administrator who enrolls one person under two names defeats the two-supervisor rule.
- **When is an owner "unavailable"?** The board can't tell, so that's left to the two supervisors, who each give a reason.

## Rules that must always hold
1. A turbine is never restarted while anyone's lock is on any of its sources, and a refusal names everyone whose lock remains.
2. My lock stays as I hung it until I remove it, or two different supervisors override it.
3. Every override is on record with both supervisors and their reasons, and nobody can change the record.
4. A supervisor's approval counts only for the lock that it was given for, and never for one hung later.
5. If my lock and a restart arrive together, only one succeeds. A running turbine never has a lock on it.
6. Once I'm told that my lock is hung, no crash or power failure loses it.
7. Only technicians hang locks, only supervisors approve overrides, and only operators restart.
