# Notes

## Rules that must always hold

1. My job only goes to a truck that has the equipment and the capacity for it. So a correction that's
   too much for the winner's truck gets 409.
2. My job is offered to one available truck at a time, nearest first, and moves on when the driver
   declines or the offer expires.
3. My job never waits while a truck could be offered it, and a truck freed by a withdrawn offer never
   goes to a later report while mine waits and could have it.
4. A truck is offered my job only once, unless a dispatcher steps in or a correction withdraws its
   offer. A withdrawal never bars the truck, and my corrections withdraw at most five offers of my job.
5. My offer never changes or vanishes, so the job that I win has the place, vehicle and problem that
   it showed. Its end is recorded once, as it really happened.
6. Only one driver ever wins my job, and never by accepting an offer that has expired. Once they're
   released, they can do nothing more to that job.
7. My truck never has two jobs at once.
8. When my job is released, I'm left with exactly one open job, for the same breakdown, in the same
   place in line, even through a race or a crash.
9. Only I or a dispatcher can correct my report, and only before a truck arrives. That never costs me
   a callout or my place in line.
10. I use one callout when a truck arrives, exactly once, however many trucks are sent to my
    breakdown, and never more in a year than my allowance. A cancel or a release costs me nothing.
11. My report is dated when I make it, so it's charged to that year, even if the truck arrives in the
    next, or my job is corrected or replaced.
12. Members, drivers and dispatchers can see and do only what's theirs to see and do.

## Other rules

### Offers

- A truck is available if it's on duty and has no offer or job. Of two that are equally near, to the
  meter, the one that was added first is asked first. No truck is too far away to be asked.
- An offer has expired at the very moment of its `expires_at`, and its time runs while the server is
  down. From then on it ends as expired, even if it would otherwise have been withdrawn, so a
  correction that comes that late is neither counted nor limited.
- A driver who goes off duty while they have an offer declines it.
- A bar is on the truck, whoever drives it. An offer that had expired when its job was assigned bars
  its truck too. Only a retry lifts a bar, so a correction doesn't, and nor does an upgrade, even if
  an older build set that bar for a member's correction.
- An offer is also withdrawn if its job is canceled or assigned, or if a dispatcher takes its truck off
  duty, changes its driver or leaves it unsuited to the job. Moving a truck, or adding a nearer one,
  doesn't withdraw an offer.
- A job whose offer has just been declined or has expired goes to its next truck before the freed truck
  gets another job.

### Trucks and drivers

- A driver has one truck at most. A truck can only be on duty with a driver who has a token, and
  revoking the token takes it off duty.
- A truck that has won a job can't lose its driver, or what the job needs, until the job ends. It may
  go off duty, and still finishes the job.
- Revoking a member's or a driver's token leaves their job open, for a dispatcher to cancel, release
  or complete.

### Reports and callouts

- A member has one open job at a time, and may report 50 in 24 hours. That limit never refuses a
  correction or a replacement.
- A driver's word is enough for an arrival, and their place isn't checked. A callout can't be given
  back, so a dispatcher makes up for a false arrival by raising the allowance.
- An allowance applies to every year, and unused callouts don't carry over. It may be lowered below
  what's been used, but not so as to leave a job that's awaiting a truck without a callout.

### Who sees what

- An offer shows the place, the vehicle and the problem. Only the winner sees the member and their
  note. The member and the winner see each other's phone numbers until the job ends.
- A driver keeps seeing the jobs that they won, even after leaving the truck. That includes the note,
  and the member's and the truck's names as they are now.
- A driver's own truck shows the id of the job that it's been offered, which they can't open unless
  they win it.
- The log says who attempted each write, and once it's saved, the id in its path. A refused request's
  path isn't logged.

### Requests and refusals

- Bad input gets 400 first. Then someone else's job or offer gets 404, a route or a step for another
  role gets 403, and 409 is last. Repeating a step such as an arrival gets 409, whose code says how
  things stand.
- `job_yours` goes by the driver, whichever truck they won with.
- A write that's repeated under its `idempotency-key` gets its first reply, with any phone number in
  it, even if the job has since ended or the caller's token has been replaced. If that reply had a
  token, the repeat gets 409 `already_done`, and a dispatcher has to issue another. A key counts for a
  few seconds past its day.
- An `eta_minutes` of null gets 400. An acceptance's body has to be empty, or a JSON object with no
  other field. `POST /jobs/:id/due` needs an `eta_minutes`, and gets 400 without one.
- Names and descriptions have up to 200 characters, phone numbers 40 and notes 2,000. A release's
  reason may be all spaces. Places are kept to a millionth of a degree.
