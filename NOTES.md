# Notes

## Open questions about the spec

- **May a job change trucks after it's been accepted?** The spec says that only one acceptance can
  ever win, so it can't. If the winner can't come, a dispatcher cancels the job, which costs nothing,
  and the member reports it again.
- **Which year pays for a job that's reported on 31 December and reached on 1 January?** The year of
  the report, since that's the allowance that the job was let in under.
- **Is there a distance beyond which a truck isn't asked?** The spec gives none, so there isn't. A
  job can go through a large fleet before it reaches the queue, but a dispatcher can assign it at any
  time.
- **Is a driver's word enough for an arrival?** It is. Their place isn't checked, and a callout can't
  be given back, so a dispatcher makes up for a false one by raising the allowance.
- **Should a driver who goes off duty with an offer be asked again when they're back?** They aren't,
  unless a dispatcher retries the job. Each offer's record is kept for good, so asking again would
  need a limit, or one driver could fill the store.
- **Does a driver keep seeing the jobs that they won?** They do, even after leaving the truck. That
  includes the note, and the member's and the truck's names as they are now, but no phone number
  once the job has ended.
- **Should a repeated write get its first reply after the job has ended?** It does, for a day. So a
  driver who repeats an acceptance under its `idempotency-key` is told `accepted`, with the member's
  phone number, even if the job has been canceled or their token replaced. The alternative is a 409,
  which would also go to someone who's only retrying a reply that was lost.

## Rules that must always hold

1. I'm only offered a job that my truck has the equipment and the capacity for.
2. My job is offered to one available truck at a time, nearest first, and moves on when the driver
   declines or the offer expires.
3. Only one driver ever wins my job, and never by accepting an offer that has expired.
4. I use one callout when a truck arrives, exactly once. Canceling before then costs me nothing.
5. I never use more callouts in a year than my allowance.
6. My truck never has two jobs at once.
7. Members, drivers and dispatchers can see and do only what's theirs to see and do.
8. My job never waits while a truck could be offered it.
9. My offer never changes or vanishes. Its end is recorded once, as it really happened.
10. My report is dated when I make it, so it's charged to that year.
11. A truck is offered my job only once, unless a dispatcher steps in.

## Other rules

- A truck is available if it's on duty and has no offer or job. Of two that are equally near, to the
  meter, the one that was added first is asked first.
- An offer has expired at the very moment of its `expires_at`. Its time runs while the server is down.
  From then on it ends as expired, even if it would otherwise have been withdrawn.
- A truck that declines a job or lets it expire isn't asked again, unless a dispatcher retries the job.
- A waiting job is offered as soon as a truck can take it, oldest job first. A job that has just been
  declined goes on to its next truck before the truck that declined gets another job.
- A driver who goes off duty while they have an offer declines it.
- An offer is withdrawn if its job is canceled or assigned, or if a dispatcher takes its truck off
  duty, changes its driver or leaves it unsuited to the job. That doesn't count as the truck's turn.
  Moving a truck, or adding a nearer one, leaves an open offer as it is.
- A truck that has won a job can't lose its driver, or what the job needs, until the job ends. It may
  go off duty, and still finishes the job.
- A driver has one truck at most. A truck can only be on duty with a driver who has a token, and
  revoking the token takes it off duty.
- Revoking a token leaves that person's job open, for a dispatcher to cancel or complete.
- A member has one open job at a time, and may report 50 in 24 hours.
- An allowance applies to every year, and unused callouts don't carry over. It may be lowered below
  what's been used, but not so as to leave a job that's awaiting a truck without a callout.
- An offer shows the place, the vehicle and the problem. Only the winner sees the member and their
  note. The member and the winner see each other's phone numbers until the job ends.
- A write that's repeated under its `idempotency-key` within a day gets its first reply. If that had
  a token, the repeat gets 409 `already_done`, and a dispatcher has to issue another.
- A driver's own truck shows the id of the job that it's been offered, which they can't open unless
  they win it.
- Someone else's job or offer gets 404, and a route for another role gets 403. Answering an offer that
  has ended, or repeating a step such as an arrival, gets 409, whose code says how things stand.
- The log says who attempted each write, and once it's saved, the id in its path. A refused request's
  path isn't logged.
- Names and descriptions have up to 200 characters, phone numbers 40 and notes 2,000. Places are kept
  to a millionth of a degree.
