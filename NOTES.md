# Notes

## Open questions about the spec

- **What if a correction needs more than the truck that's on its way has?** It gets 409
  `truck_unsuitable`, since rule 1 outranks the ticket. The winner or a dispatcher has to release the
  job, and then its replacement can be corrected.
- **Does an upgrade lift a bar that an older build set for a member's correction?** It doesn't, since
  a saved bar doesn't say what caused it. A dispatcher's retry lifts it.

## Rules that must always hold

1. I'm only offered a job that my truck has the equipment and the capacity for.
2. My job is offered to one available truck at a time, nearest first, and moves on when the driver
   declines or the offer expires.
3. Only one driver ever wins my job, and never by accepting an offer that has expired. Once they're
   released, they can do nothing more to that job.
4. I use one callout when a truck arrives, exactly once, however many trucks are sent to my
   breakdown. A cancel or a release before then costs me nothing.
5. I never use more callouts in a year than my allowance.
6. My truck never has two jobs at once.
7. Members, drivers and dispatchers can see and do only what's theirs to see and do.
8. My job never waits while a truck could be offered it.
9. My offer never changes or vanishes. Its end is recorded once, as it really happened.
10. My report is dated when I make it, so it's charged to that year, even if the truck arrives in
    the next or its job is replaced.
11. A truck is offered my job only once, unless a dispatcher steps in or a correction withdraws its
    offer.
12. When my job is released, I'm left with exactly one open job, for the same breakdown, in the same
    place in line, even through a race or a crash.
13. Correcting my report never costs me a callout or my place in line, or changes the year that pays.
14. Only I or a dispatcher can correct my report, and only before a truck arrives.
15. An offer withdrawn by a correction never bars its truck, and my corrections withdraw at most five
    offers of my job.
16. When I accept an offer, the job that I win has the place, vehicle and problem that the offer
    showed.
17. A truck freed by a withdrawn offer never goes to a later report while mine waits and could have it.

## Other rules

- A truck is available if it's on duty and has no offer or job. Of two that are equally near, to the
  meter, the one that was added first is asked first.
- No truck is too far away to be asked. A job can go through a large fleet before it reaches the
  queue, but a dispatcher can assign it at any time.
- An offer has expired at the very moment of its `expires_at`. Its time runs while the server is down.
  From then on it ends as expired, even if it would otherwise have been withdrawn.
- A truck that declines a job or lets it expire isn't asked again, unless a dispatcher retries the job.
- A replacement's bars are on trucks, whoever drives them. They include a truck whose offer had
  expired when the earlier job was assigned.
- A waiting job is offered as soon as a truck can take it, oldest report first. A job whose offer has
  just been declined or has expired, or a new replacement, goes to its next truck before the freed
  truck gets another job.
- A driver who goes off duty while they have an offer declines it, so they aren't asked again when
  they're back.
- An offer is withdrawn if its job is canceled or assigned, or if a dispatcher takes its truck off
  duty, changes its driver or leaves it unsuited to the job. That doesn't count as the truck's turn.
  Moving a truck, or adding a nearer one, leaves an open offer as it is.
- A correction that comes at or after an offer's deadline withdraws nothing, so it's neither counted
  nor limited.
- A correction lifts no bars, so a truck that passed on the mistaken report isn't asked again.
- A truck that has won a job can't lose its driver, or what the job needs, until the job ends. It may
  go off duty, and still finishes the job.
- An `eta_minutes` of null gets 400. An acceptance's body has to be empty, or a JSON object with no
  other field. `POST /jobs/:id/due` needs an `eta_minutes`, and gets 400 without one.
- A driver's word is enough for an arrival, and their place isn't checked. A callout can't be given
  back, so a dispatcher makes up for a false arrival by raising the allowance.
- A driver has one truck at most. A truck can only be on duty with a driver who has a token, and
  revoking the token takes it off duty.
- Revoking a token leaves that person's job open, for a dispatcher to cancel, release or complete. A
  member whose token is revoked still gets a replacement.
- A member has one open job at a time, and may report 50 in 24 hours. That limit neither counts a
  replacement nor refuses it.
- An allowance applies to every year, and unused callouts don't carry over. It may be lowered below
  what's been used, but not so as to leave a job that's awaiting a truck without a callout.
- An offer shows the place, the vehicle and the problem. Only the winner sees the member and their
  note. The member and the winner see each other's phone numbers until the job ends.
- A driver keeps seeing the jobs that they won, even after leaving the truck. That includes the note,
  and the member's and the truck's names as they are now.
- No driver sees `replaces`, `replaced_by` or `release_reason`, even one who won both jobs or gave
  the reason.
- A write that's repeated under its `idempotency-key` within a day gets its first reply, with any
  phone number in it, even if the job has since ended or the caller's token has been replaced. If
  that reply had a token, the repeat gets 409 `already_done`, and a dispatcher has to issue another.
- The limit of 5,000 keys applies to each dispatcher too. A key counts for a few seconds past its day.
- `job_yours` goes by the driver, whichever truck they won with. Answering the offer that they
  accepted still gets `offer_accepted`.
- A driver's own truck shows the id of the job that it's been offered, which they can't open unless
  they win it.
- Someone else's job or offer gets 404, and a route for another role gets 403. Answering an offer that
  has ended, or repeating a step such as an arrival, gets 409, whose code says how things stand.
- On any job, even a released one, bad input gets 400 first, then come 404 and 403, and 409 is last.
  So the released driver's cancel gets 403. Answering one of a released job's old offers again still
  says how that offer ended.
- The log says who attempted each write, and once it's saved, the id in its path. A refused request's
  path isn't logged.
- Names and descriptions have up to 200 characters, phone numbers 40 and notes 2,000. A release's
  reason may be any 1 to 200 characters, even spaces. Places are kept to a millionth of a degree.
