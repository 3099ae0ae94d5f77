# Notes

## Open questions about the spec

- **May a job change trucks after it's been accepted?** The spec says that only one acceptance can
  ever win, so it can't. If the winner can't come, a dispatcher cancels the job, which costs nothing,
  and the member reports it again.
- **Which year pays for a job that's reported on 31 December and reached on 1 January?** The year of
  the report, since that's the allowance that the job was let in under.

## Rules that must always hold

1. I'm only offered a job that my truck has the equipment and the capacity for.
2. My job is offered to one available truck at a time, nearest first, and moves on when the driver
   declines or the offer expires.
3. Only one driver ever wins my job, and never by accepting an offer that has expired.
4. I use one callout when a truck arrives, exactly once. Canceling before then costs me nothing.
5. I never use more callouts in a year than my allowance.
6. My truck never has two jobs at once.
7. Members, drivers and dispatchers can see and do only what's theirs to see and do.
