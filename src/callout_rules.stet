// What the rules in invariants.stet test about callouts.
part of state

fn arrivals_are_charged(before: State, after: State) -> Bool {
  after.jobs.all_changes(before.jobs, (id, _, now) => {
    job = now else return true
    job.stage is not :arrived(_) or after.callouts.has((job.report.member, job.report.year(), id))
  })
}

// Whether each callout that's changed at `moment` is a new one, which has that time, and is for a
// job whose truck has just arrived.
fn only_arrivals_are_charged(before: State, after: State, moment: Moment) -> Bool {
  after.callouts.all_changes(before.callouts, ((member, year, id), was, used_at) => {
    job = after.jobs.get(id) else return false
    has_just_arrived = before.jobs.get(id)?.stage is some(:accepted(_)) and job.stage is :arrived(_)
    was is none
      and used_at == moment
      and has_just_arrived
      and member == job.report.member
      and year == job.report.year()
  })
}

fn callouts_are_within_allowance(before: State, after: State) -> Bool {
  after.callouts.all_changes(before.callouts, ((member, year, _), _, _) => {
    after.members.get(member) is some(found)
      and after.callouts.count_under((member, year)) <= found.allowance
  })
}
