// What the rules in invariants.stet test about a released job and its replacement.
part of state

// The id of the job that the member reported. All the jobs of one breakdown share it, and it's
// their place in line. This is `Job.first_id`, written apart from it for the rules and the claims.
fn breakdown_of(id: Str, job: Job) -> Str { job.origin?.first else id }

fn releases_are_replaced_once(before: State, after: State) -> Bool {
  after.jobs.all_changes(before.jobs, (id, was, now) => {
    job = now else return true
    is_replaced(id, job, before, after)
      and (was is not none or is_true_replacement(id, job, before, after))
  })
}

// Whether a job that this change releases is replaced by a new one, which names it.
fn is_replaced(id: Str, job: Job, before: State, after: State) -> Bool {
  :released(release) = job.stage else return true
  not before.jobs.has(release.replaced_by)
    and after.jobs.get(release.replaced_by)?.origin?.replaces == id
}

// Whether a new job that says it's a replacement is the one for a job that this change releases. It
// has that job's report and place in line, and bars the same trucks and the released one.
fn is_true_replacement(id: Str, job: Job, before: State, after: State) -> Bool {
  origin = job.origin else return true
  earlier = before.jobs.get(origin.replaces) else return false
  :accepted(winner) = earlier.stage else return false
  :released(release) = (after.jobs.get(origin.replaces) else return false).stage else return false
  was_barred = earlier.barred.has(winner.crew.truck)
  release.replaced_by == id
    and job.report == earlier.report
    and origin.first == breakdown_of(origin.replaces, earlier)
    and job.barred == if was_barred { earlier.barred } else { earlier.barred + [winner.crew.truck] }
}

// Whether each member whose job has been released since `before` has an open job for the same
// breakdown. `members_have_one_job` says that they have no other.
spec fn State.strands_nobody_since(self, before: State) -> Bool {
  every id: Text {
    if before.jobs.row(id) is some(earlier)
        and earlier.is_open()
        and @jobs.row(id)?.stage is some(:released(release)) {
      @jobs.row(release.replaced_by) is some(job)
        and job.is_open()
        and job.report == earlier.report
        and job.origin?.first == breakdown_of(id, earlier)
    }
  }
}
