// The rules that tie a released job to its replacement, which `State.rules` runs after every
// change. They call none of the code that makes a replacement, so that a slip there can't change
// them too.
part of state

// Whether a job that this change releases is replaced by a new one, which names it.
fn is_replaced(id: Str, job: Job, before: State, after: State) -> Bool {
  :released(release) = job.stage else return true
  not before.jobs.has(release.replaced_by)
    and after.jobs.get(release.replaced_by)?.origin?.replaces == id
}

// Whether a new job that says it's a replacement is the one for a job that this change releases. It
// has that job's report and place in line, and bars the same trucks and the released one.
fn is_true_replacement(id: Str, job: Job, before: State, after: State) -> Bool {
  origin = job.origin else return true
  earlier = before.jobs.get(origin.replaces) else return false
  :accepted(winner) = earlier.stage else return false
  :released(release) = (after.jobs.get(origin.replaces) else return false).stage else return false
  was_barred = earlier.barred.has(winner.crew.truck)
  release.replaced_by == id
    and job.report == earlier.report
    and origin.first == (earlier.origin?.first else origin.replaces)
    and job.barred == if was_barred { earlier.barred } else { earlier.barred + [winner.crew.truck] }
}

// Whether each member whose job has been released since `before` has an open job for the same
// breakdown. This is proved and never run. `members_have_one_job` says that they have no other.
spec fn State.strands_nobody_since(self, before: State) -> Bool {
  every id: Text {
    if before.jobs.row(id) is some(earlier)
        and earlier.is_open()
        and @jobs.row(id)?.stage is some(:released(release)) {
      @jobs.row(release.replaced_by) is some(job)
        and job.is_open()
        and job.report == earlier.report
        and job.origin?.first == (earlier.origin?.first else id)
    }
  }
}
