// The yearly allowance. Nothing counts down: a member's use is the number of their rows in
// `State.callouts`. The job is part of a row's key, so no job can be charged twice.
part of state

import error
import time
import server/saved_state { Tx }

// The allowance year is the calendar year in UTC.
pub fn allowance_year(at: Moment) -> Int { time.date(at).year }

// A job is charged to the year of its report, whenever the truck arrives.
fn Report.year(self) -> Int { allowance_year(@at) }

pub fn State.callouts_used(self, member_id: Str, year: Int) -> Int {
  @callouts.count_under((member_id, year))
}

// Uses one of the member's callouts.
pub fn State.arrive(edit self, tx: Tx, id: Str) {
  viewer = access.writer_for(tx)
  job = @job(viewer, id)
  if not viewer.has_won(job) { fail error.forbidden("only its driver may arrive at a job") }
  :accepted(winner) = job.stage else fail wrong_stage(job)
  @callouts.insert((job.report.member, job.report.year(), id), tx.now)
  @jobs.put(id, Job { ..job, stage: :arrived(winner), arrived_at: tx.now })
}
