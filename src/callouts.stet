// The yearly allowance. Nothing counts down: a member's use is the number of their rows in
// `State.callouts`. The job is part of a row's key, so no job can be charged twice.
part of state

import error
import time
import server/saved_state { Tx }

// The allowance year is the calendar year in UTC.
pub fn allowance_year(at: Moment) -> Int { time.date(at).year }

// A job is charged to the year of its report, whenever the truck arrives.
fn Report.year(self) -> Int { allowance_year(@at) }

pub fn State.callouts_used(self, member_id: Str, year: Int) -> Int {
  @callouts.count_under((member_id, year))
}

fn State.is_covered(self, report: Report, allowance: Int) -> Bool {
  @callouts_used(report.member, report.year()) < allowance
}

// A member has one open job at a time, so the callout that this finds is still there when the truck
// arrives.
fn State.check_cover(self, report: Report) {
  member = @members.get(report.member) else panic("members are never removed")
  if not @is_covered(report, member.allowance) {
    fail error.conflict("you have no callouts left this year", code: "allowance_used_up")
  }
}

// An allowance can't be lowered so as to take away the callout that a member is waiting on.
fn State.check_new_allowance(self, member_id: Str, allowance: Int) {
  (_, job) = @jobs.find(it => it.open_for, member_id) else return
  if job.awaits_truck() and not @is_covered(job.report, allowance) {
    fail error.conflict("the member's open job needs a callout", code: "callout_needed")
  }
}

// Uses one of the member's callouts.
pub fn State.arrive(edit self, tx: Tx, id: Str) {
  viewer = access.writer_for(tx)
  job = @job(viewer, id)
  if not viewer.has_won(job) { fail error.forbidden("only its driver may arrive at a job") }
  :accepted(winner) = job.stage else fail wrong_stage(job)
  @callouts.insert((job.report.member, job.report.year(), id), tx.now)
  @jobs.put(id, Job { ..job, stage: :arrived(winner), arrived_at: tx.now })
}
