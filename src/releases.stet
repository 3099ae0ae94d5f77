// Sending another truck when the winner doesn't come. A job has only one winner, ever, so it ends,
// and a replacement with the same report takes its place.
part of state

import error
import server/saved_state { Tx }

pub type Reason = Text where 1 <= it.char_count() <= 200, "must have 1 to 200 characters"

pub data Release { winner: Winner, reason: Reason, replaced_by: Text }

// The job that a replacement replaces, and the first job of their breakdown. Those differ once a
// replacement has been released too.
pub data Origin { replaces: Text, first: Text }

// The id of the job that the member reported. It's the same for all the jobs of one breakdown.
fn Job.first_id(self, own_id: Str) -> Text { @origin?.first else own_id }

pub fn Job.release(self) -> Release? {
  if @stage is :released(release) { release } else { none }
}

pub fn State.release(edit self, edit tx: Tx, id: Str, reason: Reason) {
  claim if (old self).is_matched() { @is_matched() }
  claim if (old self).is_matched() { @offers_nearest_since(old self) }

  viewer = access.writer_for(tx)
  job = @job(viewer, id)
  if not viewer.may_release(job) {
    fail error.forbidden("only its driver or a dispatcher may release a job")
  }

  :accepted(winner) = job.stage else fail wrong_stage(job)
  replaced_by = tx.new_id()
  stage = Stage.released(Release { winner, reason, replaced_by })
  @jobs.put(id, Job { ..job, stage, ended_at: tx.now })

  truck_id = winner.crew.truck
  barred = if job.barred.has(truck_id) { job.barred } else { job.barred + [truck_id] }
  origin = Origin { replaces: id, first: job.first_id(id) }
  @jobs.insert(replaced_by, Job { report: job.report, barred, origin })
  @rematch(edit tx, replaced_by, truck_id)
}
