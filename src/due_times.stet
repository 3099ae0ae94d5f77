// When a job's truck is due. Being late changes nothing by itself, so there's no timer here.
part of state

import server/saved_state { Tx }
import server/store
import ./access { Viewer }

// How many minutes a truck is expected to take.
pub type Eta = Int where 1 <= it <= 240

// This is for a winner who doesn't say.
pub const usual_eta: Eta = 45

fn due_after(now: Moment, eta: Eta) -> Moment { now + 1m * eta }

fn Job.is_late(self, now: Moment) -> Bool { @stage is :accepted(winner) and winner.due_at <= now }

// Gives the truck that's on its way a new due time, counting from now.
pub fn State.set_due(edit self, tx: Tx, id: Str, eta: Eta) {
  viewer = access.writer_for(tx)
  viewer.must_be_dispatcher()
  job = @job(viewer, id)
  :accepted(winner) = job.stage else fail wrong_stage(job)
  @jobs.put(id, Job {
    ..job,
    stage: :accepted(Winner { ..winner, due_at: due_after(tx.now, eta) }),
  })
}

// Returns a page of the jobs whose trucks are due and haven't arrived, with their ids, earliest due
// first. A tie goes to the older report.
pub fn State.list_late(
  self,
  viewer: Viewer,
  now: Moment,
  cursor: Str,
  limit: Int,
) -> store.Page<(Text, Job)> {
  claim succeeds == viewer.is_dispatcher()
  claim if succeeds {
    every (id, job) in result.items {
      @jobs.row(id) == job and job.stage is :accepted(winner) and winner.due_at <= now
    }
  }

  viewer.must_be_dispatcher()

  // This tests each row again for the proof's sake, as `list_waiting` does.
  @jobs
    .all_by(it => it.due)
    .through(now)
    .page(cursor, limit, (id, job) => if job.is_late(now) { some((id, job)) } else { none })
}
