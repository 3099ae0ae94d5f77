// What a dispatcher can do about a job that nobody takes.
part of state

import error
import server/saved_state { Tx }
import server/store
import ./access { Viewer }

// Returns a page of the jobs that no truck can be offered, with their ids, oldest report first.
pub fn State.list_waiting(
  self,
  viewer: Viewer,
  cursor: Str,
  limit: Int,
) -> store.Page<(Text, Job)> {
  claim succeeds == viewer.is_dispatcher()
  claim if succeeds {
    every (id, job) in result.items { @jobs.row(id) == job and job.stage is :waiting }
  }

  viewer.must_be_dispatcher()

  // A proof doesn't know which rows are on a page from `all_by`, so this tests each one again.
  @jobs
    .all_by(it => it.queue)
    .page(cursor, limit, (id, job) => if job.stage is :waiting { some((id, job)) } else { none })
}

// Lifts the job's bars, and starts its offers again.
pub fn State.offer_again(edit self, edit tx: Tx, id: Str) {
  viewer = access.writer_for(tx)
  viewer.must_be_dispatcher()
  job = @job(viewer, id)
  if job.stage is not :waiting { fail wrong_stage(job) }
  @jobs.put(id, Job { ..job, barred: [] })
  @offer_next(edit tx, id)
}

// Gives a job that nobody has won to a truck, as after a call to its driver. The truck may be one
// that's barred, or the one that has the job's offer, but it has to be able to do the job.
pub fn State.assign(edit self, edit tx: Tx, id: Str, truck_id: Str, eta: Eta) {
  claim if (old self).is_matched() { @is_matched() }

  viewer = access.writer_for(tx)
  viewer.must_be_dispatcher()
  job = @job(viewer, id)
  if job.stage is not :waiting | :offered(_) { fail wrong_stage(job) }

  crew = @crew_to_assign(job, truck_id)
  winner = Winner { crew, at: tx.now, due_at: due_after(tx.now, eta), assigned_by: tx.user_id }
  assigned = Job { ..job, stage: :accepted(winner) }
  :offered(offer) = job.stage else return @jobs.put(id, assigned)

  // A truck that let its offer expire is barred, which matters if the job is later released.
  outcome = offer.unanswered_outcome(tx.now)
  @jobs.put(id, Job { ..assigned, barred: job.barred_after(offer, outcome) })
  @record_end(tx, id, offer, outcome)
  @find_work_for(edit tx, offer.crew.truck)
}

fn State.crew_to_assign(self, job: Job, truck_id: Str) -> Crew {
  truck = @trucks.get(truck_id)
    else fail error.bad_request("there's no such truck", code: "unknown_truck")
  if not truck.rig.meets(job.report.needs()) {
    fail error.conflict("the truck lacks the equipment or the capacity", code: "truck_unsuitable")
  }

  has_its_offer = job.holder() is some(crew) and crew.truck == truck_id
  if not has_its_offer and not @is_available(truck_id, truck) {
    fail error.conflict("the truck is off duty or has another job", code: "truck_unavailable")
  }

  Crew { truck: truck_id, driver: truck.driver else panic("a truck on duty has a driver") }
}
