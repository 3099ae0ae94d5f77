// Older builds left an offer open when its job was corrected, and kept what it showed in
// `Job.as_offered`. Such an offer may outlast an upgrade, and its driver mustn't win another job.
part of state

import server/rules
import server/saved_state { Tx }

// Call this before serving any request.
pub fn end_stale_offers() {
  for (id, job) in database.state().jobs
      .all_with_key(it => it.status, Status.offered.name)
      .to_list() {
    if job.stale_offer() is none { continue }
    database.change(rules.no_caller(), (state, tx) => state.end_stale_offer(edit tx, id))
  }
}

// Returns its open offer, if that was made for another place, vehicle or problem.
fn Job.stale_offer(self) -> Offer? {
  :offered(offer) = @stage else return none
  if (try @as_offered) == @report.outline() { none } else { offer }
}

fn State.end_stale_offer(edit self, edit tx: Tx, job_id: Str) {
  job = @jobs.get(job_id) else panic("jobs are never removed")
  offer = job.stale_offer() else return
  @move_on(edit tx, OpenOffer { job_id, job, offer }, offer.unanswered_outcome(tx.now))
}
