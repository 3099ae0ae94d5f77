// Older builds left an offer open when its job was corrected, and kept what it showed in
// `Job.as_offered`. Such an offer is *stale*. It may outlast an upgrade, and its driver mustn't win
// another job. Nothing sets that field any more, and only this file reads or clears it.
part of state

import server/rules
import server/saved_state { Tx }

// Call this before serving any request.
pub fn end_stale_offers() {
  for (id, job) in database.state().jobs
      .all_with_key(it => it.status, Status.offered.name)
      .to_list() {
    if job.stale_offer() is none { continue }
    database.change(rules.no_caller(), (state, tx) => state.end_stale_offer(edit tx, id))
  }
}

// Returns its open offer, if that was made for another place, vehicle or problem.
fn Job.stale_offer(self) -> Offer? {
  :offered(offer) = @stage else return none
  if (try @as_offered) == @report.outline() { none } else { offer }
}

fn State.end_stale_offer(edit self, edit tx: Tx, job_id: Str) {
  job = @jobs.get(job_id) else panic("jobs are never removed")
  offer = job.stale_offer() else return
  @move_on(edit tx, OpenOffer { job_id, job, offer }, offer.unanswered_outcome(tx.now))
}

// A saved job can still have the outline of an offer that has ended. A new offer has to drop it, or
// the next start would take that offer for a stale one.
fn Job.without_old_outline(take self) -> Job { Job { ..self, as_offered: none } }

// ## For the rules
// These are written apart from the code above, which they check.

fn was_left_stale(job: Job) -> Bool {
  job.as_offered is some(shown) and shown != outline_of(job.report)
}

// Whether a new offer has no old outline, and an open one keeps whatever it had.
fn no_offer_goes_stale(before: State, after: State) -> Bool {
  after.jobs.all_changes(before.jobs, (_, was, now) => {
    job = now else return true
    offer = job.open_offer() else return true
    if was is some(earlier) and earlier.open_offer() == offer {
      job.as_offered == earlier.as_offered
    } else {
      job.as_offered is none
    }
  })
}
