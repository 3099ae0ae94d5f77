// How an offer ends. The one that's open is in its job's stage, so a job can't have two. When it
// ends, it moves to `State.past_offers` under its id.
part of state

import error
import server/saved_state { Tx }
import server/store
import ./access { Viewer }

pub type Outcome = accepted | declined | expired | withdrawn

pub data PastOffer { job: Text, offer: Offer, outcome: Outcome, ended_at: Moment }
pub data PastOfferIndexes { job: store.Index<Text> }

pub PastOfferIndexes is store.Indexes<Text, PastOffer> {
  fn add_keys(edit self, _id: Text, past: PastOffer) { @job.add(past.job) }
}

// Returns a page of the offers of this job that have ended, oldest first.
pub fn State.list_past_offers(
  self,
  viewer: Viewer,
  job_id: Str,
  cursor: Str,
  limit: Int,
) -> store.Page<PastOffer> {
  claim succeeds == (viewer.is_dispatcher() and @jobs.row(job_id) is not none)
  claim if succeeds {
    every past in result.items { past.job == job_id }
  }

  viewer.must_be_dispatcher()
  _ = @job(viewer, job_id)
  @past_offers.all_with_key(it => it.job, job_id).page(cursor, limit, (_, past) => past)
}

data OpenOffer { job_id: Text, job: Job, offer: Offer }

// Fails unless this is an offer that `tx`'s user may still answer. It tests the time itself, since
// `expire_offer` may run late.
fn State.offer_to_answer(self, tx: Tx, offer_id: Str) -> OpenOffer {
  if @past_offers.get(offer_id) is some(past) and past.offer.crew.driver == tx.user_id {
    fail @refusal_for(past)
  }

  (job_id, job) = error.found(@jobs.find(it => it.offer, offer_id))
  :offered(offer) = job.stage else panic("only an offered job is in that index")
  if offer.crew.driver != tx.user_id { fail error.not_found() }
  if tx.now >= offer.expires_at { fail offer_ended(:expired) }
  OpenOffer { job_id, job, offer }
}

// Its driver may have won the job since, and mustn't think that they've lost it.
fn State.refusal_for(self, past: PastOffer) -> error.Error {
  job = @jobs.get(past.job) else panic("jobs are never removed")
  if past.outcome is not :accepted
      and job.stage is :accepted(winner) | :arrived(winner)
      and winner.crew.driver == past.offer.crew.driver {
    // The server made this id, so it's safe in a reply and in the log.
    message = error.any_text("the offer has ended, but the job {past.job} is yours")
    return error.conflict(message, code: "job_yours")
  }

  offer_ended(past.outcome)
}

fn offer_ended(outcome: Outcome) -> error.Error {
  error.conflict("the offer has ended as {outcome}", code: "offer_{outcome}")
}

// How an offer ends if it's taken back now. One that has expired can't be withdrawn, even if
// `expire_offer` hasn't yet run.
fn Offer.unanswered_outcome(self, now: Moment) -> Outcome {
  if now < @expires_at { :withdrawn } else { :expired }
}

// The trucks that are barred once this offer has ended without being taken. A withdrawal bars none.
fn Job.barred_after(self, offer: Offer, outcome: Outcome) -> List<Text> {
  if outcome is :withdrawn { @barred } else { @barred + [offer.crew.truck] }
}

fn State.record_end(edit self, tx: Tx, job_id: Str, offer: Offer, outcome: Outcome) {
  @past_offers.insert(offer.id, PastOffer { job: job_id, offer, outcome, ended_at: tx.now })
}

// Returns the job's id.
pub fn State.accept(edit self, tx: Tx, offer_id: Str, eta: Eta) -> Text {
  OpenOffer { job_id, job, offer } = @offer_to_answer(tx, offer_id)
  @record_end(tx, job_id, offer, :accepted)
  winner = Winner { crew: offer.crew, at: tx.now, due_at: due_after(tx.now, eta) }
  @jobs.put(job_id, Job { ..job, stage: :accepted(winner) })
  job_id
}

pub fn State.decline(edit self, edit tx: Tx, offer_id: Str) {
  @move_on(edit tx, @offer_to_answer(tx, offer_id), :declined)
}

// The step for a job whose offer's time has come.
pub fn expire_offer(edit state: State, edit tx: Tx, job_id: Str) {
  job = state.jobs.get(job_id) else panic("jobs are never removed")
  :offered(offer) = job.stage else panic("only an offered job is due")
  if tx.now < offer.expires_at { return }  // The clock has been set back, so this is tried again.
  state.move_on(edit tx, OpenOffer { job_id, job, offer }, :expired)
}

pub fn State.offer_deadlines(self) -> store.Times<Text> { @jobs.times(it => it.expiry) }

// Ends an offer that wasn't taken, and finds its job another truck and its truck another job.
fn State.move_on(edit self, edit tx: Tx, open: OpenOffer, outcome: Outcome) {
  proved require @jobs.row(open.job_id) == open.job and open.job.open_offer() == open.offer
  claim if (old self).is_matched_except(open.offer.crew.truck) { @is_matched() }
  claim if (old self).is_matched_except(open.offer.crew.truck) { @offers_nearest_since(old self) }

  OpenOffer { job_id, job, offer } = open
  @record_end(tx, job_id, offer, outcome)
  @jobs.put(job_id, Job { ..job, stage: :waiting, barred: job.barred_after(offer, outcome) })

  // A withdrawal bars nobody, so if this job went first it could take the truck straight back,
  // ahead of an older one that's waiting for it.
  truck_id = offer.crew.truck
  if outcome is :withdrawn and @older_job_for(truck_id, job.first_id(job_id)) is some(older) {
    @offer_next(edit tx, older)
    spec served = self
    @offer_next(edit tx, job_id)

    // The older job took this truck, so the second offer was chosen from all the other free ones.
    prove if (old self).is_matched_except(truck_id) {
      @lost_to_older_job(old self, job_id, truck_id) and every id: Text {
        if @was_free_since(old self, id) and id != truck_id {
          served.has_no_job(id) and (old self).has_no_job(id)
        }
      }
    }
  } else {
    @rematch(edit tx, job_id, truck_id)
  }
}
