// What the rules in invariants.stet test about offers.
part of state

import server/saved_state { Tx }

fn Job.open_offer(self) -> Offer? {
  if @stage is :offered(offer) { offer } else { none }
}

// Returns the open offer that's in this row of the jobs, unless the other row has the very same.
fn offer_only_in(row: Job?, other: Job?) -> Offer? {
  offer = try row?.open_offer()
  if other?.open_offer() == offer { none } else { offer }
}

// ## Open offers

// Whether an offer that's made at `moment` runs for 60 seconds, and is for a truck that isn't
// barred.
fn offers_begin_rightly(before: State, after: State, moment: Moment) -> Bool {
  after.jobs.all_changes(before.jobs, (_, was, now) => {
    job = now else return true
    offer = offer_only_in(now, was) else return true
    offer.made_at == moment
      and offer.expires_at == moment + 60s
      and not job.barred.has(offer.crew.truck)
  })
}

fn new_offers_have_new_ids(before: State, after: State) -> Bool {
  after.jobs.all_changes(before.jobs, (_, was, now) => {
    offer = offer_only_in(now, was) else return true
    not after.past_offers.has(offer.id)
  })
}

// Whether a job's place, vehicle and problem stay as they are while an offer of it is open. A win
// can't change the report either, so it's of the job that was shown.
fn offers_show_their_jobs(before: State, after: State) -> Bool {
  after.jobs.all_changes(before.jobs, (_, was, now) => {
    job = now else return true
    earlier = was else return true
    keeps_offer = job.open_offer() is some(offer) and earlier.open_offer() == offer
    not keeps_offer or outline_of(job.report) == outline_of(earlier.report)
  })
}

// Whether a correction has changed the job from what its earlier row's offer showed.
fn was_corrected_since_offer(earlier: Job, job: Job) -> Bool {
  outline_of(job.report) != outline_of(earlier.report) or was_left_stale(earlier)
}

fn outline_of(report: Report) -> Outline {
  Outline { location: report.location, vehicle: report.vehicle, problem: report.problem }
}

// ## Offers that end

fn ends_are_recorded(before: State, after: State) -> Bool {
  after.jobs.all_changes(before.jobs, (id, was, now) => {
    offer = offer_only_in(was, now) else return true
    not before.past_offers.has(offer.id) and after.past_offers.get(offer.id)?.job == id
  })
}

fn history_is_kept(before: State, after: State) -> Bool {
  after.past_offers.all_old_rows(before.past_offers, _ => false)
}

fn records_are_true(before: State, after: State, tx: Tx) -> Bool {
  after.past_offers.all_changes(before.past_offers, (id, _, now) => {
    now is some(past) and past.offer.id == id and is_true_record(past, before, after, tx)
  })
}

// Whether a record that this change adds to the history is of an offer that was open, and says
// truly how it ended.
fn is_true_record(past: PastOffer, before: State, after: State, tx: Tx) -> Bool {
  earlier = before.jobs.get(past.job) else return false
  job = after.jobs.get(past.job) else return false
  if offer_only_in(earlier, job) != past.offer or past.ended_at != tx.now { return false }

  is_in_time = tx.now < past.offer.expires_at
  has_won = job.winner() is some(winner) and winner.assigned_by is none
  moves_on = job.stage is :waiting | :offered(_)
  could_stay = after.has_right_truck(earlier) and not was_corrected_since_offer(earlier, job)
  match past.outcome {
    :accepted => is_in_time and has_won
    :declined => is_in_time and moves_on and tx.user_id == past.offer.crew.driver
    :expired => not is_in_time and not has_won
    :withdrawn => is_in_time and not has_won and not (moves_on and could_stay)
  }
}

fn withdrawals_skip_no_job(before: State, after: State) -> Bool {
  after.past_offers.all_changes(before.past_offers, (_, _, now) => {
    past = now else return true
    past.outcome is not :withdrawn or after.skips_no_older_job(past.offer.crew.truck)
  })
}

// Whether this truck's offer, if it has one, is of an earlier report than each waiting job that it
// could take.
fn State.skips_no_older_job(self, truck_id: Str) -> Bool {
  (id, job) = @job_holding(truck_id) else return true
  if job.stage is not :offered(_) { return true }

  truck = @trucks.get(truck_id) else return false
  for row in @jobs.all_by(it => it.queue).before(breakdown_of(id, job)) {
    older = row.value()
    if truck.rig.meets(older.report.needs()) and not older.barred.has(truck_id) { return false }
  }

  true
}

// ## Nearest first

// Whether each offer that has been made since `before` is to the nearest truck that could have had
// it. That includes a truck which the same change gave to another job, unless the job's own offer
// was withdrawn and an older one took its truck.
spec fn State.offers_nearest_since(self, before: State) -> Bool {
  every id: Text, rival_id: Text {
    if @jobs.row(id) is some(job)
        and offer_only_in(job, before.jobs.row(id)) is some(offer)
        and @trucks.row(rival_id) is some(rival)
        and could_take(job, rival_id, rival)
        and @was_free_since(before, rival_id)
        and not @lost_to_older_job(before, id, rival_id) {
      @trucks.row(offer.crew.truck) is some(chosen)
        and offer.meters == chosen.location.distance_to(job.report.location)
        and offer.candidate().comes_first(job, rival_id, rival)
    }
  }
}

// Whether no job has held this truck throughout the change.
spec fn State.was_free_since(self, before: State, truck_id: Str) -> Bool {
  every id: Text {
    before.jobs.row(id)?.holder()?.truck != truck_id or @jobs.row(id)?.holder()?.truck != truck_id
  }
}

// Whether the change withdrew this truck's offer of this job, and gave it an earlier report.
spec fn State.lost_to_older_job(self, before: State, id: Str, truck_id: Str) -> Bool {
  before.jobs.row(id) is some(job)
    and job.stage is :offered(offer)
    and offer.crew.truck == truck_id
    and @past_offers.row(offer.id)?.outcome is some(:withdrawn)
    and any other: Text {
      @jobs.row(other) is some(older)
        and older.holder()?.truck == truck_id
        and breakdown_of(other, older) < breakdown_of(id, job)
    }
}
