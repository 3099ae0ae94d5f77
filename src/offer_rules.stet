// The rules about how an offer begins and ends, which `State.rules` runs after every change. They
// call none of the code that makes or ends an offer, so that a slip there can't change them too.
part of state

import server/saved_state { Tx }
import ./access { Role }

fn Job.open_offer(self) -> Offer? {
  if @stage is :offered(offer) { offer } else { none }
}

// Returns the open offer that's in this row of the jobs, unless the other row has the very same.
fn offer_only_in(row: Job?, other: Job?) -> Offer? {
  offer = try row?.open_offer()
  if other?.open_offer() == offer { none } else { offer }
}

// Whether an offer that this change makes runs for 60 seconds from now, and is for a truck that
// isn't barred.
fn begins_rightly(was: Job?, now: Job?, moment: Moment) -> Bool {
  job = now else return true
  offer = offer_only_in(now, was) else return true
  offer.made_at == moment
    and offer.expires_at == moment + 60s
    and not job.barred.has(offer.crew.truck)
}

// Whether a new offer shows the report as it is now, and neither it nor those parts of the report
// change while it's open. A win can't change the report either, so it's of the job that was shown.
fn shows_rightly(was: Job?, now: Job?) -> Bool {
  job = now else return true
  offer = job.open_offer() else return true
  if was is some(earlier) and earlier.open_offer() == offer {
    outline_on_offer(job) == outline_on_offer(earlier)
      and outline_of(job.report) == outline_of(earlier.report)
  } else {
    outline_on_offer(job) == outline_of(job.report)
  }
}

fn outline_on_offer(job: Job) -> Outline { job.as_offered else outline_of(job.report) }

// This is only true of a row that an older build saved.
fn shows_another_job(job: Job) -> Bool { outline_on_offer(job) != outline_of(job.report) }

fn outline_of(report: Report) -> Outline {
  Outline { location: report.location, vehicle: report.vehicle, problem: report.problem }
}

// Whether a record that this change adds to the history is of an offer that was open, and says
// truly how it ended.
fn is_true_record(past: PastOffer, before: State, after: State, tx: Tx) -> Bool {
  earlier = before.jobs.get(past.job) else return false
  job = after.jobs.get(past.job) else return false
  if offer_only_in(earlier, job) != past.offer or past.ended_at != tx.now { return false }

  is_in_time = tx.now < past.offer.expires_at
  has_won = job.winner() is some(winner) and winner.assigned_by is none
  moves_on = job.stage is :waiting | :offered(_)
  could_stay = after.has_right_truck(earlier)
    and outline_of(job.report) == outline_of(earlier.report)
    and not shows_another_job(earlier)
  match past.outcome {
    :accepted => is_in_time and has_won
    :declined => is_in_time and moves_on and tx.user_id == past.offer.crew.driver
    :expired => not is_in_time and not has_won
    :withdrawn => is_in_time and not has_won and not (moves_on and could_stay)
  }
}

// Whether a job that's still awaiting a truck keeps its bars, and adds just the truck
// whose offer this change records as declined or expired. So a withdrawal bars nobody.
// `is_true_replacement` says which ones a replacement starts with.
fn State.keeps_bars(self, was: Job?, now: Job?) -> Bool {
  job = now else return true
  earlier = was else return job.barred.is_empty() or job.origin is not none
  if job.stage is :waiting | :offered(_) | :accepted(_)
      and offer_only_in(was, now) is some(offer)
      and @past_offers.get(offer.id)?.outcome is some(:declined | :expired) {
    job.barred == earlier.barred + [offer.crew.truck]
  } else {
    job.barred == earlier.barred
  }
}

// Whether a truck whose offer this change ends can't be offered that job again, unless a correction
// was the cause.
fn bars_unless_corrected(was: Job?, now: Job?) -> Bool {
  job = now else return true
  earlier = was else return true
  offer = offer_only_in(was, now) else return true
  job.stage is not :waiting | :offered(_)
    or job.barred.has(offer.crew.truck)
    or job.withdrawals > earlier.withdrawals
    or shows_another_job(earlier)
}

// Whether a waiting job starts its offers again.
fn starts_over(was: Job?, now: Job?) -> Bool {
  was?.stage is some(:waiting)
    and now is some(job)
    and job.stage is :waiting | :offered(_)
    and job.barred.is_empty()
    and was?.report == job.report
}

// Whether this truck's offer, if it has one, is of an earlier report than each waiting job that it
// could take.
fn State.skips_no_older_job(self, truck_id: Str) -> Bool {
  (id, job) = @job_holding(truck_id) else return true
  if job.stage is not :offered(_) { return true }

  truck = @trucks.get(truck_id) else return false
  for row in @jobs.all_by(it => it.queue).before(job.origin?.first else id) {
    older = row.value()
    if truck.rig.meets(older.report.needs()) and not older.barred.has(truck_id) { return false }
  }

  true
}

// ## Nearest first
// This is proved and never run, since it would scan the fleet a second time for each offer.

// Whether each offer that has been made since `before` is to the nearest truck that could have had
// it. That includes a truck which the same change gave to another job, unless the job's own offer
// was withdrawn and an older one took its truck.
spec fn State.offers_nearest_since(self, before: State) -> Bool {
  every id: Text, rival_id: Text {
    if @jobs.row(id) is some(job)
        and offer_only_in(job, before.jobs.row(id)) is some(offer)
        and @trucks.row(rival_id) is some(rival)
        and could_take(job, rival_id, rival)
        and @was_free_since(before, rival_id)
        and not @lost_to_older_job(before, id, rival_id) {
      @trucks.row(offer.crew.truck) is some(chosen)
        and offer.meters == chosen.location.distance_to(job.report.location)
        and offer.candidate().comes_first(job, rival_id, rival)
    }
  }
}

// Whether no job has held this truck throughout the change.
spec fn State.was_free_since(self, before: State, truck_id: Str) -> Bool {
  every id: Text {
    before.jobs.row(id)?.holder()?.truck != truck_id or @jobs.row(id)?.holder()?.truck != truck_id
  }
}

// Whether the change withdrew this truck's offer of this job, and gave it an earlier report.
spec fn State.lost_to_older_job(self, before: State, id: Str, truck_id: Str) -> Bool {
  before.jobs.row(id) is some(job)
    and job.stage is :offered(offer)
    and offer.crew.truck == truck_id
    and @past_offers.row(offer.id)?.outcome is some(:withdrawn)
    and any other: Text {
      @jobs.row(other) is some(older)
        and older.holder()?.truck == truck_id
        and (older.origin?.first else other) < (job.origin?.first else id)
    }
}
