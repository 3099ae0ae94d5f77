// Correcting a report. The job keeps its id and its report's time, and so its place in line and the
// year that pays.
part of state

import error
import server/saved_state { Tx }
import ./location { Location }
import ./needs { Problem, Vehicle }

// The parts of a report to replace. One that's none stays as it is.
pub data Correction {
  location: Location? = none,
  vehicle: Vehicle? = none,
  problem: Problem? = none,
  note: Note? = none,
}

// How many of a job's offers its member's corrections have withdrawn. Those trucks may be asked
// again, so without a limit a member could pester their drivers endlessly.
pub type Withdrawals = Int where 0 <= it <= 5

fn one_more(withdrawals: Withdrawals) -> Withdrawals {
  Withdrawals.of(withdrawals + 1) else fail error.new(
    429,
    "your corrections have withdrawn too many offers, so ask a dispatcher to make this one",
    code: "too_many_corrections",
  )
}

fn Report.corrected_by(self, correction: Correction) -> Report {
  Report {
    ..self,
    location: correction.location else @location,
    vehicle: correction.vehicle else @vehicle,
    problem: correction.problem else @problem,
    note: correction.note else @note,
  }
}

// Ends an offer that no longer shows the job. But a job that has been won can't go to another
// truck, so a correction that its truck can't do is refused.
pub fn State.correct(edit self, edit tx: Tx, id: Str, correction: Correction) {
  claim if succeeds and (old self).is_matched() { @is_matched() }
  claim if succeeds and (old self).is_matched() { @offers_nearest_since(old self) }

  // It costs the member nothing. Their place in line comes from the job's id and its origin.
  claim identical(@callouts, old @callouts)
  claim if succeeds {
    (old @jobs).row(id) is some(was)
      and @jobs.row(id) is some(now)
      and now.is_open()
      and (now.origin, now.report.at, now.winner()) == (was.origin, was.report.at, was.winner())
      and now.report.location == (correction.location else was.report.location)
      and now.report.vehicle == (correction.vehicle else was.report.vehicle)
      and now.report.problem == (correction.problem else was.report.problem)
      and now.report.note == (correction.note else was.report.note)
  }

  viewer = access.writer_for(tx)
  job = @job(viewer, id)
  if not viewer.may_correct(job) {
    fail error.forbidden("only its member or a dispatcher may correct a job")
  }

  if not job.awaits_truck() { fail wrong_stage(job) }
  report = job.report.corrected_by(correction)
  if report == job.report { return }

  outdated = job.offer_outdated_by(report)
  is_counted =
    outdated?.unanswered_outcome(tx.now) is some(:withdrawn) and not viewer.is_dispatcher()
  withdrawals = if is_counted { one_more(job.withdrawals) } else { job.withdrawals }
  corrected = Job { ..job, report, withdrawals }
  if outdated is none { @check_truck_can_keep(corrected) }

  @jobs.put(id, corrected)
  if outdated is some(offer) {
    outcome = offer.unanswered_outcome(tx.now)
    @move_on(edit tx, OpenOffer { job_id: id, job: corrected, offer }, outcome)
  } else if job.stage is :waiting {
    @offer_next(edit tx, id)
  }
}

// Returns its open offer, if that doesn't show this report's place, vehicle and problem.
fn Job.offer_outdated_by(self, report: Report) -> Offer? {
  :offered(offer) = @stage else return none
  if report.outline() == @report.outline() { none } else { offer }
}

// Fails if a truck is holding this job, and couldn't do it as it's been corrected.
fn State.check_truck_can_keep(self, corrected: Job) {
  crew = corrected.holder() else return
  truck = @trucks.get(crew.truck) else panic("trucks are never removed")
  if not truck.can_keep(corrected) {
    fail error.conflict(
      "the truck on its way can't do that, so ask its driver or a dispatcher to release the job",
      code: "truck_unsuitable",
    )
  }
}
