// What the rules in invariants.stet test about a job's steps, its truck and its times.
part of state

import server/saved_state { Tx }

// ## Steps

fn steps_are_legal(before: State, after: State, tx: Tx) -> Bool {
  after.jobs.all_changes(before.jobs, (_, was, now) => is_legal_step(was, now, tx))
}

// Whether a change that's made for `tx`'s user may turn one row of the jobs into the other.
fn is_legal_step(was: Job?, now: Job?, tx: Tx) -> Bool {
  job = now else return false

  // A replacement comes with a release, which `is_true_replacement` checks.
  may_add = job.report.member == tx.user_id or job.origin is not none
  earlier = was else return may_add and job.stage is :waiting | :offered(_)
  by_dispatcher = is_by_dispatcher(tx)
  may_cancel = job.report.member == tx.user_id or by_dispatcher
  if job.report != earlier.report {
    may_correct = earlier.report.member == tx.user_id or by_dispatcher
    return may_correct and job.origin == earlier.origin and is_legal_correction(earlier, job)
  }

  job.origin == earlier.origin and match (earlier.stage, job.stage) {
    (:waiting | :offered(_), :waiting | :offered(_)) => true
    (:waiting | :offered(_), :accepted(winner)) if winner.assigned_by is some(id) =>
      by_dispatcher and id == tx.user_id
    (:offered(offer), :accepted(winner)) =>
      winner.crew == offer.crew and tx.user_id == offer.crew.driver and tx.now < offer.expires_at
    (:accepted(winner), :accepted(kept)) => by_dispatcher
      and kept == Winner { ..winner, due_at: kept.due_at }
    (:accepted(winner), :arrived(kept)) => kept == winner and tx.user_id == winner.crew.driver
    (:arrived(winner), :completed(kept)) =>
      kept == winner and (tx.user_id == winner.crew.driver or by_dispatcher)
    (:waiting | :offered(_), :canceled(winner)) => may_cancel and winner is none
    (:accepted(winner), :canceled(kept)) => may_cancel and kept == winner
    (:accepted(winner), :released(release)) =>
      release.winner == winner and (tx.user_id == winner.crew.driver or by_dispatcher)
    else => false
  }
}

// Whether a change to a report keeps its member and its time, and comes before the arrival. It
// can't come with another step, such as a win or a cancel, or move the due time.
fn is_legal_correction(earlier: Job, job: Job) -> Bool {
  job.report.member == earlier.report.member
    and job.report.at == earlier.report.at
    and match (earlier.stage, job.stage) {
      (:waiting | :offered(_), :waiting | :offered(_)) => true
      (:accepted(winner), :accepted(kept)) => kept == winner
      else => false
    }
}

// ## Trucks

fn changed_jobs_suit_trucks(before: State, after: State) -> Bool {
  after.jobs.all_changes(before.jobs, (_, was, now) => {
    job = now else return true
    is_same_work =
      was is some(earlier) and earlier.holder() == job.holder() and earlier.report == job.report
    (is_same_work and job.stage is not :offered(_)) or after.has_right_truck(job)
  })
}

fn changed_trucks_suit_jobs(before: State, after: State) -> Bool {
  after.trucks.all_changes(before.trucks, (id, _, _) => {
    (_, job) = after.job_holding(id) else return true
    after.has_right_truck(job)
  })
}

// Whether the truck that's holding this job, if any, has that driver and can do it. A truck may go
// off duty once it has won a job, and is then offered no more.
fn State.has_right_truck(self, job: Job) -> Bool {
  crew = job.holder() else return true
  truck = @trucks.get(crew.truck) else return false
  truck.driver == crew.driver
    and truck.rig.meets(job.report.needs())
    and (truck.on_duty or job.stage is not :offered(_))
}

// ## Times

// Whether a change that's made at `moment` gives that time to the step that it takes, and to no
// other. The report's time matters most, since it decides which year's allowance pays. A
// replacement keeps that of the job which it replaces.
fn times_are_true(before: State, after: State, moment: Moment) -> Bool {
  after.jobs.all_changes(before.jobs, (_, was, now) => {
    job = now else return true
    is_dated = job.report.at == moment or job.origin is not none
    earlier = was else return is_dated and job.arrived_at is none and job.ended_at is none
    if earlier.winner() is none and job.winner() is some(winner) and winner.at != moment {
      return false
    }

    job.arrived_at == (if job.stage is :arrived(_) { some(moment) } else { earlier.arrived_at })
      and job.ended_at == (if job.is_open() { earlier.ended_at } else { some(moment) })
  })
}

// Whether a due time that's set at `moment` is 1 to 240 minutes later.
fn due_times_are_in_range(before: State, after: State, moment: Moment) -> Bool {
  after.jobs.all_changes(before.jobs, (_, was, now) => {
    winner = now?.winner() else return true
    was?.winner()?.due_at == winner.due_at or moment + 1m <= winner.due_at <= moment + 240m
  })
}
