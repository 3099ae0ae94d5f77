// The rules that run after every change, whichever route made it. If one is broken, nothing is
// saved. state.tests breaks each of them on purpose. The lines at the end are proved, and never
// run.
part of state

import error
import server/saved_state { Tx }
import ./access { Role }

pub State is saved_state.Stored {
  // A token may be revoked while a request that used it is on its way.
  fn check_caller(self, user: saved_state.AppUser, _now: Moment) {
    hash = user.key_hash else return
    if @token_holder(hash) is none { fail error.new(401, code: "token_revoked") }
  }

  fn rules(before: State, after: State, edit tx: Tx) {
    // A new table won't compile until it's listed here.
    State { members, drivers, trucks, tokens, jobs, past_offers, callouts } = after

    same_people = members.all_changes(before.members, (_, _, _) => false)
      and drivers.all_changes(before.drivers, (_, _, _) => false)
      and tokens.all_changes(before.tokens, (_, _, _) => false)
    by_dispatcher = tx.role == Role.dispatcher.rank
    tx.guard_rule("only a dispatcher changes people's records", by_dispatcher or same_people)

    only_moved_own = trucks.all_changes(before.trucks, (_, was, now) => {
      was is some(old_truck)
        and now is some(truck)
        and truck.driver == tx.user_id
        and truck == Truck { ..old_truck, location: truck.location, on_duty: truck.on_duty }
    })

    tx.guard_rule(
      "a driver changes only their own truck's place and duty",
      by_dispatcher or only_moved_own,
    )

    in_order = jobs.all_changes(before.jobs, (_, was, now) => is_legal_step(was, now, tx))
    kept_in_order = tx.keeps_rule("a job only takes the steps that it may", in_order)
    proved require kept_in_order

    replaced_once = jobs.all_changes(before.jobs, (id, was, now) => {
      job = now else return true
      is_replaced(id, job, before, after)
        and (was is not none or is_true_replacement(id, job, before, after))
    })

    kept_replaced_once = tx.keeps_rule("a released job has just one replacement", replaced_once)
    proved require kept_replaced_once

    suitable = jobs.all_changes(before.jobs, (_, was, now) => {
      job = now else return true
      is_same_work =
        was is some(earlier) and earlier.holder() == job.holder() and earlier.report == job.report
      (is_same_work and job.stage is not :offered(_)) or after.has_right_truck(job)
    })

    kept_suitable = tx.keeps_rule("a job only goes to a truck that can do it", suitable)
    proved require kept_suitable

    still_suitable = trucks.all_changes(before.trucks, (id, _, _) => {
      (_, job) = after.job_holding(id) else return true
      after.has_right_truck(job)
    })

    tx.guard_rule("a truck isn't changed from under its job", still_suitable)

    kept_history = tx.keeps_rule(
      "an offer that has ended stays as it is",
      past_offers.all_old_rows(before.past_offers, _ => false),
    )
    proved require kept_history

    arrivals_charged = jobs.all_changes(before.jobs, (id, _, now) => {
      job = now else return true
      job.stage is not :arrived(_) or callouts.has((job.report.member, job.report.year(), id))
    })

    only_arrivals_charged = callouts.all_changes(before.callouts, ((member, year, id), was, _) => {
      job = jobs.get(id) else return false
      has_just_arrived =
        before.jobs.get(id)?.stage is some(:accepted(_)) and job.stage is :arrived(_)
      was is none and has_just_arrived and member == job.report.member and year == job.report.year()
    })

    kept_charges = tx.keeps_rule(
      "a callout is used when a truck arrives, and only then",
      arrivals_charged and only_arrivals_charged,
    )
    proved require kept_charges

    within_allowance = callouts.all_changes(before.callouts, ((member, year, _), _, _) => {
      members.get(member) is some(found) and callouts.count_under((member, year)) <= found.allowance
    })

    tx.guard_rule("nobody uses more callouts than their allowance", within_allowance)

    true_times = jobs.all_changes(before.jobs, (_, was, now) => has_true_times(was, now, tx.now))
      and callouts.all_changes(before.callouts, (_, _, used_at) => used_at == tx.now)
    kept_true_times = tx.keeps_rule("a job's times are those of its steps", true_times)
    proved require kept_true_times

    due_in_time = jobs.all_changes(before.jobs, (_, was, now) => is_due_in_time(was, now, tx.now))
    kept_due_in_time = tx.keeps_rule("a truck is given 1 to 240 minutes", due_in_time)
    proved require kept_due_in_time

    fair_offers = jobs.all_changes(before.jobs, (_, was, now) => begins_rightly(was, now, tx.now))
    kept_fair_offers =
      tx.keeps_rule("a new offer gives 60 seconds to a truck that isn't barred", fair_offers)
    proved require kept_fair_offers

    steady_offers = jobs.all_changes(before.jobs, (_, was, now) => shows_rightly(was, now))
    kept_steady_offers =
      tx.keeps_rule("an open offer shows the job that it would win", steady_offers)
    proved require kept_steady_offers

    ends_recorded = jobs.all_changes(before.jobs, (id, was, now) => {
      offer = offer_only_in(was, now) else return true
      not before.past_offers.has(offer.id) and past_offers.get(offer.id)?.job == id
    })

    kept_ends_recorded =
      tx.keeps_rule("an open offer stays as it is until its end is recorded", ends_recorded)
    proved require kept_ends_recorded

    true_records = past_offers.all_changes(before.past_offers, (id, _, now) => {
      now is some(past) and past.offer.id == id and is_true_record(past, before, after, tx)
    })

    kept_true_records = tx.keeps_rule("an offer's record says how it really ended", true_records)
    proved require kept_true_records

    // A proof doesn't know that `tx.new_id` never repeats itself, so this one is only checked.
    new_ids = jobs.all_changes(before.jobs, (_, was, now) => {
      offer = offer_only_in(now, was) else return true
      not past_offers.has(offer.id)
    })

    tx.guard_rule("an offer that has ended is never opened again", new_ids)

    // Nor does it know the order in which a loop walks the queue.
    oldest_first = past_offers.all_changes(before.past_offers, (_, _, now) => {
      past = now else return true
      past.outcome is not :withdrawn or after.skips_no_older_job(past.offer.crew.truck)
    })

    tx.guard_rule("a truck whose offer is withdrawn skips no older job", oldest_first)

    // A rule can't see the route, so a retry is a dispatcher's change that does nothing else.
    is_retry = by_dispatcher
      and same_people
      and trucks.all_changes(before.trucks, (_, _, _) => false)
      and jobs.all_changes(before.jobs, (_, was, now) => starts_over(was, now))
    kept_bars = tx.keeps_rule(
      "a bar comes from a decline or an expiry, and lasts until a retry",
      is_retry or jobs.all_changes(before.jobs, (_, was, now) => after.keeps_bars(was, now)),
    )
    proved require kept_bars

    counted = jobs.all_changes(before.jobs, (_, was, now) => {
      after.counts_withdrawals(was, now, by_dispatcher)
    })

    kept_counted = tx.keeps_rule("a member's corrections withdraw at most five offers", counted)
    proved require kept_counted

    // Every offer leaves a record for good, so anyone who could repeat one could fill the store.
    asked_once = by_dispatcher
      or jobs.all_changes(before.jobs, (_, was, now) => bars_unless_corrected(was, now))
    tx.guard_rule("only a dispatcher or a correction can have a truck asked twice", asked_once)

    if not tx.skips_proof {
      proved require if before.is_valid() { after.members_have_one_job() }
      proved require if before.is_valid() { after.trucks_have_one_job() }
      proved require if before.is_valid() { after.jobs_have_right_trucks() }
      proved require if before.is_valid() { after.drivers_on_duty_have_tokens() }
      proved require if before.is_valid() { after.open_jobs_are_covered() }
      proved require if before.is_valid() { within_allowance }
      proved require if before.is_valid() and only_moved_own { asked_once }
      proved require if before.is_valid() { after.acceptances_are_winners() }
      proved require if before.is_valid() { after.jobs_have_one_acceptance() }
      proved require if before.is_valid() { after.is_matched() }
      proved require if before.is_valid() { after.offers_nearest_since(before) }
      proved require if before.is_valid() { after.first_jobs_exist() }
      proved require if before.is_valid() { after.breakdowns_have_one_unreleased_job() }
      proved require if before.is_valid() { after.callouts_are_arrivals() }
      proved require after.strands_nobody_since(before)
    }
  }
}

// Whether a change that's made for `tx`'s user may turn one row of the jobs into the other.
fn is_legal_step(was: Job?, now: Job?, tx: Tx) -> Bool {
  job = now else return false

  // A replacement comes with a release, which `is_true_replacement` checks.
  may_add = job.report.member == tx.user_id or job.origin is not none
  earlier = was else return may_add and job.stage is :waiting | :offered(_)
  by_dispatcher = tx.role == Role.dispatcher.rank
  may_cancel = job.report.member == tx.user_id or by_dispatcher
  if job.report != earlier.report {
    may_correct = earlier.report.member == tx.user_id or by_dispatcher
    return may_correct and job.origin == earlier.origin and is_legal_correction(earlier, job)
  }

  job.origin == earlier.origin and match (earlier.stage, job.stage) {
    (:waiting | :offered(_), :waiting | :offered(_)) => true
    (:waiting | :offered(_), :accepted(winner)) if winner.assigned_by is some(id) =>
      by_dispatcher and id == tx.user_id
    (:offered(offer), :accepted(winner)) =>
      winner.crew == offer.crew and tx.user_id == offer.crew.driver and tx.now < offer.expires_at
    (:accepted(winner), :accepted(kept)) => by_dispatcher
      and kept == Winner { ..winner, due_at: kept.due_at }
    (:accepted(winner), :arrived(kept)) => kept == winner and tx.user_id == winner.crew.driver
    (:arrived(winner), :completed(kept)) =>
      kept == winner and (tx.user_id == winner.crew.driver or by_dispatcher)
    (:waiting | :offered(_), :canceled(winner)) => may_cancel and winner is none
    (:accepted(winner), :canceled(kept)) => may_cancel and kept == winner
    (:accepted(winner), :released(release)) =>
      release.winner == winner and (tx.user_id == winner.crew.driver or by_dispatcher)
    else => false
  }
}

// Whether a change that's made at `moment` gives that time to the step that it takes, and to no
// other. The report's time matters most, since it decides which year's allowance pays. A
// replacement keeps that of the job which it replaces.
fn has_true_times(was: Job?, now: Job?, moment: Moment) -> Bool {
  job = now else return true
  is_dated = job.report.at == moment or job.origin is not none
  earlier = was else return is_dated and job.arrived_at is none and job.ended_at is none
  if earlier.winner() is none and job.winner() is some(winner) and winner.at != moment {
    return false
  }

  job.arrived_at == (if job.stage is :arrived(_) { some(moment) } else { earlier.arrived_at })
    and job.ended_at == (if job.is_open() { earlier.ended_at } else { some(moment) })
}

// Whether a due time that's set at `moment` is 1 to 240 minutes later.
fn is_due_in_time(was: Job?, now: Job?, moment: Moment) -> Bool {
  winner = now?.winner() else return true
  was?.winner()?.due_at == winner.due_at or moment + 1m <= winner.due_at <= moment + 240m
}

// Whether the truck that's holding this job, if any, has that driver and can do it. A truck may go
// off duty once it has won a job, and is then offered no more.
fn State.has_right_truck(self, job: Job) -> Bool {
  crew = job.holder() else return true
  truck = @trucks.get(crew.truck) else return false
  truck.driver == crew.driver
    and truck.rig.meets(job.report.needs())
    and (truck.on_duty or job.stage is not :offered(_))
}
