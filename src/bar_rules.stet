// What the rules in invariants.stet test about bars, and about asking a truck again. Every offer
// leaves a record for good, so anyone who could keep repeating one could fill the store.
part of state

import server/saved_state { Tx }

// Whether a job that's still awaiting a truck keeps its bars, and adds just the truck whose offer
// this change records as declined or expired. So a withdrawal bars nobody. `is_true_replacement`
// says which bars a replacement starts with.
fn bars_are_kept(before: State, after: State) -> Bool {
  after.jobs.all_changes(before.jobs, (_, was, now) => {
    job = now else return true
    earlier = was else return job.barred.is_empty() or job.origin is not none
    if job.stage is :waiting | :offered(_) | :accepted(_)
        and offer_only_in(was, now) is some(offer)
        and after.past_offers.get(offer.id)?.outcome is some(:declined | :expired) {
      job.barred == earlier.barred + [offer.crew.truck]
    } else {
      job.barred == earlier.barred
    }
  })
}

// A rule can't see the route, so a retry is a dispatcher's change that does nothing but start the
// offers of waiting jobs again.
fn is_retry(before: State, after: State, tx: Tx) -> Bool {
  is_by_dispatcher(tx)
    and people_are_unchanged(before, after)
    and after.trucks.all_changes(before.trucks, (_, _, _) => false)
    and after.jobs.all_changes(before.jobs, (_, was, now) => starts_over(was, now))
}

fn starts_over(was: Job?, now: Job?) -> Bool {
  was?.stage is some(:waiting)
    and now is some(job)
    and job.stage is :waiting | :offered(_)
    and job.barred.is_empty()
    and was?.report == job.report
}

// Whether a job's count starts at zero, and goes up by one just when its member's correction
// withdraws an offer, but never past five.
fn withdrawals_are_counted(before: State, after: State, tx: Tx) -> Bool {
  after.jobs.all_changes(before.jobs, (_, was, now) => {
    job = now else return true
    earlier = was else return job.withdrawals == 0
    if job.report != earlier.report
        and not is_by_dispatcher(tx)
        and offer_only_in(was, now) is some(offer)
        and after.past_offers.get(offer.id)?.outcome is some(:withdrawn) {
      earlier.withdrawals < 5 and job.withdrawals == earlier.withdrawals + 1
    } else {
      job.withdrawals == earlier.withdrawals
    }
  })
}

// Whether a truck whose offer this change ends can't be offered that job again, unless a correction
// was the cause. `withdrawals_are_counted` limits those.
fn trucks_are_asked_once(before: State, after: State) -> Bool {
  after.jobs.all_changes(before.jobs, (_, was, now) => {
    job = now else return true
    earlier = was else return true
    offer = offer_only_in(was, now) else return true
    job.stage is not :waiting | :offered(_)
      or job.barred.has(offer.crew.truck)
      or was_corrected_since_offer(earlier, job)
  })
}
