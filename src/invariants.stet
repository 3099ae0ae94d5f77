// The rules that every change has to pass, whichever route made it, listed by subject. What each
// one tests is in its subject's file, such as offer_rules.stet. Those files call none of the code
// that makes a change, so that a slip there can't change them too.
//
// A rule is *checked* if it runs after every change, so that one which breaks it isn't saved.
// state.tests breaks each of those on purpose. It's *proved* if it has a `proved require`, which
// shows that no route or timer can break it. Those lines never run.
part of state

import error
import server/saved_state { Tx }
import ./access { Role }

pub State is saved_state.Stored {
  // A token may be revoked while a request that used it is on its way.
  fn check_caller(self, user: saved_state.AppUser, _now: Moment) {
    hash = user.key_hash else return
    if @token_holder(hash) is none { fail error.new(401, code: "token_revoked") }
  }

  fn rules(before: State, after: State, edit tx: Tx) {
    // A new table won't compile until it's listed here.
    State { members: _, drivers: _, trucks: _, tokens: _, jobs: _, past_offers: _, callouts: _ } =
      after

    record_rules(before, after, edit tx)
    job_rules(before, after, edit tx)
    release_rules(before, after, edit tx)
    callout_rules(before, after, edit tx)
    offer_rules(before, after, edit tx)
    bar_rules(before, after, edit tx)

    // Only proved, with a line for each part of `is_valid`. They have to be here, since the prover
    // only takes the helpers' lines on to the routes if this function has some of its own.
    proved require if starts_valid(before, tx) { after.members_have_one_job() }
    proved require if starts_valid(before, tx) { after.trucks_have_one_job() }
    proved require if starts_valid(before, tx) { after.jobs_have_right_trucks() }
    proved require if starts_valid(before, tx) { after.drivers_on_duty_have_tokens() }
    proved require if starts_valid(before, tx) { after.open_jobs_are_covered() }
    proved require if starts_valid(before, tx) { after.acceptances_are_winners() }
    proved require if starts_valid(before, tx) { after.jobs_have_one_acceptance() }
    proved require if starts_valid(before, tx) { after.is_matched() }
    proved require if starts_valid(before, tx) { after.first_jobs_exist() }
    proved require if starts_valid(before, tx) { after.breakdowns_have_one_unreleased_job() }
    proved require if starts_valid(before, tx) { after.callouts_are_arrivals() }
  }
}

fn is_by_dispatcher(tx: Tx) -> Bool { tx.role == Role.dispatcher.rank }

fn record_rules(before: State, after: State, edit tx: Tx) {
  // Only checked:
  tx.guard_rule(
    "only a dispatcher changes people's records",
    is_by_dispatcher(tx) or people_are_unchanged(before, after),
  )

  tx.guard_rule(
    "a driver changes only their own truck's place and duty",
    is_by_dispatcher(tx) or only_own_truck_moves(before, after, tx),
  )
}

fn job_rules(before: State, after: State, edit tx: Tx) {
  // Checked and proved:
  kept_steps =
    tx.keeps_rule("a job only takes the steps that it may", steps_are_legal(before, after, tx))
  proved require kept_steps

  kept_trucks = tx.keeps_rule(
    "a job only goes to a truck that can do it",
    changed_jobs_suit_trucks(before, after),
  )
  proved require kept_trucks

  kept_times =
    tx.keeps_rule("a job's times are those of its steps", times_are_true(before, after, tx.now))
  proved require kept_times

  kept_due_times = tx.keeps_rule(
    "a truck is given 1 to 240 minutes",
    due_times_are_in_range(before, after, tx.now),
  )
  proved require kept_due_times

  // Only checked, though `jobs_have_right_trucks` proves as much:
  tx.guard_rule("a truck isn't changed from under its job", changed_trucks_suit_jobs(before, after))
}

fn release_rules(before: State, after: State, edit tx: Tx) {
  // Checked and proved:
  kept_replacements = tx.keeps_rule(
    "a released job has just one replacement",
    releases_are_replaced_once(before, after),
  )
  proved require kept_replacements

  // Only proved:
  proved require tx.skips_proof or after.strands_nobody_since(before)
}

fn callout_rules(before: State, after: State, edit tx: Tx) {
  // Checked and proved:
  kept_charges = tx.keeps_rule(
    "a callout is used when a truck arrives, and only then",
    arrivals_are_charged(before, after) and only_arrivals_are_charged(before, after, tx.now),
  )
  proved require kept_charges

  within_allowance = callouts_are_within_allowance(before, after)
  tx.guard_rule("nobody uses more callouts than their allowance", within_allowance)
  proved require if starts_valid(before, tx) { within_allowance }
}

fn offer_rules(before: State, after: State, edit tx: Tx) {
  // Checked and proved:
  kept_beginnings = tx.keeps_rule(
    "a new offer gives 60 seconds to a truck that isn't barred",
    offers_begin_rightly(before, after, tx.now),
  )
  proved require kept_beginnings

  kept_outlines = tx.keeps_rule(
    "an open offer shows the job that it would win",
    offers_show_their_jobs(before, after) and no_offer_goes_stale(before, after),
  )
  proved require kept_outlines

  kept_ends = tx.keeps_rule(
    "an open offer stays as it is until its end is recorded",
    ends_are_recorded(before, after),
  )
  proved require kept_ends

  kept_history =
    tx.keeps_rule("an offer that has ended stays as it is", history_is_kept(before, after))
  proved require kept_history

  kept_records =
    tx.keeps_rule("an offer's record says how it really ended", records_are_true(before, after, tx))
  proved require kept_records

  // Only checked, since a proof doesn't know that `tx.new_id` never repeats itself, or the order in
  // which a loop walks the queue:
  tx.guard_rule(
    "an offer that has ended is never opened again",
    new_offers_have_new_ids(before, after),
  )
  tx.guard_rule(
    "a truck whose offer is withdrawn skips no older job",
    withdrawals_skip_no_job(before, after),
  )

  // Only proved, since a check would scan the fleet a second time for each offer:
  proved require if starts_valid(before, tx) { after.offers_nearest_since(before) }
}

fn bar_rules(before: State, after: State, edit tx: Tx) {
  // Checked and proved:
  kept_bars = tx.keeps_rule(
    "a bar comes from a decline or an expiry, and lasts until a retry",
    is_retry(before, after, tx) or bars_are_kept(before, after),
  )
  proved require kept_bars

  kept_count = tx.keeps_rule(
    "a member's corrections withdraw at most five offers",
    withdrawals_are_counted(before, after, tx),
  )
  proved require kept_count

  // Checked and proved too, but this proof relies on the check of a driver's changes, in
  // `record_rules`.
  asked_once = is_by_dispatcher(tx) or trucks_are_asked_once(before, after)
  tx.guard_rule("only a dispatcher or a correction can have a truck asked twice", asked_once)
  only_moved_own = only_own_truck_moves(before, after, tx)
  proved require if starts_valid(before, tx) and only_moved_own { asked_once }
}

// Only the tests that break a rule on purpose skip its proof.
spec fn starts_valid(before: State, tx: Tx) -> Bool { not tx.skips_proof and before.is_valid() }
