// The rules about a correction, which `State.rules` runs after every change. They call none of the
// code that makes one, so that a slip there can't change them too.
part of state

// Whether a change to a report keeps its member and its time, and comes before the arrival. It
// can't come with another step, such as a win or a cancel, or move the due time.
fn is_legal_correction(earlier: Job, job: Job) -> Bool {
  job.report.member == earlier.report.member
    and job.report.at == earlier.report.at
    and match (earlier.stage, job.stage) {
      (:waiting | :offered(_), :waiting | :offered(_)) => true
      (:accepted(winner), :accepted(kept)) => kept == winner
      else => false
    }
}

// Whether a job's count starts at zero, and goes up by one just when its member's correction
// withdraws an offer, but never past five.
fn State.counts_withdrawals(self, was: Job?, now: Job?, by_dispatcher: Bool) -> Bool {
  job = now else return true
  earlier = was else return job.withdrawals == 0
  if job.report != earlier.report
      and not by_dispatcher
      and offer_only_in(was, now) is some(offer)
      and @past_offers.get(offer.id)?.outcome is some(:withdrawn) {
    earlier.withdrawals < 5 and job.withdrawals == earlier.withdrawals + 1
  } else {
    job.withdrawals == earlier.withdrawals
  }
}
