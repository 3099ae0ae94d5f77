// Who has had a part in a job or an offer. These are the terms that privacy.stet's claims use.
part of state

pub spec fn State.is_party(self, person: Str, job_id: Str) -> Bool {
  @jobs.row(job_id) is some(job)
    and (job.report.member == person or job.winner()?.crew.driver == person)
}

// Whether this driver has ever won a job of this member's.
pub spec fn State.has_served(self, driver: Str, member: Str) -> Bool {
  any id: Text { @jobs.row(id) is some(job) and job.joins(driver, member) }
}

// Whether such a job is still open.
pub spec fn State.is_serving(self, driver: Str, member: Str) -> Bool {
  any id: Text {
    @jobs.row(id) is some(job) and job.joins(driver, member) and job.is_open()
  }
}

spec fn Job.joins(self, driver: Str, member: Str) -> Bool {
  @report.member == member and @winner()?.crew.driver == driver
}

// Whether this offer was made to this driver, even if it has ended.
pub spec fn State.was_offered(self, driver: Str, offer_id: Str) -> Bool {
  @past_offers.row(offer_id)?.offer.crew.driver == driver or any id: Text {
    @jobs.row(id)?.open_offer() is some(offer)
      and offer.id == offer_id
      and offer.crew.driver == driver
  }
}
