// What holds of all rows, and not only of those that a change edits. A new State is valid, and
// `State.rules` proves that every change keeps it so. None of this runs.
part of state

import time

spec fn State.is_valid(self) -> Bool {
  @members_have_one_job()
    and @trucks_have_one_job()
    and @jobs_have_right_trucks()
    and @drivers_on_duty_have_tokens()
    and @open_jobs_are_covered()
    and @acceptances_are_winners()
    and @jobs_have_one_acceptance()
    and @is_matched()
    and @first_jobs_exist()
    and @breakdowns_have_one_unreleased_job()
    and @callouts_are_arrivals()
}

pub proof fn new_state_is_valid() { claim State {}.is_valid() }

spec fn State.members_have_one_job(self) -> Bool {
  every a: Text, b: Text {
    if @jobs.row(a) is some(one)
        and @jobs.row(b) is some(other)
        and one.is_open()
        and other.is_open() {
      a == b or one.report.member != other.report.member
    }
  }
}

spec fn State.open_jobs_are_covered(self) -> Bool {
  every id: Text {
    if @jobs.row(id) is some(job) and job.awaits_truck() {
      @members.row(job.report.member) is some(member)
        and @callouts.count_in(:under((job.report.member, job.report.year()))) < member.allowance
    }
  }
}

spec fn State.trucks_have_one_job(self) -> Bool {
  every a: Text, b: Text {
    if @jobs.row(a)?.holder() is some(one) and @jobs.row(b)?.holder() is some(other) {
      a == b or one.truck != other.truck
    }
  }
}

spec fn State.jobs_have_right_trucks(self) -> Bool {
  every id: Text {
    if @jobs.row(id) is some(job) and job.holder() is some(crew) {
      @trucks.row(crew.truck) is some(truck)
        and truck.driver == crew.driver
        and truck.rig.meets(needs.needs_of(job.report.problem, job.report.vehicle))
        and (truck.on_duty or job.stage is not :offered(_))
    }
  }
}

// Otherwise a member would wait out an offer that nobody could answer.
spec fn State.drivers_on_duty_have_tokens(self) -> Bool {
  every id: Text {
    if @trucks.row(id) is some(truck) and truck.on_duty {
      truck.driver is some(driver) and @tokens.row(driver) is not none
    }
  }
}

// An offer that's recorded as accepted was accepted in time, and its crew is the job's winner.
spec fn State.acceptances_are_winners(self) -> Bool {
  every id: Text {
    if @past_offers.row(id) is some(past) and past.outcome is :accepted {
      past.ended_at < past.offer.expires_at
        and @jobs.row(past.job)?.winner() is some(winner)
        and winner.crew == past.offer.crew
        and winner.at == past.ended_at
        and winner.assigned_by is none
    }
  }
}

spec fn State.jobs_have_one_acceptance(self) -> Bool {
  every a: Text, b: Text {
    if @past_offers.row(a) is some(one)
        and @past_offers.row(b) is some(other)
        and one.outcome is :accepted
        and other.outcome is :accepted {
      a == b or one.job != other.job
    }
  }
}

// A change that frees a truck or leaves a job waiting, and forgets to look for a match, fails this.
spec fn State.is_matched(self) -> Bool {
  every id: Text, truck_id: Text { not @waits_for(id, truck_id) }
}

// So a new report's id isn't already that of a breakdown.
spec fn State.first_jobs_exist(self) -> Bool {
  every id: Text {
    if @jobs.row(id)?.origin is some(origin) { @jobs.row(origin.first) is not none }
  }
}

spec fn State.breakdowns_have_one_unreleased_job(self) -> Bool {
  every a: Text, b: Text {
    if @jobs.row(a) is some(one)
        and @jobs.row(b) is some(other)
        and one.stage is not :released(_)
        and other.stage is not :released(_) {
      a == b or breakdown_of(a, one) != breakdown_of(b, other)
    }
  }
}

spec fn State.callouts_are_arrivals(self) -> Bool {
  every member: Text, year: Int, id: Text {
    if @callouts.row((member, year, id)) is not none {
      @jobs.row(id) is some(job)
        and job.stage is :arrived(_) | :completed(_)
        and member == job.report.member
        and year == job.report.year()
    }
  }
}

// However many trucks are sent, two callouts are never for the same breakdown.
pub proof fn a_breakdown_uses_one_callout(
  state: State,
  a: (Text, Int, Text),
  b: (Text, Int, Text),
) {
  claim if state.is_valid()
      and a != b
      and state.callouts.row(a) is not none
      and state.callouts.row(b) is not none {
    state.jobs.row(a.2) is some(one)
      and state.jobs.row(b.2) is some(other)
      and breakdown_of(a.2, one) != breakdown_of(b.2, other)
  }
}

// The code and the claims above both call these helpers, so only this would notice a slip that left
// a stage out of one.
pub proof fn no_stage_is_overlooked(job: Job) {
  claim match job.stage {
    :waiting => job.is_open() and job.awaits_truck() and job.holder() is none
    :offered(offer) => job.is_open() and job.awaits_truck() and job.holder() == offer.crew
    :accepted(winner) => job.is_open() and job.awaits_truck() and job.holder() == winner.crew
    :arrived(winner) => job.is_open() and not job.awaits_truck() and job.holder() == winner.crew
    :completed(_) | :canceled(_) | :released(_) =>
      not job.is_open() and not job.awaits_truck() and job.holder() is none
  }

  claim match job.stage {
    :waiting | :offered(_) | :canceled(none) => job.winner() is none
    :accepted(winner) | :arrived(winner) | :completed(winner) | :canceled(some(winner)) =>
      job.winner() == winner
    :released(release) => job.winner() == release.winner
  }
}

// They both call `Report.year` too.
pub proof fn a_job_counts_in_the_year_of_its_report(report: Report) {
  claim report.year() == time.date(report.at).year
}
