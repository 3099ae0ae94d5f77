// Matching jobs with trucks.
//
// A job waits only while no truck can be offered it. So whatever leaves a job without a truck calls
// `offer_next`, whatever may make a truck available calls `find_work_for`, and whatever does both
// calls `rematch`. The exception is a truck that `move_on` gives straight to an older job.
part of state

import server/saved_state { Tx }
import ./access { Viewer }
import ./location { Location }
import ./needs { Problem, Vehicle }

// How long a driver has to answer.
const offer_time = 60s

pub data Crew { truck: Text, driver: Text }
pub data Offer { id: Text, crew: Crew, meters: Int, made_at: Moment, expires_at: Moment }

// Returns the job that this truck is holding, and its id.
fn State.job_holding(self, truck_id: Str) -> (Text, Job)? {
  claim if result is some((id, job)) {
    @jobs.row(id) == job and job.holder() is some(crew) and crew.truck == truck_id
  } else {
    @has_no_job(truck_id)
  }

  @jobs.find(it => it.truck, truck_id)
}

spec fn State.has_no_job(self, truck_id: Str) -> Bool {
  every id: Text {
    if @jobs.row(id) is some(job) and job.holder() is some(crew) { crew.truck != truck_id }
  }
}

fn State.is_held(self, truck_id: Str) -> Bool {
  claim result == not @has_no_job(truck_id)

  @jobs.count_by(it => it.truck, truck_id) > 0
}

fn State.is_available(self, truck_id: Str, truck: Truck) -> Bool {
  truck.on_duty and truck.driver is not none and not @is_held(truck_id)
}

fn State.can_offer(self, job: Job, truck_id: Str, truck: Truck) -> Bool {
  truck.rig.meets(job.report.needs())
    and @is_available(truck_id, truck)
    and not job.barred.has(truck_id)
}

data Candidate { crew: Crew, meters: Int }

// What `can_offer` is meant to decide, written apart from it for the claims.
spec fn State.is_eligible(self, job: Job, truck_id: Str, truck: Truck) -> Bool {
  could_take(job, truck_id, truck) and @has_no_job(truck_id)
}

// Whether this truck could be offered the job, if it were free.
spec fn could_take(job: Job, truck_id: Str, truck: Truck) -> Bool {
  truck.on_duty
    and truck.driver is not none
    and truck.rig.meets(needs.needs_of(job.report.problem, job.report.vehicle))
    and not job.barred.has(truck_id)
}

spec fn State.is_right_candidate(self, job: Job, candidate: Candidate) -> Bool {
  @trucks.row(candidate.crew.truck) is some(truck)
    and @is_eligible(job, candidate.crew.truck, truck)
    and truck.driver == candidate.crew.driver
    and candidate.meters == truck.location.distance_to(job.report.location)
}

// Of trucks that are equally near, the one that was added first wins, and it has the lower id.
spec fn Candidate.comes_first(self, job: Job, rival_id: Str, rival: Truck) -> Bool {
  rival_meters = rival.location.distance_to(job.report.location)
  @meters < rival_meters or (@meters == rival_meters and @crew.truck <= rival_id)
}

spec fn Offer.candidate(self) -> Candidate { Candidate { crew: @crew, meters: @meters } }

fn State.nearest_candidate(self, job: Job) -> Candidate? {
  claim if result is some(chosen) { @is_right_candidate(job, chosen) }
  claim every id: Text {
    if @trucks.row(id) is some(truck) and @is_eligible(job, id, truck) {
      result is some(chosen) and chosen.comes_first(job, id, truck)
    }
  }

  candidates = @trucks.all().to_list().filter_map(((id, truck)) => @candidate(job, id, truck))
  candidates.min_by(candidate => candidate.meters)
}

fn State.candidate(self, job: Job, id: Str, truck: Truck) -> Candidate? {
  if not @can_offer(job, id, truck) { return none }
  crew = Crew { truck: id, driver: try truck.driver }
  Candidate { crew, meters: truck.location.meters_to(job.report.location) }
}

// Offers a waiting job to the nearest truck that can be offered it, if there is one.
fn State.offer_next(edit self, edit tx: Tx, id: Str) {
  claim every truck_id: Text {
    if (old @jobs).row(id) is some(job)
        and @trucks.row(truck_id) is some(truck)
        and (old self).is_eligible(job, truck_id, truck) {
      @jobs.row(id)?.stage is some(:offered(made))
        and (old self).is_right_candidate(job, made.candidate())
        and made.candidate().comes_first(job, truck_id, truck)
    }
  }

  claim every other: Text, truck_id: Text {
    if @waits_for(other, truck_id) { other != id and (old self).waits_for(other, truck_id) }
  }

  job = @jobs.get(id) else panic("jobs are never removed")
  if job.stage is not :waiting { panic("only a waiting job is offered") }
  Candidate { crew, meters } = @nearest_candidate(job) else return
  offer = Offer { id: tx.new_id(), crew, meters, made_at: tx.now, expires_at: tx.now + offer_time }
  if @past_offers.has(offer.id) { panic("a new id has never been used") }
  @jobs.put(id, Job { ..job.without_old_outline(), stage: :offered(offer) })
}

// Offers the first job in the queue that this truck can take, if there is one.
fn State.find_work_for(edit self, edit tx: Tx, truck_id: Str) {
  claim if (old self).is_matched_except(truck_id) { @is_matched() }

  if @oldest_job_for(truck_id) is some(id) { @offer_next(edit tx, id) }
}

// Call this when a job has just lost this truck. The job goes to its next truck, and only then does
// the truck get its next job.
fn State.rematch(edit self, edit tx: Tx, job_id: Str, truck_id: Str) {
  claim if (old self).is_matched_apart_from(job_id, truck_id) { @is_matched() }
  claim if (old self).is_matched_apart_from(job_id, truck_id) { @offers_nearest_since(old self) }

  @offer_next(edit tx, job_id)
  @find_work_for(edit tx, truck_id)
}

// Whether this job is waiting, though this truck could be offered it.
spec fn State.waits_for(self, id: Str, truck_id: Str) -> Bool {
  @jobs.row(id) is some(job)
    and job.stage is :waiting
    and @trucks.row(truck_id) is some(truck)
    and @is_eligible(job, truck_id, truck)
}

// Whether this is the only truck that a waiting job could be offered to.
spec fn State.is_matched_except(self, truck_id: Str) -> Bool {
  every id: Text, other: Text {
    if @waits_for(id, other) { other == truck_id }
  }
}

// Whether every other waiting job could only be offered to this truck, if to any.
spec fn State.is_matched_apart_from(self, job_id: Str, truck_id: Str) -> Bool {
  every id: Text, other: Text {
    if @waits_for(id, other) { id == job_id or other == truck_id }
  }
}

fn State.oldest_job_for(self, truck_id: Str) -> Text? {
  claim if result is some(id) {
    @waits_for(id, truck_id)
  } else {
    every id: Text { not @waits_for(id, truck_id) }
  }

  truck = @trucks.get(truck_id) else panic("trucks are never removed")
  if not @is_available(truck_id, truck) { return none }

  for row in @jobs.all_by(it => it.queue) {
    invariant every id: Text {
      if @waits_for(id, truck_id) { _rest.rows_left().has(id) }
    }

    if @can_offer(row.value(), truck_id, truck) { return row.key() }
  }

  none
}

// The same, but only if that job was reported before the one with this id.
fn State.older_job_for(self, truck_id: Str, first_id: Str) -> Text? {
  id = try @oldest_job_for(truck_id)
  job = @jobs.get(id) else panic("jobs are never removed")
  if job.first_id(id) < first_id { id } else { none }
}

// What a driver needs to decide. It leaves out the member and their note, so no route can show
// those with an offer.
pub data Outline { location: Location, vehicle: Vehicle, problem: Problem }
pub data OfferedJob { offer: Offer, outline: Outline }

fn Report.outline(self) -> Outline {
  Outline { location: @location, vehicle: @vehicle, problem: @problem }
}

// Returns the offer that this driver has to answer.
pub fn State.offer_to(self, driver: Viewer, now: Moment) -> OfferedJob? {
  claim if result is some(shown) {
    shown.offer.crew.driver == driver.id and now < shown.offer.expires_at and any id: Text {
      @jobs.row(id) is some(job)
        and job.stage == :offered(shown.offer)
        and shown.outline == outline_of(job.report)
    }
  }

  (truck_id, _) = try @trucks.find(it => it.driver, driver.id)
  (_, job) = try @job_holding(truck_id)
  :offered(offer) = job.stage else return none
  if offer.crew.driver != driver.id or now >= offer.expires_at { return none }

  OfferedJob { offer, outline: job.report.outline() }
}
