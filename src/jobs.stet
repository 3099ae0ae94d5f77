// Jobs, from their report to their end.
part of state

import error
import server/saved_state { Tx }
import server/store
import ./access { Viewer }
import ./location { Location }
import ./needs { Needs, Problem, Vehicle }

pub type Note = Text where it.char_count() <= 2000, "must have at most 2,000 characters"

// What the member said. All but `member` and `at` can be corrected.
pub data Report {
  member: Text,
  at: Moment,
  location: Location,
  vehicle: Vehicle,
  problem: Problem,
  note: Note,
}

pub fn Report.needs(self) -> Needs { needs.needs_of(@problem, @vehicle) }

// The crew that has the job, and since when. `assigned_by` is the dispatcher who gave it to them,
// if they didn't accept an offer.
pub data Winner { crew: Crew, at: Moment, due_at: Moment, assigned_by: Text? = none }

pub Winner is store.Row {
  version = 2
  fn upgrade(take old: WinnerV1) -> Winner {
    Winner { crew: old.crew, at: old.at, due_at: old.at + 45m, assigned_by: old.assigned_by }
  }
}

// A winner as it was saved before there were due times.
data WinnerV1 { crew: Crew, at: Moment, assigned_by: Text? = none }
pub WinnerV1 is store.Row

pub type Stage =
  | waiting
  | offered(Offer)
  | accepted(Winner)
  | arrived(Winner)
  | completed(Winner)
  | canceled(Winner?)
  | released(Release)

// A stage without its details.
pub type Status = waiting | offered | accepted | arrived | completed | canceled | released

pub data Job {
  report: Report,
  stage: Stage = :waiting,
  // The trucks that aren't offered it, since they declined it or let it expire. A replacement
  // starts with its earlier job's, and the released truck.
  barred: List<Text> = [],
  arrived_at: Moment? = none,
  ended_at: Moment? = none,
  origin: Origin? = none,       // only for a replacement
  as_offered: Outline? = none,  // only in older data, as stale_offers.stet explains
  withdrawals: Withdrawals = 0,
}

// The bars are saved under the name that they first had.
pub Job is store.Row { barred as "passed" }

pub fn Job.status(self) -> Status {
  match @stage {
    :waiting => :waiting
    :offered(_) => :offered
    :accepted(_) => :accepted
    :arrived(_) => :arrived
    :completed(_) => :completed
    :canceled(_) => :canceled
    :released(_) => :released
  }
}

pub fn Job.is_open(self) -> Bool { @stage is not :completed(_) | :canceled(_) | :released(_) }
fn Job.awaits_truck(self) -> Bool { @stage is :waiting | :offered(_) | :accepted(_) }

pub fn Job.winner(self) -> Winner? {
  match @stage {
    :waiting | :offered(_) => none
    :accepted(winner) | :arrived(winner) | :completed(winner) => winner
    :canceled(winner) => winner
    :released(release) => release.winner
  }
}

// The crew that the job keeps from other work.
fn Job.holder(self) -> Crew? {
  match @stage {
    :offered(offer) => offer.crew
    :accepted(winner) | :arrived(winner) => winner.crew
    :waiting | :completed(_) | :canceled(_) | :released(_) => none
  }
}

pub data JobIndexes {
  status: store.Index<Text>,
  party: store.Index<Text>,     // its member, and its winner's driver
  reporter: store.Index<Text>,  // its member, unless it's a replacement
  open_for: store.Index<Text>,  // its member, until it ends
  truck: store.Index<Text>,     // its holder's
  offer: store.Index<Text>,
  expiry: store.Due,

  // These keep a replacement in the place of its breakdown's first job, since ids are in order.
  queue: store.Index<Text>,          // that job's id, while it waits
  due: store.Index<(Moment, Text)>,  // when its winner is due and that id, until they arrive
}

pub JobIndexes is store.Indexes<Text, Job> {
  fn add_keys(edit self, id: Text, job: Job) {
    @status.add(job.status().name)
    @party.add(job.report.member)
    if job.winner() is some(winner) { @party.add(winner.crew.driver) }
    if job.origin is none { @reporter.add(job.report.member) }
    if job.is_open() { @open_for.add_unique(job.report.member) }
    if job.holder() is some(crew) { @truck.add_unique(crew.truck) }
    if job.stage is :offered(offer) {
      @offer.add_unique(offer.id)
      @expiry.add(offer.expires_at)
    }

    if job.stage is :waiting { @queue.add(job.first_id(id)) }
    if job.stage is :accepted(winner) { @due.add((winner.due_at, job.first_id(id))) }
  }
}

// ## Reading

// A job that the viewer may not see gets 404, as if it didn't exist.
pub fn State.job(self, viewer: Viewer, id: Str) -> Job {
  claim succeeds == (@jobs.row(id) is some(stored) and viewer.may_see(stored))
  claim if succeeds { @jobs.row(id) == result } else { fails error.Error { status: 404, .. } }

  job = error.found(@jobs.get(id))
  if not viewer.may_see(job) { fail error.not_found() }
  job
}

// Returns a page of the jobs that the viewer may see, with their ids, newest first.
pub fn State.list_jobs(
  self,
  viewer: Viewer,
  status: Status?,
  cursor: Str,
  limit: Int,
) -> store.Page<(Text, Job)> {
  claim every (id, job) in result.items { @jobs.row(id) == job and viewer.may_see(job) }

  page_of(@jobs, viewer, status, cursor, limit)
}

// This takes just the table, so that privacy.stet can tell that no other table affects the list.
fn page_of(
  jobs: store.Table<Text, Job, store.InMemory, JobIndexes>,
  viewer: Viewer,
  status: Status?,
  cursor: Str,
  limit: Int,
) -> store.Page<(Text, Job)> {
  if not viewer.is_dispatcher() {
    own = jobs.all_with_key(it => it.party, viewer.id).reversed()
    return own.page(cursor, limit, (id, job) => listed(viewer, status, id, job))
  }

  if status is some(wanted) {
    matching = jobs.all_with_key(it => it.status, wanted.name).reversed()
    return matching.page(cursor, limit, (id, job) => listed(viewer, status, id, job))
  }

  jobs.all().reversed().page(cursor, limit, (id, job) => listed(viewer, status, id, job))
}

fn listed(viewer: Viewer, status: Status?, id: Str, job: Job) -> (Text, Job)? {
  if viewer.may_see(job) and (status is none or status == job.status()) { (id, job) } else { none }
}

// ## Reporting and ending

// Canceling is free, so without a quota one member could fill the store.
const max_reports_per_day = 50

// Returns the new job's id.
pub fn State.report(edit self, edit tx: Tx, take report: Report) -> Text {
  if @jobs.count_by(it => it.open_for, report.member) > 0 {
    fail error.conflict("you already have a job that's open", code: "job_open")
  }

  @check_cover(report)
  latest =
    @jobs.all_with_key(it => it.reporter, report.member).reversed().limit(max_reports_per_day)
  if latest.values().count(job => report.at - job.report.at < 24h) == max_reports_per_day {
    fail error.new(429, "you've reported too many jobs today", code: "too_many_reports")
  }

  id = tx.new_id()
  @jobs.insert(id, Job { report })
  @offer_next(edit tx, id)
  id
}

pub fn State.cancel(edit self, edit tx: Tx, id: Str) {
  claim if (old self).is_matched() { @is_matched() }

  viewer = access.writer_for(tx)
  job = @job(viewer, id)
  if not viewer.may_cancel(job) {
    fail error.forbidden("only its member or a dispatcher may cancel a job")
  }

  if not job.awaits_truck() { fail wrong_stage(job) }
  if job.stage is :offered(offer) { @record_end(tx, id, offer, offer.unanswered_outcome(tx.now)) }
  @jobs.put(id, Job { ..job, stage: :canceled(job.winner()), ended_at: tx.now })
  if job.holder() is some(crew) { @find_work_for(edit tx, crew.truck) }
}

// Frees the truck, and lets the member report another job.
pub fn State.complete(edit self, edit tx: Tx, id: Str) {
  claim if (old self).is_matched() { @is_matched() }

  viewer = access.writer_for(tx)
  job = @job(viewer, id)
  if not viewer.may_complete(job) {
    fail error.forbidden("only its driver or a dispatcher may complete a job")
  }

  :arrived(winner) = job.stage else fail wrong_stage(job)
  @jobs.put(id, Job { ..job, stage: :completed(winner), ended_at: tx.now })
  @find_work_for(edit tx, winner.crew.truck)
}

fn wrong_stage(job: Job) -> error.Error {
  status = job.status()
  error.conflict("the job's status is {status}", code: "job_{status}")
}
