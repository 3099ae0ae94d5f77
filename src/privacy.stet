// Proves that a member's or a driver's replies don't depend on what they may not see, refusals
// included. Nothing calls this code. Each function asks twice, and claims that the answers are the
// same. They don't use `Viewer.may_see`, or a slip there would change the rule along with the code.
import error
import server/saved_state { Tx }
import ./access { Role, Viewer }
import ./routes/job_view { JobView }
import ./routes/jobs
import ./routes/members { MemberView }
import ./routes/offers { OwnOffer }
import ./routes/paging { Page, Wanted }
import ./routes/trucks { TruckView }
import ./state { Correction, Driver, Eta, Member, Phone, Reason, State, Status }

// ## People's records

// Each GET that's open to a member or a driver. Add a case for a new one.
pub type Get =
  | job(Text)
  | jobs(Status?, wanted: Wanted)
  | offer(Moment)
  | truck
  | membership(Moment)

type Reply =
  | job(JobView)
  | jobs(Page<JobView>)
  | offer(OwnOffer)
  | truck(TruckView)
  | membership(MemberView)
  | refused(error.Error)

fn reply_to(state: State, viewer: Viewer, get: Get) -> Reply {
  match get {
    :job(id) => Reply.job(JobView.find(state, viewer, id))
    :jobs(status, wanted) => :jobs(jobs.job_page(state, viewer, status, wanted))
    :offer(now) => :offer(offers.own_offer(state, viewer, now))
    :truck => :truck(trucks.own_truck(state, viewer.id))
    :membership(now) => :membership(members.member_view(state, viewer.id, now))
  } catch refusal {
    :refused(refusal)
  }
}

// A member's phone number and allowance are hidden from all but the driver who has their open job.
// Their name is too, from anyone who has never won a job of theirs.
pub fn a_member_is_hidden(
  edit state: State,
  viewer: Viewer,
  get: Get,
  id: Str,
  changed: Member,
) -> ProofOnly<Bool> fails nothing {
  claim result

  member = state.members.get(id) else return proof_only(true)
  if viewer.is_dispatcher() or viewer.id == id { return proof_only(true) }
  spec may_know = state.is_serving(viewer.id, id)
    or (changed.name != member.name and state.has_served(viewer.id, id))

  before = reply_to(state, viewer, get)
  state.change_member(id, changed) catch _ { return proof_only(true) }
  after = reply_to(state, viewer, get)
  if get is :jobs(status, wanted) {
    spec page = state.list_jobs(viewer, status, wanted.from, wanted.limit)
    prove identical(page, (old state).list_jobs(viewer, status, wanted.from, wanted.limit))
    prove may_know or every (_, job) in page.items {
      job.report.member != id or (changed.name == member.name and not job.is_open())
    }

    prove may_know or every (job_id, job) in page.items {
      if JobView.of(old state, viewer, job_id, job) returns was
          and JobView.of(state, viewer, job_id, job) returns now {
        identical(was, now)
      }
    }

    prove if jobs.job_page(old state, viewer, status, wanted) returns was
        and jobs.job_page(state, viewer, status, wanted) returns now {
      may_know or identical(was, now)
    }
  }

  proof_only(may_know or identical(before, after))
}

// The same goes for a driver's phone number and name.
pub fn a_driver_is_hidden(
  edit state: State,
  viewer: Viewer,
  get: Get,
  id: Str,
  changed: Driver,
) -> ProofOnly<Bool> fails nothing {
  claim result

  driver = state.drivers.get(id) else return proof_only(true)
  if viewer.is_dispatcher() or viewer.id == id { return proof_only(true) }
  spec may_know = state.is_serving(id, viewer.id)
    or (changed.name != driver.name and state.has_served(id, viewer.id))

  before = reply_to(state, viewer, get)
  state.change_driver(id, changed) catch _ { return proof_only(true) }
  after = reply_to(state, viewer, get)
  if get is :jobs(status, wanted) {
    spec page = state.list_jobs(viewer, status, wanted.from, wanted.limit)
    prove identical(page, (old state).list_jobs(viewer, status, wanted.from, wanted.limit))
    prove may_know or every (_, job) in page.items {
      job.winner()?.crew.driver != id or (changed.name == driver.name and not job.is_open())
    }

    prove may_know or every (job_id, job) in page.items {
      if JobView.of(old state, viewer, job_id, job) returns was
          and JobView.of(state, viewer, job_id, job) returns now {
        identical(was, now)
      }
    }

    prove if jobs.job_page(old state, viewer, status, wanted) returns was
        and jobs.job_page(state, viewer, status, wanted) returns now {
      may_know or identical(was, now)
    }
  }

  proof_only(may_know or identical(before, after))
}

// ## Other people's jobs and offers

// Each request by which a member or a driver can name a job or an offer.
pub type Attempt =
  | show
  | correct(Correction)
  | cancel
  | arrive
  | complete
  | release(Reason)
  | accept(Eta)
  | decline

spec fn is_stranger_in(state: State, person: Str, attempt: Attempt, id: Str) -> Bool {
  if attempt is :accept(_) | :decline {
    not state.was_offered(person, id)
  } else {
    not state.is_party(person, id)
  }
}

fn refusal_of(edit state: State, edit tx: Tx, attempt: Attempt, id: Str) -> error.Error? {
  claim if (old tx).role != Role.dispatcher.rank
      and is_stranger_in(old state, (old tx).user_id, attempt, id) {
    identical(result, some(error.not_found())) and identical(tx, old tx)
  }

  match attempt {
    :show => { _ = JobView.find(state, access.writer_for(tx), id) }
    :correct(correction) => state.correct(edit tx, id, correction)
    :cancel => state.cancel(edit tx, id)
    :arrive => state.arrive(tx, id)
    :complete => state.complete(edit tx, id)
    :release(reason) => state.release(edit tx, id, reason)
    :accept(eta) => { _ = state.accept(tx, id, eta) }
    :decline => state.decline(edit tx, id)
  } catch refusal {
    return refusal
  }

  none
}

// Someone else's job or offer gets the very same refusal in any two states, and so the same as if
// it didn't exist. That includes a job that the caller declined, or that their truck did before
// they had it.
pub fn a_stranger_learns_nothing(
  edit one: State,
  edit other: State,
  edit tx: Tx,
  attempt: Attempt,
  id: Str,
) -> ProofOnly<Bool> fails nothing {
  claim result

  spec is_stranger = tx.role != Role.dispatcher.rank
    and is_stranger_in(one, tx.user_id, attempt, id)
    and is_stranger_in(other, tx.user_id, attempt, id)

  first = refusal_of(edit one, edit tx, attempt, id)
  second = refusal_of(edit other, edit tx, attempt, id)
  proof_only(not is_stranger or (first is not none and identical(first, second)))
}
