// A job, as it's sent to those who may see it.
import json { Json }
import server/store
import ../access { Viewer }
import ../location { Degrees }
import ../needs { Needs, Problem, Vehicle }
import ../state { Job, Report, State, Status, Winner }
import ./paging { Page }

data Contact { id: Text, name: Text, phone: Text? }
data TruckName { id: Text, name: Text }

data WinnerView {
  truck: TruckName,
  driver: Contact,
  accepted_at: Moment,
  due_at: Moment,
  is_assigned: Bool,
}

pub data JobView {
  id: Text,
  status: Status,
  member: Contact,
  location: Degrees,
  vehicle: Vehicle,
  problem: Problem,
  note: Text,
  needs: Needs,
  winner: WinnerView?,
  reported_at: Moment,
  arrived_at: Moment?,
  ended_at: Moment?,
  replaces: Text?,
  replaced_by: Text?,
  release_reason: Text?,
}

pub JobView is Json { writes_null = true }

// Fails with 404 unless the viewer may see it.
pub fn JobView.find(state: State, viewer: Viewer, id: Str) -> JobView {
  JobView.of(state, viewer, id, state.job(viewer, id))
}

pub fn JobView.page(state: State, viewer: Viewer, page: store.Page<(Text, Job)>) -> Page<JobView> {
  proved require every (_, job) in page.items { viewer.may_see(job) }

  Page { items: page.items.map(((id, job)) => JobView.of(state, viewer, id, job)), next: page.next }
}

pub fn JobView.of(state: State, viewer: Viewer, id: Str, job: Job) -> JobView {
  // Every route that sends a job has to prove this, wherever it got the job.
  proved require viewer.may_see(job)

  spec may_call =
    viewer.is_dispatcher() or job.stage is not :completed(_) | :canceled(_) | :released(_)
  claim (result.member.phone is not none) == may_call
  claim if result.winner is some(shown) { (shown.driver.phone is not none) == may_call }

  spec may_follow = viewer.is_dispatcher() or viewer.id == job.report.member
  claim result.replaces == if may_follow { job.origin?.replaces } else { none }
  claim if job.stage is :released(release) {
    result.replaced_by == (if may_follow { some(release.replaced_by) } else { none })
      and result.release_reason
        == (if viewer.is_dispatcher() { some(release.reason) } else { none })
  } else {
    result.replaced_by is none and result.release_reason is none
  }

  Report { member: member_id, at, location, vehicle, problem, note } = job.report
  member = state.members.get(member_id) else panic("members are never removed")
  shows_phones = viewer.may_see_phones(job)
  shows_links = viewer.may_see_links(job)
  JobView {
    id,
    status: job.status(),
    member: contact(member_id, member.name, member.phone, shows_phones),
    location: location.degrees(),
    vehicle,
    problem,
    note,
    needs: job.report.needs(),
    winner: job.winner().map(winner => winner_view(state, winner, shows_phones)),
    reported_at: at,
    arrived_at: job.arrived_at,
    ended_at: job.ended_at,
    replaces: if shows_links { job.origin?.replaces } else { none },
    replaced_by: if shows_links { job.release()?.replaced_by } else { none },
    release_reason: if viewer.is_dispatcher() { job.release()?.reason } else { none },
  }
}

fn contact(id: Str, name: Str, phone: Str, shows_phone: Bool) -> Contact {
  Contact { id, name, phone: if shows_phone { phone } else { none } }
}

fn winner_view(state: State, winner: Winner, shows_phone: Bool) -> WinnerView {
  truck = state.trucks.get(winner.crew.truck) else panic("trucks are never removed")
  driver = state.drivers.get(winner.crew.driver) else panic("drivers are never removed")
  WinnerView {
    truck: TruckName { id: winner.crew.truck, name: truck.name },
    driver: contact(winner.crew.driver, driver.name, driver.phone, shows_phone),
    accepted_at: winner.at,
    due_at: winner.due_at,
    is_assigned: winner.assigned_by is not none,
  }
}
