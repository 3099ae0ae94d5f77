// The routes for jobs.
import json { Json }
import server/http { Created, Reply, Request, Response, SignedIn }
import server/verbs { Verbs }
import ../access { AsMember, Viewer }
import ../location { Degrees }
import ../needs { Needs, Problem, Vehicle }
import ../state { Job, Note, Report, State, Status, database }
import ./paging { Page, Wanted }

pub fn add_routes(edit router: http.Router<Text>) {
  router.write("POST /jobs", report)
  router.read("GET /jobs", list)
  router.read("GET /jobs/:id", show)
  router.write("POST /jobs/:id/cancel", cancel)
}

data Contact is Json { id: Text, name: Text, phone: Text }

data JobView {
  id: Text,
  status: Status,
  member: Contact,
  location: Degrees,
  vehicle: Vehicle,
  problem: Problem,
  note: Text,
  needs: Needs,
  reported_at: Moment,
  ended_at: Moment?,
}

JobView is Json { writes_null = true }

fn job_view(state: State, id: Str, job: Job) -> JobView {
  Report { member: member_id, at, location, vehicle, problem, note } = job.report
  member = state.members.get(member_id) else panic("members are never removed")
  JobView {
    id,
    status: job.status(),
    member: Contact { id: member_id, name: member.name, phone: member.phone },
    location: location.degrees(),
    vehicle,
    problem,
    note,
    needs: job.report.needs(),
    reported_at: at,
    ended_at: job.ended_at,
  }
}

fn find_view(state: State, viewer: Viewer, id: Str) -> JobView {
  job_view(state, id, state.job(viewer, id))
}

data NewJob is Json { location: Degrees, vehicle: Vehicle, problem: Problem, note: Note = "" }

fn report(caller: AsMember, request: Request, new: NewJob) -> Response {
  database.write(request, caller.signed_in, (state, tx) => {
    NewJob { location, vehicle, problem, note } = new
    reported = Report {
      member: tx.user_id,
      at: tx.now,
      location: location.location(),
      vehicle,
      problem,
      note,
    }

    id = state.report(edit tx, reported)
    Created(find_view(state, access.writer_for(tx), id)).respond()
  })
}

data Filter is http.Query { status: Status? = none }

fn list(caller: SignedIn<Text>, request: Request, filter: Filter, wanted: Wanted) -> Page<JobView> {
  database.read(request, state => {
    page = state.list_jobs(access.viewer_for(caller), filter.status, wanted.from, wanted.limit)
    Page { items: page.items.map(((id, job)) => job_view(state, id, job)), next: page.next }
  })
}

fn show(caller: SignedIn<Text>, request: Request, id: Str) -> JobView {
  database.read(request, state => find_view(state, access.viewer_for(caller), id))
}

fn cancel(caller: SignedIn<Text>, request: Request, id: Str) -> Response {
  database.write(request, caller, (state, tx) => {
    state.cancel(edit tx, id)
    http.json_of(200, find_view(state, access.writer_for(tx), id))
  })
}
