// The routes for jobs.
import json { Json }
import server/http { Created, Reply, Request, Response, SignedIn }
import server/verbs { Verbs }
import ../access { AsDriver, AsMember, Viewer }
import ../location { Degrees }
import ../needs { Problem, Vehicle }
import ../state { Correction, Note, Reason, Report, State, Status, database }
import ./job_steps { take_step }
import ./job_view { JobView }
import ./paging { Page, Wanted }

pub fn add_routes(edit router: http.Router<Text>) {
  router.write("POST /jobs", report)
  router.read("GET /jobs", list)
  router.read("GET /jobs/:id", show)
  router.write("PATCH /jobs/:id", correct)
  router.write("POST /jobs/:id/cancel", cancel)
  router.write("POST /jobs/:id/arrive", arrive)
  router.write("POST /jobs/:id/complete", complete)
  router.write("POST /jobs/:id/release", release)
}

data NewJob is Json { location: Degrees, vehicle: Vehicle, problem: Problem, note: Note = "" }

fn report(caller: AsMember, request: Request, new: NewJob) -> Response {
  database.write(request, caller.signed_in, (state, tx) => {
    NewJob { location, vehicle, problem, note } = new
    reported = Report {
      member: tx.user_id,
      at: tx.now,
      location: location.location(),
      vehicle,
      problem,
      note,
    }

    id = state.report(edit tx, reported)
    Created(JobView.find(state, access.writer_for(tx), id)).respond()
  })
}

data Filter is http.Query { status: Status? = none }

fn list(caller: SignedIn<Text>, request: Request, filter: Filter, wanted: Wanted) -> Page<JobView> {
  database.read(request, state => job_page(state, access.viewer_for(caller), filter.status, wanted))
}

pub fn job_page(state: State, viewer: Viewer, status: Status?, wanted: Wanted) -> Page<JobView> {
  JobView.page(state, viewer, state.list_jobs(viewer, status, wanted.from, wanted.limit))
}

fn show(caller: SignedIn<Text>, request: Request, id: Str) -> JobView {
  database.read(request, state => JobView.find(state, access.viewer_for(caller), id))
}

// This isn't an `http.Patch`, which would merge a location or a vehicle with the old one.
data JobChanges { location: Degrees?, vehicle: Vehicle?, problem: Problem?, note: Note? }
JobChanges is Json { null_is_none = false }

fn correct(caller: SignedIn<Text>, request: Request, id: Str, changes: JobChanges) -> Response {
  JobChanges { location, vehicle, problem, note } = changes
  correction = Correction { location: location?.location(), vehicle, problem, note }
  take_step(request, caller, id, (state, tx) => state.correct(edit tx, id, correction))
}

fn cancel(caller: SignedIn<Text>, request: Request, id: Str) -> Response {
  take_step(request, caller, id, (state, tx) => state.cancel(edit tx, id))
}

fn arrive(caller: AsDriver, request: Request, id: Str) -> Response {
  take_step(request, caller.signed_in, id, (state, tx) => state.arrive(tx, id))
}

fn complete(caller: SignedIn<Text>, request: Request, id: Str) -> Response {
  take_step(request, caller, id, (state, tx) => state.complete(edit tx, id))
}

data NewRelease is Json { reason: Reason }

fn release(caller: SignedIn<Text>, request: Request, id: Str, new: NewRelease) -> Response {
  take_step(request, caller, id, (state, tx) => state.release(edit tx, id, new.reason))
}
