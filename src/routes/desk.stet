// The routes by which a dispatcher handles jobs that nobody takes, and trucks that are late.
import json { Json }
import server/http { Request, Response }
import server/verbs { Verbs }
import ../access { AsDispatcher }
import ../state { Eta, database, usual_eta }
import ./audit
import ./job_view { JobView }
import ./paging { Page, Wanted }

pub fn add_routes(edit router: http.Router<Text>) {
  router.read("GET /queue", list_waiting)
  router.write("POST /jobs/:id/retry", offer_again)
  router.write("POST /jobs/:id/assign", assign)
  router.read("GET /late", list_late)
  router.write("POST /jobs/:id/due", set_due)
}

fn list_waiting(caller: AsDispatcher, request: Request, wanted: Wanted) -> Page<JobView> {
  database.read(request, state => {
    viewer = access.viewer_for(http.caller_of_staff(caller))
    page = state.list_waiting(viewer, wanted.from, wanted.limit)
    Page {
      items: page.items.map(((id, job)) => JobView.of(state, viewer, id, job)),
      next: page.next,
    }
  })
}

fn offer_again(caller: AsDispatcher, request: Request, id: Str) -> Response {
  database.write(request, caller, (state, tx) => {
    audit.log_record(edit tx, request, id)
    state.offer_again(edit tx, id)
    http.json_of(200, JobView.find(state, access.writer_for(tx), id))
  })
}

data Assignment is Json { truck: Text, eta_minutes: Eta = usual_eta }

fn assign(caller: AsDispatcher, request: Request, id: Str, assignment: Assignment) -> Response {
  database.write(request, caller, (state, tx) => {
    audit.log_record(edit tx, request, id)
    state.assign(edit tx, id, assignment.truck, assignment.eta_minutes)
    http.json_of(200, JobView.find(state, access.writer_for(tx), id))
  })
}

fn list_late(caller: AsDispatcher, request: Request, wanted: Wanted) -> Page<JobView> {
  now = Clock.now()
  database.read(request, state => {
    viewer = access.viewer_for(http.caller_of_staff(caller))
    page = state.list_late(viewer, now, wanted.from, wanted.limit)
    Page {
      items: page.items.map(((id, job)) => JobView.of(state, viewer, id, job)),
      next: page.next,
    }
  })
}

data NewDue is Json { eta_minutes: Eta }

fn set_due(caller: AsDispatcher, request: Request, id: Str, due: NewDue) -> Response {
  database.write(request, caller, (state, tx) => {
    audit.log_record(edit tx, request, id)
    state.set_due(tx, id, due.eta_minutes)
    http.json_of(200, JobView.find(state, access.writer_for(tx), id))
  })
}
