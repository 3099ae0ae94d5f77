// The routes by which a dispatcher handles jobs that nobody takes, and trucks that are late.
import json { Json }
import server/http { Request, Response }
import server/verbs { Verbs }
import ../access { AsDispatcher }
import ../state { Eta, database, usual_eta }
import ./job_steps { take_step }
import ./job_view { JobView }
import ./paging { Page, Wanted }

pub fn add_routes(edit router: http.Router<Text>) {
  router.read("GET /queue", list_waiting)
  router.write("POST /jobs/:id/retry", offer_again)
  router.write("POST /jobs/:id/assign", assign)
  router.read("GET /late", list_late)
  router.write("POST /jobs/:id/due", set_due)
}

fn list_waiting(caller: AsDispatcher, request: Request, wanted: Wanted) -> Page<JobView> {
  database.read(request, state => {
    viewer = access.viewer_for(http.caller_of_staff(caller))
    JobView.page(state, viewer, state.list_waiting(viewer, wanted.from, wanted.limit))
  })
}

fn offer_again(caller: AsDispatcher, request: Request, id: Str) -> Response {
  take_step(request, caller, id, (state, tx) => state.offer_again(edit tx, id))
}

data Assignment is Json { truck: Text, eta_minutes: Eta = usual_eta }

fn assign(caller: AsDispatcher, request: Request, id: Str, assignment: Assignment) -> Response {
  Assignment { truck, eta_minutes } = assignment
  take_step(request, caller, id, (state, tx) => state.assign(edit tx, id, truck, eta_minutes))
}

fn list_late(caller: AsDispatcher, request: Request, wanted: Wanted) -> Page<JobView> {
  now = Clock.now()
  database.read(request, state => {
    viewer = access.viewer_for(http.caller_of_staff(caller))
    JobView.page(state, viewer, state.list_late(viewer, now, wanted.from, wanted.limit))
  })
}

data NewDue is Json { eta_minutes: Eta }

fn set_due(caller: AsDispatcher, request: Request, id: Str, due: NewDue) -> Response {
  take_step(request, caller, id, (state, tx) => state.set_due(tx, id, due.eta_minutes))
}
