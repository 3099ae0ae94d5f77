// What the routes that change a job have in common.
import server/http { Request, Response }
import server/saved_state { Author, Edit }
import ../access
import ../state { State, database }
import ./audit
import ./job_view { JobView }

// Takes a step on the job whose id is in the path, and replies with that job.
pub fn take_step(request: Request, by: any Author, id: Str, step: Edit<State>) -> Response {
  take_step_for_job(request, by, id, (state, tx) => {
    step(edit state, edit tx)
    id
  })
}

// The same for a path that has another record's id. Here `step` returns the job's.
pub fn take_step_for_job(
  request: Request,
  by: any Author,
  id: Str,
  step: Edit<State, Text>,
) -> Response {
  database.write(request, by, (state, tx) => {
    audit.log_record(edit tx, request, id)
    job_id = step(edit state, edit tx)
    http.json_of(200, JobView.find(state, access.writer_for(tx), job_id))
  })
}
