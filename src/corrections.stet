// Correcting a report. The job keeps its id and its report's time, and so its place in line and the
// year that pays.
part of state

import error
import server/saved_state { Tx }
import ./location { Location }
import ./needs { Problem, Vehicle }

// The parts of a report to replace. One that's none stays as it is.
pub data Correction {
  location: Location? = none,
  vehicle: Vehicle? = none,
  problem: Problem? = none,
  note: Note? = none,
}

fn Report.corrected_by(self, correction: Correction) -> Report {
  Report {
    ..self,
    location: correction.location else @location,
    vehicle: correction.vehicle else @vehicle,
    problem: correction.problem else @problem,
    note: correction.note else @note,
  }
}

pub fn State.correct(edit self, edit tx: Tx, id: Str, correction: Correction) {
  viewer = access.writer_for(tx)
  job = @job(viewer, id)
  if not viewer.may_correct(job) {
    fail error.forbidden("only its member or a dispatcher may correct a job")
  }

  if job.stage is not :waiting { fail wrong_stage(job) }
  report = job.report.corrected_by(correction)
  if report == job.report { return }

  @jobs.put(id, Job { ..job, report })
  @offer_next(edit tx, id)
}
