// Correcting a report. The job keeps its id and its report's time, and so its place in line and the
// year that pays.
part of state

import error
import server/saved_state { Tx }
import ./location { Location }
import ./needs { Problem, Vehicle }

// The parts of a report to replace. One that's none stays as it is.
pub data Correction {
  location: Location? = none,
  vehicle: Vehicle? = none,
  problem: Problem? = none,
  note: Note? = none,
}

fn Report.corrected_by(self, correction: Correction) -> Report {
  Report {
    ..self,
    location: correction.location else @location,
    vehicle: correction.vehicle else @vehicle,
    problem: correction.problem else @problem,
    note: correction.note else @note,
  }
}

// A job that has been won can't go to another truck, so a correction that its truck couldn't do is
// refused.
pub fn State.correct(edit self, edit tx: Tx, id: Str, correction: Correction) {
  viewer = access.writer_for(tx)
  job = @job(viewer, id)
  if not viewer.may_correct(job) {
    fail error.forbidden("only its member or a dispatcher may correct a job")
  }

  if job.stage is not :waiting | :accepted(_) { fail wrong_stage(job) }
  report = job.report.corrected_by(correction)
  if report == job.report { return }

  corrected = Job { ..job, report }
  @jobs.put(id, corrected)
  crew = job.holder() else return @offer_next(edit tx, id)
  truck = @trucks.get(crew.truck) else panic("trucks are never removed")
  if truck.can_keep(corrected) { return }

  fail error.conflict(
    "the truck on its way can't do that, so ask its driver or a dispatcher to release the job",
    code: "truck_unsuitable",
  )
}
