// The club's trucks.
part of state

import error
import server/saved_state { Tx }
import server/store
import ./location { Location }
import ./needs { Rig }

pub data Truck { name: Name, rig: Rig, driver: Text?, location: Location, on_duty: Bool }
pub data TruckIndexes { driver: store.Index<Text> }

pub TruckIndexes is store.Indexes<Text, Truck> {
  fn add_keys(edit self, _id: Text, truck: Truck) {
    if truck.driver is some(driver) { @driver.add_unique(driver) }
  }
}

// Whether this truck can keep the job that it's holding. It may go off duty once it has won.
fn Truck.can_keep(self, job: Job) -> Bool {
  crew = job.holder() else panic("only a job with a holder is kept")
  @driver == crew.driver
    and @rig.meets(job.report.needs())
    and (@on_duty or job.stage is not :offered(_))
}

// Returns the truck that this driver drives, and its id.
pub fn State.truck_of(self, driver: Str) -> (Text, Truck) {
  @trucks.find(it => it.driver, driver) else fail error.not_found("you have no truck")
}

// Returns the new truck's id.
pub fn State.add_truck(edit self, edit tx: Tx, take truck: Truck) -> Text {
  id = tx.new_id()
  @check_driver(id, truck)
  @trucks.insert(id, truck)
  @find_work_for(edit tx, id)
  id
}

// Ends an offer that the truck can no longer take. But a job that it has won can't go to another,
// so a change that would leave it unable to do that job is refused.
pub fn State.change_truck(edit self, edit tx: Tx, id: Str, truck: Truck) {
  claim if succeeds and (old self).is_matched() { @is_matched() }
  claim if succeeds and (old self).is_matched() { @offers_nearest_since(old self) }

  was = error.found(@trucks.get(id))
  @check_driver(id, truck)
  @trucks.put(id, truck)

  // This is by far the commonest change, and it makes no difference to which jobs the truck can
  // take.
  if truck == Truck { ..was, location: truck.location } { return }

  (job_id, job) = @job_holding(id) else return @find_work_for(edit tx, id)
  can_keep = truck.can_keep(job)
  if job.stage is :offered(offer) {
    if not can_keep {
      // A driver who goes off duty declines, or going back on would bring them the job again.
      declines = tx.user_id == offer.crew.driver and tx.now < offer.expires_at
      outcome = if declines { Outcome.declined } else { offer.unanswered_outcome(tx.now) }
      @move_on(edit tx, OpenOffer { job_id, job, offer }, outcome)
    }
  } else if not can_keep {
    fail error.conflict(
      "the truck has a job that needs that driver and equipment",
      code: "truck_on_job",
    )
  }
}

// Returns the id of the job that this truck has been offered or is doing.
pub fn State.job_id_of(self, truck_id: Str) -> Text? { (try @job_holding(truck_id)).0 }

fn State.check_driver(self, id: Str, truck: Truck) {
  if truck.driver is some(driver) and not @drivers.has(driver) {
    fail error.bad_request("there's no such driver", code: "unknown_driver")
  }

  if @trucks.has_conflict(id, truck) {
    fail error.conflict("that driver has another truck", code: "driver_taken")
  }

  can_answer = truck.driver is some(driver) and @tokens.has(driver)
  if truck.on_duty and not can_answer {
    fail error.conflict("a truck on duty needs a driver who can sign in", code: "no_driver")
  }
}

// Does nothing if they have no truck.
fn State.take_off_duty(edit self, edit tx: Tx, driver: Str) {
  (id, truck) = @trucks.find(it => it.driver, driver) else return
  @change_truck(edit tx, id, Truck { ..truck, on_duty: false })
}
