// The club's trucks.
part of state

import error
import server/saved_state { Tx }
import server/store
import ./location { Location }
import ./needs { Rig }

pub data Truck { name: Name, rig: Rig, driver: Text?, location: Location, on_duty: Bool }
pub data TruckIndexes { driver: store.Index<Text> }

pub TruckIndexes is store.Indexes<Text, Truck> {
  fn add_keys(edit self, _id: Text, truck: Truck) {
    if truck.driver is some(driver) { @driver.add_unique(driver) }
  }
}

// Returns the truck that this driver drives, and its id.
pub fn State.truck_of(self, driver: Str) -> (Text, Truck) {
  @trucks.find(it => it.driver, driver) else fail error.not_found("you have no truck")
}

// Returns the new truck's id.
pub fn State.add_truck(edit self, edit tx: Tx, take truck: Truck) -> Text {
  id = tx.new_id()
  @check_driver(id, truck)
  @trucks.insert(id, truck)
  id
}

pub fn State.change_truck(edit self, id: Str, take truck: Truck) {
  if not @trucks.has(id) { fail error.not_found() }
  @check_driver(id, truck)
  @trucks.put(id, truck)
}

fn State.check_driver(self, id: Str, truck: Truck) {
  if truck.driver is some(driver) and not @drivers.has(driver) {
    fail error.bad_request("there's no such driver", code: "unknown_driver")
  }

  if @trucks.has_conflict(id, truck) {
    fail error.conflict("that driver has another truck", code: "driver_taken")
  }

  can_answer = truck.driver is some(driver) and @tokens.has(driver)
  if truck.on_duty and not can_answer {
    fail error.conflict("a truck on duty needs a driver who can sign in", code: "no_driver")
  }
}

// Does nothing if they have no truck.
fn State.take_off_duty(edit self, driver: Str) {
  (id, truck) = @trucks.find(it => it.driver, driver) else return
  @change_truck(id, Truck { ..truck, on_duty: false })
}
