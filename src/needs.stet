// What a job needs of a truck, and whether a truck has it.
import json { Json }

pub type Equipment = tire_kit | jump_starter | lockout_kit | fuel_can | winch | wheel_lift | flatbed
pub Equipment is Json

pub type Problem =
  | flat_tire
  | dead_battery
  | locked_out
  | out_of_fuel
  | stuck
  | breakdown
  | collision

pub Problem is Json

pub type Kilograms = Int where 0 <= it <= 1_000_000
pub type Weight = Int where 1 <= it <= 1_000_000

pub type Description = Text
  where not it.is_blank() and it.char_count() <= 200, "must have 1 to 200 characters"

// `flatbed_only` is for a vehicle that mustn't be towed on its own wheels, such as a motorcycle or
// one with all-wheel drive.
pub data Vehicle { description: Description, weight_kg: Weight, flatbed_only: Bool = false }
pub Vehicle is Json

// What a truck carries, and the heaviest vehicle that it can move.
pub data Rig { equipment: List<Equipment>, capacity_kg: Kilograms }

pub data Needs { equipment: Equipment, capacity_kg: Kilograms }
pub Needs is Json

// A job that's mended at the roadside doesn't move the vehicle, so it needs no capacity.
pub fn needs_of(problem: Problem, vehicle: Vehicle) -> Needs {
  mend = match problem {
    :flat_tire => Equipment.tire_kit
    :dead_battery => :jump_starter
    :locked_out => :lockout_kit
    :out_of_fuel => :fuel_can
    :stuck => return moved_by(:winch, vehicle)
    :breakdown =>
      return moved_by(if vehicle.flatbed_only { :flatbed } else { :wheel_lift }, vehicle)
    :collision => return moved_by(:flatbed, vehicle)
  }

  Needs { equipment: mend, capacity_kg: 0 }
}

fn moved_by(equipment: Equipment, vehicle: Vehicle) -> Needs {
  Needs { equipment, capacity_kg: vehicle.weight_kg }
}

// A flatbed can carry whatever a wheel lift could tow.
pub fn Rig.meets(self, needs: Needs) -> Bool {
  is_equipped =
    @equipment.has(needs.equipment) or (needs.equipment is :wheel_lift and @equipment.has(:flatbed))
  is_equipped and @capacity_kg >= needs.capacity_kg
}

// The harm that `needs_of` and `meets` are there to prevent, and that they never turn away a truck
// that could do the job.
pub proof fn a_truck_can_do_its_job(rig: Rig, problem: Problem, vehicle: Vehicle) {
  spec can_move_it = rig.capacity_kg >= vehicle.weight_kg
  spec can_tow_it =
    rig.equipment.has(:flatbed) or (rig.equipment.has(:wheel_lift) and not vehicle.flatbed_only)

  claim rig.meets(needs_of(problem, vehicle)) == match problem {
    :flat_tire => rig.equipment.has(:tire_kit)
    :dead_battery => rig.equipment.has(:jump_starter)
    :locked_out => rig.equipment.has(:lockout_kit)
    :out_of_fuel => rig.equipment.has(:fuel_can)
    :stuck => rig.equipment.has(:winch) and can_move_it
    :breakdown => can_tow_it and can_move_it
    :collision => rig.equipment.has(:flatbed) and can_move_it
  }
}

test "a truck can tow a vehicle of exactly its capacity, and no more" {
  rig = Rig { equipment: [:wheel_lift], capacity_kg: 2000 }
  expect rig.meets(needs_of(:breakdown, Vehicle { description: "van", weight_kg: 2000 }))
  expect not rig.meets(needs_of(:breakdown, Vehicle { description: "van", weight_kg: 2001 }))
}

test "a small van can start a heavy vehicle" {
  van = Rig { equipment: [:jump_starter], capacity_kg: 0 }
  expect van.meets(needs_of(:dead_battery, Vehicle { description: "bus", weight_kg: 12_000 }))
}
