// The routes for trucks' records. Dispatchers keep them, and a driver may say where their own truck
// is and whether it's on duty.
import error
import json { Json }
import server/http { Created, Reply, Request, Response }
import server/verbs { Verbs }
import ../access { AsDispatcher, AsDriver }
import ../location { Degrees }
import ../needs { Equipment, Kilograms, Rig }
import ../state { Name, State, Truck, database }
import ./audit
import ./paging { Page, Wanted }

pub fn add_routes(edit router: http.Router<Text>) {
  router.write("POST /trucks", add)
  router.read("GET /trucks", list)
  router.read("GET /trucks/:id", show)
  router.write("PATCH /trucks/:id", change)
  router.read("GET /me/truck", show_own)
  router.write("PATCH /me/truck", change_own)
}

data TruckFields is Json {
  name: Name,
  equipment: List<Equipment>,
  capacity_kg: Kilograms,
  location: Degrees,
  driver: Text? = none,
  on_duty: Bool = false,
}

fn TruckFields.of(truck: Truck) -> TruckFields {
  Truck { name, rig: Rig { equipment, capacity_kg }, driver, location, on_duty } = truck
  TruckFields { name, equipment, capacity_kg, location: location.degrees(), driver, on_duty }
}

fn TruckFields.truck(self) -> Truck {
  rig = Rig {
    equipment: Equipment.all.filter(item => @equipment.has(item)),
    capacity_kg: @capacity_kg,
  }

  Truck { name: @name, rig, driver: @driver, location: @location.location(), on_duty: @on_duty }
}

pub data TruckView {
  id: Text,
  name: Text,
  equipment: List<Equipment>,
  capacity_kg: Int,
  location: Degrees,
  driver: Text?,
  on_duty: Bool,
  job: Text?,
}

pub TruckView is Json { writes_null = true }

fn truck_view(state: State, id: Str) -> TruckView {
  TruckFields { name, equipment, capacity_kg, location, driver, on_duty } =
    TruckFields.of(error.found(state.trucks.get(id)))
  TruckView {
    id,
    name,
    equipment,
    capacity_kg,
    location,
    driver,
    on_duty,
    job: state.job_id_of(id),
  }
}

fn add(caller: AsDispatcher, request: Request, fields: TruckFields) -> Response {
  database.write(request, caller, (state, tx) => {
    id = state.add_truck(edit tx, fields.truck())
    Created(truck_view(state, id)).respond()
  })
}

fn list(_: AsDispatcher, request: Request, wanted: Wanted) -> Page<TruckView> {
  database.read(request, state => {
    page = state.trucks.all().page(wanted.from, wanted.limit, (id, _) => truck_view(state, id))
    Page { items: page.items, next: page.next }
  })
}

fn show(_: AsDispatcher, request: Request, id: Str) -> TruckView {
  database.read(request, state => truck_view(state, id))
}

fn change(
  caller: AsDispatcher,
  request: Request,
  id: Str,
  patch: http.Patch<TruckFields>,
) -> Response {
  database.write(request, caller, (state, tx) => {
    audit.log_record(edit tx, request, id)
    fields = patch.applied_to(TruckFields.of(error.found(state.trucks.get(id))))
    state.change_truck(edit tx, id, fields.truck())
    http.json_of(200, truck_view(state, id))
  })
}

fn show_own(caller: AsDriver, request: Request) -> TruckView {
  database.read(request, state => own_truck(state, caller.signed_in.id))
}

pub fn own_truck(state: State, driver: Str) -> TruckView {
  truck_view(state, state.truck_of(driver).0)
}

data OwnFields is Json { location: Degrees, on_duty: Bool }

fn change_own(caller: AsDriver, request: Request, patch: http.Patch<OwnFields>) -> Response {
  database.write(request, caller.signed_in, (state, tx) => {
    (id, truck) = state.truck_of(tx.user_id)
    OwnFields { location, on_duty } =
      patch.applied_to(OwnFields { location: truck.location.degrees(), on_duty: truck.on_duty })
    state.change_truck(edit tx, id, Truck { ..truck, location: location.location(), on_duty })
    http.json_of(200, truck_view(state, id))
  })
}
