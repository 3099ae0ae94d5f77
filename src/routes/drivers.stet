// The routes for drivers' records.
import error
import json { Json }
import server/auth
import server/http { Created, Reply, Request, Response }
import server/verbs { Verbs }
import ../access { AsDispatcher }
import ../state { Driver, Name, Phone, database }
import ./audit
import ./paging { Page, Wanted }

pub fn add_routes(edit router: http.Router<Text>) {
  router.write("POST /drivers", enroll)
  router.read("GET /drivers", list)
  router.read("GET /drivers/:id", show)
  router.write("PATCH /drivers/:id", change)
}

data DriverFields is Json { name: Name, phone: Phone }
data DriverView is Json { id: Text, name: Text, phone: Text }

fn DriverFields.driver(self) -> Driver { Driver { name: @name, phone: @phone } }

fn driver_view(id: Str, driver: Driver) -> DriverView {
  DriverView { id, name: driver.name, phone: driver.phone }
}

fn enroll(caller: AsDispatcher, request: Request, fields: DriverFields) -> Response {
  token = auth.new_token()
  response = database.write(request, caller, (state, tx) => {
    id = state.add_driver(edit tx, fields.driver())
    state.set_token(id, token.hash)
    Created(driver_view(id, fields.driver())).respond()
  })

  response.with_token("token", token)
}

fn list(_: AsDispatcher, request: Request, wanted: Wanted) -> Page<DriverView> {
  database.read(request, state => {
    page = state.drivers.all().page(wanted.from, wanted.limit, (id, row) => driver_view(id, row))
    Page { items: page.items, next: page.next }
  })
}

fn show(_: AsDispatcher, request: Request, id: Str) -> DriverView {
  database.read(request, state => driver_view(id, error.found(state.drivers.get(id))))
}

fn change(
  caller: AsDispatcher,
  request: Request,
  id: Str,
  patch: http.Patch<DriverFields>,
) -> Response {
  database.write(request, caller, (state, tx) => {
    audit.log_record(edit tx, request, id)
    Driver { name, phone } = error.found(state.drivers.get(id))
    driver = patch.applied_to(DriverFields { name, phone }).driver()
    state.change_driver(id, driver)
    http.json_of(200, driver_view(id, driver))
  })
}
