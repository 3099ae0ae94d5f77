// Keeping trucks' records.
import server/scenarios
import ./club { change_truck, crew, dispatcher, driver, field, member, with_server }

with scenarios

test "a dispatcher changes some of a truck's record, and the rest stays" {
  with_server(() => {
    tom = crew("tom", north: 1)
    expect change_truck(tom, `{"equipment":["flatbed","winch","winch"]}`).status() == 200
    expect change_truck(tom, `{"location":{"lat":51.5073509,"lon":-0.1277583}}`).status() == 200

    truck = dispatcher().get("/trucks/{tom.truck}")
    expect truck.json_at("equipment") == `["winch","flatbed"]`
    expect truck.json_at("location") == `{"lat":51.507351,"lon":-0.127758}`
    expect truck.int_at("capacity_kg") == 3000 and truck.text_at("driver") == tom.driver
    expect dispatcher().get("/trucks").json_at("items.0") == truck.body

    for bad in [`{"location":{"lat":91}}`, `{"capacity_kg":-1}`, `{"equipment":["crane"]}`] {
      expect change_truck(tom, bad).status() == 400
    }
  })
}

test "a driver has one truck at most, and a truck on duty has a driver" {
  with_server(() => {
    (tom, uma) = (crew("tom", north: 1), crew("uma", north: 2))
    expect change_truck(tom, field("driver", uma.driver)).text_at("error") == "driver_taken"
    expect change_truck(tom, field("driver", member("ann").id)).text_at("error") == "unknown_driver"
    expect change_truck(tom, `{"driver":null}`).text_at("error") == "no_driver"

    expect change_truck(tom, `{"driver":null,"on_duty":false}`).status() == 200
    expect tom.client.get("/me/truck").status() == 404
    expect change_truck(uma, field("driver", tom.driver)).status() == 200
    expect tom.client.get("/me/truck").text_at("id") == uma.truck
  })
}

test "a driver sets their own truck's place and duty, and nothing else" {
  with_server(() => {
    tom = crew("tom", north: 1)
    moved = tom.client.patch("/me/truck", `{"location":{"lat":2,"lon":3},"on_duty":false}`)
    expect moved.int_at("location.lon") == 3 and moved.json_at("on_duty") == "false"
    expect tom.client.patch("/me/truck", `{"capacity_kg":9000}`).status() == 400
    expect tom.client.patch("/trucks/{tom.truck}", `{"capacity_kg":9000}`).status() == 403
    expect driver("uma").client.patch("/me/truck", `{"on_duty":true}`).status() == 404
  })
}

test "revoking a driver's token takes their truck off duty" {
  with_server(() => {
    tom = crew("tom", north: 1)
    expect dispatcher().delete("/tokens/{tom.driver}").status() == 204
    expect dispatcher().get("/trucks/{tom.truck}").json_at("on_duty") == "false"
    expect change_truck(tom, `{"on_duty":true}`).text_at("error") == "no_driver"
  })
}
