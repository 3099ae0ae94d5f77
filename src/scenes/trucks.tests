// Keeping trucks' records.
import server/scenarios
import ./club {
  accept, add_truck, break_down, change_truck, crew, decline, dispatcher, driver, expect_refused,
  field, flatbed, has_offer, member, outcomes, report, status_of, step, with_server,
}

with scenarios

test "a dispatcher changes some of a truck's record, and the rest stays" {
  with_server(() => {
    tom = crew("tom", north: 1)
    expect change_truck(tom, `{"equipment":["flatbed","winch","winch"]}`).status() == 200
    expect change_truck(tom, `{"location":{"lat":51.5073509,"lon":-0.1277583}}`).status() == 200

    truck = dispatcher().get("/trucks/{tom.truck}")
    expect truck.json_at("equipment") == `["winch","flatbed"]`
    expect truck.json_at("location") == `{"lat":51.507351,"lon":-0.127758}`
    expect truck.int_at("capacity_kg") == 3000 and truck.text_at("driver") == tom.driver
    expect dispatcher().get("/trucks").json_at("items.0") == truck.body

    for bad in [`{"location":{"lat":91}}`, `{"capacity_kg":-1}`, `{"equipment":["crane"]}`] {
      expect change_truck(tom, bad).status() == 400
    }
  })
}

test "a driver has one truck at most, and a truck on duty has a driver" {
  with_server(() => {
    (tom, una) = (crew("tom", north: 1), crew("una", north: 2))
    expect_refused(change_truck(tom, field("driver", una.driver)), 409, "driver_taken")
    expect_refused(change_truck(tom, field("driver", member("ann").id)), 400, "unknown_driver")
    expect_refused(change_truck(tom, `{"driver":null}`), 409, "no_driver")

    expect change_truck(tom, `{"driver":null,"on_duty":false}`).status() == 200
    expect tom.client.get("/me/truck").status() == 404
    expect change_truck(una, field("driver", tom.driver)).status() == 200
    expect tom.client.get("/me/truck").text_at("id") == una.truck
  })
}

test "a driver sets their own truck's place and duty, and nothing else" {
  with_server(() => {
    tom = crew("tom", north: 1)
    moved = tom.client.patch("/me/truck", `{"location":{"lat":2,"lon":3},"on_duty":false}`)
    expect moved.int_at("location.lon") == 3 and moved.json_at("on_duty") == "false"
    expect tom.client.patch("/me/truck", `{"capacity_kg":9000}`).status() == 400
    expect tom.client.patch("/trucks/{tom.truck}", `{"capacity_kg":9000}`).status() == 403
    expect driver("una").client.patch("/me/truck", `{"on_duty":true}`).status() == 404
  })
}

test "revoking a driver's token takes their truck off duty" {
  with_server(() => {
    tom = crew("tom", north: 1)
    expect dispatcher().delete("/tokens/{tom.driver}").status() == 204
    expect dispatcher().get("/trucks/{tom.truck}").json_at("on_duty") == "false"
    expect_refused(change_truck(tom, `{"on_duty":true}`), 409, "no_driver")
  })
}

test "a waiting job is offered as soon as a truck is added, or changed so that it can take it" {
  with_server(() => {
    (first, second) = (break_down(member("ann")), break_down(member("bob")))
    tom = crew("tom", north: 1)
    expect dispatcher().get("/trucks/{tom.truck}").text_at("job") == first

    una = crew("una", north: 2, capacity_kg: 100)
    expect una.client.patch("/me/truck", `{"on_duty":false}`).status() == 200
    expect change_truck(una, `{"capacity_kg":1500}`).json_at("job") == "null"
    expect una.client.patch("/me/truck", `{"on_duty":true}`).text_at("job") == second
  })
}

test "a truck that has won a job keeps what the job needs, but may go off duty" {
  with_server(() => {
    tom = crew("tom", north: 1)
    job = break_down(member("ann"))
    _ = accept(tom)
    for patch in [`{"equipment":[]}`, `{"capacity_kg":1499}`, field("driver", driver("una").id)] {
      expect_refused(change_truck(tom, patch), 409, "truck_on_job")
    }

    expect tom.client.patch("/me/truck", `{"on_duty":false}`).status() == 200
    next = break_down(member("bob"))
    for name in ["arrive", "complete"] { expect step(tom.client, job, name).status() == 200 }
    expect status_of(next) == "waiting"
  })
}

test "a driver who keeps going off duty and back on is offered a job only once" {
  with_server(() => {
    tom = crew("tom", north: 1)
    job = break_down(member("ann"))
    for _ in 0..20 {
      expect tom.client.patch("/me/truck", `{"on_duty":false}`).status() == 200
      expect tom.client.patch("/me/truck", `{"on_duty":true}`).status() == 200
    }

    expect outcomes(job) == ["declined"] and not has_offer(tom)
    expect dispatcher().get("/queue").text_at("items.0.id") == job
  })
}

test "a bar stays with the truck, and doesn't follow its driver" {
  with_server(() => {
    (tom, una) = (flatbed("tom", north: 51.5), driver("una"))
    job = report(member("ann"), weight_kg: 1400, north: 51.5).text_at("id")
    expect decline(tom).status() == 204
    expect change_truck(tom, field("driver", una.id)).status() == 200
    expect una.client.get("/me/offer").json_at("offer") == "null" and status_of(job) == "waiting"

    expect add_truck("second", tom.driver, 51.5, "flatbed", 3500).text_at("job") == job
    expect accept(tom).text_at("id") == job
  })
}
