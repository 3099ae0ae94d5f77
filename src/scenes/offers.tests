// Offering jobs to one truck at a time.
import tasks
import server/scenarios { becomes_true, kill, move_clock, set_disk_fault, start, wait }
import ./club {
  answer, assign, break_down, change_truck, crew, decline, expect_refused, has_offer, member,
  offer_to, outcomes, report, status_of, step, with_server,
}

with scenarios

test "a job is offered only to the nearest truck that's on duty and can do it" {
  with_server(() => {
    far = crew("far", north: 5)
    ill_equipped = crew("van", north: 1, equipment: "tire_kit")
    too_small = crew("small", north: 1, capacity_kg: 1499)
    off_duty = crew("off", north: 1)
    expect change_truck(off_duty, `{"on_duty":false}`).status() == 200
    near = crew("near", north: -2, equipment: "flatbed", capacity_kg: 1500)
    as_near = crew("later", north: 2)

    expect report(member("annabel")).text_at("status") == "offered"
    expect not [far, ill_equipped, too_small, off_duty, as_near].any(other => has_offer(other))

    offer = near.client.get("/me/offer")
    expect offer.int_at("offer.distance_m") == 222_390
    expect not offer.contains("annabel") and not offer.contains("by the bridge")
  })
}

// The other scenes all report at latitude 0 and longitude 0, and leave out `flatbed_only`.
test "an offer goes by the place and the vehicle that the member sent" {
  with_server(() => {
    at_equator = crew("tom", north: 0, equipment: "flatbed")
    (wrecker, flatbed) = (crew("una", north: 51), crew("vic", north: 48, equipment: "flatbed"))
    place = `{"lat":51.5,"lon":-0.12}`
    vehicle = `{"description":"a motorcycle","weight_kg":200,"flatbed_only":true}`
    reported = member("ann").client
      .post("/jobs", "\{\"location\":{place},\"vehicle\":{vehicle},\"problem\":\"breakdown\"\}")
    expect not has_offer(at_equator) and not has_offer(wrecker)

    offer = flatbed.client.get("/me/offer")
    expect (reported.json_at("location"), reported.json_at("vehicle")) == (place, vehicle)
    expect (offer.json_at("offer.location"), offer.json_at("offer.vehicle")) == (place, vehicle)
    expect offer.int_at("offer.distance_m") == 389_278
  })
}

test "jobs that are reported together don't share a truck" {
  with_server(() => {
    crews = [crew("tom", north: 1), crew("una", north: 2)]
    members = [member("ann"), member("bob"), member("cy")]
    statuses =
      simulate(only: [], () => tasks.map_index(3, i => report(members[i]).text_at("status")))
    expect statuses.sorted() == ["offered", "offered", "waiting"]
    expect crews.all(each_crew => has_offer(each_crew))
  })
}

test "a truck that comes free is offered the oldest waiting job that it can do" {
  with_server(() => {
    _ = crew("tom", north: 1)
    ann = member("ann")
    first = break_down(ann)
    too_heavy = report(member("bob"), weight_kg: 9000).text_at("id")
    (older, newer) = (break_down(member("cy")), break_down(member("di")))

    expect step(ann.client, first, "cancel").status() == 200
    expect [too_heavy, older, newer].map(job => status_of(job)) == ["waiting", "offered", "waiting"]
  })
}

test "a job moves on when a driver declines or the offer expires, and then waits" {
  with_server(() => {
    (third, first, second) = (crew("vic", north: 3), crew("tom", north: 1), crew("una", north: 2))
    job = break_down(member("ann"))
    expect decline(first).status() == 204
    expect [first, second, third].map(has_offer) == [false, true, false]

    wait(59s)
    expect [first, second, third].map(has_offer) == [false, true, false]
    wait(3s)
    expect [first, second, third].map(has_offer) == [false, false, true]

    expect decline(third).status() == 204
    expect status_of(job) == "waiting" and outcomes(job) == ["declined", "expired", "declined"]
  })
}

test "a truck that declines one job is offered the one that was waiting" {
  with_server(() => {
    tom = crew("tom", north: 1)
    (first, second) = (break_down(member("ann")), break_down(member("bob")))
    expect decline(tom).status() == 204
    expect (status_of(first), status_of(second)) == ("waiting", "offered")
  })
}

test "an offer that expires while the server is down moves on when it's back" {
  with_server(() => {
    (_, una) = (crew("tom", north: 1), crew("una", north: 2))
    job = break_down(member("ann"))
    kill()
    wait(1h)
    start([])
    wait(50s)
    expect has_offer(una) and outcomes(job) == ["expired"]
  })
}

test "an offer that expires while the disk is full moves on when there's room" {
  with_server(() => {
    (tom, una) = (crew("tom", north: 1), crew("una", north: 2))
    job = break_down(member("ann"))
    set_disk_fault(:full)
    wait(10m)
    expect not has_offer(tom)

    set_disk_fault(:ok)
    expect becomes_true(2m, () => has_offer(una)) and outcomes(job) == ["expired"]
  })
}

test "only its own driver can decline an offer, and only while it's open" {
  with_server(() => {
    (tom, una, ann) = (crew("tom", north: 1), crew("una", north: 2), member("ann"))
    job = break_down(ann)
    offer = offer_to(tom)
    expect answer(una, offer, "decline").status() == 404
    expect ann.client.post("/offers/{offer}/decline", "").status() == 403

    expect step(ann.client, job, "cancel").status() == 200
    expect_refused(answer(tom, offer, "decline"), 409, "offer_withdrawn")
    expect answer(una, offer, "decline").status() == 404
  })
}

test "an offer that's past its deadline ends as expired, even if a request gets there before the timer" {
  with_server(() => {
    (tom, ann) = (crew("tom", north: 1), member("ann"))
    job = break_down(ann)
    offer = offer_to(tom)
    move_clock(60s)
    request = each("off duty", "own duty", "cancel", "assign")
    reply = match request {
      "own duty" => tom.client.patch("/me/truck", `{"on_duty":false}`)
      "off duty" => change_truck(tom, `{"on_duty":false}`)
      "cancel" => step(ann.client, job, "cancel")
      else => assign(job, tom)
    }

    expect reply.status() == 200 and outcomes(job) == ["expired"]
    code = if request == "assign" { "job_yours" } else { "offer_expired" }
    expect_refused(answer(tom, offer, "accept"), 409, code)

    // Tom's truck is barred.
    expect change_truck(tom, `{"on_duty":true}`).status() == 200 and not has_offer(tom)
  })
}
