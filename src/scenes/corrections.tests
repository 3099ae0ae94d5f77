// Correcting a report. withdrawals.tests has what that does to an open offer.
import tasks
import server/scenarios { kill, start }
import ./club {
  accept, accept_with, break_down, correct, crew, decline, dispatcher, driver, eta, expect_refused,
  field, flatbed, has_offer, latest_job, listed_ids, member, release, report, set_clock, status_of,
  statuses_of, step, used_by, with_server,
}

with scenarios

test "a correction replaces the fields that it has, keeps the rest and outlasts a restart" {
  with_server(() => {
    ann = member("ann")
    reported = report(ann, weight_kg: 1400)
    job = reported.text_at("id")
    van = `{"problem":"collision","vehicle":{"description":"a van","weight_kg":2600}}`
    corrected = correct(ann.client, job, van)
    expect corrected.status() == 200 and corrected.text_at("status") == "waiting"
    for name in ["id", "reported_at", "location", "note"] {
      expect corrected.json_at(name) == reported.json_at(name)
    }

    expect corrected.text_at("problem") == "collision"
    expect corrected.text_at("vehicle.description") == "a van"
    expect corrected.json_at("needs") == `{"equipment":"flatbed","capacity_kg":2600}`
    if each(false, true) {
      kill()
      start([])
    }

    expect ann.client.get("/jobs").json_at("items") == "[{corrected.body}]" and used_by(ann) == 0
  })
}

test "a corrected job keeps its place in line, and is offered at its new place" {
  with_server(() => {
    (anns, bobs) = (break_down(member("ann")), break_down(member("bob")))
    expect correct(dispatcher(), anns, `{"location":{"lat":5,"lon":0}}`).status() == 200
    expect listed_ids("/queue") == [anns, bobs]

    tom = flatbed("tom", north: 5)
    shown = tom.client.get("/me/offer")
    expect shown.json_at("offer.location") == `{"lat":5,"lon":0}`
    expect shown.int_at("offer.distance_m") == 0 and accept(tom).text_at("id") == anns
  })
}

test "a field is replaced whole, and a correction with a bad one changes nothing" {
  with_server(() => {
    ann = member("ann")
    reported = ann.client.post(
      "/jobs",
      `{"location":{"lat":0,"lon":0},"problem":"breakdown","note":"by the bridge",`
        + `"vehicle":{"description":"a car","weight_kg":1400,"flatbed_only":true}}`,
    )
    expect reported.text_at("needs.equipment") == "flatbed"

    job = reported.text_at("id")
    corrected = correct(ann.client, job, `{"vehicle":{"description":"a car","weight_kg":1400}}`)
    expect corrected.json_at("vehicle.flatbed_only") == "false"
    expect corrected.text_at("needs.equipment") == "wheel_lift"

    bad_bodies: List<Text> = [
      `{"note":null}`,
      `{"location":null}`,
      `{"vehicle":null}`,
      `{"problem":null}`,
      `{"vehicle":{"description":"a car"}}`,
      `{"vehicle":{"description":"a car","weight_kg":1400,"flatbed_only":null}}`,
      `{"vehicle":{"description":"a car","weight_kg":1400,"color":"red"}}`,
      `{"location":{"lat":1}}`,
      `{"location":{"lat":91,"lon":0}}`,
      `{"problem":"bored"}`,
      `{"reported_at":"2027-01-01T00:00:00Z"}`,
      `{"note":"good","vehicle":{"description":"a car","weight_kg":0}}`,
      field("note", "é".repeat(2001)),
      "null",
      "[]",
      "",
    ]
    for body in bad_bodies {
      expect correct(ann.client, job, body).status() == 400
      expect ann.client.get("/jobs/{job}").body == corrected.body
    }

    expect correct(ann.client, job, field("note", "é".repeat(2000))).status() == 200
  })
}

test "a waiting job is offered as soon as it's corrected to suit a truck that isn't barred" {
  with_server(() => {
    (tom, ann) = (flatbed("tom"), member("ann"))
    job = break_down(ann)
    _ = decline(tom)
    una = crew("una", north: 2, capacity_kg: 1400)
    expect status_of(job) == "waiting"

    lighter = `{"vehicle":{"description":"a car","weight_kg":1400}}`
    expect correct(each(ann.client, dispatcher()), job, lighter).text_at("status") == "offered"
    expect [tom, una].map(has_offer) == [false, true]
  })
}

test "nobody else can correct a job, and nor can its member once it's canceled" {
  with_server(() => {
    ann = member("ann")
    (job, note) = (break_down(ann), field("note", "new"))
    for other in [member("bob"), driver("una")] {
      expect correct(other.client, job, note).status() == 404
    }

    canceled = step(ann.client, job, "cancel")
    expect_refused(correct(ann.client, job, each(note, `{}`)), 409, "job_canceled")
    expect ann.client.get("/jobs/{job}").body == canceled.body
    expect canceled.text_at("note") == "by the bridge"
  })
}

test "a correction isn't one of the day's 50 reports, and isn't refused by that limit" {
  with_server(() => {
    ann = member("ann")
    corrects_all = each(false, true)
    for _ in 0..49 {
      job = break_down(ann)
      if corrects_all { _ = correct(ann.client, job, field("note", "new")) }
      expect step(ann.client, job, "cancel").status() == 200
    }

    fiftieth = break_down(ann)
    for note in ["one", "two", "three"] {
      expect correct(ann.client, fiftieth, field("note", note)).status() == 200
    }
  })
}

test "a job that's corrected in the new year is still charged to the year of its report" {
  with_server(() => {
    ann = member("ann", allowance: 1)
    set_clock("2027-12-31T23:50:00Z")
    job = break_down(ann)
    set_clock("2028-01-01T00:10:00Z")
    expect correct(ann.client, job, field("problem", "collision")).status() == 200

    tom = flatbed("tom")
    _ = accept(tom)
    expect step(tom.client, job, "arrive").status() == 200 and used_by(ann) == 0
    set_clock("2027-12-31T23:59:00Z")
    expect used_by(ann) == 1
  })
}

// ## Once a truck has won

test "the winner sees a correction, and is due at the same time" {
  with_server(() => {
    (tom, ann) = (flatbed("tom"), member("ann"))
    job = break_down(ann)
    won = accept_with(tom, eta(30))
    for note in ["gate code 4411", ""] {
      expect correct(ann.client, job, field("note", note)).status() == 200
      seen = tom.client.get("/jobs/{job}")
      expect seen.text_at("note") == note and seen.text_at("status") == "accepted"
      expect seen.json_at("winner") == won.json_at("winner")
    }

    as_it_was = ann.client.get("/jobs/{job}")
    unchanged = correct(ann.client, job, `{}`)
    expect unchanged.status() == 200 and unchanged.body == as_it_was.body
  })
}

test "the winner can't correct a job, and nobody can once the truck has arrived" {
  with_server(() => {
    (tom, ann) = (flatbed("tom"), member("ann"))
    (job, note) = (break_down(ann), field("note", "new"))
    _ = accept(tom)
    others = [tom.client, member("bob").client, driver("una").client]
    expect others.map(other => correct(other, job, note).status()) == [403, 404, 404]

    _ = step(tom.client, job, "arrive")
    expect_refused(correct(ann.client, job, note), 409, "job_arrived")
    expect others.map(other => correct(other, job, note).status()) == [403, 404, 404]

    _ = step(tom.client, job, "complete")
    expect_refused(correct(dispatcher(), job, note), 409, "job_completed")
    expect ann.client.get("/jobs/{job}").text_at("note") == "by the bridge"
  })
}

test "a release copies the corrected report, and the replacement can be corrected too" {
  with_server(() => {
    (tom, ann) = (flatbed("tom"), member("ann"))
    first = break_down(ann)
    won = accept(tom)
    _ = correct(ann.client, first, field("note", "blue door"))
    _ = release(tom.client, first)

    second = latest_job(ann)
    copied = ann.client.get("/jobs/{second}")
    expect copied.text_at("status") == "waiting" and copied.text_at("note") == "blue door"
    expect copied.text_at("reported_at") == won.text_at("reported_at")

    red_door = field("note", "red door")
    expect_refused(correct(ann.client, first, red_door), 409, "job_released")
    expect correct(ann.client, second, red_door).status() == 200
    expect ann.client.get("/jobs/{second}").text_at("note") == "red door"
    expect tom.client.get("/jobs/{first}").text_at("note") == "blue door" and not has_offer(tom)
  })
}

test "a corrected replacement keeps the first report's place in line" {
  with_server(() => {
    (tom, ann) = (flatbed("tom"), member("ann"))
    first = break_down(ann)
    _ = accept(tom)
    bobs = report(member("bob"), "stuck").text_at("id")
    _ = release(tom.client, first)
    expect correct(ann.client, latest_job(ann), field("problem", "stuck")).status() == 200
    expect listed_ids("/queue") == [latest_job(ann), bobs]
  })
}

test "a correction that the winner's truck can do is made, even if it has gone off duty" {
  with_server(() => {
    (tom, ann) = (flatbed("tom"), member("ann"))
    job = break_down(ann)
    _ = accept(tom)
    expect tom.client.patch("/me/truck", `{"on_duty":false}`).status() == 200
    corrected = correct(ann.client, job, `{"vehicle":{"description":"a van","weight_kg":3500}}`)
    expect corrected.int_at("needs.capacity_kg") == 3500
    expect corrected.text_at("winner.truck.id") == tom.truck
  })
}

test "one that it can't do is refused whole, until the job is released" {
  with_server(() => {
    (tom, ann) = (flatbed("tom"), member("ann"))
    job = break_down(ann)
    won = accept(tom)
    client = each(ann.client, dispatcher())
    changes = each(
      `{"note":"new","problem":"stuck"}`,
      `{"note":"new","vehicle":{"description":"a van","weight_kg":3501}}`,
    )
    expect_refused(correct(client, job, changes), 409, "truck_unsuitable")
    expect tom.client.get("/jobs/{job}").body == won.body

    _ = release(tom.client, job)
    expect correct(client, latest_job(ann), changes).status() == 200
    expect statuses_of(ann) == ["waiting", "released"] and used_by(ann) == 0
  })
}

// ## Races

test "a correction that races with an arrival or a release is kept only if it came first" {
  with_server(() => {
    (tom, ann) = (flatbed("tom"), member("ann"))
    job = break_down(ann)
    _ = accept(tom)
    arrives = each(true, false)
    (stepped, corrected) = simulate(
      only: [],
      () => tasks.all(
        () => if arrives { step(tom.client, job, "arrive") } else { release(tom.client, job) },
        () => correct(ann.client, job, field("note", "new")),
      ),
    )

    is_kept = corrected.status() == 200
    if not is_kept {
      expect_refused(corrected, 409, "job_{stepped.text_at("status")}")
    }

    for seen in [stepped, ann.client.get("/jobs/{latest_job(ann)}")] {
      expect seen.text_at("note") == if is_kept { "new" } else { "by the bridge" }
    }
  })
}

test "two corrections at once, of different fields, are both kept" {
  with_server(() => {
    ann = member("ann")
    job = break_down(ann)
    _ = simulate(
      only: [],
      () => tasks.all(
        () => correct(ann.client, job, field("note", "new")),
        () => correct(dispatcher(), job, field("problem", "stuck")),
      ),
    )

    seen = ann.client.get("/jobs/{job}")
    expect (seen.text_at("note"), seen.text_at("problem")) == ("new", "stuck")
  })
}
