// Correcting a report.
import tasks
import server/scenarios { kill, start, wait }
import ./club {
  Person, accept, accept_with, answer, break_down, correct, crew, decline, dispatcher, driver, eta,
  expect_refused, field, flatbed, has_offer, latest_job, listed_ids, member, moment_at, now,
  offer_to, outcomes, release, report, set_clock, status_of, statuses_of, step, used_by, weighing,
  with_server,
}

with scenarios

test "a correction replaces the fields that it has, keeps the rest and outlasts a restart" {
  with_server(() => {
    ann = member("ann")
    reported = report(ann, weight_kg: 1400)
    job = reported.text_at("id")
    van = `{"problem":"collision","vehicle":{"description":"a van","weight_kg":2600}}`
    corrected = correct(ann.client, job, van)
    expect corrected.status() == 200 and corrected.text_at("status") == "waiting"
    for name in ["id", "reported_at", "location", "note"] {
      expect corrected.json_at(name) == reported.json_at(name)
    }

    expect corrected.text_at("problem") == "collision"
    expect corrected.text_at("vehicle.description") == "a van"
    expect corrected.json_at("needs") == `{"equipment":"flatbed","capacity_kg":2600}`
    if each(false, true) {
      kill()
      start([])
    }

    expect ann.client.get("/jobs").json_at("items") == "[{corrected.body}]" and used_by(ann) == 0
  })
}

test "a corrected job keeps its place in line, and is offered at its new place" {
  with_server(() => {
    (anns, bobs) = (break_down(member("ann")), break_down(member("bob")))
    expect correct(dispatcher(), anns, `{"location":{"lat":5,"lon":0}}`).status() == 200
    expect listed_ids("/queue") == [anns, bobs]

    tom = flatbed("tom", north: 5)
    shown = tom.client.get("/me/offer")
    expect shown.json_at("offer.location") == `{"lat":5,"lon":0}`
    expect shown.int_at("offer.distance_m") == 0 and accept(tom).text_at("id") == anns
  })
}

test "a field is replaced whole, and a correction with a bad one changes nothing" {
  with_server(() => {
    ann = member("ann")
    reported = ann.client.post(
      "/jobs",
      `{"location":{"lat":0,"lon":0},"problem":"breakdown","note":"by the bridge",`
        + `"vehicle":{"description":"a car","weight_kg":1400,"flatbed_only":true}}`,
    )
    expect reported.text_at("needs.equipment") == "flatbed"

    job = reported.text_at("id")
    corrected = correct(ann.client, job, `{"vehicle":{"description":"a car","weight_kg":1400}}`)
    expect corrected.json_at("vehicle.flatbed_only") == "false"
    expect corrected.text_at("needs.equipment") == "wheel_lift"

    bad_bodies: List<Text> = [
      `{"note":null}`,
      `{"location":null}`,
      `{"vehicle":null}`,
      `{"problem":null}`,
      `{"vehicle":{"description":"a car"}}`,
      `{"vehicle":{"description":"a car","weight_kg":1400,"flatbed_only":null}}`,
      `{"vehicle":{"description":"a car","weight_kg":1400,"color":"red"}}`,
      `{"location":{"lat":1}}`,
      `{"location":{"lat":91,"lon":0}}`,
      `{"problem":"bored"}`,
      `{"reported_at":"2027-01-01T00:00:00Z"}`,
      `{"note":"good","vehicle":{"description":"a car","weight_kg":0}}`,
      field("note", "é".repeat(2001)),
      "null",
      "[]",
      "",
    ]
    for body in bad_bodies {
      expect correct(ann.client, job, body).status() == 400
      expect ann.client.get("/jobs/{job}").body == corrected.body
    }

    expect correct(ann.client, job, field("note", "é".repeat(2000))).status() == 200
  })
}

test "a waiting job is offered as soon as it's corrected to suit a truck that isn't barred" {
  with_server(() => {
    (tom, ann) = (flatbed("tom"), member("ann"))
    job = break_down(ann)
    _ = decline(tom)
    una = crew("una", north: 2, capacity_kg: 1400)
    expect status_of(job) == "waiting"

    lighter = `{"vehicle":{"description":"a car","weight_kg":1400}}`
    expect correct(each(ann.client, dispatcher()), job, lighter).text_at("status") == "offered"
    expect [tom, una].map(has_offer) == [false, true]
  })
}

test "nobody else can correct a job, and nor can its member once it's canceled" {
  with_server(() => {
    ann = member("ann")
    (job, note) = (break_down(ann), field("note", "new"))
    for other in [member("bob"), driver("una")] {
      expect correct(other.client, job, note).status() == 404
    }

    canceled = step(ann.client, job, "cancel")
    expect_refused(correct(ann.client, job, each(note, `{}`)), 409, "job_canceled")
    expect ann.client.get("/jobs/{job}").body == canceled.body
    expect canceled.text_at("note") == "by the bridge"
  })
}

test "a correction isn't one of the day's 50 reports, and isn't refused by that limit" {
  with_server(() => {
    ann = member("ann")
    corrects_all = each(false, true)
    for _ in 0..49 {
      job = break_down(ann)
      if corrects_all { _ = correct(ann.client, job, field("note", "new")) }
      expect step(ann.client, job, "cancel").status() == 200
    }

    fiftieth = break_down(ann)
    for note in ["one", "two", "three"] {
      expect correct(ann.client, fiftieth, field("note", note)).status() == 200
    }
  })
}

test "a job that's corrected in the new year is still charged to the year of its report" {
  with_server(() => {
    ann = member("ann", allowance: 1)
    set_clock("2027-12-31T23:50:00Z")
    job = break_down(ann)
    set_clock("2028-01-01T00:10:00Z")
    expect correct(ann.client, job, field("problem", "collision")).status() == 200

    tom = flatbed("tom")
    _ = accept(tom)
    expect step(tom.client, job, "arrive").status() == 200 and used_by(ann) == 0
    set_clock("2027-12-31T23:59:00Z")
    expect used_by(ann) == 1
  })
}

// ## Once a truck has won

test "the winner sees a correction, and is due at the same time" {
  with_server(() => {
    (tom, ann) = (flatbed("tom"), member("ann"))
    job = break_down(ann)
    won = accept_with(tom, eta(30))
    for note in ["gate code 4411", ""] {
      expect correct(ann.client, job, field("note", note)).status() == 200
      seen = tom.client.get("/jobs/{job}")
      expect seen.text_at("note") == note and seen.text_at("status") == "accepted"
      expect seen.json_at("winner") == won.json_at("winner")
    }

    as_it_was = ann.client.get("/jobs/{job}")
    unchanged = correct(ann.client, job, `{}`)
    expect unchanged.status() == 200 and unchanged.body == as_it_was.body
  })
}

test "the winner can't correct a job, and nobody can once the truck has arrived" {
  with_server(() => {
    (tom, ann) = (flatbed("tom"), member("ann"))
    (job, note) = (break_down(ann), field("note", "new"))
    _ = accept(tom)
    others = [tom.client, member("bob").client, driver("una").client]
    expect others.map(other => correct(other, job, note).status()) == [403, 404, 404]

    _ = step(tom.client, job, "arrive")
    expect_refused(correct(ann.client, job, note), 409, "job_arrived")
    expect others.map(other => correct(other, job, note).status()) == [403, 404, 404]

    _ = step(tom.client, job, "complete")
    expect_refused(correct(dispatcher(), job, note), 409, "job_completed")
    expect ann.client.get("/jobs/{job}").text_at("note") == "by the bridge"
  })
}

test "a release copies the corrected report, and the replacement can be corrected too" {
  with_server(() => {
    (tom, ann) = (flatbed("tom"), member("ann"))
    first = break_down(ann)
    won = accept(tom)
    _ = correct(ann.client, first, field("note", "blue door"))
    _ = release(tom.client, first)

    second = latest_job(ann)
    copied = ann.client.get("/jobs/{second}")
    expect copied.text_at("status") == "waiting" and copied.text_at("note") == "blue door"
    expect copied.text_at("reported_at") == won.text_at("reported_at")

    red_door = field("note", "red door")
    expect_refused(correct(ann.client, first, red_door), 409, "job_released")
    expect correct(ann.client, second, red_door).status() == 200
    expect ann.client.get("/jobs/{second}").text_at("note") == "red door"
    expect tom.client.get("/jobs/{first}").text_at("note") == "blue door" and not has_offer(tom)
  })
}

test "a corrected replacement keeps the first report's place in line" {
  with_server(() => {
    (tom, ann) = (flatbed("tom"), member("ann"))
    first = break_down(ann)
    _ = accept(tom)
    bobs = report(member("bob"), "stuck").text_at("id")
    _ = release(tom.client, first)
    expect correct(ann.client, latest_job(ann), field("problem", "stuck")).status() == 200
    expect listed_ids("/queue") == [latest_job(ann), bobs]
  })
}

test "a correction that the winner's truck can do is made, even if it has gone off duty" {
  with_server(() => {
    (tom, ann) = (flatbed("tom"), member("ann"))
    job = break_down(ann)
    _ = accept(tom)
    expect tom.client.patch("/me/truck", `{"on_duty":false}`).status() == 200
    corrected = correct(ann.client, job, `{"vehicle":{"description":"a van","weight_kg":3500}}`)
    expect corrected.int_at("needs.capacity_kg") == 3500
    expect corrected.text_at("winner.truck.id") == tom.truck
  })
}

test "one that it can't do is refused whole, until the job is released" {
  with_server(() => {
    (tom, ann) = (flatbed("tom"), member("ann"))
    job = break_down(ann)
    won = accept(tom)
    client = each(ann.client, dispatcher())
    changes = each(
      `{"note":"new","problem":"stuck"}`,
      `{"note":"new","vehicle":{"description":"a van","weight_kg":3501}}`,
    )
    expect_refused(correct(client, job, changes), 409, "truck_unsuitable")
    expect tom.client.get("/jobs/{job}").body == won.body

    _ = release(tom.client, job)
    expect correct(client, latest_job(ann), changes).status() == 200
    expect statuses_of(ann) == ["waiting", "released"] and used_by(ann) == 0
  })
}

// ## While a truck has the offer

test "moving an offered job withdraws its offer, and the nearest truck to the new place is asked" {
  with_server(() => {
    (tom, una, ann) = (flatbed("tom", north: 0), flatbed("una", north: 2), member("ann"))
    job = break_down(ann)
    offer = offer_to(tom)
    moved = correct(each(ann.client, dispatcher()), job, `{"location":{"lat":2,"lon":0}}`)
    expect moved.status() == 200 and moved.text_at("status") == "offered"
    expect_refused(answer(tom, offer, "accept"), 409, "offer_withdrawn")

    unas = una.client.get("/me/offer")
    expect unas.int_at("offer.location.lat") == 2 and unas.int_at("offer.distance_m") == 0
    _ = decline(una)
    toms = tom.client.get("/me/offer")
    expect toms.int_at("offer.location.lat") == 2 and toms.int_at("offer.distance_m") == 222_390
  })
}

test "a new note leaves an offer alone, but a new problem makes a new one for the same truck" {
  with_server(() => {
    (tom, ann) = (flatbed("tom"), member("ann"))
    job = break_down(ann)
    first = tom.client.get("/me/offer")
    client = each(ann.client, dispatcher())
    for changes in [field("note", "new"), `{}`, `{"location":{"lat":0,"lon":0}}`, weighing(1500)] {
      expect correct(client, job, changes).text_at("status") == "offered"
      expect tom.client.get("/me/offer").body == first.body
    }

    kill()
    start([])
    expect tom.client.get("/me/offer").body == first.body and outcomes(job) == []
    expect correct(tom.client, job, field("note", "mine")).status() == 404

    wait(20s)
    sent_at = now()
    expect correct(client, job, field("problem", "collision")).status() == 200
    second = tom.client.get("/me/offer")
    expect sent_at <= moment_at(second, "offer.expires_at") - 60s <= now()
    expect second.text_at("offer.problem") == "collision"
    expect_refused(answer(tom, first.text_at("offer.id"), "accept"), 409, "offer_withdrawn")
    expect answer(tom, second.text_at("offer.id"), "accept").text_at("note") == "new"
    expect outcomes(job) == ["withdrawn", "accepted"]
  })
}

test "any change to the place or the vehicle makes a new offer, which shows the job that's won" {
  with_server(() => {
    (tom, ann) = (flatbed("tom"), member("ann"))
    job = break_down(ann)
    changes = each(
      `{"location":{"lat":0,"lon":0.000001}}`,
      `{"vehicle":{"description":"a blue car","weight_kg":1500}}`,
      `{"vehicle":{"description":"a red car","weight_kg":1499}}`,
      `{"vehicle":{"description":"a red car","weight_kg":1500,"flatbed_only":true}}`,
    )
    expect correct(ann.client, job, changes).status() == 200 and outcomes(job) == ["withdrawn"]

    (shown, won) = (tom.client.get("/me/offer"), accept(tom))
    for name in ["location", "vehicle", "problem", "needs"] {
      expect won.json_at(name) == shown.json_at("offer.{name}")
    }
  })
}

test "an offer that no longer suits is withdrawn, and the job and the truck both move on" {
  with_server(() => {
    (tom, una, ann) = (crew("tom", north: 1), flatbed("una", north: 2), member("ann"))
    anns = break_down(ann)
    offer = offer_to(tom)
    bobs = break_down(member("bob"))
    _ = decline(una)

    changes =
      each(`{"problem":"collision"}`, `{"vehicle":{"description":"a van","weight_kg":3001}}`)
    expect correct(each(ann.client, dispatcher()), anns, changes).text_at("status") == "offered"
    expect_refused(answer(tom, offer, "accept"), 409, "offer_withdrawn")
    expect outcomes(anns) == ["withdrawn"]
    expect accept(una).text_at("id") == anns and accept(tom).text_at("id") == bobs
  })
}

test "a job whose offer is withdrawn keeps its place in line" {
  with_server(() => {
    (_, ann) = (flatbed("tom"), member("ann"))
    anns = break_down(ann)
    bobs = report(member("bob"), "stuck").text_at("id")
    expect correct(ann.client, anns, field("problem", "stuck")).text_at("status") == "waiting"
    expect listed_ids("/queue") == [anns, bobs]
  })
}

test "a slip that's put right doesn't cost a member their truck, but a decline still bars it" {
  with_server(() => {
    (tom, ann) = (flatbed("tom"), member("ann"))
    anns = report(ann, weight_kg: 1400).text_at("id")
    expect correct(ann.client, anns, weighing(14_000)).text_at("status") == "waiting"
    expect correct(ann.client, anns, weighing(1400)).text_at("status") == "offered"
    expect report(member("bob")).text_at("status") == "waiting"

    for _ in 0..2 { expect decline(tom).status() == 204 }
    expect correct(ann.client, anns, weighing(1500)).text_at("status") == "waiting"
  })
}

// Has a member's corrections withdraw five offers of their job, and leaves it offered.
fn use_up_withdrawals(member: Person, job: Str) {
  for _ in 0..5 {
    expect correct(member.client, job, field("problem", "stuck")).text_at("status") == "waiting"
    expect correct(member.client, job, field("problem", "breakdown")).text_at("status") == "offered"
  }
}

test "a member who keeps correcting a job back and forth withdraws five offers, despite a retry" {
  with_server(() => {
    (tom, ann) = (flatbed("tom"), member("ann"))
    job = break_down(ann)
    use_up_withdrawals(ann, job)
    expect_refused(correct(ann.client, job, field("problem", "stuck")), 429, "too_many_corrections")
    expect outcomes(job) == List.filled(5, "withdrawn")

    _ = decline(tom)
    expect step(dispatcher(), job, "retry").status() == 200
    expect_refused(correct(ann.client, job, field("problem", "stuck")), 429, "too_many_corrections")
    expect has_offer(tom)
  })
}

test "a sixth withdrawal is refused whole, even after a restart, but no other correction is" {
  with_server(() => {
    (tom, ann) = (flatbed("tom"), member("ann"))
    job = report(ann, weight_kg: 1400).text_at("id")
    for weight_kg in 1401..=1405 {
      earlier = offer_to(tom)
      expect correct(ann.client, job, weighing(weight_kg)).status() == 200
      expect offer_to(tom) != earlier
    }

    kill()
    start([])
    (saved, offered) = (ann.client.get("/jobs/{job}"), tom.client.get("/me/offer"))
    sixth = `{"note":"new","vehicle":{"description":"a red car","weight_kg":1406}}`
    expect_refused(correct(ann.client, job, sixth), 429, "too_many_corrections")
    expect ann.client.get("/jobs/{job}").body == saved.body
    expect tom.client.get("/me/offer").body == offered.body

    expect correct(ann.client, job, field("note", "new")).status() == 200
    expect correct(dispatcher(), job, weighing(1406)).status() == 200
    expect offer_to(tom) != offered.text_at("offer.id") and accept(tom).status() == 200
    expect correct(ann.client, job, weighing(1407)).text_at("winner.truck.id") == tom.truck
  })
}

test "a replacement starts with five withdrawals of its own" {
  with_server(() => {
    (tom, _, ann) = (flatbed("tom"), flatbed("una", north: 2), member("ann"))
    first = break_down(ann)
    use_up_withdrawals(ann, first)
    _ = accept(tom)
    _ = release(tom.client, first)

    use_up_withdrawals(ann, latest_job(ann))
    expect_refused(
      correct(ann.client, latest_job(ann), field("problem", "stuck")),
      429,
      "too_many_corrections",
    )
  })
}

test "an offer that a dispatcher's correction withdraws doesn't bar its truck" {
  with_server(() => {
    (tom, ann) = (flatbed("tom"), member("ann"))
    job = break_down(ann)
    expect correct(dispatcher(), job, field("problem", "stuck")).text_at("status") == "waiting"
    expect correct(ann.client, job, field("problem", "collision")).text_at("status") == "offered"
    expect tom.client.get("/me/offer").text_at("offer.problem") == "collision"
  })
}

// ## Races

test "when an acceptance races with a correction that its truck can't do, just one succeeds" {
  with_server(() => {
    (tom, ann) = (flatbed("tom"), member("ann"))
    job = break_down(ann)
    (offer, stuck) = (offer_to(tom), field("problem", "stuck"))
    (accepted, corrected) = simulate(
      only: [],
      () => tasks.all(() => answer(tom, offer, "accept"), () => correct(ann.client, job, stuck)),
    )
    problem = ann.client.get("/jobs/{job}").text_at("problem")
    if accepted.status() == 200 {
      expect_refused(corrected, 409, "truck_unsuitable")
      expect (status_of(job), problem) == ("accepted", "breakdown")
    } else {
      expect corrected.status() == 200
      expect_refused(accepted, 409, "offer_withdrawn")
      expect (status_of(job), problem) == ("waiting", "stuck")
    }
  })
}

test "an acceptance that races with a move never wins the job at its new place" {
  with_server(() => {
    (tom, ann) = (flatbed("tom"), member("ann"))
    job = break_down(ann)
    (offer, moved) = (offer_to(tom), `{"location":{"lat":2,"lon":0}}`)
    (accepted, corrected) = simulate(
      only: [],
      () => tasks.all(() => answer(tom, offer, "accept"), () => correct(ann.client, job, moved)),
    )
    if corrected.text_at("status") == "accepted" {
      expect accepted.int_at("location.lat") == 0
    } else {
      expect_refused(accepted, 409, "offer_withdrawn")
    }
  })
}

test "of seven corrections at once, just five withdraw an offer" {
  with_server(() => {
    (_, ann) = (flatbed("tom"), member("ann"))
    job = break_down(ann)
    statuses = simulate(
      only: [],
      () => tasks.map_index(7, i => correct(ann.client, job, weighing(1401 + i)).status()),
    )
    expect statuses.sorted() == [200, 200, 200, 200, 200, 429, 429] and outcomes(job).size == 5
  })
}

test "a correction that races with an arrival or a release is kept only if it came first" {
  with_server(() => {
    (tom, ann) = (flatbed("tom"), member("ann"))
    job = break_down(ann)
    _ = accept(tom)
    arrives = each(true, false)
    (stepped, corrected) = simulate(
      only: [],
      () => tasks.all(
        () => if arrives { step(tom.client, job, "arrive") } else { release(tom.client, job) },
        () => correct(ann.client, job, field("note", "new")),
      ),
    )

    is_kept = corrected.status() == 200
    if not is_kept {
      expect_refused(corrected, 409, "job_{stepped.text_at("status")}")
    }

    for seen in [stepped, ann.client.get("/jobs/{latest_job(ann)}")] {
      expect seen.text_at("note") == if is_kept { "new" } else { "by the bridge" }
    }
  })
}

test "two corrections at once, of different fields, are both kept" {
  with_server(() => {
    ann = member("ann")
    job = break_down(ann)
    _ = simulate(
      only: [],
      () => tasks.all(
        () => correct(ann.client, job, field("note", "new")),
        () => correct(dispatcher(), job, field("problem", "stuck")),
      ),
    )

    seen = ann.client.get("/jobs/{job}")
    expect (seen.text_at("note"), seen.text_at("problem")) == ("new", "stuck")
  })
}
