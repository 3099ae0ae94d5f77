// Withdrawing an offer that no longer suits its truck or shows its job.
import json
import tasks
import server/scenarios { kill, start, wait }
import ./club {
  Crew, Person, accept, answer, break_down, change_truck, correct, crew, decline, dispatcher,
  driver, expect_refused, field, flatbed, has_offer, latest_job, listed_ids, member, moment_at, now,
  offer_to, outcomes, release, report, status_of, step, weighing, with_server,
}

with scenarios

// ## By a change to the truck

test "an offer is withdrawn if its truck can no longer take it" {
  with_server(() => {
    (tom, una) = (crew("tom", north: 1), crew("una", north: 2))
    job = break_down(member("ann"))
    offer = offer_to(tom)
    expect change_truck(tom, `{"name":"Old Faithful","location":{"lat":9}}`).text_at("job") == job

    patch = each(`{"equipment":[]}`, `{"capacity_kg":1499}`, `{"on_duty":false}`)
    expect change_truck(tom, patch).status() == 200
    expect_refused(answer(tom, offer, "accept"), 409, "offer_withdrawn")
    expect has_offer(una) and outcomes(job) == ["withdrawn"]
  })
}

test "a truck's new driver gets an offer of their own" {
  with_server(() => {
    (tom, relief) = (crew("tom", north: 1), driver("una"))
    _ = break_down(member("ann"))
    offer = offer_to(tom)
    expect change_truck(tom, field("driver", relief.id)).status() == 200
    expect_refused(answer(tom, offer, "accept"), 409, "offer_withdrawn")
    expect relief.client.get("/me/offer").text_at("offer.id") != offer
  })
}

test "revoking a driver's token moves their offer on" {
  with_server(() => {
    (tom, una) = (crew("tom", north: 1), crew("una", north: 2))
    _ = break_down(member("ann"))
    expect dispatcher().delete("/tokens/{tom.driver}").status() == 204
    expect has_offer(una)
  })
}

// ## By a correction

test "moving an offered job withdraws its offer, and the nearest truck to the new place is asked" {
  with_server(() => {
    (tom, una, ann) = (flatbed("tom", north: 0), flatbed("una", north: 2), member("ann"))
    job = break_down(ann)
    offer = offer_to(tom)
    moved = correct(each(ann.client, dispatcher()), job, `{"location":{"lat":2,"lon":0}}`)
    expect moved.status() == 200 and moved.text_at("status") == "offered"
    expect_refused(answer(tom, offer, "accept"), 409, "offer_withdrawn")

    unas = una.client.get("/me/offer")
    expect unas.int_at("offer.location.lat") == 2 and unas.int_at("offer.distance_m") == 0
    _ = decline(una)
    toms = tom.client.get("/me/offer")
    expect toms.int_at("offer.location.lat") == 2 and toms.int_at("offer.distance_m") == 222_390
  })
}

test "a new note leaves an offer alone, but a new problem makes a new one for the same truck" {
  with_server(() => {
    (tom, ann) = (flatbed("tom"), member("ann"))
    job = break_down(ann)
    first = tom.client.get("/me/offer")
    client = each(ann.client, dispatcher())
    for changes in [field("note", "new"), `{}`, `{"location":{"lat":0,"lon":0}}`, weighing(1500)] {
      expect correct(client, job, changes).text_at("status") == "offered"
      expect tom.client.get("/me/offer").body == first.body
    }

    kill()
    start([])
    expect tom.client.get("/me/offer").body == first.body and outcomes(job) == []
    expect correct(tom.client, job, field("note", "mine")).status() == 404

    wait(20s)
    sent_at = now()
    expect correct(client, job, field("problem", "collision")).status() == 200
    second = tom.client.get("/me/offer")
    expect sent_at <= moment_at(second, "offer.expires_at") - 60s <= now()
    expect second.text_at("offer.problem") == "collision"
    expect_refused(answer(tom, first.text_at("offer.id"), "accept"), 409, "offer_withdrawn")
    expect answer(tom, second.text_at("offer.id"), "accept").text_at("note") == "new"
    expect outcomes(job) == ["withdrawn", "accepted"]
  })
}

test "any change to the place or the vehicle makes a new offer, which shows the job that's won" {
  with_server(() => {
    (tom, ann) = (flatbed("tom"), member("ann"))
    job = break_down(ann)
    changes = each(
      `{"location":{"lat":0,"lon":0.000001}}`,
      `{"vehicle":{"description":"a blue car","weight_kg":1500}}`,
      `{"vehicle":{"description":"a red car","weight_kg":1499}}`,
      `{"vehicle":{"description":"a red car","weight_kg":1500,"flatbed_only":true}}`,
    )
    expect correct(ann.client, job, changes).status() == 200 and outcomes(job) == ["withdrawn"]

    (shown, won) = (tom.client.get("/me/offer"), accept(tom))
    for name in ["location", "vehicle", "problem", "needs"] {
      expect won.json_at(name) == shown.json_at("offer.{name}")
    }
  })
}

test "a move withdraws an offer only if it changes the place by a millionth of a degree" {
  with_server(() => {
    (tom, ann) = (flatbed("tom", north: 51.5), member("ann"))
    job = report(ann, weight_kg: 1400, north: 51.5).text_at("id")
    first = tom.client.get("/me/offer")
    unmoved = correct(ann.client, job, `{"location":{"lat":51.5000004,"lon":0}}`)
    expect unmoved.json_at("location.lat") == "51.5"
    expect tom.client.get("/me/offer").body == first.body

    moved = correct(ann.client, job, `{"location":{"lat":51.5000006,"lon":0}}`)
    expect moved.json_at("location.lat") == "51.500001"
    expect offer_to(tom) != first.text_at("offer.id")
  })
}

test "an offer that no longer suits is withdrawn, and the job and the truck both move on" {
  with_server(() => {
    (tom, una, ann) = (crew("tom", north: 1), flatbed("una", north: 2), member("ann"))
    anns = break_down(ann)
    offer = offer_to(tom)
    bobs = break_down(member("bob"))
    _ = decline(una)

    changes =
      each(`{"problem":"collision"}`, `{"vehicle":{"description":"a van","weight_kg":3001}}`)
    expect correct(each(ann.client, dispatcher()), anns, changes).text_at("status") == "offered"
    expect_refused(answer(tom, offer, "accept"), 409, "offer_withdrawn")
    expect outcomes(anns) == ["withdrawn"]
    expect accept(una).text_at("id") == anns and accept(tom).text_at("id") == bobs
  })
}

test "a withdrawal doesn't bar the truck, whoever made the correction" {
  with_server(() => {
    (tom, ann) = (flatbed("tom"), member("ann"))
    job = break_down(ann)
    client = each(ann.client, dispatcher())
    expect correct(client, job, field("problem", "stuck")).text_at("status") == "waiting"
    expect correct(ann.client, job, field("problem", "collision")).text_at("status") == "offered"
    expect tom.client.get("/me/offer").text_at("offer.problem") == "collision"
  })
}

test "a slip that's put right doesn't cost a member their truck, but a decline still bars it" {
  with_server(() => {
    (tom, ann) = (flatbed("tom"), member("ann"))
    anns = report(ann, weight_kg: 1400).text_at("id")
    expect correct(ann.client, anns, weighing(14_000)).text_at("status") == "waiting"
    expect correct(ann.client, anns, weighing(1400)).text_at("status") == "offered"
    expect report(member("bob")).text_at("status") == "waiting"

    for _ in 0..2 { expect decline(tom).status() == 204 }
    expect correct(ann.client, anns, weighing(1500)).text_at("status") == "waiting"
  })
}

// ## Which job gets the truck

test "a job whose offer is withdrawn keeps its place in line" {
  with_server(() => {
    (_, ann) = (flatbed("tom"), member("ann"))
    anns = break_down(ann)
    bobs = report(member("bob"), "stuck").text_at("id")
    expect correct(ann.client, anns, field("problem", "stuck")).text_at("status") == "waiting"
    expect listed_ids("/queue") == [anns, bobs]
  })
}

test "a truck's new driver is offered the oldest job that it can take" {
  with_server(() => {
    (tom, ann, relief) = (crew("tom", north: 0, "flatbed"), member("ann"), driver("una"))
    is_stuck = each(false, true)
    reported = if is_stuck { report(ann, "stuck") } else { report(ann, weight_kg: 14_000) }
    (anns, bobs) = (reported.text_at("id"), break_down(member("bob")))
    offer = offer_to(tom)
    if not is_stuck {
      expect correct(ann.client, anns, weighing(1400)).status() == 200
    }

    expect status_of(anns) == "waiting" and offer_to(tom) == offer

    var patch = json.object().put("driver", relief.id)
    if is_stuck { patch = patch.put("equipment", ["flatbed", "winch"]) }
    expect change_truck(tom, patch.finish()).text_at("job") == anns and status_of(bobs) == "waiting"

    una = Crew { truck: tom.truck, driver: relief.id, client: relief.client }
    expect decline(una).status() == 204 and accept(una).text_at("id") == bobs
  })
}

test "a truck that a correction frees goes to an older job, and the corrected one to the next" {
  with_server(() => {
    (tom, vic) = (crew("tom", north: 0, "flatbed"), crew("vic", north: 1))
    (ann, bob) = (member("ann"), member("bob"))
    (anns, bobs) = (report(ann, "collision", 14_000).text_at("id"), break_down(bob))
    expect correct(ann.client, anns, weighing(1400)).text_at("status") == "waiting"
    expect correct(bob.client, bobs, weighing(1600)).text_at("status") == "offered"
    expect accept(tom).text_at("id") == anns and accept(vic).text_at("id") == bobs
  })
}

// ## The limit on a member's corrections

// Has a member's corrections withdraw five offers of their job, and leaves it offered.
fn use_up_withdrawals(member: Person, job: Str) {
  for _ in 0..5 {
    expect correct(member.client, job, field("problem", "stuck")).text_at("status") == "waiting"
    expect correct(member.client, job, field("problem", "breakdown")).text_at("status") == "offered"
  }
}

test "a member who keeps correcting a job back and forth withdraws five offers, despite a retry" {
  with_server(() => {
    (tom, ann) = (flatbed("tom"), member("ann"))
    job = break_down(ann)
    use_up_withdrawals(ann, job)
    expect_refused(correct(ann.client, job, field("problem", "stuck")), 429, "too_many_corrections")
    expect outcomes(job) == List.filled(5, "withdrawn")

    _ = decline(tom)
    expect step(dispatcher(), job, "retry").status() == 200
    expect_refused(correct(ann.client, job, field("problem", "stuck")), 429, "too_many_corrections")
    expect has_offer(tom)
  })
}

test "a sixth withdrawal is refused whole, even after a restart, but no other correction is" {
  with_server(() => {
    (tom, ann) = (flatbed("tom"), member("ann"))
    job = report(ann, weight_kg: 1400).text_at("id")
    for weight_kg in 1401..=1405 {
      earlier = offer_to(tom)
      expect correct(ann.client, job, weighing(weight_kg)).status() == 200
      expect offer_to(tom) != earlier
    }

    kill()
    start([])
    (saved, offered) = (ann.client.get("/jobs/{job}"), tom.client.get("/me/offer"))
    sixth = `{"note":"new","vehicle":{"description":"a red car","weight_kg":1406}}`
    expect_refused(correct(ann.client, job, sixth), 429, "too_many_corrections")
    expect ann.client.get("/jobs/{job}").body == saved.body
    expect tom.client.get("/me/offer").body == offered.body

    expect correct(ann.client, job, field("note", "new")).status() == 200
    expect correct(dispatcher(), job, weighing(1406)).status() == 200
    expect offer_to(tom) != offered.text_at("offer.id") and accept(tom).status() == 200
    expect correct(ann.client, job, weighing(1407)).text_at("winner.truck.id") == tom.truck
  })
}

test "a dispatcher's withdrawals aren't limited, and leave the member all five of theirs" {
  with_server(() => {
    (_, ann) = (flatbed("tom", north: 51.5), member("ann"))
    job = report(ann, weight_kg: 1400, north: 51.5).text_at("id")
    for (client, from, through) in [(dispatcher(), 1401, 1406), (ann.client, 1407, 1411)] {
      for weight_kg in from..=through {
        expect correct(client, job, weighing(weight_kg)).status() == 200
      }
    }

    expect_refused(correct(ann.client, job, weighing(1412)), 429, "too_many_corrections")
    expect outcomes(job) == List.filled(11, "withdrawn")
  })
}

test "a replacement starts with five withdrawals of its own" {
  with_server(() => {
    (tom, _, ann) = (flatbed("tom"), flatbed("una", north: 2), member("ann"))
    first = break_down(ann)
    use_up_withdrawals(ann, first)
    _ = accept(tom)
    _ = release(tom.client, first)

    use_up_withdrawals(ann, latest_job(ann))
    expect_refused(
      correct(ann.client, latest_job(ann), field("problem", "stuck")),
      429,
      "too_many_corrections",
    )
  })
}

// ## Races

test "when an acceptance races with a correction that its truck can't do, just one succeeds" {
  with_server(() => {
    (tom, ann) = (flatbed("tom"), member("ann"))
    job = break_down(ann)
    (offer, stuck) = (offer_to(tom), field("problem", "stuck"))
    (accepted, corrected) = simulate(
      only: [],
      () => tasks.all(() => answer(tom, offer, "accept"), () => correct(ann.client, job, stuck)),
    )
    problem = ann.client.get("/jobs/{job}").text_at("problem")
    if accepted.status() == 200 {
      expect_refused(corrected, 409, "truck_unsuitable")
      expect (status_of(job), problem) == ("accepted", "breakdown")
    } else {
      expect corrected.status() == 200
      expect_refused(accepted, 409, "offer_withdrawn")
      expect (status_of(job), problem) == ("waiting", "stuck")
    }
  })
}

test "an acceptance that races with a move never wins the job at its new place" {
  with_server(() => {
    (tom, ann) = (flatbed("tom"), member("ann"))
    job = break_down(ann)
    (offer, moved) = (offer_to(tom), `{"location":{"lat":2,"lon":0}}`)
    (accepted, corrected) = simulate(
      only: [],
      () => tasks.all(() => answer(tom, offer, "accept"), () => correct(ann.client, job, moved)),
    )
    if corrected.text_at("status") == "accepted" {
      expect accepted.int_at("location.lat") == 0
    } else {
      expect_refused(accepted, 409, "offer_withdrawn")
    }
  })
}

test "of seven corrections at once, just five withdraw an offer" {
  with_server(() => {
    (_, ann) = (flatbed("tom"), member("ann"))
    job = break_down(ann)
    statuses = simulate(
      only: [],
      () => tasks.map_index(7, i => correct(ann.client, job, weighing(1401 + i)).status()),
    )
    expect statuses.sorted() == [200, 200, 200, 200, 200, 429, 429] and outcomes(job).size == 5
  })
}
