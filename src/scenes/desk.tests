// What a dispatcher does about jobs that nobody takes.
import tasks
import server/scenarios
import ./club {
  accept, answer, assign, break_down, change_truck, crew, decline, dispatcher, expect_refused,
  field, member, offer_to, outcomes, report, step, used_by, with_server,
}

with scenarios

test "jobs that nobody takes are in the queue, oldest first, and can be offered again" {
  with_server(() => {
    tom = crew("tom", north: 1)
    (first, second) = (break_down(member("ann")), break_down(member("bob")))
    stale = offer_to(tom)
    for _ in 0..2 { _ = decline(tom) }
    queue = dispatcher().get("/queue")
    expect (queue.text_at("items.0.id"), queue.text_at("items.1.id")) == (first, second)

    expect step(dispatcher(), first, "retry").text_at("status") == "offered"
    expect_refused(step(dispatcher(), first, "retry"), 409, "job_offered")
    expect dispatcher().get("/queue").int_at("items.size") == 1
    expect_refused(answer(tom, stale, "accept"), 409, "offer_declined")
    expect accept(tom).text_at("id") == first
  })
}

test "a dispatcher assigns a job only to an available truck that can do it" {
  with_server(() => {
    (tom, ann) = (crew("tom", north: 1), member("ann"))
    job = break_down(ann)
    _ = decline(tom)
    expect_refused(assign(job, crew("van", north: 1, equipment: "winch")), 409, "truck_unsuitable")
    expect_refused(
      dispatcher().post("/jobs/{job}/assign", field("truck", "x")),
      400,
      "unknown_truck",
    )

    _ = break_down(member("bob"))
    expect_refused(assign(job, tom), 409, "truck_unavailable")
    _ = decline(tom)
    _ = change_truck(tom, `{"on_duty":false}`)
    expect_refused(assign(job, tom), 409, "truck_unavailable")
    _ = change_truck(tom, `{"on_duty":true}`)

    expect assign(job, tom).json_at("winner.is_assigned") == "true" and used_by(ann) == 0
    expect_refused(assign(job, crew("una", north: 2)), 409, "job_accepted")
    expect step(tom.client, job, "arrive").status() == 200 and used_by(ann) == 1
  })
}

test "when an assignment races with an acceptance, only one of them wins" {
  with_server(() => {
    (tom, una) = (crew("tom", north: 1), crew("una", north: 2))
    job = break_down(member("ann"))
    offer = offer_to(tom)
    (toms, unas) = simulate(
      only: [],
      () => tasks.all(() => answer(tom, offer, "accept").status(), () => assign(job, una).status()),
    )
    expect [toms, unas].sorted() == [200, 409]

    winner = if toms == 200 { tom } else { una }
    expect dispatcher().get("/jobs/{job}").text_at("winner.truck.id") == winner.truck
    expect outcomes(job) == [if toms == 200 { "accepted" } else { "withdrawn" }]
  })
}

test "assigning a job frees the truck that had its offer" {
  with_server(() => {
    (tom, una) = (crew("tom", north: 1, capacity_kg: 9000), crew("una", north: 2))
    light = break_down(member("ann"))
    heavy = report(member("bob"), weight_kg: 9000).text_at("id")
    expect assign(light, una).status() == 200
    expect accept(tom).text_at("id") == heavy
  })
}
