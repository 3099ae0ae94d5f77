// Accepting an offer, and the races to do so.
import tasks
import server/scenarios { move_clock, wait }
import ./club {
  accept, answer, break_down, crew, expect_refused, has_offer, member, moment_at, now, offer_to,
  outcomes, status_of, step, with_server,
}

with scenarios

test "the driver who accepts has the job, and can call its member until it ends" {
  with_server(() => {
    (tom, una, ann) = (crew("tom", north: 1), crew("una", north: 2), member("ann"))
    job = break_down(ann)
    expect tom.client.get("/jobs/{job}").status() == 404
    expect answer(una, offer_to(tom), "accept").status() == 404
    expect accept(tom).text_at("member.phone") == "ann's phone"
    expect ann.client.get("/jobs/{job}").text_at("winner.driver.phone") == "tom's phone"
    expect tom.client.get("/jobs").text_at("items.0.id") == job

    wait(5m)
    expect status_of(job) == "accepted" and not has_offer(una)
    expect step(tom.client, job, "cancel").status() == 403

    expect not step(ann.client, job, "cancel").contains("tom's phone")
    seen = tom.client.get("/jobs/{job}")
    expect seen.text_at("status") == "canceled" and not seen.contains("ann's phone")
  })
}

test "an offer can be accepted only once" {
  with_server(() => {
    tom = crew("tom", north: 1)
    _ = break_down(member("ann"))
    offer = offer_to(tom)
    statuses =
      simulate(only: [], () => tasks.map_index(2, _ => answer(tom, offer, "accept").status()))
    expect statuses.sorted() == [200, 409]
    expect_refused(answer(tom, offer, "decline"), 409, "offer_accepted")
  })
}

test "an expired offer can't be accepted, even before the job has moved on" {
  with_server(() => {
    tom = crew("tom", north: 1)
    _ = break_down(member("ann"))
    offer = offer_to(tom)
    move_clock(60s)
    expect_refused(answer(tom, offer, "accept"), 409, "offer_expired")
    expect not has_offer(tom)

    // Once the expiry is saved, setting the clock back doesn't undo it.
    wait(5s)
    move_clock(-1h)
    expect_refused(answer(tom, offer, "accept"), 409, "offer_expired")
  })
}

test "when a late reply races with the next driver's, the next driver wins" {
  with_server(() => {
    (tom, una) = (crew("tom", north: 1), crew("una", north: 2))
    job = break_down(member("ann"))
    late = offer_to(tom)
    wait(62s)
    next = offer_to(una)
    (toms, unas) = simulate(
      only: [],
      () => tasks.all(() => answer(tom, late, "accept"), () => answer(una, next, "accept")),
    )
    expect_refused(toms, 409, "offer_expired")
    expect unas.status() == 200
    expect outcomes(job) == ["expired", "accepted"]
  })
}

test "a reply at the last moment either wins, or leaves the job to the next driver" {
  with_server(() => {
    (tom, una) = (crew("tom", north: 1), crew("una", north: 2))
    job = break_down(member("ann"))
    seen = tom.client.get("/me/offer")
    wait(moment_at(seen, "offer.expires_at") - now() - each(0ms, 1ms, 5ms, 50ms))

    has_won =
      simulate(only: [], () => answer(tom, seen.text_at("offer.id"), "accept").status() == 200)
    wait(5s)
    expect has_offer(una) == not has_won
    expect outcomes(job) == [if has_won { "accepted" } else { "expired" }]
  })
}
