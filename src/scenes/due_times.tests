// When a truck is due, and what a dispatcher sees once it's late.
import server/scenarios { kill, move_clock, start, wait }
import ./club {
  accept, accept_with, assign, assign_with, break_down, crew, dispatcher, eta, expect_refused,
  listed_ids, member, moment_at, now, offer_to, outcomes, set_clock, set_due, step, time_given,
  with_server,
}

with scenarios

test "a driver who accepts is due when they say, or else in 45 minutes" {
  (body, given) = each(("", 45m), (`{}`, 45m), (eta(1), 1m), (eta(240), 4h))
  with_server(() => {
    (tom, ann) = (crew("tom", north: 1), member("ann"))
    job = break_down(ann)
    expect time_given(accept_with(tom, body)) == given
    expect time_given(ann.client.get("/jobs/{job}")) == given
  })
}

test "an assigned truck is due when the dispatcher says, or else in 45 minutes" {
  with_server(() => {
    (tom, una) = (crew("tom", north: 1), crew("una", north: 2))
    (first, second) = (break_down(member("ann")), break_down(member("bob")))
    expect time_given(assign(first, tom)) == 45m
    expect time_given(assign_with(second, una, "90")) == 90m
  })
}

const bad_etas: List<Text> = ["0", "-1", "241", "1.5", "1e30", `"10"`, "null", "true"]

test "an offer stays open after a bad eta_minutes" {
  with_server(() => {
    tom = crew("tom", north: 1)
    job = break_down(member("ann"))
    offer = offer_to(tom)
    for minutes in bad_etas {
      expect accept_with(tom, "\{\"eta_minutes\":{minutes}}").status() == 400
      expect assign_with(job, tom, minutes).status() == 400
    }

    for body in [`{"eta":10}`, "10", " "] { expect accept_with(tom, body).status() == 400 }
    expect offer_to(tom) == offer and outcomes(job) == []
  })
}

fn move_clock_to(moment: Moment) { move_clock(moment - now()) }

// A request takes a few milliseconds here, so state.tests has the very moment that a job is due.
test "trucks are listed as they fall due, until they arrive or are given more time" {
  with_server(() => {
    (tom, una) = (crew("tom", north: 1), crew("una", north: 2))
    (ann, bob) = (member("ann"), member("bob"))
    set_clock("2027-03-01T10:00:00Z")
    (anns, bobs) = (break_down(ann), break_down(bob))
    expect accept_with(tom, eta(0)).status() == 400
    expect accept_with(tom, eta(50)).text_at("winner.due_at").starts_with("2027-03-01T10:50:00")
    expect accept(una).text_at("winner.due_at").starts_with("2027-03-01T10:45:00")

    move_clock_to(due_at(bobs) - 100ms)
    expect listed_ids("/late") == []
    move_clock_to(due_at(bobs))
    expect listed_ids("/late") == [bobs]
    move_clock_to(due_at(anns))
    expect listed_ids("/late") == [bobs, anns] and listed_ids("/late", limit: 1) == [bobs, anns]

    set_clock("2027-03-01T10:55:00Z")
    expect set_due(tom.client, anns, 10).status() == 403
    expect set_due(dispatcher(), anns, 10)
      .text_at("winner.due_at")
      .starts_with("2027-03-01T11:05:00")
    expect step(una.client, bobs, "arrive").status() == 200

    kill()
    start([])
    move_clock_to(due_at(anns) - 100ms)
    expect listed_ids("/late") == []
    set_clock("2027-03-01T11:05:01Z")
    expect listed_ids("/late") == [anns]
  })
}

fn due_at(job: Str) -> Moment { moment_at(dispatcher().get("/jobs/{job}"), "winner.due_at") }

test "being late changes nothing by itself, and a late truck may still arrive" {
  with_server(() => {
    (tom, _) = (crew("tom", north: 1), crew("una", north: 2))
    job = break_down(member("ann"))
    won = accept_with(tom, eta(1))
    wait(5m)
    expect listed_ids("/late") == [job] and tom.client.get("/jobs/{job}").body == won.body
    expect step(tom.client, job, "arrive").status() == 200 and listed_ids("/late") == []
  })
}

test "only a dispatcher sets a due time, and only while the job is accepted" {
  with_server(() => {
    (dee, tom, ann) = (dispatcher(), crew("tom", north: 1), member("ann"))
    job = break_down(ann)
    expect_refused(set_due(dee, job, 10), 409, "job_offered")
    expect set_due(dee, "unknown", 10).status() == 404

    due = moment_at(accept(tom), "winner.due_at")
    for client in [tom.client, ann.client] {
      expect set_due(client, job, 10).status() == 403 and client.get("/late").status() == 403
    }

    for body in ["", `{}`, eta(0), eta(241)] {
      expect dee.post("/jobs/{job}/due", body).status() == 400
    }

    _ = step(tom.client, job, "arrive")
    expect_refused(set_due(dee, job, 10), 409, "job_arrived")
    expect due_at(job) == due
  })
}
