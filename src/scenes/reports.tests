// Reporting, reading and canceling jobs.
import tasks
import server/scenarios { move_clock }
import ./club { break_down, dispatcher, driver, expect_refused, member, report, step, with_server }

with scenarios

test "a member reports a job, which only they and the dispatchers can see or cancel" {
  with_server(() => {
    (ann, bob) = (member("ann"), member("bob"))
    reported = report(ann, "stuck", weight_kg: 2200)
    job = reported.text_at("id")
    expect reported.status() == 201 and reported.text_at("status") == "waiting"
    expect reported.json_at("needs") == `{"equipment":"winch","capacity_kg":2200}`
    expect ann.client.get("/jobs/{job}").body == reported.body

    for other in [bob, driver("tom")] {
      expect other.client.get("/jobs/{job}").status() == 404
      expect other.client.get("/jobs").int_at("items.size") == 0
      expect step(other.client, job, "cancel").status() == 404
    }

    expect step(dispatcher(), job, "cancel").text_at("status") == "canceled"
    expect_refused(step(ann.client, job, "cancel"), 409, "job_canceled")
  })
}

test "a report needs a known problem and a weight, from a member" {
  with_server(() => {
    ann = member("ann")
    expect report(ann, "bored").status() == 400 and report(ann, weight_kg: 0).status() == 400
    expect report(driver("tom")).status() == 403
  })
}

test "a member has one open job at a time, even if they report two together" {
  with_server(() => {
    ann = member("ann")
    statuses = simulate(only: [], () => tasks.map_index(2, _ => report(ann).status()))
    expect statuses.sorted() == [201, 409]
  })
}

test "jobs are listed newest first, and by status" {
  with_server(() => {
    ann = member("ann")
    first = break_down(ann)
    _ = step(ann.client, first, "cancel")
    second = break_down(ann)

    for client in [ann.client, dispatcher()] {
      all = client.get("/jobs")
      expect (all.text_at("items.0.id"), all.text_at("items.1.id")) == (second, first)

      canceled = client.get("/jobs?status=canceled")
      expect canceled.int_at("items.size") == 1 and canceled.text_at("items.0.id") == first
    }
  })
}

test "a member may report 50 jobs in a day" {
  with_server(() => {
    ann = member("ann")
    for _ in 0..50 {
      expect step(ann.client, break_down(ann), "cancel").status() == 200
    }

    expect_refused(report(ann), 429, "too_many_reports")

    move_clock(24h)
    expect report(ann).status() == 201
  })
}
