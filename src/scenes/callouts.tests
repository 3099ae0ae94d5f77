// Arriving, and what it costs.
import tasks
import server/scenarios
import ./club {
  accept, break_down, crew, dispatcher, driver, member, status_of, step, used_by, with_server,
}

with scenarios

test "a callout is used when the truck arrives, and completing the job frees the truck" {
  with_server(() => {
    (tom, uma, ann) = (crew("tom", north: 1), driver("uma"), member("ann"))
    (job, next) = (break_down(ann), break_down(member("bo")))
    expect step(tom.client, job, "arrive").status() == 404
    expect accept(tom).status() == 200 and used_by(ann) == 0
    expect step(tom.client, job, "complete").text_at("error") == "job_accepted"
    expect [ann.client, dispatcher(), uma.client].map(other => step(other, job, "arrive").status())
      == [403, 403, 404]

    expect step(tom.client, job, "arrive").text_at("status") == "arrived" and used_by(ann) == 1
    expect step(ann.client, job, "cancel").text_at("error") == "job_arrived"
    expect step(ann.client, job, "complete").status() == 403 and status_of(next) == "waiting"

    expect step(each(tom.client, dispatcher()), job, "complete").text_at("status") == "completed"
    expect used_by(ann) == 1 and status_of(next) == "offered"
  })
}

test "canceling costs nothing, even when the truck is on its way" {
  with_server(() => {
    (tom, ann) = (crew("tom", north: 1), member("ann"))
    job = break_down(ann)
    if each(false, true) { _ = accept(tom) }
    expect step(ann.client, job, "cancel").status() == 200
    expect step(tom.client, job, "arrive").status() != 200 and used_by(ann) == 0
  })
}

test "two arrivals that race with a cancellation use one callout, or none if it won" {
  with_server(() => {
    (tom, ann) = (crew("tom", north: 1), member("ann"))
    job = break_down(ann)
    _ = accept(tom)
    statuses = simulate(only: [], () => tasks.map_index(3, i => {
      if i == 0 {
        step(ann.client, job, "cancel").status()
      } else {
        step(tom.client, job, "arrive").status()
      }
    }))

    expect statuses.sorted() == [200, 409, 409]
    expect (status_of(job), used_by(ann))
      == if statuses[0] == 200 { ("canceled", 0) } else { ("arrived", 1) }
  })
}
