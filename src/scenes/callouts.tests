// Arriving, and what it costs.
import json
import tasks
import server/scenarios { Reply }
import ./club {
  Person, accept, break_down, crew, dispatcher, driver, expect_refused, finish, member, report,
  set_clock, status_of, step, used_by, with_server,
}

with scenarios

test "a callout is used when the truck arrives, and completing the job frees the truck" {
  with_server(() => {
    (tom, una, ann) = (crew("tom", north: 1), driver("una"), member("ann"))
    (job, next) = (break_down(ann), break_down(member("bob")))
    expect step(tom.client, job, "arrive").status() == 404
    expect accept(tom).status() == 200 and used_by(ann) == 0
    expect_refused(step(tom.client, job, "complete"), 409, "job_accepted")
    expect [ann.client, dispatcher(), una.client].map(other => step(other, job, "arrive").status())
      == [403, 403, 404]

    expect step(tom.client, job, "arrive").text_at("status") == "arrived" and used_by(ann) == 1
    expect_refused(step(ann.client, job, "cancel"), 409, "job_arrived")
    expect step(ann.client, job, "complete").status() == 403 and status_of(next) == "waiting"

    expect step(each(tom.client, dispatcher()), job, "complete").text_at("status") == "completed"
    expect used_by(ann) == 1 and status_of(next) == "offered"
  })
}

test "canceling costs nothing, even when the truck is on its way" {
  with_server(() => {
    (tom, ann) = (crew("tom", north: 1), member("ann"))
    job = break_down(ann)
    if each(false, true) { _ = accept(tom) }
    expect step(ann.client, job, "cancel").status() == 200
    expect step(tom.client, job, "arrive").status() != 200 and used_by(ann) == 0
  })
}

test "two arrivals that race with a cancellation use one callout, or none if it won" {
  with_server(() => {
    (tom, ann) = (crew("tom", north: 1), member("ann"))
    job = break_down(ann)
    _ = accept(tom)
    statuses = simulate(only: [], () => tasks.map_index(3, i => {
      if i == 0 {
        step(ann.client, job, "cancel").status()
      } else {
        step(tom.client, job, "arrive").status()
      }
    }))

    expect statuses.sorted() == [200, 409, 409]
    expect (status_of(job), used_by(ann))
      == if statuses[0] == 200 { ("canceled", 0) } else { ("arrived", 1) }
  })
}

fn set_allowance(member: Person, allowance: Int) -> Reply {
  dispatcher().patch("/members/{member.id}", json.object().put("allowance", allowance).finish())
}

test "a member with no callouts left is refused, until a dispatcher raises their allowance" {
  with_server(() => {
    (tom, ann) = (crew("tom", north: 1), member("ann", allowance: 2))
    for _ in 0..2 { _ = finish(tom, break_down(ann)) }
    expect_refused(report(ann), 409, "allowance_used_up")

    expect set_allowance(ann, 1).int_at("remaining") == 0
    expect set_allowance(ann, 3).int_at("remaining") == 1
    expect report(ann).status() == 201
  })
}

test "an allowance can't be lowered from under a job until its truck has arrived" {
  with_server(() => {
    (tom, ann) = (crew("tom", north: 1), member("ann"))
    job = break_down(ann)
    expect_refused(set_allowance(ann, 0), 409, "callout_needed")
    expect set_allowance(ann, 1).status() == 200
    expect accept(tom).status() == 200 and step(tom.client, job, "arrive").status() == 200
    expect set_allowance(ann, 0).status() == 200
  })
}

test "the allowance starts again on 1 January, and a job counts in the year of its report" {
  with_server(() => {
    tom = crew("tom", north: 1)
    (ann, bob) = (member("ann", allowance: 1), member("bob", allowance: 1))
    _ = finish(tom, break_down(ann))

    set_clock("2027-12-31T23:59:40Z")
    expect_refused(report(ann), 409, "allowance_used_up")
    late = break_down(bob)

    set_clock("2028-01-01T00:00:00Z")
    _ = finish(tom, late)
    for person in [ann, bob] {
      own = person.client.get("/me/membership")
      expect (own.int_at("year"), own.int_at("used"), own.int_at("remaining")) == (2028, 0, 1)
      expect report(person).status() == 201
    }
  })
}
