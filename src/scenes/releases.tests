// Releasing a job whose winner doesn't come, and the replacement that takes its place.
import tasks
import server/scenarios { Reply, kill, move_clock, start }
import ./club {
  accept, assign, break_down, crew, decline, dispatcher, expect_refused, flatbed, has_offer,
  latest_job, listed_ids, member, moment_at, outcomes, release, report, set_clock, set_due,
  status_of, statuses_of, step, used_by, with_server,
}

with scenarios

test "a released job is replaced, and the truck that arrives uses the one callout" {
  with_server(() => {
    (tom, una, vic) = (crew("tom", north: 1), crew("una", north: 2), crew("vic", north: 3))
    ann = member("ann")
    first = break_down(ann)
    _ = decline(tom)
    _ = accept(una)
    released = release(una.client, first, "flat tire")
    expect released.status() == 200 and released.text_at("status") == "released"
    expect moment_at(released, "ended_at") >= moment_at(released, "winner.accepted_at")
    expect [tom, una, vic].map(has_offer) == [false, false, true]

    (jobs, second) = (ann.client.get("/jobs"), latest_job(ann))
    expect statuses_of(ann) == ["offered", "released"] and jobs.text_at("items.1.id") == first
    for name in ["reported_at", "location", "vehicle", "problem", "note"] {
      expect jobs.json_at("items.0.{name}") == jobs.json_at("items.1.{name}")
    }

    expect outcomes(first) == ["declined", "accepted"] and outcomes(second) == []
    expect used_by(ann) == 0
    expect_refused(report(ann), 409, "job_open")

    _ = accept(vic)
    expect step(vic.client, second, "arrive").status() == 200 and used_by(ann) == 1
    expect_refused(step(una.client, first, "arrive"), 409, "job_released")
    expect step(una.client, second, "arrive").status() == 404
  })
}

test "only the winner or a dispatcher releases a job, and only while it's accepted" {
  with_server(() => {
    (tom, una, ann) = (crew("tom", north: 1), crew("una", north: 2), member("ann"))
    job = break_down(ann)
    expect_refused(release(dispatcher(), job), 409, "job_offered")
    expect release(tom.client, job).status() == 404

    _ = accept(tom)
    expect release(ann.client, job).status() == 403 and release(una.client, job).status() == 404
    for reason in ["", "é".repeat(201)] { expect release(tom.client, job, reason).status() == 400 }
    expect step(tom.client, job, "release").status() == 400

    _ = step(tom.client, job, "arrive")
    expect_refused(release(tom.client, job), 409, "job_arrived")
    expect statuses_of(ann) == ["arrived"]
  })
}

test "every step on a released job is refused" {
  with_server(() => {
    (dee, tom, ann) = (dispatcher(), crew("tom", north: 1), member("ann"))
    job = break_down(ann)
    _ = accept(tom)
    expect release(dee, job, each(" ", "é".repeat(200))).status() == 200

    refusals = [
      step(ann.client, job, "cancel"),
      step(tom.client, job, "arrive"),
      step(tom.client, job, "complete"),
      release(tom.client, job),
      step(dee, job, "cancel"),
      step(dee, job, "complete"),
      step(dee, job, "retry"),
      assign(job, tom),
      set_due(dee, job, 10),
      release(dee, job),
    ]
    for refusal in refusals { expect_refused(refusal, 409, "job_released") }

    expect step(tom.client, job, "cancel").status() == 403
    for client in [dee, tom.client, ann.client] {
      released = client.get("/jobs?status=released")
      expect released.int_at("items.size") == 1 and released.text_at("items.0.id") == job
    }
  })
}

test "a replacement goes to its next truck before the freed truck gets another job" {
  with_server(() => {
    (tom, ann) = (crew("tom", north: 1), member("ann"))
    first = break_down(ann)
    _ = accept(tom)
    bobs = break_down(member("bob"))
    una = crew("una", north: 2)
    _ = decline(una)

    _ = release(tom.client, first)
    expect accept(una).text_at("id") == latest_job(ann) and accept(tom).text_at("id") == bobs
  })
}

test "a dispatcher may assign a replacement to a barred truck, and the bars still carry on" {
  with_server(() => {
    (tom, una, ann) = (crew("tom", north: 1), crew("una", north: 2), member("ann"))
    first = break_down(ann)
    _ = decline(tom)
    _ = accept(una)
    _ = release(dispatcher(), first)

    second = latest_job(ann)
    expect assign(second, each(tom, una)).status() == 200
    expect release(dispatcher(), second).status() == 200
    expect statuses_of(ann) == ["waiting", "released", "released"]
    expect step(dispatcher(), latest_job(ann), "retry").status() == 200
    expect decline(tom).status() == 204 and has_offer(una)
  })
}

test "a member whose token is revoked still gets a replacement" {
  with_server(() => {
    (tom, una, ann) = (crew("tom", north: 1), crew("una", north: 2), member("ann"))
    job = break_down(ann)
    _ = accept(tom)
    expect dispatcher().delete("/tokens/{ann.id}").status() == 204
    expect release(tom.client, job).status() == 200 and accept(una).text_at("member.id") == ann.id
  })
}

test "a winner whose token is revoked keeps the job until a dispatcher releases it" {
  with_server(() => {
    (tom, una, ann) = (flatbed("tom", north: 51.5), flatbed("una", north: 52), member("ann"))
    job = report(ann, weight_kg: 1400, north: 51.5).text_at("id")
    expect accept(tom).status() == 200
    expect dispatcher().delete("/tokens/{tom.driver}").status() == 204
    expect step(tom.client, job, "arrive").status() == 401
    expect status_of(job) == "accepted" and not has_offer(una)

    replacement = release(dispatcher(), job).text_at("replaced_by")
    expect has_offer(una) and una.client.get("/me/truck").text_at("job") == replacement
    expect used_by(ann) == 0
  })
}

test "the day's fiftieth report is still replaced, and the year of the report pays" {
  with_server(() => {
    (tom, una, ann) = (crew("tom", north: 1), crew("una", north: 2), member("ann", allowance: 1))
    set_clock("2027-12-31T23:00:00Z")
    for _ in 0..49 {
      expect step(ann.client, break_down(ann), "cancel").status() == 200
    }

    set_clock("2027-12-31T23:50:00Z")
    job = break_down(ann)
    _ = accept(tom)

    set_clock("2028-01-01T00:10:00Z")
    expect release(tom.client, job).status() == 200
    expect step(una.client, accept(una).text_at("id"), "arrive").status() == 200
    own = ann.client.get("/me/membership")
    expect (own.int_at("year"), own.int_at("used"), own.int_at("remaining")) == (2028, 0, 1)

    set_clock("2027-12-31T23:59:00Z")
    expect used_by(ann) == 1
  })
}

test "a replacement isn't one of the day's 50 reports, and doesn't hide one" {
  with_server(() => {
    (tom, ann) = (crew("tom", north: 1), member("ann"))
    for _ in 0..50 {
      job = break_down(ann)
      _ = accept(tom)
      _ = release(tom.client, job)
      expect step(ann.client, latest_job(ann), "cancel").status() == 200
    }

    expect_refused(report(ann), 429, "too_many_reports")
  })
}

test "a replacement keeps its place in the queue, but is the newest of the jobs" {
  with_server(() => {
    (tom, ann) = (crew("tom", north: 1), member("ann"))
    first = break_down(ann)
    _ = accept(tom)
    (bobs, cys) = (break_down(member("bob")), break_down(member("cy")))
    _ = release(dispatcher(), first)
    second = latest_job(ann)
    expect dispatcher().get("/trucks/{tom.truck}").text_at("job") == bobs and has_offer(tom)
    expect listed_ids("/queue") == [second, cys] and listed_ids("/queue", limit: 1) == [second, cys]
    expect listed_ids("/jobs") == [second, cys, bobs, first]

    kill()
    start([])
    expect listed_ids("/queue") == [second, cys]
    expect accept(crew("una", north: 2)).text_at("id") == second
  })
}

test "a second replacement keeps the first report's place, even if the clock was set back" {
  with_server(() => {
    (tom, ann) = (crew("tom", north: 1), member("ann"))
    older = report(member("bob"), "stuck").text_at("id")
    move_clock(-1h)
    _ = break_down(ann)
    move_clock(-1h)
    newer = report(member("cy"), "stuck").text_at("id")
    for _ in 0..2 {
      _ = release(tom.client, accept(tom).text_at("id"))
      expect listed_ids("/queue", limit: 1) == [older, latest_job(ann), newer]
      _ = step(dispatcher(), latest_job(ann), "retry")
    }
  })
}

// A job's `replaces`, `replaced_by` and `release_reason`.
fn links(job: Reply) -> List<Text?> {
  ["replaces", "replaced_by", "release_reason"].map(name => if job.json_at(name) == "null" {
    none
  } else {
    some(job.text_at(name))
  })
}

test "a released truck is only offered the replacement after a retry, and may be released again" {
  with_server(() => {
    (tom, ann) = (crew("tom", north: 1), member("ann"))
    first = break_down(ann)
    _ = accept(tom)
    expect links(release(tom.client, first)) == [none, none, none]
    for patch in [`{"on_duty":false}`, `{"on_duty":true}`] {
      expect tom.client.patch("/me/truck", patch).status() == 200
    }

    second = latest_job(ann)
    expect statuses_of(ann) == ["waiting", "released"]
    _ = step(dispatcher(), second, "retry")
    expect links(accept(tom)) == [none, none, none]
    _ = release(tom.client, second)
    expect statuses_of(ann) == ["waiting", "released", "released"]

    third = latest_job(ann)
    seen = [first, second, third].map(job => ann.client.get("/jobs/{job}"))
    expect links(seen[1]) == [first, third, none] and links(seen[2]) == [second, none, none]
    expect seen[2].text_at("reported_at") == seen[0].text_at("reported_at")
    expect_refused(step(ann.client, first, "cancel"), 409, "job_released")
    expect step(ann.client, third, "cancel").status() == 200 and used_by(ann) == 0
  })
}

test "the member sees the links, a dispatcher the reason too, and a driver neither" {
  with_server(() => {
    (dee, ann) = (dispatcher(), member("ann"))
    (tom, una) = (crew("tom", north: 1), crew("una", north: 2))
    first = break_down(ann)
    _ = accept(tom)
    _ = release(dee, first, "not answering")
    second = accept(una).text_at("id")
    if each(false, true) {
      kill()
      start([])
    }

    expect links(dee.get("/jobs/{first}")) == [none, second, "not answering"]
    expect links(dee.get("/jobs/{second}")) == [first, none, none]

    expect links(ann.client.get("/jobs/{first}")) == [none, second, none]
    expect links(ann.client.get("/jobs/{second}")) == [first, none, none]
    anns = ann.client.get("/jobs")
    expect anns.contains("una's phone") and not anns.contains("tom's phone")

    toms = tom.client.get("/jobs/{first}")
    expect links(toms) == [none, none, none] and not toms.contains("'s phone")

    unas = una.client.get("/jobs/{second}")
    expect unas.contains("ann's phone") and unas.text_at("note") == "by the bridge"
    expect links(unas) == [none, none, none] and una.client.get("/jobs/{first}").status() == 404
  })
}

test "when an arrival races with a release, just one succeeds" {
  with_server(() => {
    (tom, ann) = (crew("tom", north: 1), member("ann"))
    job = break_down(ann)
    _ = accept(tom)
    (arrived, released) = simulate(
      only: [],
      () => tasks.all(() => step(tom.client, job, "arrive"), () => release(dispatcher(), job)),
    )
    if arrived.status() == 200 {
      expect_refused(released, 409, "job_arrived")
      expect statuses_of(ann) == ["arrived"] and used_by(ann) == 1
    } else {
      expect released.status() == 200
      expect_refused(arrived, 409, "job_released")
      expect statuses_of(ann) == ["waiting", "released"] and used_by(ann) == 0
    }
  })
}

test "two releases at once make one replacement, and a new report can't slip in" {
  with_server(() => {
    (tom, ann) = (crew("tom", north: 1), member("ann"))
    job = break_down(ann)
    _ = accept(tom)
    replies = simulate(only: [], () => tasks.map_index(3, i => match i {
      0 => release(tom.client, job)
      1 => release(dispatcher(), job)
      else => report(ann)
    }))

    ends =
      replies.map(reply => reply.text_at(if reply.status() == 409 { "error" } else { "status" }))
    expect ends.sorted() == ["job_open", "job_released", "released"]
    expect statuses_of(ann) == ["waiting", "released"]
  })
}

test "when a cancel races with a release, the member is told which one happened" {
  with_server(() => {
    (tom, ann) = (crew("tom", north: 1), member("ann"))
    job = break_down(ann)
    _ = accept(tom)
    (canceled, released) = simulate(
      only: [],
      () => tasks.all(() => step(ann.client, job, "cancel"), () => release(tom.client, job)),
    )
    if canceled.status() == 200 {
      expect_refused(released, 409, "job_canceled")
      expect statuses_of(ann) == ["canceled"]
    } else {
      expect_refused(canceled, 409, "job_released")
      expect statuses_of(ann) == ["waiting", "released"]
    }
  })
}
