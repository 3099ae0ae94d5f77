// Each of these runs many times, with a different fault inside `simulate`: a crash, a power loss, a
// full disk or a failed sync, at each write and sync in turn. Recovering may take longer than an
// offer lasts, so they let every offer end before they look at them.
import tasks
import server/scenarios { power_loss, start, wait }
import ./club {
  Person, accept, answer, break_down, correct, crew, dispatcher, field, latest_job, listed_ids,
  member, offer_to, outcomes, release, report, status_of, statuses_of, step, used_by, with_server,
}

with scenarios

test "whatever fails, a report that's sent again under its key makes one job" {
  with_server(() => {
    _ = crew("tom", north: 1)
    enrolled = member("ann")
    ann = Person { ..enrolled, client: enrolled.client.with_header("idempotency-key", "k") }
    first = simulate(() => report(ann))
    again = report(ann)
    expect again.status() == 201
    if first.end is :status(201) { expect again.body == first.body }
    expect ann.client.get("/jobs").int_at("items.size") == 1

    wait(2m)
    expect outcomes(again.text_at("id")) == ["expired"]
  })
}

test "whatever fails, a driver who was told that they won has the job, and nobody else does" {
  with_server(() => {
    (tom, _) = (crew("tom", north: 1), crew("una", north: 2))
    job = break_down(member("ann"))
    offer = offer_to(tom)
    reply = simulate(() => answer(tom, offer, "accept"))
    wait(3m)

    has_won = tom.client.get("/jobs").int_at("items.size") == 1
    if reply.end is :status(200) { expect has_won }
    expect outcomes(job).join(" ") == if has_won { "accepted" } else { "expired expired" }
  })
}

test "whatever fails, an arrival that's sent again uses exactly one callout" {
  with_server(() => {
    (tom, ann) = (crew("tom", north: 1), member("ann"))
    job = break_down(ann)
    _ = accept(tom)
    replies = simulate(() => tasks.map_index(2, _ => step(tom.client, job, "arrive")))
    has_arrived = status_of(job) == "arrived"
    if replies.any(reply => reply.end is :status(200)) { expect has_arrived }
    expect used_by(ann) == if has_arrived { 1 } else { 0 }

    expect step(tom.client, job, "arrive").status() == if has_arrived { 409 } else { 200 }
    power_loss()
    start([])
    expect used_by(ann) == 1
  })
}

test "whatever fails, a release that's sent again leaves one open job, in the same place in line" {
  with_server(() => {
    (tom, ann) = (crew("tom", north: 1), member("ann"))
    job = break_down(ann)
    _ = accept(tom)
    later = report(member("bob"), "stuck").text_at("id")
    callers = [tom.client, dispatcher()]
    replies = simulate(() => tasks.map_index(2, i => release(callers[i], job)))
    is_released = status_of(job) == "released"
    if replies.any(reply => reply.end is :status(200)) { expect is_released }
    expect statuses_of(ann).join(" ") == if is_released { "waiting released" } else { "accepted" }

    expect release(tom.client, job).status() == if is_released { 409 } else { 200 }
    power_loss()
    start([])
    expect statuses_of(ann) == ["waiting", "released"] and used_by(ann) == 0
    expect listed_ids("/queue") == [latest_job(ann), later]
  })
}

test "whatever fails, a correction and the offers that it leads to are saved together" {
  with_server(() => {
    (_, _, ann) = (crew("tom", north: 1), crew("una", north: 2, equipment: "winch"), member("ann"))
    job = break_down(ann)
    reply = simulate(() => correct(ann.client, job, field("problem", "stuck")))
    wait(3m)
    power_loss()
    start([])

    is_corrected = ann.client.get("/jobs/{job}").text_at("problem") == "stuck"
    if reply.end is :status(200) { expect is_corrected }
    expect outcomes(job).join(" ") == if is_corrected { "withdrawn expired" } else { "expired" }
    expect listed_ids("/queue") == [job] and used_by(ann) == 0
  })
}
