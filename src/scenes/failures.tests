// Each of these runs many times, with a different fault inside `simulate`: a crash, a power loss, a
// full disk or a failed sync, at each write and sync in turn. Recovering may take longer than an
// offer lasts, so they let every offer end before they look at them.
import tasks
import server/scenarios { power_loss, start, wait }
import ./club {
  Person, accept, answer, break_down, crew, has_offer, member, offer_to, outcomes, report,
  status_of, step, used_by, with_server,
}

with scenarios

test "whatever fails, a report that's sent again under its key makes one job" {
  with_server(() => {
    _ = crew("tom", north: 1)
    enrolled = member("ann")
    ann = Person { ..enrolled, client: enrolled.client.with_header("idempotency-key", "k") }
    first = simulate(() => report(ann))
    again = report(ann)
    expect again.status() == 201
    if first.end is :status(201) { expect again.body == first.body }
    expect ann.client.get("/jobs").int_at("items.size") == 1

    wait(2m)
    expect outcomes(again.text_at("id")) == ["expired"]
  })
}

test "whatever fails, a driver who was told that they won has the job, and nobody else does" {
  with_server(() => {
    (tom, _) = (crew("tom", north: 1), crew("uma", north: 2))
    job = break_down(member("ann"))
    offer = offer_to(tom)
    reply = simulate(() => answer(tom, offer, "accept"))
    wait(3m)

    has_won = tom.client.get("/jobs").int_at("items.size") == 1
    if reply.end is :status(200) { expect has_won }
    expect outcomes(job).join(" ") == if has_won { "accepted" } else { "expired expired" }
  })
}

test "whatever fails, an arrival that's sent again uses exactly one callout" {
  with_server(() => {
    (tom, ann) = (crew("tom", north: 1), member("ann"))
    job = break_down(ann)
    _ = accept(tom)
    replies = simulate(() => tasks.map_index(2, _ => step(tom.client, job, "arrive")))
    has_arrived = status_of(job) == "arrived"
    if replies.any(reply => reply.end is :status(200)) { expect has_arrived }
    expect used_by(ann) == if has_arrived { 1 } else { 0 }

    expect step(tom.client, job, "arrive").status() == if has_arrived { 409 } else { 200 }
    power_loss()
    start([])
    expect used_by(ann) == 1
  })
}
