// What a driver is told when they answer an offer that has ended.
import json
import server/scenarios
import ./club {
  answer, assign, break_down, crew, dispatcher, eta, expect_refused, member, offer_to, outcomes,
  step, with_server,
}

with scenarios

test "a driver who was assigned the job that they'd been offered is told that it's theirs" {
  with_server(() => {
    (tom, ann) = (crew("tom", north: 1), member("ann"))
    job = break_down(ann)
    offer = offer_to(tom)
    assigned = dispatcher().post(
      "/jobs/{job}/assign",
      json.object().put("truck", tom.truck).put("eta_minutes", 30).finish(),
    )
    record = dispatcher().get("/jobs/{job}/offers")
    for (word, body) in [("accept", eta(5)), ("decline", Text())] {
      reply = tom.client.post("/offers/{offer}/{word}", body)
      expect_refused(reply, 409, "job_yours")
      expect reply.text_at("message") == "the offer has ended, but the job {job} is yours"
    }

    expect dispatcher().get("/jobs/{job}").body == assigned.body
    expect dispatcher().get("/jobs/{job}/offers").body == record.body
    expect outcomes(job) == ["withdrawn"]

    _ = step(ann.client, job, "cancel")
    expect_refused(answer(tom, offer, "accept"), 409, "offer_withdrawn")
  })
}

test "one whose job was assigned to another truck is told that the offer was withdrawn" {
  with_server(() => {
    (tom, una) = (crew("tom", north: 1), crew("una", north: 2))
    job = break_down(member("ann"))
    offer = offer_to(tom)
    expect assign(job, una).status() == 200
    expect_refused(answer(tom, offer, "accept"), 409, "offer_withdrawn")
    expect answer(una, offer, "accept").status() == 404
  })
}
