// What a driver is told when they answer an offer that has ended.
import server/scenarios { wait }
import ./club {
  accept, answer, assign, assign_with, break_down, change_truck, correct, crew, decline, dispatcher,
  eta, expect_refused, field, has_offer, latest_job, member, offer_to, outcomes, release, step,
  with_server,
}

with scenarios

test "a driver who was assigned the job that they'd been offered is told that it's theirs" {
  with_server(() => {
    (tom, ann) = (crew("tom", north: 1), member("ann"))
    job = break_down(ann)
    offer = offer_to(tom)
    assigned = assign_with(job, tom, "30")
    record = dispatcher().get("/jobs/{job}/offers")
    for (word, body) in [("accept", eta(5)), ("decline", Text())] {
      reply = tom.client.post("/offers/{offer}/{word}", body)
      expect_refused(reply, 409, "job_yours")
      expect reply.text_at("message") == "the offer has ended, but the job {job} is yours"
    }

    expect dispatcher().get("/jobs/{job}").body == assigned.body
    expect dispatcher().get("/jobs/{job}/offers").body == record.body
    expect outcomes(job) == ["withdrawn"]

    _ = step(ann.client, job, "cancel")
    expect_refused(answer(tom, offer, "accept"), 409, "offer_withdrawn")
  })
}

test "one whose job was assigned to another truck is told that the offer was withdrawn" {
  with_server(() => {
    (tom, una) = (crew("tom", north: 1), crew("una", north: 2))
    job = break_down(member("ann"))
    offer = offer_to(tom)
    expect assign(job, una).status() == 200
    expect_refused(answer(tom, offer, "accept"), 409, "offer_withdrawn")
    expect answer(una, offer, "accept").status() == 404
  })
}

table Ending     | code: Str {
  declined       | "offer_declined"
  expired        | "offer_expired"
  corrected      | "offer_withdrawn"
  taken_off_duty | "offer_withdrawn"
}

// How the job is then won. In the last two, Tom has left his truck.
table Win             | is_toms: Bool {
  by_a_later_offer    | true
  by_assignment       | true
  by_una              | false
  by_tom_in_her_truck | true
  by_una_in_his_truck | false
}

type Fate = accepted | arrived | completed | canceled | released

test "an ended offer gets job_yours just while its driver has the job, however that came about" {
  (ending, win, fate) = (each(Ending.all), each(Win.all), each(Fate.all))
  with_server(() => {
    (tom, ann) = (crew("tom", north: 1), member("ann"))
    job = break_down(ann)
    offer = offer_to(tom)
    match ending {
      :declined => expect decline(tom).status() == 204
      :expired => wait(61s)
      :corrected =>
        expect correct(ann.client, job, `{"location":{"lat":1,"lon":0}}`).status() == 200
      :taken_off_duty => for patch in [`{"on_duty":false}`, `{"on_duty":true}`] {
        expect change_truck(tom, patch).status() == 200
      }
    }

    if not has_offer(tom) { _ = step(dispatcher(), job, "retry") }
    (later_offer, una) = (offer_to(tom), crew("una", north: 2))
    won = match win {
      :by_a_later_offer => accept(tom)
      :by_assignment => assign(job, tom)
      :by_una => assign(job, una)
      :by_tom_in_her_truck | :by_una_in_his_truck => {
        (mover, other) = if win.is_toms { (tom, una) } else { (una, tom) }
        expect change_truck(mover, `{"driver":null,"on_duty":false}`).status() == 200
        expect change_truck(other, field("driver", mover.driver)).status() == 200
        assign(job, other)
      }
    }

    winner = if win.is_toms { tom } else { una }
    expect won.text_at("winner.driver.id") == winner.driver
    match fate {
      :accepted => {}
      :arrived => expect step(winner.client, job, "arrive").status() == 200
      :completed => for name in ["arrive", "complete"] {
        expect step(winner.client, job, name).status() == 200
      }
      :canceled => expect step(ann.client, job, "cancel").status() == 200
      // Winning the replacement doesn't make the released job theirs again.
      :released => {
        expect release(dispatcher(), job).status() == 200
        truck = field("truck", won.text_at("winner.truck.id"))
        expect dispatcher().post("/jobs/{latest_job(ann)}/assign", truck).status() == 200
      }
    }

    code = if win.is_toms and fate is :accepted | :arrived { "job_yours" } else { ending.code }
    for word in ["accept", "decline"] {
      expect_refused(answer(tom, offer, word), 409, code)
      if win is :by_a_later_offer {
        expect_refused(answer(tom, later_offer, word), 409, "offer_accepted")
      }
    }
  })
}
