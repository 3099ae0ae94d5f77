// When a truck is due, and what a dispatcher sees once it's late.
import json
import server/scenarios { Reply }
import ./club {
  Crew, accept_with, assign, break_down, crew, dispatcher, eta, member, offer_to, outcomes,
  time_given, with_server,
}

with scenarios

fn assign_with(job: Str, crew: Crew, minutes: Str) -> Reply {
  dispatcher().post("/jobs/{job}/assign", "\{\"truck\":\"{crew.truck}\",\"eta_minutes\":{minutes}}")
}

test "a driver who accepts is due when they say, or else in 45 minutes" {
  (body, given) = each(("", 45m), (`{}`, 45m), (eta(1), 1m), (eta(240), 4h))
  with_server(() => {
    (tom, ann) = (crew("tom", north: 1), member("ann"))
    job = break_down(ann)
    expect time_given(accept_with(tom, body)) == given
    expect time_given(ann.client.get("/jobs/{job}")) == given
  })
}

test "an assigned truck is due when the dispatcher says, or else in 45 minutes" {
  with_server(() => {
    (tom, una) = (crew("tom", north: 1), crew("una", north: 2))
    (first, second) = (break_down(member("ann")), break_down(member("bob")))
    expect time_given(assign(first, tom)) == 45m
    expect time_given(assign_with(second, una, "90")) == 90m
  })
}

const bad_etas: List<Text> = ["0", "-1", "241", "1.5", "1e30", `"10"`, "null", "true"]

test "an offer stays open after a bad eta_minutes" {
  with_server(() => {
    tom = crew("tom", north: 1)
    job = break_down(member("ann"))
    offer = offer_to(tom)
    for minutes in bad_etas {
      expect accept_with(tom, "\{\"eta_minutes\":{minutes}}").status() == 400
      expect assign_with(job, tom, minutes).status() == 400
    }

    for body in [`{"eta":10}`, "10", " "] { expect accept_with(tom, body).status() == 400 }
    expect offer_to(tom) == offer and outcomes(job) == []
  })
}
