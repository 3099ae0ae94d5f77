// These tests find each route by themselves, including any that's added later.
import server/access_test { Customer }
import server/request_search
import server/scenarios { anonymous }
import server/two_worlds
import ./club {
  accept, correct, crew, decline, dispatcher, field, latest_job, member, release, report, set_due,
  step, with_server,
}

with scenarios

// A customer here is three members and a driver who serves only them. One job has been corrected
// and completed, and one released and its replacement canceled. One is on offer, and one waits for
// a winch.
fn set_up_customer(name: Str) -> Customer {
  (first, second, third) =
    (member("{name}-first", allowance: 2), member("{name}-second"), member("{name}-third"))
  equipment = if name == access_test.names[0] { "wheel_lift" } else { "flatbed" }
  own_crew = crew("{name}-driver", north: 1, equipment: equipment)
  problem = if equipment == "flatbed" { "collision" } else { "breakdown" }

  done = report(first, problem).text_at("id")
  _ = correct(first.client, done, field("note", "{name}'s gate code"))
  _ = decline(own_crew)
  _ = step(dispatcher(), done, "retry")
  _ = accept(own_crew)
  for stage in ["arrive", "complete"] { _ = step(own_crew.client, done, stage) }

  released = report(first, problem).text_at("id")
  _ = accept(own_crew)
  _ = set_due(dispatcher(), released, 10)
  _ = release(own_crew.client, released, "{name}'s truck broke down")
  _ = step(first.client, latest_job(first), "cancel")

  _ = report(second, problem)
  _ = report(third, "stuck")

  Customer {
    people: [first.client, second.client, third.client, own_crew.client],
    staff: [dispatcher()],
    staff_only: [
      "/members/*", "/drivers/*", "/trucks/*", "/tokens/*", "/queue", "/jobs/:id/offers",
      "/jobs/:id/retry", "/jobs/:id/assign", "/late", "/jobs/:id/due",
    ],
    leavers: [
      (own_crew.client, dispatcher().new_request("DELETE", "/tokens/{own_crew.driver}", "")),
    ],
  }
}

test "each route keeps members and drivers to their own records" {
  set_time_limit(5m)
  access_test.run(with_server, set_up_customer)
}

test "no sequence of requests breaks a rule, panics or gets a 500" (seed: request_search.Seed) {
  set_time_limit(5m)
  request_search.run(with_server, seed, set_up_customer)
}

test "another member, or a driver who isn't asked, can't tell that Ann has broken down" {
  two_worlds.run(with_server, worlds => {
    (ann, bob, van) = (member("ann"), member("bob"), crew("van", north: 1, equipment: "tire_kit"))
    _ = worlds.secretly(
      owner: ann.client,
      outsiders: [bob.client, van.client, anonymous()],
      () => report(ann),
    )
  })
}
