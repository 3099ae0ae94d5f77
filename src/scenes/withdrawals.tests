// Which job gets a truck whose offer is withdrawn.
import json
import server/scenarios
import ./club {
  Crew, accept, break_down, change_truck, correct, crew, decline, dispatcher, driver,
  expect_refused, flatbed, member, offer_to, outcomes, report, status_of, weighing, with_server,
}

with scenarios

test "a truck's new driver is offered the oldest job that it can take" {
  with_server(() => {
    (tom, ann, relief) = (crew("tom", north: 0, "flatbed"), member("ann"), driver("una"))
    is_stuck = each(false, true)
    reported = if is_stuck { report(ann, "stuck") } else { report(ann, weight_kg: 14_000) }
    (anns, bobs) = (reported.text_at("id"), break_down(member("bob")))
    offer = offer_to(tom)
    if not is_stuck {
      expect correct(ann.client, anns, weighing(1400)).status() == 200
    }

    expect status_of(anns) == "waiting" and offer_to(tom) == offer

    var patch = json.object().put("driver", relief.id)
    if is_stuck { patch = patch.put("equipment", ["flatbed", "winch"]) }
    expect change_truck(tom, patch.finish()).text_at("job") == anns and status_of(bobs) == "waiting"

    una = Crew { truck: tom.truck, driver: relief.id, client: relief.client }
    expect decline(una).status() == 204 and accept(una).text_at("id") == bobs
  })
}

test "a truck that a correction frees goes to an older job, and the corrected one to the next" {
  with_server(() => {
    (tom, vic) = (crew("tom", north: 0, "flatbed"), crew("vic", north: 1))
    (ann, bob) = (member("ann"), member("bob"))
    (anns, bobs) = (report(ann, "collision", 14_000).text_at("id"), break_down(bob))
    expect correct(ann.client, anns, weighing(1400)).text_at("status") == "waiting"
    expect correct(bob.client, bobs, weighing(1600)).text_at("status") == "offered"
    expect accept(tom).text_at("id") == anns and accept(vic).text_at("id") == bobs
  })
}

test "a move withdraws an offer only if it changes the place by a millionth of a degree" {
  with_server(() => {
    (tom, ann) = (flatbed("tom", north: 51.5), member("ann"))
    job = report(ann, weight_kg: 1400, north: 51.5).text_at("id")
    first = tom.client.get("/me/offer")
    unmoved = correct(ann.client, job, `{"location":{"lat":51.5000004,"lon":0}}`)
    expect unmoved.json_at("location.lat") == "51.5"
    expect tom.client.get("/me/offer").body == first.body

    moved = correct(ann.client, job, `{"location":{"lat":51.5000006,"lon":0}}`)
    expect moved.json_at("location.lat") == "51.500001"
    expect offer_to(tom) != first.text_at("offer.id")
  })
}

test "a dispatcher's withdrawals aren't limited, and leave the member all five of theirs" {
  with_server(() => {
    (_, ann) = (flatbed("tom", north: 51.5), member("ann"))
    job = report(ann, weight_kg: 1400, north: 51.5).text_at("id")
    for (client, from, through) in [(dispatcher(), 1401, 1406), (ann.client, 1407, 1411)] {
      for weight_kg in from..=through {
        expect correct(client, job, weighing(weight_kg)).status() == 200
      }
    }

    expect_refused(correct(ann.client, job, weighing(1412)), 429, "too_many_corrections")
    expect outcomes(job) == List.filled(11, "withdrawn")
  })
}
