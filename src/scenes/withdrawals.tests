// Which job gets a truck whose offer is withdrawn.
import json
import server/scenarios
import ./club {
  Crew, accept, break_down, change_truck, correct, crew, decline, driver, member, offer_to, report,
  status_of, weighing, with_server,
}

with scenarios

test "a truck's new driver is offered the oldest job that it can take" {
  with_server(() => {
    (tom, ann, relief) = (crew("tom", north: 0, "flatbed"), member("ann"), driver("una"))
    is_stuck = each(false, true)
    reported = if is_stuck { report(ann, "stuck") } else { report(ann, weight_kg: 14_000) }
    (anns, bobs) = (reported.text_at("id"), break_down(member("bob")))
    offer = offer_to(tom)
    if not is_stuck {
      expect correct(ann.client, anns, weighing(1400)).status() == 200
    }

    expect status_of(anns) == "waiting" and offer_to(tom) == offer

    var patch = json.object().put("driver", relief.id)
    if is_stuck { patch = patch.put("equipment", ["flatbed", "winch"]) }
    expect change_truck(tom, patch.finish()).text_at("job") == anns and status_of(bobs) == "waiting"

    una = Crew { truck: tom.truck, driver: relief.id, client: relief.client }
    expect decline(una).status() == 204 and accept(una).text_at("id") == bobs
  })
}

test "a truck that a correction frees goes to an older job, and the corrected one to the next" {
  with_server(() => {
    (tom, vic) = (crew("tom", north: 0, "flatbed"), crew("vic", north: 1))
    (ann, bob) = (member("ann"), member("bob"))
    (anns, bobs) = (report(ann, "collision", 14_000).text_at("id"), break_down(bob))
    expect correct(ann.client, anns, weighing(1400)).text_at("status") == "waiting"
    expect correct(bob.client, bobs, weighing(1600)).text_at("status") == "offered"
    expect accept(tom).text_at("id") == anns and accept(vic).text_at("id") == bobs
  })
}
