// Repeating a write under its idempotency key, and the limit on each caller's keys.
import server/scenarios { TestClient, kill, move_clock, start, wait }
import ./club {
  Person, break_down, correct, dispatcher, expect_refused, field, flatbed, listed_ids, member,
  offer_to, report, signed_in, step, with_server,
}

with scenarios

fn under_key(client: TestClient, number: Int) -> TestClient {
  client.with_header("idempotency-key", "key-{number}")
}

test "an enrollment that's repeated under its key doesn't show the token again" {
  with_server(() => {
    (dee, ann) = (under_key(dispatcher(), 1), `{"name":"Ann","phone":"555-0100"}`)
    (enrolled, repeated) = (dee.post("/members", ann), dee.post("/members", ann))
    expect_refused(repeated, 409, "already_done")
    expect not repeated.contains(enrolled.text_at("token"))
    expect listed_ids("/members") == [enrolled.text_at("id")]
    expect signed_in("ann", enrolled).get("/me/membership").status() == 200
  })
}

test "a repeat gets the first reply, even once the job has ended and the token is replaced" {
  with_server(() => {
    (tom, ann) = (flatbed("tom", north: 51.5), member("ann"))
    job = report(ann, weight_kg: 1400, north: 51.5).text_at("id")
    path = "/offers/{offer_to(tom)}/accept"
    won = under_key(tom.client, 1).post(path, "")
    expect step(ann.client, job, "cancel").status() == 200

    client = signed_in("tom", dispatcher().post("/tokens/{tom.driver}", ""))
    repeated = under_key(client, 1).post(path, "")
    expect repeated.status() == 200 and repeated.body == won.body
    expect repeated.text_at("member.phone") == "ann's phone"
    expect_refused(client.post(path, ""), 409, "offer_accepted")

    seen = client.get("/jobs/{job}")
    expect seen.text_at("status") == "canceled" and not seen.contains("'s phone")
  })
}

test "a caller has 5,000 keys in a day, and then only repeats and writes without a key work" {
  set_time_limit(5m)
  with_server(() => {
    (ann, bob) = (member("ann"), member("bob"))
    (job, note) = (break_down(ann), field("note", "new"))
    for number in 0..5000 {
      expect correct(under_key(ann.client, number), job, `{}`).status() == 200
    }

    expect_refused(correct(under_key(ann.client, 5000), job, note), 429, "too_many")
    expect ann.client.get("/jobs/{job}").text_at("note") == "by the bridge"
    expect correct(under_key(ann.client, 0), job, `{}`).status() == 200
    expect correct(ann.client, job, note).text_at("note") == "new"
    expect report(Person { ..bob, client: under_key(bob.client, 5000) }).status() == 201

    kill()
    start([])
    move_clock(23h)
    expect_refused(correct(under_key(ann.client, 5000), job, note), 429, "too_many")
    move_clock(1h)
    wait(15s)  // A key counts until the store's background task has removed it.
    expect correct(under_key(ann.client, 5000), job, note).status() == 200
  })
}
