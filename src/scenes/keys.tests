// The limit on each caller's idempotency keys.
import server/scenarios { TestClient, kill, move_clock, start, wait }
import ./club { Person, break_down, correct, expect_refused, field, member, report, with_server }

with scenarios

fn under_key(client: TestClient, number: Int) -> TestClient {
  client.with_header("idempotency-key", "key-{number}")
}

test "a caller has 5,000 keys in a day, and then only repeats and writes without a key work" {
  set_time_limit(5m)
  with_server(() => {
    (ann, bob) = (member("ann"), member("bob"))
    (job, note) = (break_down(ann), field("note", "new"))
    for number in 0..5000 {
      expect correct(under_key(ann.client, number), job, `{}`).status() == 200
    }

    expect_refused(correct(under_key(ann.client, 5000), job, note), 429, "too_many")
    expect ann.client.get("/jobs/{job}").text_at("note") == "by the bridge"
    expect correct(under_key(ann.client, 0), job, `{}`).status() == 200
    expect correct(ann.client, job, note).text_at("note") == "new"
    expect report(Person { ..bob, client: under_key(bob.client, 5000) }).status() == 201

    kill()
    start([])
    move_clock(23h)
    expect_refused(correct(under_key(ann.client, 5000), job, note), 429, "too_many")
    move_clock(1h)
    wait(15s)  // A key counts until the store's background task has removed it.
    expect correct(under_key(ann.client, 5000), job, note).status() == 200
  })
}
