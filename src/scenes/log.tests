// What the server's log may and may not hold.
import server/scenarios { TestClient, checkpoint, served_routes, wait }
import ./club {
  accept, break_down, crew, dispatcher, eta, field, latest_job, member, offer_to, release,
  with_server,
}

with scenarios

test "a token that a dispatcher sends in place of its holder's id isn't logged" {
  with_server(() => {
    token = dispatcher().post("/members", `{"name":"Ann","phone":"555-0100"}`).text_at("token")
    since = checkpoint()
    expect dispatcher().delete("/tokens/{token}").status() == 404
    wait(5s)
    expect since.places_reached(token) == []
  })
}

// This finds each route by itself, including any that's added later.
test "no route logs what a caller puts in its path, unless that names a record" {
  with_server(() => {
    token = dispatcher().post("/members", `{"name":"Ann","phone":"555-0100"}`).text_at("token")
    callers = [dispatcher(), member("bob").client, crew("tom", north: 1).client]
    for (method, pattern) in served_routes() {
      for text in [token, "alone-at-home"] {
        path =
          pattern.split('/').map(part => if part.starts_with(":") { text } else { part }).join("/")
        if path == pattern { continue }
        since = checkpoint()
        for caller in callers {
          expect 400
            <= caller.call(method, path, if method == "PATCH" { `{}` } else { "" }).status()
            <= 404
        }

        wait(5s)
        expect since.places_reached(text) == []
      }
    }
  })
}

fn expect_logged(client: TestClient, method: Str, pattern: Str, id: Str, body: Str = "") {
  since = checkpoint()
  expect client.call(method, pattern.replace(":id", id), body).status() < 300
  expect since.was_logged("{method} {pattern}") and since.was_logged("on {id}")
}

// That's what lets an operator redo a write, such as a revocation, after restoring a backup.
test "the log says which record a write was for" {
  with_server(() => {
    (dee, tom, ann) = (dispatcher(), crew("tom", north: 1), member("ann"))
    job = break_down(ann)
    expect_logged(tom.client, "POST", "/offers/:id/decline", offer_to(tom))
    expect_logged(ann.client, "PATCH", "/jobs/:id", job, field("note", "blue door"))
    expect_logged(dee, "POST", "/jobs/:id/retry", job)
    expect_logged(tom.client, "POST", "/offers/:id/accept", offer_to(tom))
    expect_logged(ann.client, "POST", "/jobs/:id/cancel", job)

    released = break_down(ann)
    _ = accept(tom)
    expect_logged(tom.client, "POST", "/jobs/:id/release", released, field("reason", "flat tire"))

    next = latest_job(ann)
    expect_logged(dee, "POST", "/jobs/:id/assign", next, field("truck", tom.truck))
    expect_logged(dee, "POST", "/jobs/:id/due", next, eta(10))
    expect_logged(tom.client, "POST", "/jobs/:id/arrive", next)
    expect_logged(tom.client, "POST", "/jobs/:id/complete", next)

    expect_logged(dee, "PATCH", "/members/:id", ann.id, field("name", "Anna"))
    expect_logged(dee, "PATCH", "/drivers/:id", tom.driver, field("name", "Thomas"))
    expect_logged(dee, "PATCH", "/trucks/:id", tom.truck, field("name", "Old Faithful"))
    for method in ["POST", "DELETE"] { expect_logged(dee, method, "/tokens/:id", ann.id) }
  })
}

test "a release's reason isn't logged, even if it's refused" {
  with_server(() => {
    tom = crew("tom", north: 1)
    job = break_down(member("ann"))
    _ = accept(tom)
    since = checkpoint()
    for (repeats, status) in [(20, 400), (1, 200), (1, 409)] {
      expect release(dispatcher(), job, "seems to be drunk".repeat(repeats)).status() == status
    }

    wait(5s)
    expect since.places_reached("seems to be drunk") == []
  })
}
