// What a driver can learn about a job that isn't theirs, or no longer is. Each scene is played in
// two worlds, and fails if any route sends an outsider anything different in them.
import server/scenarios { TestClient, wait }
import server/two_worlds
import ./club {
  Crew, Person, accept, assign, break_down, change_truck, correct, crew, decline, dispatcher,
  driver, field, finish, latest_job, member, offer_to, release, report, set_due, step, with_server,
}

with scenarios

type Loss = declined | expired | went_off_duty | left_the_truck

fn lose_offer(crew: Crew, loss: Loss) {
  match loss {
    :declined => expect decline(crew).status() == 204
    :expired => wait(62s)
    :went_off_duty => expect change_truck(crew, `{"on_duty":false}`).status() == 200
    :left_the_truck => expect change_truck(crew, `{"driver":null,"on_duty":false}`).status() == 200
  }
}

// Gives the crew's truck to a new driver.
fn relieve(crew: Crew) -> Crew {
  Person { id, client } = driver("relief")
  expect change_truck(crew, field("driver", id)).status() == 200
  Crew { truck: crew.truck, driver: id, client }
}

// Sends each request that names this job or offer, so that the worlds compare the refusals.
fn pry(client: TestClient, job: Str, offer: Str) {
  for name in ["cancel", "arrive", "complete", "retry", "assign"] {
    expect 403 <= step(client, job, name).status() <= 409
  }

  expect 403 <= release(client, job).status() <= 409
  expect 403 <= correct(client, job, field("note", "new")).status() <= 409
  expect set_due(client, job, 10).status() == 403
  for word in ["accept", "decline"] {
    expect 403 <= client.post("/offers/{offer}/{word}", "").status() <= 409
  }
}

test "a driver who has an offer can't tell whose job it is, or read its note" {
  set_time_limit(5m)
  two_worlds.run(
    with_server,
    worlds => {
      (tom, ann, bob) = (crew("tom", north: 1), member("ann"), member("bob"))
      reported = worlds.secretly_either(
        dispatcher(),
        [tom.client],
        () => report(ann),
        () => report(bob, note: "alone"),
      )
      pry(tom.client, reported.text_at("id"), "unknown")
    },
    except: ["POST /offers/:id/accept"],
  )
}

test "nor can a driver who has lost the offer" {
  set_time_limit(5m)
  loss = each(Loss.all)
  two_worlds.run(with_server, worlds => {
    (tom, ann, bob) = (crew("tom", north: 1), member("ann"), member("bob"))
    reported = worlds.secretly_either(
      dispatcher(),
      [tom.client],
      () => report(ann),
      () => report(bob, note: "alone"),
    )
    offer = offer_to(tom)
    lose_offer(tom, loss)
    pry(tom.client, reported.text_at("id"), offer)
  })
}

test "a driver who has lost an offer can't tell what became of the job" {
  set_time_limit(5m)
  loss = each(Loss.all)
  two_worlds.run(with_server, worlds => {
    (tom, una, ann) = (crew("tom", north: 1), crew("una", north: 2), member("ann"))
    job = break_down(ann)
    offer = offer_to(tom)
    lose_offer(tom, loss)
    _ = worlds.secretly_either(
      ann.client,
      [tom.client],
      () => accept(una),
      () => step(ann.client, job, "cancel"),
    )
    pry(tom.client, job, offer)
  })
}

test "a driver can't tell whether their offer's job was assigned to another, or canceled" {
  set_time_limit(5m)
  two_worlds.run(with_server, worlds => {
    (tom, una, ann) = (crew("tom", north: 1), crew("una", north: 2), member("ann"))
    job = break_down(ann)
    offer = offer_to(tom)
    _ = worlds.secretly_either(
      ann.client,
      [tom.client],
      () => assign(job, una),
      () => step(ann.client, job, "cancel"),
    )
    pry(tom.client, job, offer)
  })
}

test "a driver who has left a truck can't tell that it's serving their old member again" {
  set_time_limit(5m)
  two_worlds.run(with_server, worlds => {
    (tom, ann) = (crew("tom", north: 1), member("ann"))
    job = break_down(ann)
    offer = offer_to(tom)
    _ = finish(tom, job)
    relief = relieve(tom)
    won = worlds.secretly(relief.client, [tom.client], () => {
      _ = break_down(ann)
      accept(relief)
    })

    pry(tom.client, won.text_at("id"), offer)
  })
}

test "a truck's new driver can't tell what it did before" {
  set_time_limit(5m)
  two_worlds.run(with_server, worlds => {
    (tom, ann, relief) = (crew("tom", north: 1), member("ann"), driver("relief"))
    done = worlds.secretly(tom.client, [relief.client], () => finish(tom, break_down(ann)))

    expect change_truck(tom, field("driver", relief.id)).status() == 200
    pry(relief.client, done.text_at("id"), "unknown")
  })
}

test "once a job has ended, neither side can tell that the other has a new number" {
  set_time_limit(5m)
  (is_completed, is_members) = (each(true, false), each(true, false))
  two_worlds.run(with_server, worlds => {
    (tom, ann) = (crew("tom", north: 1), member("ann"))
    job = break_down(ann)
    offer = offer_to(tom)
    if not is_completed { _ = accept(tom) }
    ended = if is_completed { finish(tom, job) } else { step(ann.client, job, "cancel") }
    expect ended.status() == 200

    (path, other) = if is_members {
      ("/members/{ann.id}", tom.client)
    } else {
      ("/drivers/{tom.driver}", ann.client)
    }

    _ = worlds.secretly(
      dispatcher(),
      [other],
      () => dispatcher().patch(path, field("phone", "555-0199")),
    )
    pry(other, job, offer)
  })
}

test "a released driver can't tell what became of the replacement" {
  set_time_limit(5m)
  two_worlds.run(with_server, worlds => {
    (tom, una, ann) = (crew("tom", north: 1), crew("una", north: 2), member("ann"))
    first = break_down(ann)
    offer = offer_to(tom)
    _ = accept(tom)
    _ = release(tom.client, first)
    second = latest_job(ann)
    _ = worlds.secretly_either(
      ann.client,
      [tom.client],
      () => accept(una),
      () => step(ann.client, second, "cancel"),
    )
    for job in [first, second] { pry(tom.client, job, offer) }
  })
}

test "a replacement's winner can't tell who had the job before" {
  set_time_limit(5m)
  two_worlds.run(with_server, worlds => {
    (tom, una, ann) = (crew("tom", north: 1), crew("una", north: 2), member("ann"))
    vic = crew("vic", north: 3)
    first = break_down(ann)
    _ = worlds.secretly_either(
      ann.client,
      [vic.client],
      () => assign(first, tom),
      () => assign(first, una),
    )
    expect release(dispatcher(), first).status() == 200
    expect assign(latest_job(ann), vic).status() == 200
    pry(vic.client, first, "unknown")
  })
}

test "only a dispatcher can tell why a job was released" {
  set_time_limit(5m)
  two_worlds.run(with_server, worlds => {
    (tom, una, ann) = (crew("tom", north: 1), crew("una", north: 2), member("ann"))
    job = break_down(ann)
    _ = accept(tom)
    _ = worlds.secretly_either(
      dispatcher(),
      [ann.client, tom.client, una.client],
      () => release(dispatcher(), job, "not answering"),
      () => release(dispatcher(), job, "seems to be drunk"),
    )
    expect accept(una).status() == 200
    for client in [ann.client, tom.client, una.client] { pry(client, job, "unknown") }
  })
}

test "a driver who has an offer, or was released, can't tell how a note was corrected" {
  set_time_limit(5m)
  two_worlds.run(
    with_server,
    worlds => {
      (tom, una, ann) = (crew("tom", north: 1), crew("una", north: 2), member("ann"))
      first = break_down(ann)
      _ = accept(tom)
      _ = release(tom.client, first)
      second = latest_job(ann)
      _ = worlds.secretly_either(
        ann.client,
        [tom.client, una.client],
        () => correct(ann.client, second, field("note", "gate code 4411")),
        () => correct(ann.client, second, field("note", "alone")),
      )
      for client in [tom.client, una.client] { pry(client, second, "unknown") }
    },
    except: ["POST /offers/:id/accept"],
  )
}
