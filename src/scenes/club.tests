// What the scenes in this folder share. They run the real server on a simulated network, disk and
// clock, which starts on 2027-03-01.
import json
import time
import server/scenarios { Reply, TestClient, as_user, checkpoint, move_clock }
import ../main

const dispatcher_token = "a-long-token-for-the-dispatcher"

pub fn with_server(scene: fn()) { with_files([], scene) }

pub fn with_files(files: [(Str, [u8])], autostart: Bool = true, scene: fn()) {
  scenarios.run(
    main.main,
    autostart: autostart,
    settings: ["DISPATCHER_TOKENS=dee:{dispatcher_token}"],
    files: files,
    scene,
  )
}

pub fn dispatcher() -> TestClient {
  as_user("dee").with_header("authorization", "Bearer {dispatcher_token}")
}

// Someone who has been enrolled, and is signed in.
pub data Person { id: Text, client: TestClient }

pub fn signed_in(name: Str, issued: Reply) -> TestClient {
  as_user(name).with_header("authorization", "Bearer {issued.text_at("token")}")
}

pub fn member(name: Str, allowance: Int = 4) -> Person {
  fields =
    json.object().put("name", name).put("phone", "{name}'s phone").put("allowance", allowance)
  enrolled = dispatcher().post("/members", fields.finish())
  Person { id: enrolled.text_at("id"), client: signed_in(name, enrolled) }
}

pub fn driver(name: Str) -> Person {
  fields = json.object().put("name", name).put("phone", "{name}'s phone")
  enrolled = dispatcher().post("/drivers", fields.finish())
  Person { id: enrolled.text_at("id"), client: signed_in(name, enrolled) }
}

// A truck that's on duty, and its driver. Both have the same name.
pub data Crew { truck: Text, driver: Text, client: TestClient }

// Trucks and jobs are all at longitude 0, and `north` is the latitude.
pub fn crew(name: Str, north: F64, equipment: Str = "wheel_lift", capacity_kg: Int = 3000) -> Crew {
  Person { id, client } = driver(name)
  Crew {
    truck: add_truck(name, id, north, equipment, capacity_kg).text_at("id"),
    driver: id,
    client,
  }
}

pub fn flatbed(name: Str, north: F64 = 1) -> Crew {
  crew(name, north, "flatbed", capacity_kg: 3500)
}

pub fn add_truck(name: Str, driver_id: Str, north: F64, equipment: Str, capacity_kg: Int) -> Reply {
  fields = json.object()
    .put("name", name)
    .put("equipment", [equipment])
    .put("capacity_kg", capacity_kg)
    .object("location", json.object().put("lat", north).put("lon", 0))
    .put("driver", driver_id)
    .put("on_duty", true)

  dispatcher().post("/trucks", fields.finish())
}

pub fn change_truck(crew: Crew, patch: Str) -> Reply {
  dispatcher().patch("/trucks/{crew.truck}", patch)
}

pub fn field(name: Str, value: Str) -> Text { json.object().put(name, value).finish() }

pub fn report(
  member: Person,
  problem: Str = "breakdown",
  weight_kg: Int = 1500,
  note: Str = "by the bridge",
  north: F64 = 0,
) -> Reply {
  fields = json
    .object()
    .object("location", json.object().put("lat", north).put("lon", 0))
    .object("vehicle", json.object().put("description", "a red car").put("weight_kg", weight_kg))
    .put("problem", problem)
    .put("note", note)

  member.client.post("/jobs", fields.finish())
}

// Reports a breakdown, and returns the job's id.
pub fn break_down(member: Person) -> Text { report(member).text_at("id") }

pub fn status_of(job: Str) -> Text { dispatcher().get("/jobs/{job}").text_at("status") }

// Posts one of a job's steps, such as "cancel".
pub fn step(client: TestClient, job: Str, name: Str) -> Reply {
  client.post("/jobs/{job}/{name}", "")
}

pub fn has_offer(crew: Crew) -> Bool { crew.client.get("/me/offer").json_at("offer") != "null" }

// Returns the id of the offer that they have.
pub fn offer_to(crew: Crew) -> Text { crew.client.get("/me/offer").text_at("offer.id") }

pub fn answer(crew: Crew, offer: Str, word: Str) -> Reply {
  crew.client.post("/offers/{offer}/{word}", "")
}

pub fn accept(crew: Crew) -> Reply { answer(crew, offer_to(crew), "accept") }
pub fn decline(crew: Crew) -> Reply { answer(crew, offer_to(crew), "decline") }

// Has the crew accept its offer of this job, and take it to its end.
pub fn finish(crew: Crew, job: Str) -> Reply {
  expect accept(crew).status() == 200 and step(crew.client, job, "arrive").status() == 200
  completed = step(crew.client, job, "complete")
  expect completed.status() == 200
  completed
}

// How each of the job's past offers ended, in order.
pub fn outcomes(job: Str) -> List<Text> {
  past = dispatcher().get("/jobs/{job}/offers")
  List.filled_by(past.int_at("items.size"), i => past.text_at("items.{i}.outcome"))
}

// How many callouts they've used this year.
pub fn used_by(member: Person) -> Int { member.client.get("/me/membership").int_at("used") }

pub fn assign(job: Str, crew: Crew) -> Reply {
  dispatcher().post("/jobs/{job}/assign", field("truck", crew.truck))
}

// `minutes` is JSON, so that a test can send a bad value.
pub fn assign_with(job: Str, crew: Crew, minutes: Str) -> Reply {
  dispatcher().post("/jobs/{job}/assign", "\{\"truck\":\"{crew.truck}\",\"eta_minutes\":{minutes}}")
}

pub fn moment_at(reply: Reply, path: Str) -> Moment {
  time.parse(reply.text_at(path)) else panic("it's a time")
}

pub fn eta(minutes: Int) -> Text { json.object().put("eta_minutes", minutes).finish() }

pub fn accept_with(crew: Crew, body: Str) -> Reply {
  crew.client.post("/offers/{offer_to(crew)}/accept", body)
}

// How long after its win this job is due.
pub fn time_given(job: Reply) -> Duration {
  moment_at(job, "winner.due_at") - moment_at(job, "winner.accepted_at")
}

pub fn set_due(client: TestClient, job: Str, minutes: Int) -> Reply {
  client.post("/jobs/{job}/due", eta(minutes))
}

pub fn now() -> Moment { Moment.from_ms(checkpoint().at) }

pub fn set_clock(to: Str) {
  move_clock((time.parse(to) else panic("it's a time")) - now())
}

// The ids in one of a dispatcher's lists, such as "/queue", read in pages of this size.
pub fn listed_ids(path: Str, limit: Int = 200) -> List<Text> {
  var ids = List<Text>(), from = ""
  loop {
    page = dispatcher().get("{path}?limit={limit}&from={from.percent_encode()}")
    for i in 0..page.int_at("items.size") { ids.push(page.text_at("items.{i}.id")) }
    if page.json_at("next") == "null" { return ids }
    from = page.text_at("next")
  }
}

pub fn release(client: TestClient, job: Str, reason: Str = "flat tire") -> Reply {
  client.post("/jobs/{job}/release", field("reason", reason))
}

pub fn latest_job(member: Person) -> Text { member.client.get("/jobs").text_at("items.0.id") }

// The statuses of their jobs, newest first.
pub fn statuses_of(member: Person) -> List<Text> {
  jobs = member.client.get("/jobs?limit=200")
  List.filled_by(jobs.int_at("items.size"), i => jobs.text_at("items.{i}.status"))
}

pub fn correct(client: TestClient, job: Str, changes: Str) -> Reply {
  client.patch("/jobs/{job}", changes)
}

// A correction that changes just the weight of the car that `report` describes.
pub fn weighing(weight_kg: Int) -> Text {
  vehicle = json.object().put("description", "a red car").put("weight_kg", weight_kg)
  json.object().object("vehicle", vehicle).finish()
}

pub fn expect_refused(reply: Reply, status: Int, code: Str) {
  expect reply.status() == status and reply.text_at("error") == code
}
