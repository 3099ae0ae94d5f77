// Runs the built server with real sockets and files: a large fleet, the largest report,
// correction and release, requests that really race, and a kill. Its path is in PROGRAM, and its
// address in URL.
import exec
import json { Json }
import settings
import tasks
import web

const fleet_size = 1000
const dispatcher_token = "a-long-token-for-the-dispatcher"

data Enrolled is Json { id: Text, token: Text }
data Row is Json { id: Text }
data OwnOffer is Json { offer: Row }
data Job is Json { status: Text, note: Text }
data Released is Json { replaced_by: Text, release_reason: Text }
data Membership is Json { used: Int }

// Starts the server, and waits until it says that it's ready.
fn start() -> exec.Child {
  program = settings.program("PROGRAM") else panic("PROGRAM isn't set")
  options = exec.Start {
    output: :pipe,
    env: [exec.Variable { name: "DISPATCHER_TOKENS", value: "dee:{dispatcher_token}" }],
    overrides: exec.any_environment(),
  }

  :started(server) = exec.start(program, options) else panic("the server didn't start")
  if Exec.stream(server, :output)?.next() is none { panic("the server didn't start") }
  server
}

fn client(token: Str) -> web.Client {
  url = settings.url("URL") else panic("URL isn't set")
  web.Client { site: web.site(url), auth: web.bearer_from_secret(copy token, url) }
}

fn enroll(dispatcher: web.Client, path: Url) -> Enrolled {
  dispatcher.post_json<Enrolled>(
    path,
    json.object().put("name", "🚚".repeat(200)).put("phone", "5".repeat(40)).finish(),
  )
}

// Returns its driver's token.
fn add_truck(dispatcher: web.Client, north: F64) -> Text {
  driver = enroll(dispatcher, "/drivers")
  fields = json.object()
    .put("name", "a truck")
    .put("equipment", ["flatbed"])
    .put("capacity_kg", 1_000_000)
    .object("location", json.object().put("lat", north).put("lon", 0))
    .put("driver", driver.id)
    .put("on_duty", true)

  _ = dispatcher.post_json<Row>("/trucks", fields.finish())
  driver.token
}

// Posts the same request eight times at once, and panics unless just one succeeds.
fn race(caller: web.Client, path: Url, body: Str = "") {
  request = web.Request { method: "POST", body: :bytes("application/json", copy body.bytes) }
  statuses = tasks.map_index(8, _ => caller.send(path, request).status() else 0)
  if statuses.sorted() != [200, 409, 409, 409, 409, 409, 409, 409] {
    panic("a race ended as {statuses}")
  }
}

// The largest report or correction, with this character as its text.
fn largest_report(character: Str, lon: Int) -> Text {
  json
    .object()
    .object("location", json.object().put("lat", 0).put("lon", lon))
    .object(
      "vehicle",
      json.object().put("description", character.repeat(200)).put("weight_kg", 1_000_000),
    )
    .put("problem", "collision")
    .put("note", character.repeat(2000))
    .finish()
}

fn main() {
  var server = start()
  dispatcher = client(dispatcher_token)
  drivers = tasks.map_index(fleet_size, i => add_truck(dispatcher, F64(i) / 100.0))
  member = client(enroll(dispatcher, "/members").token)

  first = member.post_json<Row>("/jobs", largest_report("🚙", lon: 1)).id
  correction = largest_report("🚗", lon: 0).into_bytes()
  _ = member.request("/jobs/{first}", web.Request {
    method: "PATCH",
    body: :bytes("application/json", correction),
  })

  // Reading an offer fails unless this driver has it.
  for token in drivers[..fleet_size - 2] {
    driver = client(token)
    offer = driver.get_json<OwnOffer>("/me/offer").offer.id
    _ = driver.request("/offers/{offer}/decline", web.Request { method: "POST" })
  }

  // The replacement has to skip every truck but the last.
  stranded = client(drivers[fleet_size - 2])
  accept = json.object().put("eta_minutes", 240).finish()
  race(stranded, "/offers/{stranded.get_json<OwnOffer>("/me/offer").offer.id}/accept", accept)
  reason = "🔧".repeat(200)
  race(stranded, "/jobs/{first}/release", json.object().put("reason", reason).finish())
  job = dispatcher.get_json<Released>("/jobs/{first}").replaced_by

  farthest = client(drivers[fleet_size - 1])
  race(farthest, "/offers/{farthest.get_json<OwnOffer>("/me/offer").offer.id}/accept")
  race(farthest, "/jobs/{job}/arrive")

  _ = exec.stop(server, :kill, 0s)
  server = start()
  if member.get_json<Job>("/jobs/{job}") != (Job { status: "arrived", note: "🚗".repeat(2000) }) {
    panic("the arrival or the correction is lost")
  }

  if dispatcher.get_json<Released>("/jobs/{first}").release_reason != reason {
    panic("the release is lost")
  }

  if member.get_json<Membership>("/me/membership").used != 1 { panic("the charge is wrong") }
  if exec.stop(server, :term, 10s) is not :exited(0) { panic("the server didn't stop cleanly") }
}
