// Starting the server on data that older builds saved, which is in old_data/.
import server/scenarios { kill, start }
import ./club {
  Crew, Person, accept, answer, correct, crew, dispatcher, expect_refused, field, has_offer,
  listed_ids, moment_at, offer_to, outcomes, release, set_clock, signed_in, with_files,
}

with scenarios

// Starts the server at this moment, with these files in its data folder.
fn with_upgrade(saved: [(Str, [u8])], moment: Str, scene: fn()) {
  paths = saved.map(((name, _)) => "data/{name}")
  var files = List<(Str, [u8])>()
  for i, (_, bytes) in saved { files.push((paths[i], bytes)) }
  with_files(files, autostart: false, () => {
    set_clock(moment)
    start([])
    scene()
  })
}

// ## From the last build without due times or releases
// Newest first, its jobs are Bob's, which waits, and three of Ann's. One is assigned to Una's
// truck, after Tom and Una declined it, one was canceled after Tom accepted it, and one he
// completed.

const before_due_times = embed "old_data/before_due_times/"
const weeks_later = "2027-03-01T09:00:00Z"

test "a job that was won before there were due times is due 45 minutes after its win" {
  with_upgrade(before_due_times, weeks_later, () => {
    jobs = dispatcher().get("/jobs")
    expect jobs.text_at("items.0.status") == "waiting"
    for i, status in ["accepted", "canceled", "completed"] {
      job = "items.{i + 1}"
      expect jobs.text_at("{job}.status") == status
      expect jobs.text_at("{job}.winner.driver.name") == if i == 0 { "una" } else { "tom" }
      expect jobs.json_at("{job}.winner.is_assigned") == "{i == 0}"
      expect moment_at(jobs, "{job}.winner.due_at")
        == moment_at(jobs, "{job}.winner.accepted_at") + 45m
    }

    expect listed_ids("/late") == [jobs.text_at("items.1.id")]
  })
}

test "such a job can be released, and its replacement keeps its bars" {
  with_upgrade(before_due_times, weeks_later, () => {
    [bobs, anns, ..] = listed_ids("/jobs") else panic("there are four jobs")
    expect release(dispatcher(), anns).status() == 200

    // Una is offered Bob's job, which only Tom had declined.
    replacement = listed_ids("/jobs")[0]
    expect listed_ids("/queue") == [replacement]
    expect dispatcher().get("/trucks").text_at("items.1.job") == bobs
    expect accept(crew("vic", north: 3)).text_at("id") == replacement
  })
}

test "a job that was saved before there were corrections can be corrected" {
  with_upgrade(before_due_times, weeks_later, () => {
    [bobs, anns, ..] = listed_ids("/jobs") else panic("there are four jobs")
    for job in [bobs, anns] {
      expect correct(dispatcher(), job, field("note", "blue door")).text_at("note") == "blue door"
    }
  })
}

// ## From the last build that left an offer open when its job was moved
// Tom has Ann's offer, though she has moved her pin to where Una is. Vic has Bob's, whose note has
// been corrected. Both offers expire at 15:51:43.

const stale_offer = embed "old_data/stale_offer/"
const before_expiry = "2027-01-06T15:51:00Z"
const after_expiry = "2027-01-06T15:52:00Z"

const toms_offer = "066468af7a406999b18436cde44727ec"
const vics_offer = "066468af7a406ba5b9023e279e88f414"

fn with_new_token(id: Str) -> Person {
  Person { id, client: signed_in(id, dispatcher().post("/tokens/{id}", "")) }
}

// Tom's, Una's and Vic's.
fn saved_crews() -> List<Crew> {
  listed_ids("/trucks").map(truck => {
    Person { id, client } = with_new_token(dispatcher().get("/trucks/{truck}").text_at("driver"))
    Crew { truck, driver: id, client }
  })
}

test "an upgrade withdraws an offer that no longer shows its job, and leaves the rest" {
  with_upgrade(stale_offer, before_expiry, () => {
    [tom, una, vic] = saved_crews() else panic("there are three trucks")
    expect_refused(answer(tom, toms_offer, "accept"), 409, "offer_withdrawn")
    expect accept(una).int_at("location.lat") == 2 and offer_to(vic) == vics_offer
  })
}

test "the offer that takes its place outlasts another start" {
  with_upgrade(stale_offer, before_expiry, () => {
    una = saved_crews()[1]
    offer = offer_to(una)
    kill()
    start([])
    expect offer_to(una) == offer
  })
}

test "such an offer ends as expired if its time ran out before the upgrade" {
  with_upgrade(stale_offer, after_expiry, () => {
    expect outcomes(listed_ids("/jobs")[1]) == ["expired"] and has_offer(saved_crews()[1])
  })
}

test "a job that was saved before the upgrade has all five withdrawals" {
  with_upgrade(stale_offer, before_expiry, () => {
    (ann, job) = (with_new_token(listed_ids("/members")[0]), listed_ids("/jobs")[1])
    statuses = List.filled_by(6, i => {
      problem = if i % 2 == 0 { "collision" } else { "breakdown" }
      correct(ann.client, job, field("problem", problem)).status()
    })

    expect statuses == [200, 200, 200, 200, 200, 429]
  })
}
