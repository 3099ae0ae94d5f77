// Starts the server on old_data/, which the last build without due times or releases saved. Newest
// first, its jobs are Bob's, which waits, and three of Ann's. One is assigned to Una's truck, after
// Tom and Una declined it, one was canceled after Tom accepted it, and one he completed.
import server/scenarios
import ./club {
  accept, correct, crew, dispatcher, field, listed_ids, moment_at, release, with_files,
}

with scenarios

const head: [u8] = embed "old_data/state.0"
const journal: [u8] = embed "old_data/state.1"
const end: [u8] = embed "old_data/state.end"

fn with_old_data(scene: fn()) {
  with_files([("data/state.0", head), ("data/state.1", journal), ("data/state.end", end)], scene)
}

test "a job that was won before there were due times is due 45 minutes after its win" {
  with_old_data(() => {
    jobs = dispatcher().get("/jobs")
    expect jobs.text_at("items.0.status") == "waiting"
    for i, status in ["accepted", "canceled", "completed"] {
      job = "items.{i + 1}"
      expect jobs.text_at("{job}.status") == status
      expect jobs.text_at("{job}.winner.driver.name") == if i == 0 { "una" } else { "tom" }
      expect jobs.json_at("{job}.winner.is_assigned") == "{i == 0}"
      expect moment_at(jobs, "{job}.winner.due_at")
        == moment_at(jobs, "{job}.winner.accepted_at") + 45m
    }

    expect listed_ids("/late") == [jobs.text_at("items.1.id")]
  })
}

test "such a job can be released, and its replacement keeps its bars" {
  with_old_data(() => {
    [bobs, anns, ..] = listed_ids("/jobs") else panic("there are four jobs")
    expect release(dispatcher(), anns).status() == 200

    // Una is offered Bob's job, which only Tom had declined.
    replacement = listed_ids("/jobs")[0]
    expect listed_ids("/queue") == [replacement]
    expect dispatcher().get("/trucks").text_at("items.1.job") == bobs
    expect accept(crew("vic", north: 3)).text_at("id") == replacement
  })
}

test "a job that was saved before there were corrections can be corrected" {
  with_old_data(() => {
    [bobs, anns, ..] = listed_ids("/jobs") else panic("there are four jobs")
    for job in [bobs, anns] {
      expect correct(dispatcher(), job, field("note", "blue door")).text_at("note") == "blue door"
    }
  })
}
