// Starts the server on stale_offer/, from the last build that left an offer open when its job was
// moved. Tom has Ann's offer, though she has moved her pin to where Una is. Vic has Bob's, whose
// note has been corrected. Both offers expire at 15:51:43.
import server/scenarios { kill, start }
import ./club {
  Crew, Person, accept, answer, correct, dispatcher, expect_refused, field, has_offer, listed_ids,
  offer_to, outcomes, set_clock, signed_in, with_files,
}

with scenarios

const head: [u8] = embed "stale_offer/state.0"
const journal: [u8] = embed "stale_offer/state.1"
const end: [u8] = embed "stale_offer/state.end"

const toms_offer = "066468af7a406999b18436cde44727ec"
const vics_offer = "066468af7a406ba5b9023e279e88f414"

fn with_upgrade_at(moment: Str, scene: fn()) {
  files = [("data/state.0", head), ("data/state.1", journal), ("data/state.end", end)]
  with_files(files, autostart: false, () => {
    set_clock(moment)
    start([])
    scene()
  })
}

fn with_new_token(id: Str) -> Person {
  Person { id, client: signed_in(id, dispatcher().post("/tokens/{id}", "")) }
}

// Tom's, Una's and Vic's.
fn saved_crews() -> List<Crew> {
  listed_ids("/trucks").map(truck => {
    Person { id, client } = with_new_token(dispatcher().get("/trucks/{truck}").text_at("driver"))
    Crew { truck, driver: id, client }
  })
}

test "an upgrade withdraws an offer that no longer shows its job, and leaves the rest" {
  with_upgrade_at("2027-01-06T15:51:00Z", () => {
    [tom, una, vic] = saved_crews() else panic("there are three trucks")
    expect_refused(answer(tom, toms_offer, "accept"), 409, "offer_withdrawn")
    expect accept(una).int_at("location.lat") == 2 and offer_to(vic) == vics_offer
  })
}

test "the offer that takes its place outlasts another start" {
  with_upgrade_at("2027-01-06T15:51:00Z", () => {
    una = saved_crews()[1]
    offer = offer_to(una)
    kill()
    start([])
    expect offer_to(una) == offer
  })
}

test "such an offer ends as expired if its time ran out before the upgrade" {
  with_upgrade_at("2027-01-06T15:52:00Z", () => {
    expect outcomes(listed_ids("/jobs")[1]) == ["expired"] and has_offer(saved_crews()[1])
  })
}

test "a job that was saved before the upgrade has all five withdrawals" {
  with_upgrade_at("2027-01-06T15:51:00Z", () => {
    (ann, job) = (with_new_token(listed_ids("/members")[0]), listed_ids("/jobs")[1])
    statuses = List.filled_by(6, i => {
      problem = if i % 2 == 0 { "collision" } else { "breakdown" }
      correct(ann.client, job, field("problem", problem)).status()
    })

    expect statuses == [200, 200, 200, 200, 200, 429]
  })
}
