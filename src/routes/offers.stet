// The routes for offers.
import json { Json }
import server/http { Request, Response, SignedIn }
import server/jobs
import server/verbs { Verbs }
import ../access { AsDispatcher, AsDriver, Viewer }
import ../location { Degrees }
import ../needs { Needs, Problem, Vehicle }
import ../state {
  Eta, OfferedJob, Outcome, Outline, PastOffer, State, database, expire_offer, usual_eta,
}
import ./audit
import ./job_steps { take_step_for_job }
import ./paging { Page, Wanted }

pub fn add_routes(edit router: http.Router<Text>) {
  router.read("GET /me/offer", show_own)
  router.write("POST /offers/:id/accept", accept)
  router.write("POST /offers/:id/decline", decline)
  router.read("GET /jobs/:id/offers", list_past)
  router.background(() => jobs.when_due(database, state => state.offer_deadlines(), expire_offer))
}

// This has what a driver needs to decide. Only the winner learns who the member is.
pub data OfferView is Json {
  id: Text,
  expires_at: Moment,
  distance_m: Int,
  location: Degrees,
  vehicle: Vehicle,
  problem: Problem,
  needs: Needs,
}

pub data OwnOffer { offer: OfferView? }
pub OwnOffer is Json { writes_null = true }

fn show_own(caller: AsDriver, request: Request) -> OwnOffer {
  now = Clock.now()
  database.read(request, state => own_offer(state, access.viewer_for(caller.signed_in), now))
}

pub fn own_offer(state: State, viewer: Viewer, now: Moment) -> OwnOffer {
  OfferedJob { offer, outline } = state.offer_to(viewer, now) else return OwnOffer { offer: none }
  Outline { location, vehicle, problem } = outline
  OwnOffer {
    offer: OfferView {
      id: offer.id,
      expires_at: offer.expires_at,
      distance_m: offer.meters,
      location: location.degrees(),
      vehicle,
      problem,
      needs: needs.needs_of(problem, vehicle),
    },
  }
}

data Acceptance is Json { eta_minutes: Eta = usual_eta }

fn accept(
  caller: AsDriver,
  request: Request,
  id: Str,
  body: http.Body,
  sent: http.Later<Acceptance>,
) -> Response {
  acceptance = if body.bytes.is_empty() { Acceptance {} } else { sent.read() }
  eta = acceptance.eta_minutes
  take_step_for_job(request, caller.signed_in, id, (state, tx) => state.accept(tx, id, eta))
}

fn decline(caller: AsDriver, request: Request, id: Str) -> Response {
  database.write(request, caller.signed_in, (state, tx) => {
    audit.log_record(edit tx, request, id)
    state.decline(edit tx, id)
    http.empty(204)
  })
}

data PastOfferView is Json {
  id: Text,
  truck: Text,
  driver: Text,
  distance_m: Int,
  made_at: Moment,
  outcome: Outcome,
  ended_at: Moment,
}

fn past_view(past: PastOffer) -> PastOfferView {
  PastOffer { offer, outcome, ended_at, .. } = past
  PastOfferView {
    id: offer.id,
    truck: offer.crew.truck,
    driver: offer.crew.driver,
    distance_m: offer.meters,
    made_at: offer.made_at,
    outcome,
    ended_at,
  }
}

fn list_past(
  caller: AsDispatcher,
  request: Request,
  id: Str,
  wanted: Wanted,
) -> Page<PastOfferView> {
  database.read(request, state => {
    viewer = access.viewer_for(http.caller_of_staff(caller))
    page = state.list_past_offers(viewer, id, wanted.from, wanted.limit)
    Page { items: page.items.map(past_view), next: page.next }
  })
}
