// The routes for offers.
import json { Json }
import server/http { Request }
import server/verbs { Verbs }
import ../access { AsDriver }
import ../location { Degrees }
import ../needs { Needs, Problem, Vehicle }
import ../state { Report, database }

pub fn add_routes(edit router: http.Router<Text>) { router.read("GET /me/offer", show_own) }

// This has what a driver needs to decide. Only the winner learns who the member is.
data OfferView is Json {
  id: Text,
  expires_at: Moment,
  distance_m: Int,
  location: Degrees,
  vehicle: Vehicle,
  problem: Problem,
  needs: Needs,
}

data OwnOffer { offer: OfferView? }
OwnOffer is Json { writes_null = true }

fn show_own(caller: AsDriver, request: Request) -> OwnOffer {
  now = Clock.now()
  database.read(request, state => {
    (offer, job) = state.offer_to(access.viewer_for(caller.signed_in), now)
      else return OwnOffer { offer: none }
    Report { location, vehicle, problem, .. } = job.report
    OwnOffer {
      offer: OfferView {
        id: offer.id,
        expires_at: offer.expires_at,
        distance_m: offer.meters,
        location: location.degrees(),
        vehicle,
        problem,
        needs: job.report.needs(),
      },
    }
  })
}
