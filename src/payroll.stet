// The routes about money.
import error
import json { Json }
import server/http { Request, Response, SignedIn, Staff }
import server/verbs { Verbs }
import ./pay { Rate, Terms }
import ./state { database }

pub fn add_routes(edit router: http.Router<Text>) {
  router.read("GET /terms", show_terms)
  router.write("PUT /terms", set_terms)
}

data Offer is Json { commission_per_line: Rate, guarantee: Rate }

fn show_terms(_: SignedIn<Text>) -> Offer {
  Terms { commission_per_line, guarantee } = error.found(database.state().terms)
  Offer { commission_per_line, guarantee }
}

fn set_terms(office: Staff<Text>, request: Request, offer: Offer) -> Response {
  database.write(request, office, (state, _) => {
    state.terms = Terms {
      commission_per_line: offer.commission_per_line,
      guarantee: offer.guarantee,
    }

    http.json_of(200, offer)
  })
}
