// The routes that set up a contest.
import json { Json }
import time
import server/http { Created, Reply, Request, Response, SignedIn }
import server/private_rows { Private }
import server/verbs { Verbs }
import ./state { database, new_id }
import ./terms { Features, Pot, Terms, Title, Wording }

pub fn add_routes(edit router: http.Router<Text>) { router.write("POST /contests", create) }

data NewContest is Json {
  title: Title,
  patent_claim: Wording,
  features: Features,
  cutoff: time.Date,
  pot: Pot,
}

data ContestResponse is Json { id: Text, terms: Terms }

fn create(caller: SignedIn<Text>, request: Request, new: NewContest) -> Response {
  NewContest { title, patent_claim, features, cutoff, pot } = new
  terms = Terms { title, patent_claim, features, cutoff, pot }
  database.write(request, caller, (state, tx) => {
    id = new_id(tx.now)
    state.terms.insert(id, Private(id, terms))
    Created(ContestResponse { id, terms }).respond()
  })
}
