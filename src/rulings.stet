// The route by which the examiner rules on a find.
import error
import server/http { Request, Response, SignedIn }
import server/private_rows { Private }
import server/verbs { Verbs }
import ./access { Viewer }
import ./contests
import ./evidence { NewRuling }
import ./finds
import ./state { State, database }

pub fn add_routes(edit router: http.Router<Text>) {
  router.write("PUT /contests/:contest/finds/:id/ruling", rule)
}

fn rule(
  caller: SignedIn<Text>,
  request: Request,
  contest: Str,
  id: Str,
  new: NewRuling,
) -> Response {
  database.write(request, caller, (state, tx) => {
    viewer = access.viewer_for(state, tx.user_id, contest)
    viewer.require_examiner()
    contests.require_under_review(viewer.contest)
    save_ruling(edit state, viewer, id, new)
    http.json_of(200, finds.describe(state, viewer, access.terms(state, viewer), id))
  })
}

fn save_ruling(edit state: State, viewer: Viewer, id: Str, new: NewRuling) {
  // What's saved is what the examiner sent, on top of the find's last ruling. It has the support of
  // just the mappings that were confirmed.
  spec last = access.stored_ruling(old state, viewer, id)
  claim if succeeds {
    access.stored_find(state, viewer, id) is some(find)
      and access.stored_terms(state, viewer) is some(terms)
      and access.stored_ruling(state, viewer, id) is some(ruling)
      and ruling.changes_just_what_was_sent(new, last, find)
      and ruling.follows(terms.features.map(it => viewer.contest.criterion(it)), find)
  }

  // No other find gets that ruling, or loses its own.
  claim every key: (Text, Text) {
    if key != (viewer.contest_id(), id) { state.rulings.row(key) == (old state).rulings.row(key) }
  }

  (_, find) = error.found(access.read_find(state, viewer, id))
  terms = access.terms(state, viewer)
  criteria = terms.features.map(feature => viewer.contest.criterion(feature))
  ruling = error.check_field(
    "confirmed",
    evidence.rule_on(criteria, find, new, access.ruling(state, viewer, id)),
    "must be positions in the find's mappings, counting from 0",
  )

  state.rulings.put((viewer.contest_id(), id), Private(viewer.contest_id(), ruling))
}
