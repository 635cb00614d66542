// The route by which the examiner rules on a find.
import error
import json { Json }
import time
import server/http { Request, Response, SignedIn }
import server/private_rows { Private }
import server/verbs { Verbs }
import ./access { Viewer }
import ./contests
import ./evidence { Citation, Identifiers, Label }
import ./finds
import ./state { State, database }
import ./terms { Passage, Title }

pub fn add_routes(edit router: http.Router<Text>) {
  router.write("PUT /contests/:contest/finds/:id/ruling", rule)
}

type Positions = List<Size> where it.size <= 128, "can't be more than 128"

// Corrects a find's citation, such as its date or the identifiers that link it to other editions.
data Correction {
  title: Title,
  author: Label,
  published: time.Date,
  identifiers: Identifiers? = none,
}

fn Correction.applied_to(self, current: Citation) -> Citation {
  identifiers = @identifiers else current.identifiers
  Citation { title: @title, author: @author, published: @published, identifiers }
}

// A label, or "" to remove one.
type NewFamily = Text
  where it.size <= 200 and (it.is_empty() or not it.is_blank()),
    "must be empty, or have 1 to 200 bytes that aren't all spaces"

data NewRuling is Json {
  confirmed: Positions,
  document: Correction? = none,
  family: NewFamily? = none,
  note: Passage? = none,
}

spec fn NewRuling.changes_just_what_it_sends(self, was: Citation, is_now: Citation) -> Bool {
  is_now.title == (@document?.title else was.title)
    and is_now.author == (@document?.author else was.author)
    and is_now.published == (@document?.published else was.published)
    and is_now.identifiers == (@document?.identifiers else was.identifiers)
}

// A ruling replaces any earlier one on the same find, but keeps its corrections and its label.
fn rule(
  caller: SignedIn<Text>,
  request: Request,
  contest: Str,
  id: Str,
  new: NewRuling,
) -> Response {
  database.write(request, caller, (state, tx) => {
    viewer = access.viewer_for(state, tx.user_id, contest)
    viewer.require_examiner()
    contests.require_under_review(viewer.contest)
    save_ruling(edit state, viewer, id, new)
    http.json_of(200, finds.describe(state, viewer, access.terms(state, viewer), id))
  })
}

fn save_ruling(edit state: State, viewer: Viewer, id: Str, new: NewRuling) {
  // Each part of the saved citation is what the examiner sent, or else what it was before: the last
  // ruling's, or the searcher's if there was none. The ruling has the support of just the mappings
  // that were confirmed.
  spec last = access.stored_ruling(old state, viewer, id)
  claim if succeeds {
    access.stored_find(state, viewer, id) is some(find)
      and access.stored_terms(state, viewer) is some(terms)
      and access.stored_ruling(state, viewer, id) is some(ruling)
      and new.changes_just_what_it_sends(last?.document else find.document, ruling.document)
      and ruling.confirmed == new.confirmed
      and ruling.follows(terms.features.map(it => viewer.contest.criterion(it)), find)
  }

  // The label stays as it was, unless the examiner sends another or removes it.
  claim if succeeds {
    access.stored_ruling(state, viewer, id) is some(ruling) and match new.family {
      none => ruling.family == last?.family
      some(sent) => if sent.is_empty() { ruling.family is none } else { ruling.family == sent }
    }
  }

  // No other find gets that ruling, or loses its own.
  claim every key: (Text, Text) {
    if key != (viewer.contest_id(), id) { state.rulings.row(key) == (old state).rulings.row(key) }
  }

  (_, find) = error.found(access.read_find(state, viewer, id))
  features = access.terms(state, viewer).features
  previous = access.ruling(state, viewer, id)
  current = previous?.document else find.document
  corrected = new.document.map(correction => correction.applied_to(current)) else current
  family: Label? = match new.family {
    none => previous?.family
    some("") => none
    some(label) => label
  }

  ruling = error.check_field(
    "confirmed",
    evidence.rule_on(
      features.map(it => viewer.contest.criterion(it)),
      find,
      new.confirmed,
      corrected,
      new.note,
      family,
    ),
    "must be positions in the find's mappings, counting from 0",
  )

  state.rulings.put((viewer.contest_id(), id), Private(viewer.contest_id(), ruling))
}
