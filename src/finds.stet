// The routes that seal a find, show it and withdraw it.
import error
import json { Json }
import server/http { Created, Reply, Request, Response, SignedIn }
import server/private_rows { Private }
import server/verbs { Verbs }
import ./access { Viewer }
import ./contests
import ./evidence { Citation, Criterion, Find, Label, Mapping, Mappings, ShortText }
import ./paging { Paging }
import ./ranges { Fit, Range }
import ./schedule { Contest }
import ./state { State, database }
import ./terms { Passage, Terms }
import ./ids

pub fn add_routes(edit router: http.Router<Text>) {
  router.write("POST /contests/:contest/finds", seal)
  router.read("GET /contests/:contest/finds", list)
  router.read("GET /contests/:contest/finds/:id", show)
  router.write("DELETE /contests/:contest/finds/:id", withdraw)
}

pub data MappingResponse {
  feature: Text,
  passage: Text,
  location: ShortText?,
  range: Range?,
  converted: Range?,
  fit: Fit,
}

pub data RulingResponse {
  document: Citation,
  confirmed: List<Size>,
  note: Passage?,
  family: Label?,
}

pub data FindResponse is Json {
  id: Text,
  searcher: Text,
  document: Citation,
  mappings: List<MappingResponse>,
  ruling: RulingResponse?,
  is_before_cutoff: Bool,  // by the ruling's date, once there is one
}

// Someone else's sealed find gets 404, as if it didn't exist.
pub fn describe(state: State, viewer: Viewer, terms: Terms, id: Str) -> FindResponse {
  // It's shown as in time exactly if the report will take it to be.
  claim if succeeds and access.stored_ruling(state, viewer, id) is some(ruling) {
    result.is_before_cutoff == (ruling.document.published < terms.cutoff)
  }

  // Each range is shown as it was sent, whatever it converts to.
  claim if succeeds {
    access.stored_find(state, viewer, id) is some(sent)
      and result.mappings.size == sent.mappings.size
      and every at, shown in result.mappings { shown.range == sent.mappings[at].range }
  }

  // Each fit is judged as the contest's rulings and its chart are.
  claim if succeeds and access.stored_find(state, viewer, id) is some(sent) {
    every at, shown in result.mappings {
      sent.mappings.get(at) is some(mapping)
        and terms.feature(mapping.feature) is some(feature)
        and evidence.fit(mapping, viewer.contest.criterion(feature)) == shown.fit
    }
  }

  (searcher, find) = error.found(access.read_find(state, viewer, id))
  ruling = access.ruling(state, viewer, id)
  FindResponse {
    id,
    searcher: access.name_of(state, viewer, searcher),
    document: find.document,
    mappings: find.mappings.map(mapping => describe_mapping(viewer.contest, terms, mapping)),
    ruling: ruling.map(it => RulingResponse {
      document: it.document,
      confirmed: it.confirmed,
      note: it.note,
      family: it.family,
    }),
    is_before_cutoff: (ruling?.document else find.document).is_before(terms.cutoff),
  }
}

fn describe_mapping(contest: Contest, terms: Terms, mapping: Mapping) -> MappingResponse {
  claim terms.feature(mapping.feature) is some(claimed)
    and result.converted == evidence.converted(mapping, contest.criterion(claimed))
    and evidence.fit(mapping, contest.criterion(claimed)) == result.fit

  feature = terms.feature(mapping.feature) else panic("a find is checked when it's sealed")
  criterion = contest.criterion(feature)
  MappingResponse {
    feature: mapping.feature,
    passage: mapping.passage,
    location: mapping.location,
    range: mapping.range,
    converted: evidence.converted(mapping, criterion),
    fit: evidence.fit(mapping, criterion) else panic("a find is checked when it's sealed"),
  }
}

fn check_mappings(terms: Terms, mappings: [Mapping]) {
  for at, mapping in mappings {
    feature = error.check_field(
      "mappings[{at}].feature",
      terms.feature(mapping.feature),
      "isn't one of the claim's features",
    )

    _ = error.check_field(
      "mappings[{at}].range",
      evidence.fit(mapping, Criterion { feature }),
      "must be in the feature's unit or convert to it, or be left out if the feature has no range",
    )
  }
}

data NewFind is Json { document: Citation, mappings: Mappings }

fn seal(caller: SignedIn<Text>, request: Request, contest: Str, new: NewFind) -> Response {
  database.write(request, caller, (state, tx) => {
    viewer = access.viewer_for(state, tx.user_id, contest)
    viewer.require_searcher()
    contests.require_open(viewer.contest, tx.now)
    terms = access.terms(state, viewer)
    check_mappings(terms, new.mappings)
    id = ids.new_id(tx.now, access.last_own_find(state, viewer))
    find = Find { document: new.document, mappings: new.mappings }
    state.finds.insert((contest, id), Private(tx.user_id, find))
    Created(describe(state, viewer, terms, id)).respond()
  })
}

fn show(caller: SignedIn<Text>, request: Request, contest: Str, id: Str) -> FindResponse {
  database.read(request, state => shown_to(state, caller.id, contest, id))
}

pub fn shown_to(state: State, member_id: Str, contest: Str, id: Str) -> FindResponse {
  viewer = access.viewer_for(state, member_id, contest)
  describe(state, viewer, access.terms(state, viewer), id)
}

data FindsResponse { finds: List<FindResponse>, next: Text? }
FindsResponse is Json { writes_null = true }

fn list(caller: SignedIn<Text>, request: Request, contest: Str, paging: Paging) -> FindsResponse {
  database.read(request, state => listed_for(state, caller.id, contest, paging))
}

// Lists the finds that the member may see, oldest first.
fn listed_for(state: State, member_id: Str, contest: Str, paging: Paging) -> FindsResponse {
  viewer = access.viewer_for(state, member_id, contest)
  terms = access.terms(state, viewer)
  page = access.page_of_finds(state, viewer, paging)
  FindsResponse { finds: page.items.map(id => describe(state, viewer, terms, id)), next: page.next }
}

fn withdraw(caller: SignedIn<Text>, request: Request, contest: Str, id: Str) -> Response {
  database.write(request, caller, (state, tx) => {
    viewer = access.viewer_for(state, tx.user_id, contest)
    viewer.require_searcher()
    _ = error.found(access.read_find(state, viewer, id))

    // Until the closing, the only finds that the viewer can read are their own.
    contests.require_open(viewer.contest, tx.now)
    state.finds.remove((contest, id))
    http.empty(204)
  })
}
