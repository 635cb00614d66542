// The routes that set up a contest, show it and close it.
import error
import json { Json }
import time
import server/http { Created, Reply, Request, Response, SignedIn }
import server/private_rows { Private }
import server/verbs { Verbs }
import ./access { Viewer }
import ./paging { Paging }
import ./schedule { Contest, Phase }
import ./state { Seat, State, database }
import ./terms { Features, Pot, Terms, Title, Wording }
import ./ids

pub fn add_routes(edit router: http.Router<Text>) {
  router.write("POST /contests", create)
  router.read("GET /contests", list)
  router.read("GET /contests/:contest", show)
  router.write("POST /contests/:contest/searchers", invite)
  router.write("POST /contests/:contest/close", close)
}

pub data ContestResponse is Json {
  id: Text,
  examiner: Text,
  searchers: List<Text>,
  phase: Phase,
  deadline: Moment?,
  terms: Terms,
}

fn describe(state: State, viewer: Viewer) -> ContestResponse {
  ContestResponse {
    id: viewer.contest_id(),
    examiner: access.name_of(state, viewer, viewer.contest.examiner),
    searchers: access.searchers(state, viewer),
    phase: viewer.contest.phase,
    deadline: viewer.contest.deadline,
    terms: access.terms(state, viewer),
  }
}

data NewContest is Json {
  title: Title,
  patent_claim: Wording,
  features: Features,
  cutoff: time.Date,
  pot: Pot,
  deadline: Moment? = none,
}

fn create(caller: SignedIn<Text>, request: Request, new: NewContest) -> Response {
  NewContest { title, patent_claim, features, cutoff, pot, deadline } = new
  database.write(request, caller, (state, tx) => {
    examiner = error.found(tx.members.get(tx.user_id))
    contest = Contest { examiner: tx.user_id, deadline }
    error.check(contest.takes_finds(tx.now), "the deadline has already passed")
    own = state.contests.all_with_key(it => it.examiner, tx.user_id)
    id = ids.new_id(tx.now, own.reversed().limit(1).keys().first())
    state.contests.insert(id, contest)
    state.terms.insert(id, Private(id, Terms { title, patent_claim, features, cutoff, pot }))
    state.seats.insert((id, tx.user_id), Private(id, Seat { name: examiner.name }))
    Created(describe(state, access.viewer_for(state, tx.user_id, id))).respond()
  })
}

fn show(caller: SignedIn<Text>, request: Request, contest: Str) -> ContestResponse {
  database.read(request, state => shown_to(state, caller.id, contest))
}

pub fn shown_to(state: State, member_id: Str, contest: Str) -> ContestResponse {
  describe(state, access.viewer_for(state, member_id, contest))
}

pub data Summary is Json { id: Text, title: Text, examiner: Text, phase: Phase }
pub data ContestsResponse { contests: List<Summary>, next: Text? }
ContestsResponse is Json { writes_null = true }

fn list(caller: SignedIn<Text>, request: Request, paging: Paging) -> ContestsResponse {
  database.read(request, state => listed_for(state, caller.id, paging))
}

// Lists the contests that the member takes part in, newest first.
pub fn listed_for(state: State, member_id: Str, paging: Paging) -> ContestsResponse {
  seats = state.seats.all_with_key(it => it.member, member_id).reversed()
  page = seats.page<Text>(paging.from, paging.limit, ((id, _), _) => id)
  contests = page.items.map(id => {
    viewer = access.viewer_for(state, member_id, id)
    examiner = access.name_of(state, viewer, viewer.contest.examiner)
    Summary { id, title: access.terms(state, viewer).title, examiner, phase: viewer.contest.phase }
  })

  ContestsResponse { contests, next: page.next }
}

pub fn require_open(contest: Contest, now: Moment) {
  if not contest.takes_finds(now) { fail error.conflict("the search is over", "search_over") }
}

pub fn still_open() -> error.Error { error.conflict("the contest is still open", "still_open") }

pub fn require_under_review(contest: Contest) {
  match contest.phase {
    :open => fail still_open()
    :closed => {}
    :settled => fail error.conflict("the contest is already settled", "settled")
  }
}

data Invitation is Json { name: Text }

// Inviting someone again changes nothing.
fn invite(caller: SignedIn<Text>, request: Request, contest: Str, invited: Invitation) -> Response {
  database.write(request, caller, (state, tx) => {
    viewer = access.viewer_for(state, tx.user_id, contest)
    viewer.require_examiner()
    require_open(viewer.contest, tx.now)
    member = error.check_field("name", tx.members.by_name(invited.name), "isn't a member's name")
    error.check(member.id != viewer.id, "an examiner can't search in their own contest")
    if not state.seats.has((contest, member.id)) {
      state.seats.insert((contest, member.id), Private(contest, Seat { name: member.name }))
    }

    http.json_of(200, describe(state, viewer))
  })
}

// Closing a contest again changes nothing.
fn close(caller: SignedIn<Text>, request: Request, contest: Str) -> Response {
  database.write(request, caller, (state, tx) => {
    viewer = access.viewer_for(state, tx.user_id, contest)
    viewer.require_examiner()
    if viewer.contest.phase is :open {
      if not viewer.contest.can_close(tx.now) {
        fail error.conflict("the deadline hasn't passed", "before_deadline")
      }

      state.contests.put(contest, viewer.contest.closed())
    }

    http.json_of(200, describe(state, access.viewer_for(state, tx.user_id, contest)))
  })
}
