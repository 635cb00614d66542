// Proves that a reply gives nothing away about another's sealed find. Nothing calls this code.
//
// Add a function here for each new GET. The list of finds has none, since a proof can't follow a
// page of a table that has changed. The tests in scenes/secrecy.tests cover that, and the routes
// that write.
import error
import server/http
import server/private_rows { Private }
import ./charts { Choice }
import ./contests
import ./evidence { Find }
import ./finds
import ./paging { Paging }
import ./settlement
import ./state { State }

type Outcome<T> = replied(T) | refused(error.Error)

fn outcome<T>(reply: fn() -> T fails error.Error) -> Outcome<T> {
  :replied(reply() catch refusal { return :refused(refusal) })
}

// A searcher seals a find under `key`, or withdraws it if `find` is none.
pub data Change { searcher: Text, key: (Text, Text), find: Find? }

// Whether the member is someone else, and the contest is still open or they have no part in it.
spec fn Change.is_hidden(self, state: State, member_id: Str) -> Bool {
  @searcher != member_id
    and (state.finds.row(@key)?.owner else @searcher) == @searcher
    and (state.contests.row(@key.0)?.phase == :open or state.seats.row((@key.0, member_id)) is none)
}

fn Change.apply(self, edit state: State) {
  match @find {
    some(find) => state.finds.put(@key, Private(@searcher, find))
    none => state.finds.remove(@key)
  }
}

pub fn contest_tells_nothing(
  edit state: State,
  change: Change,
  member_id: Str,
  contest: Str,
) -> ProofOnly<Bool> fails nothing {
  proved require change.is_hidden(state, member_id)
  claim result

  before = outcome(() => contests.shown_to(state, member_id, contest))
  change.apply(edit state)
  after = outcome(() => contests.shown_to(state, member_id, contest))
  proof_only(identical(before, after))
}

pub fn list_of_contests_tells_nothing(
  edit state: State,
  change: Change,
  member_id: Str,
  paging: Paging,
) -> ProofOnly<Bool> fails nothing {
  proved require change.is_hidden(state, member_id)
  claim result

  before = outcome(() => contests.listed_for(state, member_id, paging))
  change.apply(edit state)
  after = outcome(() => contests.listed_for(state, member_id, paging))
  proof_only(identical(before, after))
}

pub fn find_tells_nothing(
  edit state: State,
  change: Change,
  member_id: Str,
  contest: Str,
  id: Str,
) -> ProofOnly<Bool> fails nothing {
  proved require change.is_hidden(state, member_id)
  claim result

  before = outcome(() => finds.shown_to(state, member_id, contest, id))
  change.apply(edit state)
  after = outcome(() => finds.shown_to(state, member_id, contest, id))
  proof_only(identical(before, after))
}

// This only covers the report of the find's own contest.
pub fn report_tells_nothing(edit state: State, change: Change, member_id: Str) -> ProofOnly<Bool>
    fails nothing {
  proved require change.is_hidden(state, member_id)
  claim result

  before = outcome(() => settlement.shown_to(state, member_id, change.key.0))
  change.apply(edit state)
  after = outcome(() => settlement.shown_to(state, member_id, change.key.0))
  proof_only(identical(before, after))
}

// And this only covers its chart.
pub fn chart_tells_nothing(
  edit state: State,
  change: Change,
  member_id: Str,
  choice: http.Later<Choice>,
) -> ProofOnly<Bool> fails nothing {
  proved require change.is_hidden(state, member_id)
  claim result

  before = outcome(() => charts.shown_to(state, member_id, change.key.0, choice))
  change.apply(edit state)
  after = outcome(() => charts.shown_to(state, member_id, change.key.0, choice))
  proof_only(identical(before, after))
}
