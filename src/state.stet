// The stored data, and the rules that it follows. Rows are kept in memory, and each change is
// synced to a log on disk before its response is sent.
import uuid
import server/private_rows { Private }
import server/saved_state { Tx }
import server/store
import ./terms { Terms }

pub const max_searchers = 100
const max_contests_per_examiner = 1_000

// What the rules need to know about a contest. Its text is in its Terms.
pub data Contest { examiner: Text }
pub data ContestIndexes { examiner: store.Index<Text> }

pub ContestIndexes is store.Indexes<Text, Contest> {
  fn add_keys(edit self, _id: Text, contest: Contest) { @examiner.add(contest.examiner) }
}

// The examiner has a seat in the contest, and so does each searcher who was invited.
pub data Seat { name: Text }
pub data SeatIndexes { member: store.Index<Text> }

pub SeatIndexes is store.Indexes<(Text, Text), Private<Seat>> {
  fn add_keys(edit self, key: (Text, Text), _seat: Private<Seat>) { @member.add(key.1) }
}

// Every key starts with a contest's id, and a `Private` row's owner is that contest.
pub type State {
  pub contests: store.Table<Text, Contest, store.InMemory, ContestIndexes> = store.Table(),
  pub terms: store.Table<Text, Private<Terms>> = store.Table(),
  // By contest and member.
  pub seats: store.Table<(Text, Text), Private<Seat>, store.InMemory, SeatIndexes> = store.Table(),
}

pub State is store.Tables

pub const database = saved_state.Database<State>.new()

// Returns an id that sorts by time. One from `tx.new_id()` starts with a counter, whose gaps would
// show how much others have saved.
pub fn new_id(now: Moment) -> Text { "{uuid.v7(now, Random.bytes(16))}" }

pub State is saved_state.Stored {
  keeps_members = true

  // This runs after every change, whichever route made it. If a rule is broken, nothing is saved.
  fn rules(before: State, after: State, edit tx: Tx) {
    // A new table won't compile until it's listed here.
    State { contests, terms, seats } = after

    terms_are_fixed = terms.all_old_rows(before.terms, _ => false)
    tx.guard_rule("a contest's terms never change", terms_are_fixed)

    run_by_examiner = contests.all_changes(before.contests, (_, was, is_now) => {
      is_now?.examiner == tx.user_id and (was is none or was?.examiner == tx.user_id)
    })

    tx.guard_rule("only its examiner changes a contest, and it's never removed", run_by_examiner)

    invited_by_examiner = seats.all_changes(before.seats, ((contest, _), was, _) => {
      was is none and contests.get(contest)?.examiner == tx.user_id
    })

    tx.guard_rule("only the examiner gives seats, and they're for good", invited_by_examiner)
    guard_quotas(before, after, edit tx)
  }
}

// A request may break these, and then gets 409 with the message.
fn guard_quotas(before: State, after: State, edit tx: Tx) {
  tx.guard_rule(
    "an examiner has at most 1,000 contests",
    after.contests.count_by(it => it.examiner, tx.user_id) <= max_contests_per_examiner,
    message: "You have too many contests.",
  )

  has_room = after.seats.all_changes(before.seats, ((contest, _), _, _) => {
    after.seats.count_under(contest) <= max_searchers + 1
  })

  tx.guard_rule(
    "a contest has at most 100 searchers",
    has_room,
    message: "This contest has too many searchers.",
  )
}
