// The stored data, and the rules that it follows. Rows are kept in memory, and each change is
// synced to a log on disk before its response is sent.
import uuid
import server/private_rows { Private }
import server/saved_state { Tx }
import server/store
import ./terms { Terms }

// A `Private` row's owner is its contest.
pub type State { pub terms: store.Table<Text, Private<Terms>> = store.Table() }
pub State is store.Tables

pub const database = saved_state.Database<State>.new()

// Returns an id that sorts by time. One from `tx.new_id()` starts with a counter, whose gaps would
// show how much others have saved.
pub fn new_id(now: Moment) -> Text { "{uuid.v7(now, Random.bytes(16))}" }

pub State is saved_state.Stored {
  keeps_members = true

  // This runs after every change, whichever route made it. If a rule is broken, nothing is saved.
  fn rules(before: State, after: State, edit tx: Tx) {
    // A new table won't compile until it's listed here.
    State { terms } = after

    terms_are_fixed = terms.all_old_rows(before.terms, _ => false)
    tx.guard_rule("a contest's terms never change", terms_are_fixed)
  }
}
