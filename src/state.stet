// The stored data, and the rules that it follows. Rows are kept in memory, and each change is
// synced to a log on disk before its response is sent.
import server/private_rows { Private }
import server/saved_state { Tx }
import server/store
import ./evidence { Find, Ruling }
import ./report { Report }
import ./schedule { Contest }
import ./terms { Terms }

const max_searchers = 100
const max_contests_per_examiner = 1_000
const max_finds_per_contest = 50  // for each searcher, so that nobody crowds out the rest
const max_finds_per_searcher = 10_000

pub data ContestIndexes { examiner: store.Index<Text> }

pub ContestIndexes is store.Indexes<Text, Contest> {
  fn add_keys(edit self, _id: Text, contest: Contest) { @examiner.add(contest.examiner) }
}

// The examiner has a seat in the contest, and so does each searcher who was invited.
pub data Seat { name: Text }
pub data SeatIndexes { member: store.Index<Text> }

pub SeatIndexes is store.Indexes<(Text, Text), Private<Seat>> {
  fn add_keys(edit self, key: (Text, Text), _seat: Private<Seat>) { @member.add(key.1) }
}

pub data FindIndexes { searcher: store.Index<(Text, Text)> }  // by searcher and contest

pub FindIndexes is store.Indexes<(Text, Text), Private<Find>> {
  fn add_keys(edit self, key: (Text, Text), find: Private<Find>) {
    @searcher.add((find.owner, key.0))
  }
}

// Every key starts with a contest's id. A `Private` row's owner is that contest, except for a find,
// whose owner is its searcher.
pub type State {
  pub contests: store.Table<Text, Contest, store.InMemory, ContestIndexes> = store.Table(),
  pub terms: store.Table<Text, Private<Terms>> = store.Table(),
  // By contest and member.
  pub seats: store.Table<(Text, Text), Private<Seat>, store.InMemory, SeatIndexes> = store.Table(),
  // By contest and the find's id.
  pub finds: store.Table<(Text, Text), Private<Find>, store.InMemory, FindIndexes> = store.Table(),
  // By the same key as the find.
  pub rulings: store.Table<(Text, Text), Private<Ruling>> = store.Table(),
  pub reports: store.Table<Text, Private<Report>> = store.Table(),
}

pub State is store.Tables

pub const database = saved_state.Database<State>.new()

pub State is saved_state.Stored {
  keeps_members = true

  // This runs after every change, whichever route made it. If a rule is broken, nothing is saved.
  fn rules(before: State, after: State, edit tx: Tx) {
    // A new table won't compile until it's listed here.
    State { contests, terms, seats, finds, rulings, reports } = after

    terms_are_fixed = terms.all_old_rows(before.terms, _ => false)
    kept_terms_are_fixed = tx.keeps_rule("a contest's terms never change", terms_are_fixed)
    proved require kept_terms_are_fixed

    run_by_examiner = contests.all_changes(before.contests, (_, was, is_now) => {
      is_now?.examiner == tx.user_id and (was is none or was?.examiner == tx.user_id)
    })

    kept_run_by_examiner =
      tx.keeps_rule("only its examiner changes a contest, and it's never removed", run_by_examiner)
    proved require kept_run_by_examiner

    moves_forward = contests.all_changes(before.contests, (_, was, is_now) => match (was, is_now) {
      (some(earlier), some(later)) => earlier.can_become(later, tx.now)
      else => is_now?.phase == :open
    })

    kept_moves_forward = tx.keeps_rule(
      "a contest only moves forward, and never closes before its deadline",
      moves_forward,
    )
    proved require kept_moves_forward

    invited_by_examiner = seats.all_changes(before.seats, ((contest, _), was, _) => {
      was is none and contests.get(contest)?.examiner == tx.user_id
    })

    kept_invited_by_examiner =
      tx.keeps_rule("only the examiner gives seats, and they're for good", invited_by_examiner)
    proved require kept_invited_by_examiner

    sealed_by_searcher = finds.all_changes(before.finds, ((contest, _), was, is_now) => {
      (was is none or is_now is none)
        and (was?.owner == tx.user_id or is_now?.owner == tx.user_id)
        and seats.has((contest, tx.user_id))
        and contests.get(contest)?.examiner != tx.user_id
    })

    kept_sealed_by_searcher =
      tx.keeps_rule("a find is only sealed or withdrawn, by its own searcher", sealed_by_searcher)
    proved require kept_sealed_by_searcher

    sealed_in_time = finds.all_changes(before.finds, ((id, _), _, _) => {
      before.contests.get(id) is some(contest) and contest.takes_finds(tx.now)
    })

    kept_sealed_in_time =
      tx.keeps_rule("finds don't change after the deadline or the closing", sealed_in_time)
    proved require kept_sealed_in_time

    ruled_by_examiner = rulings.all_changes(before.rulings, (key, _, _) => {
      finds.has(key)
        and before.contests.get(key.0) is some(contest)
        and contest.examiner == tx.user_id
        and contest.phase is :closed
    })

    kept_ruled_by_examiner =
      tx.keeps_rule("only the examiner rules on a find, while it's under review", ruled_by_examiner)
    proved require kept_ruled_by_examiner

    // A correction would go with it.
    rulings_stay = rulings.all_changes(before.rulings, (_, _, is_now) => is_now is not none)
    kept_rulings_stay = tx.keeps_rule("a ruling is never removed", rulings_stay)
    proved require kept_rulings_stay

    saved_once = reports.all_changes(before.reports, (id, was, _) => {
      was is none
        and before.contests.get(id)?.phase == :closed
        and contests.get(id)?.phase == :settled
    })

    kept_saved_once =
      tx.keeps_rule("a report is saved as its contest is settled, and never changes", saved_once)
    proved require kept_saved_once

    settled_in_full = contests.all_changes(before.contests, (id, _, contest) => {
      contest?.phase != :settled
        or (reports.has(id) and rulings.count_under(id) == finds.count_under(id))
    })

    kept_settled_in_full =
      tx.keeps_rule("a settled contest has a report, and a ruling on every find", settled_in_full)
    proved require kept_settled_in_full

    guard_quotas(before, after, edit tx)
  }
}

// A request may break these, and then gets 409 with the message.
fn guard_quotas(before: State, after: State, edit tx: Tx) {
  tx.guard_rule(
    "an examiner has at most 1,000 contests",
    after.contests.count_by(it => it.examiner, tx.user_id) <= max_contests_per_examiner,
    message: "You have too many contests.",
  )

  has_room = after.seats.all_changes(before.seats, ((contest, _), _, _) => {
    after.seats.count_under(contest) <= max_searchers + 1
  })

  tx.guard_rule(
    "a contest has at most 100 searchers",
    has_room,
    message: "This contest has too many searchers.",
  )

  within_quota = after.finds.all_changes(before.finds, ((contest, _), _, _) => {
    after.finds.count_by(it => it.searcher, (tx.user_id, contest)) <= max_finds_per_contest
      and after.finds.all_by(it => it.searcher).under(tx.user_id).count() <= max_finds_per_searcher
  })

  tx.guard_rule(
    "a searcher has at most 50 finds in a contest, and 10,000 in all",
    within_quota,
    message: "You have too many finds.",
  )
}
