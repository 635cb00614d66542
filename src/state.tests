// These tests break each rule in `State.rules` on purpose. The routes never do, so nothing else
// would notice if a rule were weakened or removed.
import json
import ./helpers { descaler }

// Returns whether the rules let `user_id` make this edit.
fn allows(before: State, user_id: Str, make_edit: fn(edit State)) -> Bool {
  var after = copy before, tx = saved_state.fake_tx(user_id, Moment.epoch())
  make_edit(edit after)
  saved_state.run_rules(before, after, edit tx)
  tx.broken_rule is none
}

fn add_contest(edit state: State, id: Str) {
  state.contests.put(id, Contest { examiner: "eve" })
  state.terms.put(id, Private(id, json.decode<Terms>(descaler())))
}

fn add_seat(edit state: State, member: Str) {
  state.seats.put(("c", member), Private("c", Seat { name: member }))
}

// Eve examines the contest "c", and Ann searches in it.
fn with_contest() -> State {
  var state = State {}
  add_contest(edit state, "c")
  for member in ["eve", "ann"] { add_seat(edit state, member) }
  state
}

test "a contest's terms never change" {
  before = with_contest()
  poorer = Terms { ..json.decode<Terms>(descaler()), pot: 1 }
  expect allows(before, "eve", state => add_contest(edit state, "d"))
  expect not allows(before, "eve", state => state.terms.put("c", Private("c", poorer)))
  expect not allows(before, "eve", state => state.terms.remove("c"))
}

test "a contest can't be taken over, given away or removed" {
  before = with_contest()
  user = each("eve", "ann")
  expect not allows(
    before,
    user,
    state => _ = state.contests.update("c", it => it.examiner = "ann"),
  )
  expect not allows(before, user, state => state.contests.remove("c"))
}

test "only the examiner gives seats, and they're for good" {
  before = with_contest()
  expect allows(before, "eve", state => add_seat(edit state, "bo"))
  expect not allows(before, "bo", state => add_seat(edit state, "bo"))
  expect not allows(before, "eve", state => state.seats.remove(("c", "ann")))
}

test "an examiner has at most 1,000 contests, each with at most 100 searchers" {
  before = with_contest()
  expect allows(before, "eve", state => for i in 1..1_000 { add_contest(edit state, "{i}") })
  expect not allows(before, "eve", state => for i in 1..1_001 { add_contest(edit state, "{i}") })
  expect allows(before, "eve", state => for i in 1..100 { add_seat(edit state, "{i}") })
  expect not allows(before, "eve", state => for i in 1..101 { add_seat(edit state, "{i}") })
}
