// These tests break each rule in `State.rules` on purpose. The routes never do, so nothing else
// would notice if a rule were weakened or removed.
import json
import ./helpers { descaler }

// Returns whether the rules let `user_id` make this edit.
fn allows(before: State, user_id: Str, make_edit: fn(edit State)) -> Bool {
  var after = copy before, tx = saved_state.fake_tx(user_id, Moment.epoch())
  make_edit(edit after)
  saved_state.run_rules(before, after, edit tx)
  tx.broken_rule is none
}

fn add_contest(edit state: State, id: Str) {
  state.terms.put(id, Private(id, json.decode<Terms>(descaler())))
}

test "a contest's terms never change" {
  var before = State {}
  add_contest(edit before, "c")
  poorer = Terms { ..json.decode<Terms>(descaler()), pot: 1 }
  expect allows(before, "eve", state => add_contest(edit state, "d"))
  expect not allows(before, "eve", state => state.terms.put("c", Private("c", poorer)))
  expect not allows(before, "eve", state => state.terms.remove("c"))
}
