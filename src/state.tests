// These tests break each rule in `State.rules` on purpose. The routes never do, so nothing else
// would notice if a rule were weakened or removed.
import json
import ./evidence { Citation, Mapping, NewRuling }
import ./ranges { Reach }
import ./samples { acid, descaler, paper }
import ./schedule { Phase }

// Returns whether the rules let `user_id` make this edit.
fn allows(before: State, user_id: Str, make_edit: fn(edit State)) -> Bool {
  var after = copy before, tx = saved_state.fake_tx(user_id, Moment.epoch())
  make_edit(edit after)
  saved_state.run_rules(before, after, edit tx)
  tx.broken_rule is none
}

fn add_contest(edit state: State, id: Str) {
  state.contests.put(id, Contest { examiner: "eve" })
  state.terms.put(id, Private(id, descaler.terms()))
}

fn add_seat(edit state: State, member: Str) {
  state.seats.put(("c", member), Private("c", Seat { name: member }))
}

fn titled(title: Str) -> Find {
  Find { document: json.decode<Citation>(paper(title)), mappings: [json.decode<Mapping>(acid)] }
}

fn find_by(searcher: Str, title: Str = "A") -> Private<Find> { Private(searcher, titled(title)) }

// Eve examines the contest "c", and Ann has sealed the find "f" in it.
fn with_contest() -> State {
  var state = State {}
  add_contest(edit state, "c")
  for member in ["eve", "ann"] { add_seat(edit state, member) }
  state.finds.put(("c", "f"), find_by("ann"))
  state
}

test "a contest's terms never change" {
  before = with_contest()
  poorer = Terms { ..descaler.terms(), pot: 1 }
  expect allows(before, "eve", state => add_contest(edit state, "d"))
  expect not allows(before, "eve", state => state.terms.put("c", Private("c", poorer)))
  expect not allows(before, "eve", state => state.terms.remove("c"))
}

test "a contest can't be taken over, given away or removed" {
  before = with_contest()
  user = each("eve", "ann")
  expect not allows(
    before,
    user,
    state => _ = state.contests.update("c", it => it.examiner = "ann"),
  )
  expect not allows(before, user, state => state.contests.remove("c"))
}

test "only the examiner gives seats, and they're for good" {
  before = with_contest()
  expect allows(before, "eve", state => add_seat(edit state, "bo"))
  expect not allows(before, "bo", state => add_seat(edit state, "bo"))
  expect not allows(before, "eve", state => state.seats.remove(("c", "ann")))
}

test "an examiner has at most 1,000 contests, each with at most 100 searchers" {
  before = with_contest()
  expect allows(before, "eve", state => for i in 1..1_000 { add_contest(edit state, "{i}") })
  expect not allows(before, "eve", state => for i in 1..1_001 { add_contest(edit state, "{i}") })
  expect allows(before, "eve", state => for i in 1..100 { add_seat(edit state, "{i}") })
  expect not allows(before, "eve", state => for i in 1..101 { add_seat(edit state, "{i}") })
}

test "a find is only sealed or withdrawn, by its own searcher" {
  before = with_contest()
  expect allows(before, "ann", state => state.finds.put(("c", "g"), find_by("ann")))
  expect allows(before, "ann", state => state.finds.remove(("c", "f")))
  expect not allows(before, "ann", state => state.finds.put(("c", "f"), find_by("ann", "B")))
  expect not allows(before, "ann", state => state.finds.put(("c", "g"), find_by("bo")))
  other = each("eve", "sid")
  expect not allows(before, other, state => state.finds.put(("c", "g"), find_by(other)))
  expect not allows(before, other, state => state.finds.remove(("c", "f")))
}

test "a searcher has at most 50 finds in a contest, and 10,000 in all" {
  (in_contest, elsewhere) = each((48, 0), (0, 9_998))
  var before = with_contest()
  find = find_by("ann")
  for i in 0..in_contest { before.finds.put(("c", "{i}"), find) }
  for i in 0..elsewhere { before.finds.put(("other {i}", "f"), find) }
  expect allows(before, "ann", state => state.finds.put(("c", "g"), find))
  before.finds.put(("c", "g"), find)
  expect not allows(before, "ann", state => state.finds.put(("c", "h"), find))
}

fn set_phase(edit state: State, phase: Phase) {
  _ = state.contests.update("c", it => it = Contest { ..it.closed(), phase })
}

fn set_deadline(edit state: State, from_now: Duration) {
  _ = state.contests.update("c", it => it.deadline = Moment.epoch() + from_now)
}

test "a contest only moves forward, and never closes before its deadline" {
  var before = with_contest()
  set_deadline(edit before, 1ms)
  expect not allows(before, "eve", state => set_phase(edit state, :closed))
  expect not allows(before, "eve", state => set_deadline(edit state, 0s))
  set_deadline(edit before, 0s)
  expect allows(before, "eve", state => set_phase(edit state, :closed))
  set_phase(edit before, :closed)
  expect not allows(before, "eve", state => set_phase(edit state, :open))
}

test "no change to a contest changes how it judges an amount with one end" {
  var before = with_contest()
  was = Contest { examiner: "eve", phase: each(Phase.open, :closed), reach_at_closing: :endless }
  before.contests.put("c", was)
  next = Contest { ..was, phase: :closed, reach_at_closing: each(Reach.all) }
  expect allows(before, "eve", state => state.contests.put("c", next))
    == ((next.reach_at_closing is :bounded) == (was.phase is :open))
}

test "finds don't change after the deadline or the closing" {
  var before = with_contest()
  if each(true, false) { set_deadline(edit before, 0s) } else { set_phase(edit before, :closed) }
  expect not allows(before, "ann", state => state.finds.put(("c", "g"), find_by("ann")))
  expect not allows(before, "ann", state => state.finds.remove(("c", "f")))
}

fn add_ruling(edit state: State, find_id: Str) {
  ruling = evidence.rule_on([], titled("A"), NewRuling { confirmed: [] })
  state.rulings.put(("c", find_id), Private("c", ruling else panic("nothing is confirmed")))
}

test "only the examiner rules on a find, while it's under review" {
  var before = with_contest()
  (phase, user, find_id) = (each(Phase.all), each("eve", "ann"), each("f", "missing"))
  set_phase(edit before, phase)
  is_allowed = phase is :closed and user == "eve" and find_id == "f"
  expect allows(before, user, state => add_ruling(edit state, find_id)) == is_allowed
}

test "a ruling is never removed" {
  var before = with_contest()
  set_phase(edit before, :closed)
  add_ruling(edit before, "f")
  expect not allows(before, "eve", state => state.rulings.remove(("c", "f")))
}

fn add_report(edit state: State, searcher: Str = "ann") {
  state.reports.put("c", Private("c", report.build(descaler.terms(), [searcher], [])))
}

fn settle(edit state: State) {
  set_phase(edit state, :settled)
  add_report(edit state)
}

test "settling takes a ruling on every find and a report, and is final" {
  var before = with_contest()
  set_phase(edit before, :closed)
  expect not allows(before, "eve", state => settle(edit state))

  add_ruling(edit before, "f")
  expect allows(before, "eve", state => settle(edit state))
  expect not allows(before, "eve", state => set_phase(edit state, :settled))
  expect not allows(before, "eve", state => add_report(edit state))

  settle(edit before)
  expect not allows(before, "eve", state => add_report(edit state, "bo"))
  expect not allows(before, "eve", state => state.reports.remove("c"))
  expect not allows(before, "eve", state => set_phase(edit state, :closed))
}
