import uuid

test "a searcher's 50 ids from one millisecond sort after earlier ids, and before later ones" {
  for round in 1..=500 {
    now = Moment.from_ms(round)
    var last = new_id(now - 1ms, none)
    for _ in 0..50 {
      id = new_id(now, last)
      expect last < id and uuid.parse(id)?.time() == now
      last = id
    }
  }
}
