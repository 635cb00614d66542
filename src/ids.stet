// The ids of contests and finds.
import uuid

// Returns an id that sorts by time, and after `last` whatever the time. That has to be the caller's
// own, or the id would show what others have saved, as the counter in `tx.new_id()` does.
pub fn new_id(now: Moment, last: Text?) -> Text {
  previous = last.map(id => uuid.parse(id) else panic("every id is a UUID"))
  var random = Random.bytes(16)

  // Ids from one millisecond count up in 12 bits, which start in the low half of this byte.
  // Clearing the top one leaves room for 2,048 more ids before they run into the next millisecond.
  // The byte's high half is cleared too, but the UUID's version overwrites that.
  random[6] &= 0x07
  "{uuid.v7_after(previous, now, random)}"
}
