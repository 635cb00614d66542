// The course of a contest, and when each thing may be done.
import ./evidence { Criterion }
import ./ranges { Reach }
import ./terms { Feature }

// Finds are sealed while it's open, unsealed and ruled on once it's closed, and paid for once
// it's settled.
pub type Phase = open | closed | settled

// What the rules need to know about a contest. Its text is in its Terms.
pub data Contest {
  examiner: Text,
  deadline: Moment? = none,
  phase: Phase = :open,
  reach_at_closing: Reach = :endless,  // The default is for contests that earlier releases closed.
}

pub fn Contest.reach(self) -> Reach {
  if @phase is :open { :bounded } else { @reach_at_closing }
}

pub fn Contest.criterion(self, feature: Feature) -> Criterion {
  claim result.feature == feature and result.reach == @reach()

  Criterion { feature, reach: @reach() }
}

pub fn Contest.closed(self) -> Contest {
  Contest { ..self, phase: :closed, reach_at_closing: @reach() }
}

pub fn Contest.takes_finds(self, now: Moment) -> Bool {
  claim if @phase is not :open { not result }
  claim if @deadline is some(deadline) and @phase is :open { result == (now < deadline) }
  claim if @deadline is none and @phase is :open { result }

  @phase is :open and not (@deadline is some(deadline) and deadline <= now)
}

// Passing the deadline doesn't unseal anything. Only closing does, which is saved, so setting the
// clock back can't let a searcher seal what they've seen in another's finds.
pub fn Contest.can_close(self, now: Moment) -> Bool {
  // A searcher gets all the time that they were promised.
  claim if result and @deadline is some(deadline) { now >= deadline }

  // Nothing else holds an open contest up.
  claim if @phase is :open and (@deadline else now) <= now { result }

  @phase is :open and not (@deadline is some(deadline) and now < deadline)
}

// Returns whether the contest may go from this state to `next`.
pub fn Contest.can_become(self, next: Contest, now: Moment) -> Bool {
  // No step changes a find's fit, so none can set it at odds with its ruling.
  claim if result { next.reach() == @reach() }

  next == self
    or (next == @closed() and @can_close(now))
    or (next == Contest { ..self, phase: :settled } and @phase is :closed)
}
