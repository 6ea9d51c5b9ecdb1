// Works out where a promise stands on a given day. Every report gets that from here.
import time { Date }
import ./promise { Promise }

pub type Standing =
  | due(deadline: Date?)  // It's the maker's turn.
  | late(deadline: Date)

pub fn standing(promise: Promise, today: Date) -> Standing {
  if promise.due is some(deadline) and deadline < today {
    :late(deadline)
  } else {
    :due(promise.due)
  }
}
