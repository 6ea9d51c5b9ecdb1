// Works out where a promise stands on a given day. Every report gets that from here.
import time { Date }
import ./promise { Promise }

pub type Standing =
  | disputed
  | kept(on: Date)
  | to_confirm            // It's said to be kept, but not yet by its receiver.
  | due(deadline: Date?)  // It's the maker's turn.
  | late(deadline: Date)

pub fn standing(promise: Promise, today: Date) -> Standing {
  claim (result is :disputed) == promise.is_disputed()

  if promise.is_disputed() { return :disputed }
  if promise.kept_on() is some(day) { return :kept(day) }
  if promise.is_claimed() { return :to_confirm }
  if promise.due is some(deadline) and deadline < today {
    :late(deadline)
  } else {
    :due(promise.due)
  }
}
