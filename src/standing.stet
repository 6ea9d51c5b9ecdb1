// Works out where a promise stands on a given day. Every report gets that from here.
//
// A promise's own deadline comes from its date, its `within` and the day when its turn began. Its
// next deadline is the one that its maker is held to. That's the same day, except on a plan, where
// it moves on as installments are paid.
import time { Date }
import ./agreement { Agreement, differs_only_in_next_visits }
import ./entries { Days }
import ./evidence { Account, is_established }
import ./quantity { Amount }
import ./promise { Promise, has_unreported, is_behind, is_kept, is_reported_kept }

const grace_days = 14

pub type Standing =
  | disputed
  | kept(on: Date)
  | to_confirm                         // It's reported kept or paid up, but isn't confirmed.
  | waiting                            // One of its conditions is unmet.
  | due(since: Date, deadline: Date?)  // It's the maker's turn.
  | late(deadline: Date)

// An event counts against the maker only on their own word or a paralegal's.
spec fn is_met(agreement: Agreement, condition: Int, maker: Str, day: Date) -> Bool {
  match agreement.events.get(condition) {
    some(event) => is_established(event.evidence, 1, maker, day)
    none => agreement.promises.get(condition) is some(other) and is_kept(other, day)
  }
}

// By that day, the agreement had been made and all of the promise's conditions were met.
pub spec fn is_turn(agreement: Agreement, promise: Promise, day: Date) -> Bool {
  agreement.made_on <= day
    and every condition in promise.conditions { is_met(agreement, condition, promise.by, day) }
}

// The first day on which it was the maker's turn.
spec fn is_start(agreement: Agreement, promise: Promise, since: Date) -> Bool {
  every day: Date { is_turn(agreement, promise, day) == (since <= day) }
}

// The days that a maker has from `since`, whatever their date.
spec fn days_allowed(promise: Promise, since: Date) -> Int {
  promise.within else (if promise.due is some(due) and due < since { 14 } else { 0 })
}

// A time was agreed, and by that day all of it had gone by, for a turn that began on `since`.
spec fn is_time_up(promise: Promise, since: Date, day: Date) -> Bool {
  (promise.due is not none or promise.within is not none)
    and (promise.due is none or (promise.due is some(due) and due < day))
    and time.days_between(since, day) > days_allowed(promise, since)
}

// `last` is the last day before the time is up. It's none only if that never comes.
spec fn is_own_deadline(promise: Promise, since: Date, last: Date?) -> Bool {
  every day: Date {
    is_time_up(promise, since, day) == (last is some(end) and end < day)
  }
}

// Like `is_own_deadline`, but on a plan an unpaid installment's own date has to have passed too.
spec fn is_next_deadline(promise: Promise, since: Date, last: Date?) -> Bool {
  every day: Date {
    (is_time_up(promise, since, day) and (promise.plan is none or is_behind(promise, day)))
      == (last is some(end) and end < day)
  }
}

// Its conditions were met, and its own deadline has passed. On a plan, that's still so if every
// installment has been paid on time.
pub spec fn is_past_own_deadline(agreement: Agreement, promise: Promise, today: Date) -> Bool {
  any since: Date {
    is_start(agreement, promise, since) and is_time_up(promise, since, today)
  }
}

// Its time has run out, or an installment's has, and nobody says that it was paid or disputes it.
pub spec fn is_late(agreement: Agreement, promise: Promise, today: Date) -> Bool {
  opaque
  not is_reported_kept(promise)
    and not promise.is_disputed()
    and is_past_own_deadline(agreement, promise, today)
    and (promise.plan is none or has_unreported(promise, today))
}

// Its time has run out, or an installment's has, and it isn't confirmed as paid, whatever is said.
pub spec fn is_unconfirmed_overdue(agreement: Agreement, promise: Promise, today: Date) -> Bool {
  opaque
  is_past_own_deadline(agreement, promise, today)
    and (promise.plan is none or is_behind(promise, today))
    and every day: Date { not is_kept(promise, day) }
}

// Some installments are overdue, but each of them has been reported.
spec fn is_reported_paid_up(agreement: Agreement, promise: Promise, today: Date) -> Bool {
  is_past_own_deadline(agreement, promise, today)
    and is_behind(promise, today)
    and not has_unreported(promise, today)
}

// Somebody has reported that total, and nobody has since said that less was given.
spec fn has_standing_report(accounts: [Account], total: Amount) -> Bool {
  total == 0 or any report in accounts {
    every other in accounts { other.on <= report.on or other.total >= total }
      and report.total >= total
  }
}

pub fn standing(agreement: Agreement, promise: Promise, today: Date) -> Standing {
  // First, what must always hold. Nobody is late while a condition is unmet, on or before the
  // agreed date, or while they've paid all of their installments so far.
  claim if result is :late(_) { is_turn(agreement, promise, today) }
  claim if result is :late(_) and promise.due is some(due) { due < today }
  claim if result is :late(_) and promise.plan is not none { is_behind(promise, today) }

  // Nor until the days that were agreed have all gone by since the conditions were met.
  claim if result is :late(_) and promise.within is some(days) {
    any day: Date {
      is_turn(agreement, promise, day) and time.days_between(day, today) > days
    }
  }

  // Nor for missing a date that others kept them from, until they've had two weeks.
  claim if result is :late(_) and promise.within is none and promise.due is some(due) {
    is_turn(agreement, promise, due) or any day: Date {
      is_turn(agreement, promise, day) and time.days_between(day, today) > 14
    }
  }

  // Second, exactly when it has each standing, in the order that they're tried below. A dispute is
  // always marked, and only the receiver's or a paralegal's word makes it kept.
  claim (result is :disputed) == promise.is_disputed()
  claim every day: Date { is_kept(promise, day) == (result is :kept(on) and on <= day) }
  claim (result is :kept(_) | :to_confirm)
    == ((is_reported_kept(promise) or is_reported_paid_up(agreement, promise, today))
      and not promise.is_disputed())

  claim if result is :waiting {
    every day: Date { not is_turn(agreement, promise, day) }
  }

  claim (result is :late(_)) == is_late(agreement, promise, today)
  claim if result is :late(last) {
    any since: Date {
      is_start(agreement, promise, since) and is_next_deadline(promise, since, last)
    }
  }

  claim if result is :due(since, last) {
    is_start(agreement, promise, since)
      and is_next_deadline(promise, since, last)
      and today <= (last else today)
  }

  // Third, how far a report goes. What's overdue is never merely due or waiting, and a report
  // doesn't keep anyone from being late once somebody has since said that less was given.
  claim if is_unconfirmed_overdue(agreement, promise, today) {
    result is :disputed | :to_confirm | :late(_)
  }

  claim if result is :to_confirm {
    every part in promise.parts {
      if promise.plan is none or is_reported_kept(promise) {
        has_standing_report(part.evidence.accounts, part.owed)
      } else {
        every each in part.installments {
          each.on >= today or has_standing_report(part.evidence.accounts, each.total)
        }
      }
    }
  }

  if promise.is_disputed() { return :disputed }
  if promise.kept_on() is some(day) { return :kept(day) }
  if promise.is_all_reported() { return :to_confirm }

  since = turn_began(agreement, promise) else return :waiting
  last_day = next_deadline(promise, since)
  if last_day is some(day) and day < today {
    if promise.is_all_reported_before(today) { :to_confirm } else { :late(day) }
  } else {
    :due(since, last_day)
  }
}

// Setting the next visit changes no promise's standing or deadline.
pub proof fn ignores_next_visits(
  before: Agreement,
  after: Agreement,
  promise: Promise,
  today: Date,
) {
  require differs_only_in_next_visits(before, after)
  claim standing(after, promise, today) == standing(before, promise, today)
}

// The first day on which the condition was known to be met.
pub fn met_on(agreement: Agreement, condition: Int, maker: Str) -> Date? {
  claim every day: Date {
    is_met(agreement, condition, maker, day) == (result is some(first) and first <= day)
  }

  if agreement.events.get(condition) is some(event) {
    return event.evidence.established_on(1, maker)
  }

  other = agreement.promises.get(condition) else panic("a condition is an earlier event or promise")
  other.kept_on()
}

// The first day on which all of its conditions were known to be met.
pub fn turn_began(agreement: Agreement, promise: Promise) -> Date? {
  claim every day: Date {
    is_turn(agreement, promise, day) == (result is some(first) and first <= day)
  }

  var latest = agreement.made_on
  for condition in promise.conditions {
    met = try met_on(agreement, condition, promise.by)
    if met > latest { latest = met }
  }

  latest
}

// Whether its conditions are met and its next deadline has passed. On a plan, that takes an
// installment that isn't confirmed as paid.
pub fn is_past_next_deadline(agreement: Agreement, promise: Promise, today: Date) -> Bool {
  claim result
    == (is_past_own_deadline(agreement, promise, today)
      and (promise.plan is none or is_behind(promise, today)))

  since = turn_began(agreement, promise) else return false
  next_deadline(promise, since) is some(day) and day < today
}

// On a plan, that's the deadline of the earliest installment that isn't fully paid.
fn next_deadline(promise: Promise, since: Date) -> Date? {
  claim is_next_deadline(promise, since, result)

  last = try own_deadline(promise, since)
  if promise.plan is none { return last }
  on = try promise.next_installment()
  if on > last { on } else { last }
}

// The last day for keeping a promise whose turn began on `since`. Where there's a date and also a
// number of days, the later one holds. It's none if there's neither, or it's beyond the calendar.
pub fn own_deadline(promise: Promise, since: Date) -> Date? {
  claim if result is some(last) {
    since <= last and time.days_between(since, last) >= (promise.within else 0)
  }

  claim is_own_deadline(promise, since, result)

  if promise.due is none and promise.within is none { return none }
  earliest = try since.plus_days(grace(promise, since) else promise.within else 0)
  if promise.due is some(due) and due > earliest { due } else { earliest }
}

// The days that take the place of a promise's date, if that has passed before a turn that begins on
// `since`. There are none if the parties agreed on their own number.
pub fn grace(promise: Promise, since: Date) -> Days? {
  if promise.within is none and promise.due is some(due) and due < since {
    grace_days
  } else {
    none
  }
}
